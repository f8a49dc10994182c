// What the picture shows. The game moves on at once, and this catches up with it.
import ./attempts
import ./drawing/film { Film, Shot }
import ./drawing/point { Point }
import ./rules/wriggle { Outcome, Rest }
import ./sound

// A hidden tab gets no frames, so a long gap counts as this many milliseconds.
const longest_frame = 100.0

pub var shot = Shot(attempts.opening.now().rest)
pub var dust: List<Point> = []
var has_roll = false

pub live is_running = play.running
pub live is_rolling = play.running and @has_roll

pub action play(before: Rest, outcome: Outcome) {
  restart if running

  film = Film(before, outcome)
  @has_roll = outcome.steps.any(step => step is :roll(_, _))
  @dust = []
  var time = 0.0
  var last_frame = await Window.next_frame()
  while not film.is_over(time) {
    @shot = film.shot(time)
    now = await Window.next_frame()
    elapsed = min(now - last_frame, longest_frame)
    for cue in film.cues_between(time, time + elapsed) {
      sound.make(cue.noise)
      @dust.extend(cue.dust)
    }

    time += elapsed
    last_frame = now
  }

  @shot = Shot(outcome.rest)
}

pub fn cut_to(rest: Rest) {
  play.stop()
  @dust = []
  @shot = Shot(rest)
}
