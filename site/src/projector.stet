// What the picture shows. The game moves on at once, and this catches up with it.
import ./drawing/film { Film, Shot }
import ./gullies
import ./records
import ./rules/wriggle { Outcome, Rest }

// A hidden tab gets no frames, so a long gap counts as this many milliseconds.
const longest_frame = 100.0

pub var shot = Shot(gullies.all[records.last_opened].start)
var has_roll = false

pub live is_running = play.running
pub live is_rolling = play.running and @has_roll

pub action play(before: Rest, outcome: Outcome) {
  restart if running

  film = Film(before, outcome)
  @has_roll = outcome.steps.any(step => step is :roll(_))
  var time = 0.0
  var last_frame = await Window.next_frame()
  while not film.is_over(time) {
    @shot = film.shot(time)
    now = await Window.next_frame()
    time += min(now - last_frame, longest_frame)
    last_frame = now
  }

  @shot = Shot(outcome.rest)
}

pub fn cut_to(rest: Rest) {
  play.stop()
  @shot = Shot(rest)
}
