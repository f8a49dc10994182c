// Gives times, in milliseconds, to the steps of a wriggle. The rules have already decided all that
// happens. A film glides through a swing or a fall, but a glide at an angle could cut into rock, so
// there it goes straight from one tilt that fits to the next.
import ./figure { Figure }
import ./glide { Glide }
import ./passage { tilts_between }
import ./point { Point }
import ./trip { Trip, boulder_time_per_square }
import ../rules/grid { Cell }
import ../rules/scene { Scene }
import ../rules/swing { Swing }
import ../rules/tilt { Tilt, whole }
import ../rules/tipping { Tip }
import ../rules/wriggle { Outcome, Rest }

const stage_time = 95.0
const teeter_time = 170.0
const fall_time_per_square = 55.0
const lean_time_per_degree = 8.0

// A knocked boulder gets at least this many squares ahead before the roll goes on.
const head_start = 4

// What's on the screen at one instant. `scene` is the one whose balance is being shown.
pub data Shot { figure: Figure, boulders: List<Point>, scene: Scene, is_tumbling: Bool = false }

pub fn Shot.new(rest: Rest) -> Shot {
  level = Figure(rest.scene.animal)
  figure = rest.lean.map(tip => level.tilted(tip.tilt_after(tip.frames.size))) else level
  boulders = rest.scene.ground.boulders.map(cell => Point.middle_of(cell))
  Shot { figure, boulders, scene: rest.scene }
}

data Keyframe {
  time: F64,
  figure: Figure,
  scene: Scene,
  is_tumbling: Bool = false,
  is_glided_to: Bool = true,
}

pub type Noise = grunt | creak | knock | thud

// A noise, and the places where it raises dust.
pub data Cue { time: F64, noise: Noise, dust: List<Point> }

pub type Film { keyframes: List<Keyframe>, trips: List<Trip> = [], cues: List<Cue> = [] }

pub fn Film.new(before: Rest, outcome: Outcome) -> Film {
  var film = Film.hasty(before, outcome)

  // A longer wait for one boulder puts off all that follows alike, so the later ones stay clear.
  for index in reverse 0..film.trips.size { film.put_off_after(index, film.wait_needed_by(index)) }
  film
}

// It gives each boulder only the usual head start.
fn Film.hasty(before: Rest, outcome: Outcome) -> Film {
  first = Keyframe { time: 0.0, figure: Shot(before).figure, scene: before.scene }
  var film = Film { keyframes: [first] }
  if before.lean is some(tip) { film.add_heave(tip) }
  for step in outcome.steps {
    match step {
      :swing(swing) => film.add_swing(swing)
      :fall(from, to) => film.add_fall(from, to)
      :roll(tip, _) => film.add_roll(tip)
    }
  }

  if outcome.rest.lean is some(tip) { film.add_lean(tip) }
  if film.is_under_way() { film.add_cue(:thud, outcome.rest.scene.supports()) }
  film
}

pub fn Film.length(self) -> F64 { @keyframes[@keyframes.size - 1].time }

fn Film.is_under_way(self) -> Bool { @keyframes[@keyframes.size - 1].is_tumbling }

fn Film.add(edit self, duration: F64, figure: Figure, scene: Scene, is_tumbling: Bool = false) {
  @keyframes.push(Keyframe { time: @length() + duration, figure, scene, is_tumbling })
}

fn Film.add_cue(edit self, noise: Noise, struck: [Cell]) {
  dust = struck.map(cell => Point.at(cell) + Point(0.5, 0.0))
  @cues.push(Cue { time: @length(), noise, dust })
}

// An animal that was leaning heaves itself level before it wriggles.
fn Film.add_heave(edit self, tip: Tip) {
  for count in reverse 0..tip.frames.size {
    @add_tilt(lean_time_per_degree, tip, tip.tilt_after(count))
  }
}

fn Film.add_lean(edit self, tip: Tip) {
  for frame in tip.frames { @add_tilt(lean_time_per_degree, tip, frame.tilt) }
}

fn Film.add_swing(edit self, swing: Swing) {
  @add_cue(:grunt, [])
  @add(stage_time, Figure(swing.midway.animal), swing.from)
  @add(stage_time, Figure(swing.to.animal), swing.from)
}

fn Film.add_fall(edit self, from: Scene, to: Scene) {
  duration = fall_time_per_square * (if @is_under_way() { 1.0 } else { 2.0 })
  @add(duration, Figure(to.animal), from, is_tumbling: true)
}

// From a standstill, it teeters and then gathers speed.
fn Film.add_roll(edit self, tip: Tip) {
  sluggishness = if @is_under_way() { 40.0 } else { 130.0 }
  if not @is_under_way() { @add(teeter_time, Figure(tip.scene.animal), tip.scene) }
  @add_cue(:creak, [])
  for count, frame in tip.frames {
    var last = tip.tilt_after(count)
    for run in frame.runs {
      trip = Trip { start: @length(), run }
      @trips.push(trip)
      @add_cue(:knock, run.path[..1])
      pause = boulder_time_per_square * F64(min(trip.squares(), head_start))
      @add_tilt(pause, tip, last, is_tumbling: true)
    }

    ground = tip.scene.ground.with_boulders(frame.boulders)
    frame_time = 9.0 + sluggishness / F64(count + 2)
    time_per_degree = frame_time / F64((frame.tilt.degrees - last.degrees).abs())
    for tilt in tilts_between(last, frame.tilt, tip.scene.animal, ground) + [frame.tilt] {
      turning = time_per_degree * F64((tilt.degrees - last.degrees).abs())
      lifting = fall_time_per_square * F64((tilt.lift - last.lift).abs()) / F64(whole)
      @add_tilt(turning + lifting, tip, tilt, is_tumbling: true)
      last = tilt
    }
  }
}

fn Film.add_tilt(edit self, duration: F64, tip: Tip, tilt: Tilt, is_tumbling: Bool = false) {
  @keyframes.push(Keyframe {
    time: @length() + duration,
    figure: Figure(tip.scene.animal).tilted(tilt),
    scene: tip.scene,
    is_tumbling,
    is_glided_to: false,
  })
}

// The rules take a knocked boulder to be at the end of its path at once, and clear that path only
// of what's there at the blow. So the pause after the blow goes on, a square at a time, until
// nothing later would meet the boulder. At worst, that's until it has stopped.
fn Film.wait_needed_by(self, index: Int) -> F64 {
  (trip, later) = (@trips[index], @trips[index + 1..])
  var wait = 0.0

  // It has to have stopped before it's knocked again.
  if later.first_where(it => it.run.boulder == trip.run.boulder) is some(again) {
    while again.start + wait < trip.end() { wait += boulder_time_per_square }
  }

  // Each boulder that's knocked later rolls, and then lies where it stops.
  boulders = later.flat_map(it => it.glides() + [it.rest_until(trip.end())])
  others = @animal_between(trip.start, trip.end()) + boulders
  while trip.meets(others, wait) { wait += boulder_time_per_square }
  wait
}

// Puts off all that follows the blow that starts this trip.
fn Film.put_off_after(edit self, index: Int, wait: F64) {
  blow = @trips[index].start
  for edit keyframe in @keyframes {
    if keyframe.time > blow { keyframe.time += wait }
  }

  for edit later in @trips[index + 1..] { later.start += wait }
  for edit cue in @cues {
    if cue.time > blow { cue.time += wait }
  }
}

// What it does from the first keyframe after `start`. It doesn't swing once it has struck a
// boulder, so its squares all move together.
fn Film.animal_between(self, start: F64, end: F64) -> List<Glide> {
  var glides = List<Glide>()
  for index, last in @keyframes {
    if not (start < last.time < end) { continue }
    next = @keyframes.get(index + 1) else Keyframe { ..last, time: end }
    glides.push(Glide {
      start: last.time,
      end: next.time,
      middles: last.figure.squares.map(((own, _)) => last.figure.locate(own)),
      degrees: last.figure.degrees,
      shift: if next.is_glided_to { next.figure.origin - last.figure.origin } else { Point {} },
    })
  }

  glides
}

// A boulder may still be rolling when the animal has stopped.
pub fn Film.is_over(self, time: F64) -> Bool {
  time >= @length() and @trips.all(trip => trip.is_over(time))
}

pub fn Film.cues_between(self, from: F64, to: F64) -> List<Cue> {
  @cues.filter(cue => from <= cue.time < to)
}

pub fn Film.shot(self, time: F64) -> Shot {
  index = @keyframes.partition_point(it => it.time <= time).clamp(1, @keyframes.size - 1)
  last = @keyframes[index - 1]
  next = @keyframes[index]
  share = min((time - last.time) / (next.time - last.time), 1.0)
  Shot {
    figure: last.figure.toward(next.figure, if next.is_glided_to { share } else { share.floor() }),
    boulders: @boulders_at(time),
    scene: next.scene,
    is_tumbling: next.is_tumbling,
  }
}

fn Film.boulders_at(self, time: F64) -> List<Point> {
  var boulders = @keyframes[0].scene.ground.boulders.map(cell => Point.middle_of(cell))
  for trip in @trips {
    if time > trip.start { boulders[trip.run.boulder] = trip.middle_at(time) }
  }

  boulders
}
