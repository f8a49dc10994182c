// The picture of the gully.
import ./dinosaur { Dinosaur, Mood }
import ./effects { Dust, FlyingLeaves }
import ./landscape { Boulder, Ferns, Moss, Rock, Sky }
import ./marks { BalancePoint, Footing, Forecast, Obstacle, Squares }
import ./pad { Handles }
import ../drawing/point { Point }
import ../game
import ../projector
import ../rules/course { Course }
import ../settings

pub type Hour = morning | noon | evening

pub view Stage(course: Course, hour: Hour) {
  ground = course.start.scene.ground

  <svg
    class="picture hour-{hour.name}"
    viewBox="-0.4 -0.6 {F64(ground.width) + 0.8} {F64(ground.height) + 0.6}"
    preserveAspectRatio="xMidYMax"
    role="group"
    aria-label="The gully"
  >
    <Sky width={ground.width} height={ground.height}/>
    <Ferns cell={course.ferns}/>
    <Rock ground={ground}/>
    <Moss ground={ground} ferns={course.ferns}/>
    <Action/>
    for i, puff in projector.dust key i { <Dust at={puff}/> }
    if game.has_arrived { <FlyingLeaves at={Point.middle_of(course.ferns)}/> }
    if game.forecast is some(next) {
      <Forecast now={game.rest} next={next}/>
    }
    if not projector.is_running and not game.is_home { <Handles/> }
  </svg>
}

// All that moves.
view Action() {
  shot = projector.shot
  center = shot.figure.locate(shot.figure.center)

  for i, boulder in shot.boulders key i { <Boulder middle={boulder}/> }
  if not projector.is_running {
    for cell in game.rest.obstacles() key (cell.x, cell.y) {
      <Obstacle cell={cell} gully_width={shot.scene.ground.width}/>
    }
  }
  <Dinosaur figure={shot.figure} mood={mood(shot.is_tumbling, game.has_arrived)}/>
  if settings.shows_squares { <Squares figure={shot.figure}/> }
  if not shot.is_tumbling { <Footing scene={shot.scene} center={center}/> }
  <BalancePoint class="balance-point" at={center}/>
}

table mood(is_tumbling: Bool, has_arrived: Bool) -> Mood {
  true | _    => :startled
  _    | true => :content
  _    | _    => :puzzled
}
