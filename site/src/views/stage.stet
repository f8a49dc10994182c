// The picture of the gully.
import ./dinosaur { Dinosaur, Mood }
import ./effects { Dust, FlyingLeaves }
import ./landscape { Boulder, Ferns, Moss, Rock, Sky }
import ./marks { BalancePoint, Footing, Forecast, Obstacle, Squares }
import ./pad { Handles }
import ./viewfinder { Viewfinder }
import ../billing { Hour }
import ../drawing/bounds { Bounds }
import ../drawing/point { Point }
import ../game
import ../projector
import ../rules/course { Course }
import ../settings

pub view Stage(course: Course, hour: Hour) {
  // In a made gully, the animal may climb out of the top of the map.
  live headroom = -min(projector.shot.scene.animal.squares.map(it => it.cell.y).min() else 0, 0)
  live ground = course.start.scene.ground
  live bounds = Bounds(@ground.width, @ground.height, headroom: @headroom)
  live center = projector.shot.figure.locate(projector.shot.figure.center)

  task follow_the_animal {
    restart on @center, @bounds, viewfinder.scale

    viewfinder.look_at(@bounds.share_of(@center))
  }

  <Viewfinder bounds={@bounds}>
    <svg
      class="picture hour-{hour.name}"
      viewBox={@bounds.view_box()}
      role="group"
      aria-label="The gully"
    >
      <Sky width={@ground.width} height={@ground.height}/>
      <Ferns cell={course.ferns}/>
      <Rock ground={@ground}/>
      <Moss ground={@ground} ferns={course.ferns}/>
      <Action/>
      for i, puff in projector.dust key i { <Dust at={puff}/> }
      if game.has_arrived { <FlyingLeaves at={Point.middle_of(course.ferns)}/> }
      if game.forecast is some(next) {
        <Forecast now={game.rest} next={next}/>
      }
      if not projector.is_running and not game.is_home { <Handles/> }
    </svg>
  </Viewfinder>
}

// All that moves.
view Action() {
  shot = projector.shot
  center = shot.figure.locate(shot.figure.center)

  for i, boulder in shot.boulders key i { <Boulder middle={boulder}/> }
  if not projector.is_running {
    for cell in game.rest.obstacles() key (cell.x, cell.y) {
      <Obstacle cell={cell} gully_width={shot.scene.ground.width}/>
    }
  }
  <Dinosaur figure={shot.figure} mood={mood(shot.is_tumbling, game.has_arrived)}/>
  if settings.shows_squares { <Squares figure={shot.figure}/> }
  if not shot.is_tumbling { <Footing scene={shot.scene} center={center}/> }
  <BalancePoint class="balance-point" at={center}/>
}

table mood(is_tumbling: Bool, has_arrived: Bool) -> Mood {
  true | _    => :startled
  _    | true => :content
  _    | _    => :puzzled
}
