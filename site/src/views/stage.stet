// The picture of the gully.
import ./dinosaur { Dinosaur }
import ./landscape { Boulder, Ferns, Moss, Rock, Sky }
import ./marks { BalancePoint, Footing, Forecast }
import ./pad { Handles }
import ../game
import ../drawing/figure { Figure }
import ../drawing/point { Point }
import ../rules/gully { Gully }

pub view Stage(gully: Gully) {
  figure = Figure(game.rest.scene.animal)
  ground = gully.start.scene.ground

  <svg
    class="picture"
    viewBox="-0.6 -0.8 {F64(ground.width) + 1.2} {F64(ground.height) + 1.2}"
    role="group"
    aria-label="The gully"
  >
    <Sky width={ground.width} height={ground.height}/>
    <Ferns cell={gully.ferns}/>
    <Rock ground={ground}/>
    <Moss ground={ground} ferns={gully.ferns}/>
    for i, boulder in game.rest.scene.ground.boulders key i {
      <Boulder middle={Point.middle_of(boulder)}/>
    }
    <Dinosaur figure={figure} mood={:puzzled}/>
    <Footing scene={game.rest.scene} center={figure.locate(figure.center)}/>
    <BalancePoint class="balance-point" at={figure.locate(figure.center)}/>
    if game.forecast is some(next) { <Forecast now={game.rest.scene.animal} next={next}/> }
    if not game.is_home { <Handles/> }
  </svg>
}
