import widgets/shortcuts
import ./dinosaur { Dinosaur }
import ./marks { BalancePoint, Squares }
import ./popup { Popup }
import ../commands
import ../drawing/figure { Figure }
import ../rules/animal { Animal, Placement, club_weight, head_weight }
import ../rules/grid { Cell }
import ../rules/pose { Pose }
import ../rules/score { wriggles_to_spare }

pub view Help(on.close) {
  <Popup title="How to play" on.close={on.close()}>
    <div class="help">
      <div>
        <Diagram/>
        <Rules/>
      </div>
      <shortcuts.Sheet commands={commands.all}/>
    </div>
  </Popup>
}

view Diagram() {
  figure = Figure(Animal(Placement { origin: Cell(3, 1), turns: 0, facing: :right }, Pose {}))

  <svg viewBox="-.2 -.2 9.4 4.4" role="img" aria-label="The ankylosaur's squares and their weights">
    <Dinosaur figure={figure} mood={:puzzled}/>
    <Squares figure={figure}/>
    <BalancePoint at={figure.locate(figure.center)}/>
  </svg>
}

view Rules() {
  <Rule title="Get it standing by the ferns,">
    "with both legs straight, something under each foot, and a foot within two squares of them."
  </Rule>
  <Rule title="Each wriggle moves one part.">
    "The club weighs {club_weight}, the head {head_weight} and every other square 1. "
    "A part that presses on rock shoves the body the other way."
  </Rule>
  <Rule title="It tips when the yellow balance point passes its last support.">
    "It rolls a quarter turn if there's room and its weight ends up lower, and knocks loose "
    "boulders ahead of it. If it can't roll, it leans, unless it's wedged, and heaves itself level "
    "for the next wriggle."
  </Rule>
  <Rule title="Crossed boxes show what stops it.">
    "While it leans or is wedged, they mark each rock square or boulder that it would run into if "
    "it tipped any further."
  </Rule>
  <Rule title="Par is the fewest wriggles possible.">
    "Match it for three fronds, or come within {wriggles_to_spare} for two. Undo and hints are free."
  </Rule>
}

view Rule(title: Str, children: view()) {
  <p><strong>"{title} "</strong>children()</p>
}
