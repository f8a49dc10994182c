import widgets/shortcuts
import ./dinosaur { Dinosaur }
import ./marks { BalancePoint, Squares }
import ./popup { Popup }
import ../commands
import ../drawing/figure { Figure }
import ../mode
import ../rules/animal { Animal, Placement, club_weight, head_weight }
import ../rules/grid { Cell }
import ../rules/layout { most_boulders }
import ../rules/pose { Pose }
import ../rules/score { wriggles_to_spare }

pub view Help(on.close) {
  task show_what_applies {
    if mode.activity == :drawing { Window.scroll_to("making") }
  }

  <Popup title="How to play" on.close={on.close()}>
    <div class="help">
      <div>
        <Diagram/>
        <Rules/>
      </div>
      <shortcuts.Sheet commands={commands.all}/>
    </div>
    <h3 id="making">"Making a gully"</h3>
    <div class="help">
      <div><Making/></div>
      <shortcuts.Sheet commands={commands.in_maker}/>
    </div>
  </Popup>
}

view Diagram() {
  figure = Figure(Animal(Placement { origin: Cell(3, 1), turns: 0, facing: :right }, Pose {}))

  <svg viewBox="-.2 -.2 9.4 4.4" role="img" aria-label="The ankylosaur's squares and their weights">
    <Dinosaur figure={figure} mood={:puzzled}/>
    <Squares figure={figure}/>
    <BalancePoint at={figure.locate(figure.center)}/>
  </svg>
}

view Rules() {
  <Rule title="Get it standing by the ferns,">
    "with both legs straight, something under each foot, and a foot within two squares of them."
  </Rule>
  <Rule title="Each wriggle moves one part.">
    "The club weighs {club_weight}, the head {head_weight} and every other square 1. "
    "A part that presses on rock shoves the body the other way."
  </Rule>
  <Rule title="It tips when the yellow balance point passes its last support.">
    "It rolls a quarter turn if there's room and its weight ends up lower, and knocks loose "
    "boulders ahead of it. If it can't roll, it leans, unless it's wedged, and heaves itself level "
    "for the next wriggle."
  </Rule>
  <Rule title="Crossed boxes show what stops it.">
    "While it leans or is wedged, they mark each rock square or boulder that it would run into if "
    "it tipped any further."
  </Rule>
  <Rule title="Par is the fewest wriggles possible.">
    "Match it for three fronds, or come within {wriggles_to_spare} for two. Undo and hints are free."
  </Rule>
  <Rule title="Zoom with the + and − buttons.">"The picture then follows the animal."</Rule>
}

view Making() {
  <Rule title="Choose Gullies, and then Make a gully.">
    "Start from a blank or a copy. Your draft is saved as you go, and Undo takes back a stroke."
  </Rule>
  <Rule title="Pick a tool, and press or drag on the picture.">
    "Paint and erase rock, and place the ferns, the animal and up to {most_boulders} boulders. "
    "The wriggle buttons set its pose. On a small screen, zoom in, and move about with Pan."
  </Rule>
  <Rule title="With a keyboard, Tab to the picture.">
    "The arrows move, and Space uses the tool. Hold Shift to use it as you move."
  </Rule>
  <Rule title="The verdict is under the picture.">
    "Red squares show what's at fault. Once there are none, you can try the draft, and it gets a "
    "par if it has a way home."
  </Rule>
  <Rule title="Pick Ferns to find a way home.">
    "Each square that would give one is marked with its par."
  </Rule>
  <Rule title="Name a draft that has a par, and keep it.">
    "It's listed under Your gullies, where you can copy a link for a friend, or delete it. "
    "The link holds the whole gully, and none of your scores."
  </Rule>
}

view Rule(title: Str, children: view()) {
  <p><strong>"{title} "</strong>children()</p>
}
