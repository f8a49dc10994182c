# Right the Ankylosaur

An armored dinosaur is on its back in a rocky gully. Swing its tail, neck and legs to shift its
balance, and tumble it down the ledges until it stands beside the ferns. There are twelve gullies.

Press an arrow beside a part, a button or a key: Q and W for the tail, A and S for the neck, and Z
and X for the legs. Point at a wriggle to see where it would put the balance point. U undoes, R
restarts and H gives a hint. The page tells you if you reach a dead end. The browser keeps your best
scores and which gully is open, but a reload starts that gully again.

It's a page of HTML and SVG, written in Stet. Stet's pages are experimental, and this one has only
been tried in Chromium. It needs Node 22.15 or later to build.

    stet run --watch    # serves it, and prints its address
    stet prove --thorough && stet test --thorough --scripts
    stet release        # writes the site to site/dist

## The rules

- The animal is 19 squares. The club weighs 9, the head 2 and each of the others 1.
- A wriggle moves one part to its next pose. A part that meets rock stays put, and shoves the body
  the other way. If there's no room for that, or another part is in the way, the wriggle is refused
  and isn't counted.
- A support is rock or a boulder directly under one of its squares. With none, it falls. It tips
  only when its center of weight is beyond the outermost one, so it holds when that's on the edge.
- A tip becomes a quarter roll if there's room, and the center of weight ends up lower. On the way
  it can ride up over rock, and skid a square. Otherwise it leans until something catches it, and
  heaves itself level before its next wriggle. Its balance is always measured while it's level.
- A roll knocks the loose boulders that it strikes. They roll on and drop until they're stopped. A
  swing or a lean doesn't move them.
- It's home when it's upright on two straight legs, with something under each foot, and one foot
  level with the ferns and within two squares. Par earns three fronds, up to three more wriggles
  earns two, and any other arrival earns one.

## What's proved

These hold in any gully, for calls that return. Nothing proves that a call ends or doesn't panic.

- **It tips only when its center of weight lies beyond its outermost support,** and toward that
  side. The center is the exact weighted mean of its squares. An animal that's held up and balanced
  stays as it is. One that's at rest is held up, and is counted as leaning exactly when it's
  overbalanced. The gauge's margin is negative in exactly those cases too.
- **Its squares never overlap each other, rock or a boulder:** at rest, at both stages of a swing,
  and at each square of a fall. In each frame that the rules make for a roll or a lean, every
  tilted square passes a separating-axis test against all the rock and boulders. Where a tilt puts
  each square, and that this test means "shares no point", are only tested.
- **A wriggle changes the pose of just one part,** by one step, and leaves the rock alone. A knocked
  boulder never passes through rock or another boulder.
- **No gully can be made unless its solution reaches the ferns** by the same `wriggle` that the page
  calls. That's checked each time one is made, which is while the page is built.
- Recording a score never loses a best one, or makes it worse.

## What's only tested

- How a map is read, which squares and weights each pose has, and when a wriggle is refused.
- Whether a tip rolls or leans, where a roll or a fall lands and which way up, which boulders are
  knocked, and what counts as home.
- That par is the fewest wriggles possible, by a search of each gully. Hints and dead ends come from
  that search, which isn't proved.
- The animation between the rules' frames, which are up to 3° apart. A test films every wriggle
  from every position that can be reached, and looks every 23 ms at nine points of each square. The
  outer ones are a twentieth of a square in from its sides, and none may be in rock or a boulder.
- All that the page shows, and its controls. Page tests read back the animal, the rock, the balance
  point, the supports and the scores, and play every solution at the keyboard. No test hears the
  sound.

## The code

| In site/src | What it has |
|-|-|
| rules/ | The rules and their claims, in whole numbers. Start at wriggle.stet |
| gullies.stet | The maps and their solutions |
| drawing/ | Turns the rules' scenes into shapes and timed frames |
| game, projector, scout, records, settings | The state: play, animation, hints and what's saved |
| views/ | The markup, each file with its own styles |

It uses Stet's look, icons, dialog, shortcuts and undo. It leaves out toasts, since a message here
belongs to a position and has to stay for as long as that does, and tooltips, since pointing at a
control already shows its effect in the picture.
