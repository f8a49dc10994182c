# Right the Ankylosaur

This is a puzzle about balance. An armored dinosaur is on its back in a rocky gully. You swing its
tail, neck and legs to shift its weight, and tumble it down the ledges until it stands beside the
ferns, in as few wriggles as you can. There are twelve gullies, and you can make your own and send
them to a friend.

It's a page of HTML and SVG, written in Stet, and it needs Node 22.15 or later to build.

    stet run --watch    # serves it, and prints its address
    stet prove --thorough && stet test --thorough --scripts    # checks it
    stet release        # writes the site to site/dist

## How to play

The page first opens on The Brink. Press Q three times, and let the animal come to rest after each.
It tumbles off its ledge, you earn three fronds, and the page says:

> On its feet in 3 wriggles! Nobody can do it in fewer.

To wriggle, press an arrow beside a part, a button or a key. Q and W move the tail, A and S the
neck, and Z and X the legs. Point at a wriggle to see where it would put the balance point. U
undoes, R restarts and H gives a hint, and the page tells you if you reach a dead end. A key that
types a Latin letter goes by that letter. One that types a sign, or a letter or vowel mark of
another alphabet, acts as the key in its place on a US keyboard.

The buttons above the picture zoom it up to eight times, and in play it follows the animal. You can
also drag and pinch it, which in the maker needs the Pan tool.

## What must always hold

The first four come from the brief, SPEC.md. Later sections say which are proved, and which are
only tested.

1. The animal tips only when its center of weight, calculated exactly from its squares, lies beyond
   its outermost support.
2. Its body never overlaps rock, a boulder or itself.
3. Its balance point is always marked, at its center of weight.
4. Every gully, even one from a link or a save, has a solution that has been replayed under the same
   rules, and has none that's shorter than its par.
5. A hint is always a shortest way home, and a dead end is always real.
6. No boulder, rolling or still, is drawn in the animal, in rock or in another boulder, by more than
   rounding, which is a two-hundredth of a square.
7. An attempt that's kept comes back just as it was left, with every step of Undo.
8. A best or an attempt belongs to one gully, and never shows on, or changes, another.
9. No choice in "Make a gully" loses a drawing that Undo can't bring back.
10. A link opens exactly the gully that it was made from, and has at most 300 characters after
    the #.
11. Copying a link changes nothing that's saved.

## The other rules

### Play

- The animal's body is 19 squares, though some spikes and horns are drawn a little outside them. The
  club weighs 9, the head 2 and each of the others 1.
- A wriggle moves one part to its next pose. A part that meets rock stays put, and shoves the body
  the other way. If there's no room for that, or another part is in the way, the wriggle is refused
  and isn't counted. One that's pressed during a roll is ignored, and one during a swing, a fall or
  a lean cuts that short.
- A support is rock or a boulder directly under one of its squares. With none, it falls. Its balance
  is measured while it's level, and it holds when its center of weight is just on the edge.
- A tip becomes a quarter roll if there's room and its weight ends up lower. On the way it can ride
  up over rock, and skid a square. Otherwise it leans until something catches it, and heaves itself
  level before its next wriggle. If it can't tip by even a degree, it's wedged, and stays level.
- While it rests leaning or wedged, a crossed box marks each rock square or boulder that one more
  degree would run into. The marks go when it moves, and never hide the balance point.
- A roll knocks the loose boulders that it strikes beyond the edge, and they roll and drop until
  they're stopped. It treats one as rock if that's behind the edge, or would run into the animal. A
  swing or a lean moves none, so one can hold up a lean. After a blow, the roll pauses while the
  boulder goes up to four squares, and for longer only if something would otherwise meet it.
- It's home when it's upright on two straight legs, with something under each foot, and one foot
  level with the ferns and within two squares. If it lacks only something under a foot, the caption
  names that foot, or both, unless it has a lean, a hint, a dead end or a refusal to tell of.
- Par earns three fronds, up to three more wriggles earns two, and any other arrival earns one.

### Making a gully

Choose Gullies, and then Make a gully. Keys 1 to 6 pick a tool, by their places. The arrows move
about the picture, and Space uses the tool. Help has the rest.

- A draft starts as a copy of any gully, or as a blank of 20 by 12 or 32 by 18, which has no rock
  and has the animal and the ferns on its floor.
- It can have up to six boulders. Rock and a boulder replace each other, and the eraser takes either. The
  animal lies on its back, in any resting pose.
- Undo takes back a stroke, a change of pose or the start of a new draft, but never the name. A held
  Ctrl+Z counts once. The browser's own undo and redo reach the name only while its field has the
  focus, and typing a name never plays a key.
- A double click or tap on a card, here or in the list of gullies, does what a single one does,
  since that spot ignores presses for half a second, or until one lands elsewhere. An Enter that's
  held on a card paints nothing.
- After each change, the verdict is the first of these that applies. It's never an earlier draft's.
  1. The animal overlaps rock or a boulder, or is outside the map. Those of its squares are marked.
  2. A boulder has nothing under it, and is marked. The animal doesn't hold one up.
  3. The animal would fall, and is marked, or is overbalanced, and what's past the edge is marked.
  4. The ferns aren't on an empty square with rock under it, and are marked. The floor is rock, and
     a square that the animal starts on isn't empty.
  5. The draft has a par, has no way home, or is too big for 10,000 positions to settle that.
- While the ferns are being placed, each empty square that would give a way home is marked with its
  par. If there are over 10,000 positions, the page says that there may be more squares.
- A draft that's past verdicts 1 to 4 can be tried, which saves no score or attempt.
- A draft with a par can be kept, which opens it. It's listed by name under "Your gullies", and
  plays like the twelve, but doesn't count toward the 36 fronds. A name has 1 to 30 code points, so
  some emoji count as several, and it can't be all spaces.
- Two made gullies are the same when their size, rock, boulders, ferns and starting animal are.
  Keeping the same one again only renames it. Any other starts with no best or attempt.
- Deleting one asks first, and removes its best and attempt. A tab that's playing it opens The
  Brink.

### Links

- "Copy link" scrolls the list to show the link, under "Copied." or "Copy it from here:".
- A link is the page's address with no query, and then a gully and its name after the #, with no
  score. That part has only letters from A to Z in either case, digits, "-", "_" and "=". For a copy
  of one of the twelve under its own name, it has at most 160 characters. The same gully with the
  same name always gives the same link.
- Opening a link adds its gully and plays it. One that's already there keeps its name, best and
  attempt. If the link is cut short, fails its checksum, or holds what the maker wouldn't keep, the
  page says so, saves nothing, and opens the usual gully.
- The long links that the page used to give still open, though they have no checksum. Copying that
  gully's link gives a short one.

### What the browser keeps

It keeps your best scores, the gully that was last opened, an attempt at each gully, your made
gullies and one draft. All its tabs share them.

- An attempt has its position, boulders and count, and any number of steps of Undo, including
  Restarts. It comes back at rest, with no replay or sound, and a wriggle that was still tumbling
  counts. A gully that was left at home opens afresh, unless the arrival was undone or restarted.
- In each gully, the attempt that any tab changed last is kept. A tab takes it up only on a reload
  or on opening that gully, and choosing the gully that it's playing changes nothing. The list shows
  the wriggles of each unfinished attempt that has any, with this tab's count for the one in play.
- The draft that any tab saved last is kept, without its Undo, and "Make a gully" offers it with its
  name. If a tab couldn't save its own, that's still "your draft" there, and any that another tab
  has saved since is offered beside it. After any choice, Undo brings back the drawings that it
  replaced, first the one that was saved last, and then the tab's own. A tab that stays in the maker
  keeps its own drawing, and one that's reloaded there comes back to the saved draft.
- No save or link holds a position, a par or a solution. The page plays an attempt's wriggles again,
  and searches a made gully again before it plays it or lists its par.
- Each attempt and made gully has its own key, so tabs keep each other's, and one that can't be read
  or played is dropped alone. If the saved scores can't be read, they all start afresh.
- What the browser can't save lasts until the page is closed or reloaded, and play goes on. The page
  says so for the draft, a made gully or an attempt at one. When an attempt can't be saved, its
  earlier save is removed, so an earlier state never comes back.

### Limits

- Stet's pages are experimental, and this one has only been tried in Chromium.
- A roll is judged only at its frames, which are at most 3° apart, so it can slip past a corner
  between two of them. A blow is judged before rock lifts the animal, so a boulder can set off with
  the animal about a fifth of a square away.
- On a desktop, playing a thousand saved steps again takes under a second, when that gully or the
  list is opened. A search takes under a second for a gully like the twelve, and about eight for
  10,000 positions. The page can be used meanwhile, but a long list of made gullies can stutter.
- A reload during "Checking the gully…" drops the link, which then has to be opened again.
- A second tap on an arrow in the picture can be ignored, if it comes within half a second.

## What's proved

The proofs hold in any gully, but they share four gaps. Nothing proves that a wriggle or a search
ends, or that it doesn't panic. They're about the rules' answers, so what the page draws, and what
it saves and when, are only tested, except as said below. When the animal is tilted, "overlaps"
means by the rules' own separating-axis test, and both that and where a tilt puts each square are
only tested. And a roll is judged at its frames, with a knocked boulder already where it will stop.

- **Tipping (rule 1).** It tips only when the exact weighted mean of its squares is beyond its
  outermost support, toward that side, and about that support's top outer corner. If a swing leaves
  it held up and balanced, the wriggle ends there. At rest something holds it up, and it's leaning
  or wedged just when it's overbalanced. The gauge's figure is past the edge in just those cases,
  and names that side.
- **Overlaps (rule 2).** Its squares are clear of each other, of rock and of boulders that lie
  still. That holds at rest, at both stages of a swing, at each square of a fall, in each frame of a
  roll or a lean, and in the tilts that the animation adds. Those frames are at most 3° apart. No
  part passes through another.
- **Wriggles.** Each is one swing, and then only falls and rolls, each starting where the last
  ended. The swing moves one part to its next pose, and the body only if the part has no room. It
  falls only when nothing holds it up, and straight down. A roll is a whole quarter turn, and lands
  where its last frame has it. It tries a clean roll, a skid forward and a skid back, in that order,
  and only then leans, until it's caught or reaches 89°. The rock never changes.
- **Boulders.** A wriggle keeps them all, and moves only those that a roll strikes, which means that
  its next frame would overlap them if it didn't ride up. A knocked one goes a square at a time,
  down or onward, and never through rock or another boulder.
- **Marks.** The crossed boxes are just what one more degree would overlap. There are none while
  it's balanced, and at least one for a lean short of 89°. A foot is found to lack its footing just
  when it has nothing under it, and all else about being home holds.
- **Solutions (rule 4).** Each gets the animal home on its last move and no sooner, with no move
  refused. That's checked by a replay whenever a gully is made, so a flaw in the twelve fails the
  build. A made gully has no shorter solution than its par, and "No way home" is never false. It
  starts level and inside the map, with each boulder held up, and the ferns on an empty square over
  rock.
- **Searches (rule 5).** A route leads home, and no shorter one does. From a dead end, no series of
  wriggles does. Each par that's found for a square of the ferns is the fewest, and unless the
  search was cut short, no square with a way home is missed.
- **Saves (rules 7 and 8).** An unfinished attempt's text reads back as just that attempt, and one
  that's home as a fresh one. Even from edited text, each step is one that a player could reach in
  the wriggles that it counts. Keeping or removing an attempt writes only under its gully's key,
  bringing one back writes nothing, and no two made gullies have the same key. Only a pressed
  wriggle can record an arrival. Of the scores that the page could read, adding one never loses a
  best or makes one worse, and adding or forgetting one changes no other gully's.
- **Links (rules 10 and 11).** What follows the # reads back as exactly its gully and name, and has
  at most 300 characters, all of them allowed. The compiler checks that the code that copies a link
  never uses the browser's storage.

A few rules are checked as the program runs. A pose has to be in range, and a map a rectangle, or
the build fails. A link, a save or a draft is read only if it has a size that the maker offers, at
most six boulders and a resting pose, and a short link only if it's the very text that the page
would give. An attempt is saved only under a gully that has its start and its ferns.

## What's only tested

- **The balance point (rule 3).** Page tests weigh the animal as it's drawn, in every frame of play
  in three gullies, and the films check the point that the page is given in all twelve.
- **The animation (rule 6).** Tests film every wriggle that can be made in the twelve, 2,000 tumbles
  down random stairs, and play in generated drafts. Every 7 ms, they look for an overlap or a jump.
  They also pin the films' lengths, and allow a longer pause only where it prevents an overlap.
- **The draft (rule 9).** Two tabs draw, choose, reload and run out of storage at random.
- **Refusals and faults.** The proofs would still pass if more wriggles or drafts were refused, so
  generated ones are compared with plain versions. Tests also cover when a draft is too big, how one
  becomes a start, that the order of drawing doesn't matter, and which squares suit the ferns.
- **The shape of a roll.** Tests cover how a map is read, each pose's squares, whether a roll has
  room, how it rides and slides, the height of the center of weight, and that every loose boulder
  that's struck moves. In generated gullies, no roll hops or ends away from where it lands, and no
  boulder is left in the air.
- **The twelve.** A search shows that their pars are the fewest, and is itself compared with a plain
  chart from every position. Each one's opening advice is true of its solution.
- **Saves and links.** Tests cover that the page saves under the right key, and that no made gully
  has the key of one of the twelve. They cover a link's address before the #, the limit of 160, long
  links, and links that are cut short, mistyped or forged.
- **The rest of the page.** Page tests read back what it shows, play every solution, and use the
  maker, the list and the zoom by mouse, finger and keys. They try eight sizes of window, spoiled
  saves and full storage, and compare two tabs' random play with a plain account. The scripts in
  test/ try double presses, other keyboards, the browser's undo, odd names and a refusal to copy, in
  Chromium. No test hears the sound.

## The code

| In site/src | What it has |
|-|-|
| rules/ | These are the rules and their claims, in whole numbers. Start at wriggle.stet. |
| rules/proofs/ | This shows why the search's answers are true. |
| gullies | It has the twelve's maps and solutions. |
| drawing/ | It turns scenes into shapes, and wriggles into films. A boulder is timed in trip.stet. |
| app, mode | The page is in app, and mode says whether it's waiting, playing, drawing or trying. |
| game, projector, scout | They hold the state of play, the animation and the hints. |
| billing | It gives the title, par, best, fronds, advice and sky of a gully or a try. |
| maker, inspector | They hold the tools, Undo and the verdict, by rules/layout, faults, check and survey. |
| visits | It goes to a gully from the list, a link or a reload. Links are in rules/design and packing. |
| attempts, drafts, records, settings, shelf | They hold what the browser keeps, which its tabs share. |
| commands, controls | They turn keys and buttons into wriggles and edits. |
| margin, slices, sound, words | They give the gauge's figure, pauses in a search, the noises and the wording. |
| views/ | This is the markup, with each file's styles beside it. |
| reading, making and exploring.tests | The tests share these helpers, with drawing/filming, rules/staging and rules/drafting. |

It uses Stet's look, icons, dialog, shortcuts and zoomable, with undo for the draft, and toasts for
news of links and saves. A message about a position or a draft isn't a toast, since it has to stay
for as long as that does. An attempt doesn't use undo, whose steps can't be read out to save. It
leaves out tooltips, since pointing at a control already shows its effect in the picture, and
list_keys, since the maker's cursor moves in a grid and not a list.
