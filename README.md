# Right the Ankylosaur

An armored dinosaur is on its back in a rocky gully. Swing its tail, neck and legs to shift its
balance, and tumble it down the ledges until it stands beside the ferns. There are twelve gullies,
and you can make your own, and send them to a friend.

Press an arrow beside a part, a button or a key: Q and W for the tail, A and S for the neck, and Z
and X for the legs. Point at a wriggle to see where it would put the balance point. U undoes, R
restarts and H gives a hint. The page tells you if you reach a dead end. A wriggle that's pressed
during a roll is ignored, and one during a swing, a fall or a lean cuts that short. The browser
keeps your best scores, the gully that was last opened, and your attempt at each gully.

A key that types a Latin letter goes by that letter. One that types a sign, a letter of another
alphabet or one of its vowel marks acts as the key in its place on a US keyboard. Typing a name
never plays a key.

The buttons above the picture zoom it, up to eight times. In play, the zoom follows the animal. A
drag moves the picture and a pinch zooms it, which in the maker needs the Pan tool.

To make a gully, choose Gullies, and then Make a gully. Keys 1 to 6 pick a tool, by their places.
The arrows move about the picture, and Space uses the tool. Help has the rest.

It's a page of HTML and SVG, written in Stet. Stet's pages are experimental, and this one has only
been tried in Chromium. It needs Node 22.15 or later to build.

    stet run --watch    # serves it, and prints its address
    stet prove --thorough && stet test --thorough --scripts
    stet release        # writes the site to site/dist

## The rules

- The animal is 19 squares. The club weighs 9, the head 2 and each of the others 1. Its body means
  those squares, so the tips of some spikes and horns are drawn a little outside it.
- A wriggle moves one part to its next pose. A part that meets rock stays put, and shoves the body
  the other way. If there's no room for that, or another part is in the way, the wriggle is refused
  and isn't counted.
- A support is rock or a boulder directly under one of its squares. With none, it falls. It tips
  only when its center of weight is beyond the outermost one, so it holds when that's on the edge.
- A tip becomes a quarter roll if there's room, and the center of weight ends up lower. On the way
  it can ride up over rock, and skid a square. Otherwise it leans until something catches it, and
  heaves itself level before its next wriggle. If it can't tip by even a degree, it's wedged, and
  stays level. Its balance is always measured while it's level.
- A roll is judged only at its frames, which are at most 3° apart. So it can slip past a corner that
  it would have touched between two of them.
- While it rests leaning or wedged, a crossed box marks each rock square or boulder that one more
  degree of tip would run into. The marks go when it moves, and never hide the balance point.
- A roll knocks the loose boulders that it strikes beyond the edge. They roll on and drop until
  they're stopped. It treats one as rock if that's behind the edge, or would run into the animal. A
  swing or a lean doesn't move them, so one can hold up a lean. The blow is judged before rock lifts
  the animal, so a boulder can set off with it about a fifth of a square away.
- A boulder, rolling or still, is never drawn in the animal's squares, rock or another boulder, by
  more than rounding, which is a two-hundredth of a square. After a blow, the roll pauses while the
  boulder goes up to four squares, and for longer only if something would otherwise meet it.
- It's home when it's upright on two straight legs, with something under each foot, and one foot
  level with the ferns and within two squares. Par earns three fronds, up to three more wriggles
  earns two, and any other arrival earns one.
- If all that's missing is something under a foot, the caption names that foot, or both. That takes
  the place of the opening advice only, so a lean, a hint, a dead end or a refusal comes first.

## What's kept

- Each gully keeps its own attempt: the position, the boulders, the count and every step of Undo,
  including a Restart. It comes back at rest, with no replay or sound. A wriggle that was still
  tumbling counts.
- A gully that was left at home opens afresh. Undoing the arrival, or restarting from it, makes the
  attempt unfinished again.
- The list of gullies shows how many wriggles each unfinished attempt has, if any. For the gully
  that's being played, that's this tab's count.
- In one gully, the attempt that any tab changed last is the one that's kept. A tab takes it up only
  on a reload or on opening that gully, and choosing the gully that it's playing changes nothing.
- What's saved is the wriggles and Restarts, which are played again by the rules. An attempt that
  can't be read or played is dropped, and its gully starts afresh. Nothing else is touched.
  There's no limit on the steps. Playing a thousand again takes under a second on a desktop, when
  that gully or the list is opened.
- If the browser can't save an attempt, play goes on, and it lasts until the page is closed or
  reloaded. What was saved of it before is removed, so an earlier state never comes back.

## Making a gully

- A draft is a copy of any gully, or blank at 20 by 12 or 32 by 18. A blank one has no rock, and has
  the animal and the ferns on its floor. Six boulders is the most. Rock and a boulder replace
  each other, and the eraser takes either. The animal lies on its back, in any resting pose.
- Undo takes back a stroke, a change of pose, or the start of a new draft, but never the name. The
  browser keeps the draft that any tab changed last, without its Undo. A tab that's reloaded in the
  maker comes back to it.
- A held Ctrl+Z counts once. The browser's own undo and redo reach the name only while its field has
  the focus.
- "Make a gully" offers the draft that any tab saved last, with its name. After starting a new one,
  Undo brings back that drawing, and then the one that this tab held, if that's another. A tab that
  stays in the maker keeps its own drawing, whatever another saves.
- A draft that the browser couldn't save is still "your draft" in its own tab. If another tab has
  saved one since, that's offered beside it, and whichever is chosen, Undo brings back the other.
- A double click or double tap on a card, here or in the list of gullies, does just what a single
  one does. For half a second, another press on that spot is ignored, unless one lands elsewhere
  first. An Enter that's held on a card paints nothing.
- After each change, the verdict is the first of these that applies. It's never an earlier draft's.
  1. The animal overlaps rock or a boulder, or is outside the map. Those of its squares are marked.
  2. A boulder has nothing under it, and is marked. The animal doesn't hold one up.
  3. The animal would fall, and is marked, or is overbalanced, and what's past the edge is marked.
  4. The ferns aren't on an empty square with rock under it, and are marked. The floor is rock.
  5. Its par, or "No way home", or that it's too big, if 10,000 positions don't settle that.
- A square that the animal starts on isn't empty, so the ferns can't go there, and it's never marked
  for them.
- While the ferns are being placed, each square that would give a way home is marked with its par.
  If 10,000 positions aren't all that there are, it says that there may be more.
- A draft that's past 1 to 4 can be tried. A try saves no score or attempt.
- Only a draft with a par can be kept, which opens it. It's listed by name under "Your gullies", and
  plays like the twelve, but doesn't count toward the 36 fronds.
- A name has 1 to 30 characters, and can't be all spaces. Its characters are code points, so an
  emoji that's built from several counts as several.
- Two made gullies are the same when their size, rock, boulders, ferns and starting animal are.
  Keeping the same one again only renames it. Any other starts with no best or attempt.
- Deleting one asks first, and removes its best and attempt. Any tab that's playing it opens The
  Brink.
- Each is saved under its own key, so tabs keep each other's, and a damaged one is dropped alone. If
  the browser can't save one, its attempt or the draft, the page says so, and that lasts until the
  page is closed or reloaded.
- A link holds a gully and its name after the #, and no score. Opening it adds the gully and plays
  it. One that's already there keeps its name, best and attempt. If the link is cut short, fails its
  checksum, or holds what the maker wouldn't keep, the page says so, saves nothing, and opens the
  usual gully.
- After the #, a link has at most 160 characters for a copy of one of the twelve under its own name,
  and at most 300 for any other gully. They're all A to Z in either case, digits, "-", "_" or "=".
  The same gully with the same name always gives the same link.
- Before the #, a link is the page's address with no query, however the page was reached.
- The long links that the page used to give still open, though they have no checksum. Copying that
  gully's link gives a short one.
- "Copy link" scrolls the list to show the link, and "Copied." or "Copy it from here:".
- No save or link holds a par or a solution. Each page searches for them again, before it plays the
  gully or lists its par. On a desktop that takes under a second for a gully like the twelve, and
  about eight for 10,000 positions. The page can be used meanwhile.

These must always hold:

- Nothing is drawn passing through a boulder, in any gully.
- No choice in "Make a gully" loses a drawing that Undo can't bring back.
- Every gully that can be kept, or opened from a link or a save, has a solution replayed under the
  same rules, and no shorter one than its par.
- A link opens exactly the gully that it was made from.
- No link that the page gives has more than 300 characters after the #.
- Copying a link changes nothing that's saved.
- A best or an attempt belongs to one gully, and never shows on, or changes, another.

## Limits

- A reload during "Checking the gully…" drops the link, which then has to be opened again.
- A second tap on an arrow in the picture can be ignored, if it comes within half a second.
- A long list of made gullies can stutter while its pars are found.

## What's proved

These hold in any gully, with four gaps that they all share:

- Nothing proves that a wriggle or a search ends, or that it doesn't panic.
- They're about the rules' answers. What the page draws, and what it saves and when, are only
  tested, except where a line below says otherwise.
- When the animal is tilted, "overlaps" means by the rules' own test, the separating-axis test. That
  the test is right, and where a tilt puts each square, are only tested.
- A roll is judged at its frames, and a knocked boulder counts as already being where it will stop.

Play:

- **It tips only when its center of weight lies beyond its outermost support,** toward that side,
  and about that support's top outer corner. The center is the exact weighted mean of its squares.
  If a swing leaves it held up and balanced, the wriggle ends there.
- At rest, something holds it up. It's leaning or wedged exactly when it's overbalanced. The gauge's
  figure is past the edge in just those cases, and names that side.
- **Its squares never overlap each other, rock or a boulder that's lying still:** at rest, at both
  stages of a swing, at each square of a fall, and in each frame of a roll or a lean. Those frames
  are at most 3° apart, and the tilts that the animation adds between them are clear too. No part
  passes through another. That a boulder that's still rolling keeps clear of the animal, and of
  other boulders, is only tested.
- **A wriggle is one swing, and then only falls and rolls, each starting where the last ended.** The
  swing moves just one part, to its next pose, and moves the body only if the part has no room. It
  falls only when nothing holds it up, and straight down. A roll is a whole quarter turn, and lands
  where its last frame has it. It tries a clean roll, a skid forward and a skid back, in that order,
  and only then leans, until it's caught or reaches 89°. The rock never changes.
- **A wriggle keeps every boulder, and moves only those that a roll strikes.** A knocked one goes a
  square at a time, down or onward, and never through rock or another boulder. "Strikes" means that
  the roll's next frame would overlap it, if the animal didn't ride up, so the two needn't touch.
  That every loose one that's struck does move is only tested.
- **The crossed boxes are just the rock and the boulders that one more degree of tip would
  overlap.** There are none while it's balanced, and at least one for any lean short of 89°.
- A foot is found to be missing its footing just when it has nothing under it, and all else about
  being home holds.

Solutions and hints:

- **Every gully's solution gets the animal home on its last move, and no sooner,** by the rules that
  the page plays by, with no move refused. That's checked by a replay each time a gully is made,
  which for the twelve is while the page is built.
- **The search behind the hints never gives a false answer.** A route that it gives leads home, and
  no shorter one does. If it reports a dead end, no series of wriggles leads home, however long.
- **A made gully has no shorter solution than its par,** whether it came from the maker, a link or a
  save. If the check says "No way home", there is none.
- A made gully starts with the animal level and inside the map, each boulder held up, and the ferns
  on an empty square over rock. Turning the drawing into that start is only tested.
- **Each par that's found for a square of the ferns is the fewest wriggles,** and unless the search
  was cut short, no square with a way home is missed. Leaving out the squares that don't suit ferns
  is only tested.

Saves and links:

- **An unfinished attempt's saved text reads back as just that attempt,** with every step of Undo,
  and one that's home reads back as a fresh one. Even from edited text, each step is a position that
  a player could reach from the gully's start, in the wriggles that it counts.
- Keeping or removing an attempt writes only under that gully's key, and bringing one back writes
  nothing. Two different made gullies never have the same key. That none has the key of one of the
  twelve, and that the page uses the right key, are only tested.
- Only a press of a wriggle can record an arrival. Adding it to the scores never loses a best, makes
  one worse, or changes another gully's, and forgetting one changes no other. That's about the
  scores that the page could read: if their saved text is spoiled, they all start afresh.
- **What follows the # in a link reads back as exactly the gully and the name that it was made
  from.** It has **at most 300 characters,** and only the allowed ones. Nothing is proved of the
  address before the #. The 160 for the twelve, refusing a link that's cut short or mistyped, and
  reading a long one are only tested.
- **The code that copies a link never uses the browser's storage.** The compiler checks that.

## What's checked at run time

A pose's stages have to be in range, and a map has to be a rectangle. A gully that breaks either
rule, or has no solution that replays, fails the build.

A link, a save or a draft is read only if it has a size that the maker offers, at most six boulders,
and a resting pose. A short link also has to be the very text that the page gives for what it holds.
An attempt is saved only under a gully that has its start and its ferns.

## What's only tested

- How a map is read, and which squares each pose has.
- When a wriggle is refused. The proofs would still pass if more were refused, so a test compares
  that with a plain version, in generated gullies.
- Whether there's room for a roll, how high it rides and how far it slides, and the height of the
  center of weight, by which a roll has to go downhill. In generated gullies too, a roll doesn't
  hop, all its squares end just where it lands, and no boulder is left in the air.
- That the twelve's pars are the fewest wriggles possible, by a search of each. The search is also
  compared with a plain chart of the twelve gullies, from every position that can be reached.
- That each gully's opening advice is true of its solution.
- The animation as a whole. Tests film every wriggle from every position that can be reached in the
  twelve, 2,000 tumbles that knock boulders down random stairs, and play in generated drafts. They
  look every 7 ms. No two of the animal's squares may overlap, and nothing may jump. Neither the
  animal nor a boulder may be in rock or another boulder by more than rounding. On the stairs, a
  pause may be longer than usual only where there would have been an overlap.
- That the balance point is always marked at the center of weight. Page tests weigh the animal as
  it's drawn, in every frame of swings, rolls, falls and a lean in three gullies. The filmed test
  checks the point that the page is given, in all twelve.
- All else that the page shows, and its controls. Page tests read back the animal, the rock, the
  boulders, the supports, the marks and the scores, and play every solution at the keyboard. In
  eight sizes of window, each kind of caption has to stay off the picture. No test hears the sound.
- That attempts are kept across reloads, gullies and tabs. Two tabs play at random, and are compared
  with a plain account of what each should show. Others try spoiled text and full storage.
- Which fault a draft is given, and when it's too big. The proofs would still pass if more drafts
  were refused, so generated ones are compared with a plain version, and then played.
- Which draft is offered, and that no choice loses a drawing. Two tabs draw, choose, reload and run
  out of storage at random.
- That the order of drawing makes no difference to a layout.
- The maker, the list and the zoom, by mouse, finger and keys. Page tests cover keeping, deleting
  and links, with several tabs, spoiled saves, forged links and full storage.
- That a copied link comes into view. test/links.py tries that in a Chromium that refuses to copy,
  and sends odd names.
- That two presses on a card do what one does. test/cards.py tries that in Chromium, by mouse and
  by finger, over each kind of control that a card covers.
- That the browser's undo and redo leave the name alone. test/undoing.py asks for them in Chromium,
  by keys and as a menu does, with the focus in the field and out of it.
- Other keyboards. test/keyboards.py plays every key in Chromium, in several layouts.

## The code

| In site/src | What it has |
|-|-|
| rules/ | The rules and their claims, in whole numbers. Start at wriggle.stet |
| rules/proofs/ | Why the search's answers are true |
| gullies.stet | The maps and their solutions |
| drawing/ | Turns the rules' scenes into shapes and timed frames |
| game, projector, scout | The state: play, animation and hints |
| maker, inspector | The draft, and its verdict. Their rules are layout, faults, check and survey |
| visits | Going to a gully, from the list, a link or a reload. A link's rules are design and packing |
| attempts, records, settings, shelf | What the browser keeps |
| views/ | The markup, each file with its own styles |

It uses Stet's look, icons, dialog, shortcuts and zoomable, with undo for the draft, and toasts for
news of links and saves. A message about a position or a draft isn't a toast, since it has to stay
for as long as that does. An attempt doesn't use undo, whose steps can't be read out to save. It
leaves out tooltips, since pointing at a control already shows its effect in the picture, and
list_keys, since the maker's cursor moves in a grid and not a list.
