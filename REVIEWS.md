# Reviews

## 2027-01-08, of 6a42541

It has two small bugs. I found no panic, wrong par, false hint, or link that opens another gully.

### What I tried

- In Chromium, by real mouse and key events: play, Undo from home, keys under a dialog, the zoom,
  double clicks, and painting the map's corners in six sizes of window.
- Links: opened twice, pasted into an open tab, gone back from, percent-encoded, malformed, with a
  query, and with odd names. The longest, of 299 characters, opened in 6 seconds with par 37, and
  its hints led home in 37.
- Saves: two tabs, deleting a gully that another tab is playing, full storage and spoiled text.
- 3,600 copies of the twelve with scribbled rock and boulders. In those that could start, I filmed
  160,000 wriggles that roll, looking every 7 ms. The animal was never in rock, nothing jumped, and
  no boulder was left in the air. Seventeen showed bug 2.
- README.md's gap about slipping past a corner. In the twelve it's at most a twentieth of a square,
  and isn't drawn, so it does no harm.

### Bugs

**1. "Copy link" passes on the query that the page was opened with.**

- Input: open a link to Far Ferns with `?fbclid=IwAR0secret&utm_source=chat` before its #, as some
  apps and newsletters would add. Choose Gullies, and press "Copy link".
- Right answer: the same link that the sender copied. README.md says "The same gully with the same
  name always gives the same link", and the ticket adds "in any browser".
- It did: gave `/?fbclid=IwAR0secret&utm_source=chat#g=CUZh…`. The link still opens, but it's
  longer by the whole query, and hands this visitor's tracking id to whoever gets it.

**2. In a made gully, the animal can be drawn inside a boulder that it has knocked.**

- Input: copy The Overhang, put boulders on (11, 13) and (11, 12), and keep it, with par 12. Turn
  on "Show its squares and weights", and play W S X Z Q. Squares are (column, row), from 0.
- Right answer: the two never overlap. SPEC.md says "Its body never overlaps rock", and README.md
  says that of boulders too, and allows the animation only a two-hundredth of a square.
- It did: during the last tumble, drew the head's square a quarter of a square into the rolling
  boulder, near (8, 14), on every try. It lasts about two frames, and where things come to rest is
  right. The club does the same in a try of Rockslide with one more boulder, on (16, 13), at the end
  of Q S X S Q Q A X Q.

### For the owner to decide

1. **A second tab can wipe out a draft, with no warning or Undo.** Open two tabs, and draw a draft
   in the first. In the second, "Make a gully" doesn't offer "Go on with your draft". Pick a blank
   there, and reload the first: the drawing and its name are gone. README.md does say that the draft
   changed last is the one kept. Should the second tab offer the saved draft, or ask first?
2. **Undo after starting a new draft brings back the drawing under the wrong name.** Name a draft
   "Mine", copy Rockslide, and undo: it's now "Rockslide". README.md says that Undo leaves the name.
3. **A reload during "Checking the gully…" drops the link, and says nothing.** That wait can be
   eight seconds, and the link has already left the address. The Brink opens, and the friend has to
   find the link again.
4. **A double click on a card in "Make a gully" also paints rock.** At 1280 by 800, one on "Copy By
   a Hair" gave a copy with an extra square of rock, and par 6 in place of 4.
5. **If the saved scores can't be read, every best goes, and the page doesn't say so.** I cut the
   text short by hand, so this should be rare. A spoiled attempt or gully is dropped alone.

These are only blemishes:

- With full storage, "Your changes couldn't be saved" covers "Next gully" at 1280 by 800.
- After a reload in the maker, the list marks The Brink as current if a made gully was last opened.
- "Your gullies" puts "Éboulis" after "Zebra", and a name can be one invisible character (U+3164).

## 2027-01-08, second review, of db2df18

It has two more small bugs, numbered on from those above, which are still open. I found no panic,
wrong par, or lost best or attempt.

### What I tried

All of it was on the released build, in Chromium. Touch was emulated, and I tried no other browser.

- A separate copy of the rules and of the link's format, written in other languages from the code.
  The page agreed with it on the pars of 120 made gullies, on every fern mark in 40, and on links.
- With that copy, searches for a lean that swings past its balance or reaches 89°, which found none,
  and 54,000 wriggles that knock boulders down drawn staircases, which found bug 4.
- Touch: taps, strokes and a pinch. Keys: held, with modifiers, and after the focused button has
  gone. A stroke that's let go outside the picture, and pressing the zoom buttons over the draft.
- Storage that's blocked outright, coming Back to a cached page after playing in a newer one, a slow
  script, /index.html, dark mode, and windows down to 320 by 568.
- Large inputs: 120 made gullies, and attempts of a thousand steps, which opened in about a second.
  In a gully of 37,000 positions, the slowest answer that I saw to Hint took 3 seconds.
- 1,350 random presses, links and reloads in two tabs, with no error.

### Bugs

**3. Holding Ctrl+Z in the maker erases the name that was typed.**

- Input: start a blank draft, type "My 5 cliffs" as its name, and click three squares of rock. With
  the focus still on the picture, hold Ctrl+Z until the key repeats, as one would to undo all three.
- Right answer: only strokes are taken back. README.md says "Undo takes back a stroke, a change of
  pose, or the start of a new draft, but not the name."
- It did: took back one square, then emptied the name at the first repeat, and saved the draft that
  way. Neither Undo nor a reload brings it back, though Ctrl+Shift+Z does, before a reload. In a copy
  it's easier to miss: "Rolling Stone two" became "Rolling Stone". A single press is fine.

**4. In a made gully, one boulder can be drawn rolling inside another.**

- Input: open this link, which has par 26, and play W A W W W Q Q Q Q S.

      #g=BlN0YWlycyASHhEFBQEAAgICAAAAAAAAAAAAAAAAAAAAAAAAAAAAAAAAAAAAAH8AAAD_AAAA_wMAAP8HAAD_BwAA_wcAAP8fAAD_HwAA__8AAP__DwD__z8ACQgQDxUQ=eaa9776e

- Right answer: the three boulders stay apart. README.md says that a knocked one goes "never through
  rock or another boulder". Its only warning of a drawn overlap is of the animal and a boulder.
- It did: on the last wriggle, drew two boulders as one from column 22 to column 30, for 0.4 seconds,
  on each try. They part at the end, and come to rest in the right places.
- Bug 2 also goes deeper than a quarter of a square. In this link, after Q Q Q W W W W Q Q, a boulder
  goes right through the club, with their middles 0.17 apart. In the same wriggle, one rolls through
  another that has stopped on (28, 17).

      #g=BlN0YWlycyASHBEGBwAGAgICAAAAAAAAAAAAAAAAAAAAAAAAAAAAAAAAAAAAAAAAAAAAAAAAfwAAAH8AAAB_AAAA_x8AAP8fAAD_fwAA_38AAP__AQD__wEACwsMCw0NERAREQ=e4e7c9f0

### For the owner to decide

6. **A quick tap on the next arrow in the picture is dropped.** On a phone, in The Brink, tap the
   tail's arrow, and within half a second tap its new arrow, a square away. The animal is at rest and
   the arrow is showing, but nothing happens. A double click on a leg's arrow also counts once, as a
   page test expects. Quick taps on the buttons all count. Should they on the arrows?
7. **A long list of made gullies stutters while its pars are found, on every visit.** With 30, that
   took 8 seconds, with stalls of up to a third of a second. With 100 it took 38, of which 11 were
   stalls, of up to three quarters of a second. README.md says "The page stays responsive meanwhile."

This is only a blemish:

- Copy one gully's link and then another's, and both say "Copied."
