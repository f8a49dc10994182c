# Reviews

## 2027-01-08, of 6a42541

It has two small bugs. I found no panic, wrong par, false hint, or link that opens another gully.

### What I tried

- In Chromium, by real mouse and key events: play, Undo from home, keys under a dialog, the zoom,
  double clicks, and painting the map's corners in six sizes of window.
- Links: opened twice, pasted into an open tab, gone back from, percent-encoded, malformed, with a
  query, and with odd names. The longest, of 299 characters, opened in 6 seconds with par 37, and
  its hints led home in 37.
- Saves: two tabs, deleting a gully that another tab is playing, full storage and spoiled text.
- 3,600 copies of the twelve with scribbled rock and boulders. In those that could start, I filmed
  160,000 wriggles that roll, looking every 7 ms. The animal was never in rock, nothing jumped, and
  no boulder was left in the air. Seventeen showed bug 2.
- README.md's gap about slipping past a corner. In the twelve it's at most a twentieth of a square,
  and isn't drawn, so it does no harm.

### Bugs

**1. "Copy link" passes on the query that the page was opened with.**

- Input: open a link to Far Ferns with `?fbclid=IwAR0secret&utm_source=chat` before its #, as some
  apps and newsletters would add. Choose Gullies, and press "Copy link".
- Right answer: the same link that the sender copied. README.md says "The same gully with the same
  name always gives the same link", and the ticket adds "in any browser".
- It did: gave `/?fbclid=IwAR0secret&utm_source=chat#g=CUZh…`. The link still opens, but it's
  longer by the whole query, and hands this visitor's tracking id to whoever gets it.

**2. In a made gully, the animal can be drawn inside a boulder that it has knocked.**

- Input: copy The Overhang, put boulders on (11, 13) and (11, 12), and keep it, with par 12. Turn
  on "Show its squares and weights", and play W S X Z Q. Squares are (column, row), from 0.
- Right answer: the two never overlap. SPEC.md says "Its body never overlaps rock", and README.md
  says that of boulders too, and allows the animation only a two-hundredth of a square.
- It did: during the last tumble, drew the head's square a quarter of a square into the rolling
  boulder, near (8, 14), on every try. It lasts about two frames, and where things come to rest is
  right. The club does the same in a try of Rockslide with one more boulder, on (16, 13), at the end
  of Q S X S Q Q A X Q.

### For the owner to decide

1. **A second tab can wipe out a draft, with no warning or Undo.** Open two tabs, and draw a draft
   in the first. In the second, "Make a gully" doesn't offer "Go on with your draft". Pick a blank
   there, and reload the first: the drawing and its name are gone. README.md does say that the draft
   changed last is the one kept. Should the second tab offer the saved draft, or ask first?
2. **Undo after starting a new draft brings back the drawing under the wrong name.** Name a draft
   "Mine", copy Rockslide, and undo: it's now "Rockslide". README.md says that Undo leaves the name.
3. **A reload during "Checking the gully…" drops the link, and says nothing.** That wait can be
   eight seconds, and the link has already left the address. The Brink opens, and the friend has to
   find the link again.
4. **A double click on a card in "Make a gully" also paints rock.** At 1280 by 800, one on "Copy By
   a Hair" gave a copy with an extra square of rock, and par 6 in place of 4.
5. **If the saved scores can't be read, every best goes, and the page doesn't say so.** I cut the
   text short by hand, so this should be rare. A spoiled attempt or gully is dropped alone.

These are only blemishes:

- With full storage, "Your changes couldn't be saved" covers "Next gully" at 1280 by 800.
- After a reload in the maker, the list marks The Brink as current if a made gully was last opened.
- "Your gullies" puts "Éboulis" after "Zebra", and a name can be one invisible character (U+3164).
