# Reviews

## 2027-01-09, at a98700d

Cells are (x, y), counted from the meadow's top left. The gate is at (36, 48), and times are the
festival's clock.

**Tried.** All 9,999 festivals left alone: each has 100,000 pieces, and clears in 7:56 to 11:37.
120 festivals with random strokes and marks, and 80 in which marks keep pushing the last stage on to
longer ways round: all cleared, and in the 120 no loaded wagon crossed a mark that it could avoid. One
way round and one mark, begun at each of 420 seconds of the first festival. In Chromium: marking twice,
then "Keep going", a lost GPU and a new festival; the caption on eleven more sizes of screen; moving
the picture under the mouse; and random steps. Not tried: a real GPU, and the sound.

### Bugs

**1. A marked panel by the gate can wait a minute and a half, while 92 wagons set out from there.**

- Input: in festival 1, left alone, pause at 1:57. Drag from (36, 47) through (38, 47) and (38, 44) to
  (36, 44), which pegs out a way round of six panels. Click (36, 45), the third panel from the gate,
  and carry on. In a page test, `open_desktop()`, Pause, Start over, and then 8× for 13,250ms gets to
  that moment.
- Right answer: the ticket and the README say that a wagon lifts it "as soon as it can". It's free to
  go at 2:01, with no road beyond it, so it should be gone a few seconds later. If the same is done at
  1:56 or 1:58, it's gone within three seconds of being free.
- What it did: it stayed down until 3:28, red and crossed, with the caption "Nothing depends on it, so
  a wagon will lift it". In those 87 seconds, 92 wagons were sent out of the barn on other jobs. The
  one that lifted it came from (60, 12), 72 panels away.
- How often: of the 420 starting seconds from 0:11 to 7:10, 365 waited 5 seconds or less, but 45 waited
  19 or more, and 22 a minute or more. 2:09, 2:10 and 3:16 each waited over 75.

**2. Once an arrow has moved the picture, the caption is wrong about what a click will do.** It's
minor, as the next move of the mouse puts it right.

- Input: in festival 1 at 1200 by 600, pause and zoom in once. With the meadow focused, point the mouse
  at the panel (32, 30). Press the right arrow, and click without moving the mouse.
- Right answer: the caption is about what's under the pointer, which is now the big wheel. The ticket
  has it say "what a click will do".
- What it did: two seconds after the arrow, it still said "Road panel … Not marked. Click to mark it
  for lifting." The click marked nothing, and put the big wheel first in line. From (36, 39), the same
  steps mark a different panel from the one that the caption describes.

### For the owner to decide

- **A way round by the gate can wait a minute to be laid.** Drawn at 2:39, the six pegs above were
  still waiting at 3:34, though there were panels in the yard and 60 wagons had set out. Their wagon
  came from the middle of the meadow. No rule says how soon a road is laid, but the ruts are charged
  for meanwhile.
- **A marked panel in a new road does get the new road's grace,** unless it's at the end. Marked as the
  last peg was laid, the fourth panel of a spur of seven wasn't spare for another 12 seconds. The
  README says that it "doesn't get the few seconds' grace".
- **An empty wagon that's going from one job to the next may cross a marked panel,** although there's
  unmarked road between the two. It happened in most of the 120 festivals. It adds no wear.
- **"It's kept for a new road" can be said when there's no new road,** and no peg. Left alone,
  festival 7 says it of (4, 34) for about four seconds, up to 4:45.
- **Nothing proves that a mark stays until the player takes it off.** In a copy whose planner took a
  mark off by itself, the claims of planner.stet and world.stet were all still proved. Today's planner
  doesn't do that.
