# Reviews

## 2027-01-09, at a98700d

Cells are (x, y), counted from the meadow's top left. The gate is at (36, 48), and times are the
festival's clock.

**Tried.** All 9,999 festivals left alone: each has 100,000 pieces, and clears in 7:56 to 11:37.
120 festivals with random strokes and marks, and 80 in which marks keep pushing the last stage on to
longer ways round: all cleared, and in the 120 no loaded wagon crossed a mark that it could avoid. One
way round and one mark, begun at each of 420 seconds of the first festival. In Chromium: marking twice,
then "Keep going", a lost GPU and a new festival; the caption on eleven more sizes of screen; moving
the picture under the mouse; and random steps. Not tried: a real GPU, and the sound.

### Bugs

**1. A marked panel by the gate can wait a minute and a half, while 92 wagons set out from there.**

- Input: in festival 1, left alone, pause at 1:57. Drag from (36, 47) through (38, 47) and (38, 44) to
  (36, 44), which pegs out a way round of six panels. Click (36, 45), the third panel from the gate,
  and carry on. In a page test, `open_desktop()`, Pause, Start over, and then 8× for 13,250ms gets to
  that moment.
- Right answer: the ticket and the README say that a wagon lifts it "as soon as it can". It's free to
  go at 2:01, with no road beyond it, so it should be gone a few seconds later. If the same is done at
  1:56 or 1:58, it's gone within three seconds of being free.
- What it did: it stayed down until 3:28, red and crossed, with the caption "Nothing depends on it, so
  a wagon will lift it". In those 87 seconds, 92 wagons were sent out of the barn on other jobs. The
  one that lifted it came from (60, 12), 72 panels away.
- How often: of the 420 starting seconds from 0:11 to 7:10, 365 waited 5 seconds or less, but 45 waited
  19 or more, and 22 a minute or more. 2:09, 2:10 and 3:16 each waited over 75.

**2. Once an arrow has moved the picture, the caption is wrong about what a click will do.** It's
minor, as the next move of the mouse puts it right.

- Input: in festival 1 at 1200 by 600, pause and zoom in once. With the meadow focused, point the mouse
  at the panel (32, 30). Press the right arrow, and click without moving the mouse.
- Right answer: the caption is about what's under the pointer, which is now the big wheel. The ticket
  has it say "what a click will do".
- What it did: two seconds after the arrow, it still said "Road panel … Not marked. Click to mark it
  for lifting." The click marked nothing, and put the big wheel first in line. From (36, 39), the same
  steps mark a different panel from the one that the caption describes.

### For the owner to decide

- **A way round by the gate can wait a minute to be laid.** Drawn at 2:39, the six pegs above were
  still waiting at 3:34, though there were panels in the yard and 60 wagons had set out. Their wagon
  came from the middle of the meadow. No rule says how soon a road is laid, but the ruts are charged
  for meanwhile.
- **A marked panel in a new road does get the new road's grace,** unless it's at the end. Marked as the
  last peg was laid, the fourth panel of a spur of seven wasn't spare for another 12 seconds. The
  README says that it "doesn't get the few seconds' grace".
- **An empty wagon that's going from one job to the next may cross a marked panel,** although there's
  unmarked road between the two. It happened in most of the 120 festivals. It adds no wear.
- **"It's kept for a new road" can be said when there's no new road,** and no peg. Left alone,
  festival 7 says it of (4, 34) for about four seconds, up to 4:45.
- **Nothing proves that a mark stays until the player takes it off.** In a copy whose planner took a
  mark off by itself, the claims of planner.stet and world.stet were all still proved. Today's planner
  doesn't do that.

## 2027-01-09, a second look, at f649a98

The code hasn't changed since the review above, so its findings stand, and aren't repeated.

**Tried.** The built page in Chromium, in real time: double clicks and taps on Close, and a double
click on Start over; dragging with the right and middle buttons, off the canvas and round in a loop; a
stage that closes while a row is being dragged; the music, which stops for the question and for Pause;
a worker that can't be loaded at first; storage that's forbidden; and a solid block of road, all
marked. Three festivals got about 1,000 random clicks, keys and strokes each, and all cleared, with the
pieces, the panels and the bill adding up on every frame. The page's surveyor's bill is the same as a
native build's for festivals 1 to 20. With the software GPU: crosses on three phones, and windows from
100 to 9,000 pixels wide. Without the page: the crowd in 40 festivals, and marking and unmarking every
panel at 32 moments. Not tried: a real GPU, and listening to the music.

### Bugs

**1. Marking a panel and unmarking it, all while paused, changes the bill.** So a stray click can't be
undone.

- Input: open `/?festival=7`. Press Pause, and then Start over and agree, so that the clock stands at
  0:11. Click (14, 14), in the aisle of the Kingfisher Stage, and click it again. Press 8×, and leave
  it alone.
- Right answer: £2,910, and "You matched the surveyor", which is what the same steps give without the
  two clicks. No time passed while the mark was on, and there's only one way to the gate, so this isn't
  case 5's tie. The ticket says that marking costs nothing, and that an unmarked panel "counts as it
  did before". One of the planner's tests is called "a mark that comes and goes while paused changes
  nothing".
- What it did: £2,931, and "You missed the surveyor's bill by £21". Five wagons were still bound for
  other places after the mark had gone.
- How often: in festival 1, I tried every panel at every tenth second from 0:11 to 3:21. Of 4,125
  tries, 346 left a wagon bound for somewhere else. The bill rose in 155, by up to £8, and fell in 34.

**2. On a phone, a stage's name hides the cross on a panel beside it.** It's minor, as the caption
still says that the panel is marked.

- Input: in festival 1 at 360 by 640, left alone, pause at 1:31. Tap (62, 6), on the surveyor's road up
  the east side of the Foxglove Stage.
- Right answer: a cross that's plain, as the ticket asks. It is at 1280 by 800.
- What it did: the name "Foxglove" covers all but a speck of the cross. At 320 by 568 none of it shows,
  and at 390 by 740 only the tips of two arms. The name is wider than the stage there, so it covers the
  panel too.

### For the owner to decide

- **The surveyor can keep a marked, red panel down for three more minutes.** The README says that a
  new road may be joined to a marked panel, and this is what that can cost. In festival 4, mark
  (64, 15) at 2:31, and the caption says "Nothing depends on it, so a wagon will lift it". Four seconds
  later the surveyor pegs a road from that stretch. The panel stays until 5:35, and 2,626 more pieces
  cross it. It's rare: 6 of 2,079 red panels that were marked at random went on to bear over 1,000.
- **Enter can mark a panel that the caption isn't about.** Click the grass, point the mouse at
  (32, 30), and press Enter. That marks (36, 47), where the keyboard's pointer was, though it wasn't
  showing. If it is showing, any move of the mouse takes the caption away from it.
- **On a phone, a drag of two panels is a tap.** At 390 pixels wide a panel is 5 pixels, and a finger
  may slip by 10. So that drag marks the panel where it began, and pegs nothing, unlike case 7.
- **A refusal can cover part of the pace buttons and the clock,** which the README says are always in
  view. At 390 by 740, scroll the panel to its end, and draw a road round the whole hedge. "That road
  needs 232 panels" covers their lower part for five seconds.
