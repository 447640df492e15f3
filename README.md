# Taking Up the Last Road

This is a game for the browser about clearing up after a festival. A town of 100,000 chairs, poles
and other pieces has to leave a soft meadow by one gate. Wagons can only drive on temporary roads,
which are made of square panels and have to be lifted and carted away too. The five stages close one
by one, until the last is playing at the end of a single road.

You are trying to clear the meadow for the lowest bill. You pay for time, for the ruts that loaded
wagons wear in a busy road, and for any stage that you close early. The wagons find their own work,
and a surveyor draws the roads that you don't. But the surveyor takes no notice of ruts, so you can
do better by sending the traffic over fresh ground.

## Playing a festival

Run this in the project's folder, and open http://127.0.0.1:8080 in a browser that has WebGPU.

    stet run

A festival takes about nine minutes if you leave it alone. The sidebar has the bill, the pace
buttons and a key to the picture. Here is a first win:

1. Open http://127.0.0.1:8080/?festival=2, press **8×**, and watch. The meadow is clear at 8:22 on
   the clock, your bill is £2,384, and the sidebar says "You matched the surveyor."
2. Press **Pause** and then **Start over**. The same town is back, and the clock stands at 0:11.
3. Click the stage named **Foxglove** in the picture, so that it plays last, and press **8×**. This
   time the meadow is clear at 8:20 for £2,382, and the sidebar says "You beat the surveyor by £2."

For bigger savings, draw a way round each road that ruts. You can do all of these at any pace, or
while paused:

- **Drag across the meadow to draw a road.** It's pegged out, and a wagon comes to lay it. "Pull up
  pegs" cancels whatever hasn't been laid.
- **Click a panel to mark it for lifting,** and the traffic goes another way. Click it again to
  unmark it.
- **Click a lot,** such as a tent or a bank of chairs, to peg out a road to it. If it has a road or
  pegs already, the click has it cleared first.
- **Click a stage to have it play last.** In the sidebar, you can drag the stages into any running
  order, or close one at once.
- **Point at something to read its caption.** A panel's gives its wear, what depends on it and
  whether it's marked. A lot's says what comes off it next.
- **Zoom** with the wheel, a pinch or the + and - keys. **Move the picture** with the arrows or two
  fingers, or by dragging with Shift or the right button.
- **With no mouse,** Tab to the meadow, and move the keyboard's pointer with W, A, S and D. Enter
  clicks there. Space begins a road and then pegs it out, and Escape drops it.
- **Turn on the sound,** and each open stage plays one part of a tune.

## What is proved, and what is only tested

The compiler proves these four rules for any town, whatever you or the wagons' planner ask for:

- **Nothing is cut off.** Every panel that's down has unbroken road to the gate. Every wagon is on a
  road, and every open stage has one within reach. A lot that has a road keeps one while any of it
  stands.
- **Nothing is removed before what rests on it.** A lot is made of loads, such as a tent's roof.
  While any of a load stands, not one piece is missing from the loads below it. Nothing is taken
  from an open stage.
- **Nothing is lost.** Every piece is standing, on a wagon or counted out, and the total never
  changes. Every panel is down, on a wagon or in the yard.
- **Every piece leaves by road.** It gets on a wagon that's within reach of its lot, and stays there
  until it's counted out at the gate. A wagon moves one cell at a time, along the road.

It's only tested that the wagons come, that the meadow is cleared in the end, and that the page
shows the right things. The page has only run on a software GPU, and nobody has listened to the
music. [The checks in full](#the-checks-in-full) has the rest.

## The rules

### Roads

The meadow is a grid of cells, and a panel covers one. There are 360 panels, and those not in use are
in the yard, by the wagons' barn. A road reaches whatever is within two cells of it. A lot may start
with no road, and then waits for one. Its outline is yellow, and turns white as your stroke comes
within reach.

The surveyor pegs out roads to those lots whenever you aren't drawing, unless you switch that off.

A panel that nothing depends on is spare, so it turns red and is lifted. That's what becomes of the
long way when you draw a short cut, and of any stretch that the traffic leaves. A new panel has
twelve seconds' grace, and no part of a road is lifted until all of it has been laid.

Road work comes before loads. Each stretch of pegs, and each marked panel that's free to go, gets
the next wagon in the barn, unless one that's no farther away has the job already. A farther one
gives it up and goes home. So the work only waits for the drive, unless all 48 wagons are out, or a
road needs panels and the yard has none. A wagon carries 24 panels, and the next is sent when those
run out.

### Ruts and ways round

When a wagon drives on to a cell, the cell's wear grows by the pieces aboard. Panels aboard add
nothing, and the gate never wears. The wear stays when a panel is lifted or laid again, and at
20,000 the cell is rutted. Ruts don't slow a wagon.

Each panel's arrow shows the best way to the gate, and wagons follow it. That's the way with the
fewest marked panels, however much dearer it is, and then the cheapest of those, where a rutted cell
counts as three sound ones. On a tie, the arrow stays as it was. The traffic moves over as soon as a
cell ruts, a panel is marked or a way round is laid. Ruts also count as three when a lot's wagons
choose where to stop.

A way round that nothing takes is spare, so mark the muddy panel, or wait until it has rutted. The
page suggests a way round at the first rut.

Panels grow muddier as they wear, but a spare one is red even if it's rutted. A rutted cell is left
as a brown scar, which is darker the more it's worn, and whose caption gives its wear.

### Marks

A marked panel has a cross. The mark stays until the panel is lifted or you unmark it, and then the
cell counts as it did before.

- A marked panel stays in use until there's another way or nothing needs it. An empty wagon that's
  going from one job to the next may cross one that it could have avoided.
- Wagons don't stop on a marked panel or beyond one if they can work from somewhere else, and those
  on their way are turned aside. One that has begun to load finishes first.
- A marked panel, and any spare road beyond it, is lifted before other spare road, however many
  wagons are lifting already. It has no grace of its own, but it waits out the grace of an unmarked
  new panel beyond it, and waits for its road to be finished.
- You can take a click back if no time has passed. While paused, you see at once what a mark turns
  red, but the wagons only hear of the marks that are there when the clock moves. So marks that come
  and go change nothing, except that the traffic may be left on another way that's just as cheap.
- The surveyor takes no notice of marks, and may join a new road to a marked panel, even a red one.
  That then stays while the new road is used, which can be minutes.

### Stages and people

A stage closes as each fifth of the town goes, and the last plays until everything else has gone.
People step aside for a wagon and then carry on, and a wagon never waits for them.

### The bill

The bill grows until the meadow is clear.

| Line | Charge |
|-|-|
| Ruts | £1 for each full 1,000, when every cell's wear beyond 20,000 is added up |
| Wagon hire | £1 for each whole second on the clock |
| Refunds | £50 for each stage that you close by hand, even during its encore |

The surveyor's bill is what the festival costs when it's left alone with the surveyor on, and takes
a few seconds to work out. At the end, the sidebar says by how much you beat or missed it. Your best
is your lowest bill for clearing this festival, and is kept in the browser. If the browser won't
keep it, or what it kept is damaged, there's none.

### Starting again

Each festival has a number, which is in the sidebar and in the address. Anything but a whole number
from 1 to 9,999 gives the first, which also follows 9,999. "New festival" adds nothing to the
browser's history.

Until the meadow is clear, "Start over" and "New festival" ask first. The festival and its music
stand still while the question is up, and "Keep going" or Escape carries on with nothing changed. A
festival in progress isn't saved, so a reload starts afresh without asking.

### The page

- The caption is about what's under the mouse, however the picture moves. After a tap, or a move of
  the keyboard's pointer, it stays with that cell. Enter clicks at the keyboard's pointer even if
  the mouse has taken the caption elsewhere.
- The caption may say that a panel is "kept for a new road" when it's only kept for a wagon that's
  on its way.
- Each open stage has its name on it. A name, the caption or the list of keys moves just far enough
  to uncover any cross, if there's room anywhere in the picture. A notice and the zoom buttons
  don't, so move the picture out from under them.
- The pace buttons, the clock, the bill's total and the result stay in view however the sidebar is
  scrolled. On a phone, a notice can cover part of them, for five seconds after a refusal and twelve
  after the first rut.
- On a phone, the caption and the zoom buttons are under the picture, and cover none of it. A finger
  may slip by ten pixels and still tap, so zoom in to draw a road of one or two panels.

## The checks in full

### Also proved

The planner and the player only propose. Nothing outside site/src/rules can move a piece, a panel or
a wagon except by the methods there, which work in whole numbers. They keep the four proved rules
and these others over any sequence of calls, and a method that's added has to prove that it does
too:

- No panel is on the pond or under an oak, even in a town's first roads. The rules are told of the
  town's own pond and of every oak, and can't forget one.
- What rests on what never changes, and a closed lot that isn't empty has a load that's free to go.
- A new festival has no wear, and wear only changes as [Ruts and ways round](#ruts-and-ways-round)
  says. Each arrow shows the best way, and is kept on a tie.
- Only a panel has a mark, and a new panel has none.

The methods can't meet these by refusing everything. It's proved exactly when each of today's
methods drives, loads, unloads, closes, lays or lifts, and that it leaves the other wagons, lots and
loads alone.

These are proved of the bill, the world and the page:

- Each line of the bill is what the table says, given the wear, the seconds and the number of stages
  closed by hand. A refund is counted once when the player closes an open stage, and at no other
  time.
- Once the meadow is said to be clear, there's no peg and no stroke in hand, and the three figures
  behind the bill are final.
- A click on a panel marks or unmarks just that one. It costs nothing, the surveyor doesn't stand
  back for it, and the planner only changes its preview of what will turn red. Nothing else makes a
  mark, and neither a click elsewhere nor "Pull up pegs" takes one off.
- A stage is open exactly while it's in the running order.
- The pegs never grow in number by themselves while a stroke is in hand, or while the surveyor is
  off.
- The page only calls `play.start`, which discards the festival, if the player has agreed or the
  page's record says that the meadow is clear.

### Where the proofs stop

- They take the town's word for what each load rests on. They don't know where a piece is, or the
  order within a load.
- Of the planner and the player's requests, it's proved that they never change the total, put a
  piece back, lessen any wear, reopen a stage or take the last road from a lot that's standing. The
  compiler won't let anything copy the site, and only world.stet may make a new one.
- They don't say that a wagon ever comes, or that the planner never takes off a mark by itself.
- The claims on what a call may change bind methods, so a plain function in the same file could go
  round them. Likewise, code in page/play.stet could discard a festival without calling `start`.
  Neither happens today.
- They say nothing of a call that panics, of which cell a click lands on, or of what the page shows.

### Checked as the program runs

As a town is built, it's checked that every open stage has a road, that those roads fit the stock
and miss the pond and the oaks, that each plot is in the meadow, and that a load rests only on an
earlier one that isn't empty. A town that broke one of these would panic, and never appear. The
number of the wagon, lot or load in a call is checked too, where that isn't proved.

### Only tested

- Generated towns have exactly 100,000 pieces. What rests on what matches a list written by hand for
  every design, and in four whole towns no piece can be left in the air.
- The planner finishes and lifts what's spare, no wagon gets stuck, and no unfinished road loses a
  panel. Small sites get generated strokes, jobs, ruts and marks. Whole festivals get players who
  act at random or mark everything, while a separate search checks every road.
- Wagons follow the arrows, and keep off a marked panel and lift it. A click that's taken back
  leaves no trace, ties apart, at hundreds of moments in three festivals.
- Road work begins within five seconds of when a wagon that left for a load could have got there.
- The bill is given the right figures, and adds them up. Left alone, the first festival matches the
  surveyor at 1×, at 8× and with pauses, and twenty ways round can win by a third.
- The stages close in order, and the crowd follows them. Nobody comes within a quarter of a cell of
  a wagon's middle, since people step aside at a run, or leap clear if they're hemmed in.
- The picture shows the town, the roads, the wagons, the crowd and the night, and just the pieces
  that were taken fly to their wagon. It comes back after the GPU is lost, even in a hidden tab.
- The controls work with a mouse, the keys and simulated fingers. The caption, the question, the
  address, the best bill and the example above are as described. The layout is tried at 1280 by 800
  and on five sizes of phone, the crosses on seven screens, and the result on 30.

Nothing tests dragging with the right button, how the headlights and beams look, that the music
stops for the question, or that the page tries again if it can't load the worker for the surveyor's
bill.

## The code

It's all in site/src. Start with rules/clearance.stet, then world.stet, and then page/play.stet.

| Where | What |
|-|-|
| rules/ | The roads, their wear and marks, the lots, the count and the bill, with their claims |
| world.stet | One whole festival, with its surveyor and what the player can do |
| planner/ | Which road is needed, which wagon does what, the pegs and the running order |
| town/ | The design of every tent and stage, piece by piece, and their layout from a seed |
| crowd.stet, traffic.stet | Where people walk, and how they keep out of the wagons' way |
| inspection.stet, room.stet | What a caption says, and where a label can go |
| draw/ | The shaders. Each piece is a flat shape that's drawn farther up the picture the higher it is |
| page/play.stet | The loop that runs a festival on the page |
| the rest of page/ | A module for each part of the page, such as the pace, the labels and the sidebar |
| world/, testing/ | Tests of whole festivals, and the helpers that tests share |

A test file is named after its module, or after a feature such as `marks`, `ruts`, `new_roads` or
`bill`, which has the same name in each folder. The whole suite needs Chromium, and can take half an
hour.

    stet test site/src/*/marks.tests    # one feature
    stet prove --thorough               # every claim
    stet test --thorough --scripts      # every test

The page uses Stet's look, extra/sortable, extra/gestures, dialog, toasts, shortcuts, and
extra/zoomable's rules and buttons. It leaves out the `Zoomable` view, which would stretch the
canvas and take the drag that draws a road. The caption and the stages' names aren't tooltips, since
they're about places in the canvas and not elements. There's no dialog at the end, as it would cover
the print. The bill is six labeled figures with nothing to sort, so it's a plain list and not
extra/data_table.
