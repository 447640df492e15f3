# Taking Up the Last Road

The festival is over, and 100,000 chairs, poles and floor panels have to leave a soft meadow by one
gate. Wagons can only drive on temporary roads, which have to be lifted and carted away too. The
stages close one by one as evening comes, until a single stage is playing at the end of a single
road. By morning there's only a pale print of the town in the grass.

    stet run    # serves it at http://127.0.0.1:8080, for a browser that has WebGPU

Left alone, it takes about nine minutes. Here's what you can do meanwhile:

- **Drag to draw a road.** It's pegged out, and a wagon comes to lay it. A road serves whatever is
  within two panels of it, and lots that have none are outlined in yellow, which turns white as
  your stroke comes within reach. There are only 360 panels. Draw a short cut, and the long way round
  turns red and is lifted. No part of your road is lifted until all of it has been laid. A finger may
  slip by ten pixels and still tap, so on a phone, zoom in to draw a road of one or two panels.
- **Choose the running order.** A stage closes as each fifth of the town goes, and the last plays
  until everything else has gone. Drag the stages into order, or close one at once.
- **Point at a panel** to see what depends on it and whether it's marked, or at a tent to see what
  comes off it next. The caption is about what's under the mouse, however the picture moves. After a
  tap, or a move of the keyboard's pointer, it stays with that cell. It may say that a panel is "kept
  for a new road" when it's only kept for a wagon that's on its way.
- **Click** a lot to peg out a road to it or have it cleared first, a stage to have it play last, or
  a panel to mark it for lifting.
- Zoom with the wheel or a pinch, and move with Shift, the right button, two fingers or the arrows.
- **With no mouse,** Tab to the meadow and point with W, A, S and D. Enter clicks there, even if
  the mouse has taken the caption elsewhere. Space begins a road and pegs it out, and Escape drops it.
  The + and - keys zoom.

A surveyor pegs out roads whenever you aren't drawing, unless you switch that off. Turn on the sound,
and each open stage plays one part of a tune.

The key in the panel says what the marks mean, and each open stage has its name on it. A name, the
caption or the list of keys moves just far enough to uncover any cross, if there's room for it
anywhere in the picture. A notice and the zoom buttons don't, so move the picture out from under them.

The pace buttons, the clock, the bill's total and, at the end, the result stay in view however the
panel is scrolled. On a phone, a notice can cover part of them while it's up, which is five seconds
for a refusal and twelve for the first rut. The zoom buttons and the caption are under the picture
there, so that they cover none of it. People step aside for a wagon and then carry on, and a wagon
never waits for them.

Until the meadow is clear, **Start over** and **New festival** ask first. The festival and its music
stand still while the question is up, and "Keep going" or Escape carries on with nothing changed. A
festival in progress isn't saved, so **a reload starts afresh,** without asking.

**Road work comes before loads.** Each stretch of pegs, and each marked panel that's free to go, gets
the next wagon in the barn, unless one that's no farther away has the job already. A farther one gives
it up and goes home. So it only waits for the drive, except when all 48 wagons are out, or when a road
needs panels and the yard has none. A wagon carries 24 panels, and the next is sent when those run out.

## Ruts and the bill

**Wear.** When a wagon drives on to a cell, the cell's wear grows by the pieces aboard. Road panels
aboard add nothing, and the gate never wears. Wear stays when a panel is lifted or laid again, and a
cell is rutted once it reaches 20,000. Panels grow muddier until then, and a rutted one leaves a
brown scar, which is darker the more it's worn. A panel that's about to be lifted is red, even if
it's rutted. Point at a panel or a scar to see its wear.

**Ways round.** Wagons take the cheapest way to the gate, where a rutted cell counts as three sound
ones, and on a tie they keep the way that they have. They move over as soon as a cell ruts or a way
round is laid, and the stretch that they leave is lifted like any other. So is a way round that
nothing takes, so mark the muddy panel, or wait until the ruts have come. Ruts also count as three
when a lot's wagons choose where to stop. They don't slow a wagon, and the surveyor takes no notice of
them, so ways round are your job. The page says so at the first rut.

**Marking a panel.** Click any panel, at any pace or while paused, and it gets a cross. Traffic moves
off it at once and takes the cheapest other way, however much dearer that is. A wagon lifts it as soon
as it can, and the stretch that's left unused is lifted like any other. The mark stays until the panel
is lifted or you click it again, and then the cell counts as it did before. Marking costs nothing, the
surveyor doesn't stand back for it, and "Pull up pegs" leaves the marks alone.

- **A click can be taken back** if no time has passed. While paused, you see at once what a mark turns
  red, but the wagons only hear of the marks that are there when the clock moves. So marks that come
  and go meanwhile change nothing, except that traffic may be left on another way that's just as cheap.
- Where there's no other way, wagons go on using a marked panel, and it stays until there is one or
  nothing needs it. Where every way is marked, they take the one with the fewest marks, and the
  cheapest of those. That's for the way to or from the gate, so an empty wagon that's going from one
  job to the next may cross a mark that it could have avoided, which adds no wear.
- Wagons don't stop on a marked panel or beyond one if they can work from somewhere else, and those
  on their way are told so. One that has begun to load finishes first.
- A marked panel, and any spare road beyond it, is lifted before other spare road, however many wagons
  are lifting already. It doesn't get the twelve seconds' grace that a new panel has, but it waits
  out the grace of any unmarked new panel beyond it. If it's part of a road that's still being laid,
  it stays until that's finished.
- The surveyor takes no notice of marks, and may join a new road to a marked panel, even a red one.
  That then stays for as long as the new road is used, which can be minutes.

**The bill** grows until the meadow is clear, and is then final:

| Line | Charge |
|-|-|
| Ruts | £1 for each full 1,000, when every cell's wear beyond 20,000 is added up |
| Wagon hire | £1 for each whole second on the clock |
| Refunds | £50 for each stage that you close by hand, even during its encore |

Beside it is **the surveyor's bill,** which is what this festival costs when it's left alone with the
surveyor on, and which takes a few seconds to work out. At the end, the panel says by how much you
beat or missed it. **Your best** is your lowest bill for clearing this festival, and is kept in the
browser. If the browser won't keep it, or what it kept is damaged, there's none.

**Each festival has a number,** which is in the panel and in the address, as in `/?festival=7`.
Anything but a whole number from 1 to 9,999 gives the first, which also follows 9,999. New festival
adds nothing to the browser's history.

## The rules

The rules are in site/src/rules, in whole numbers. The planner and the player only propose, and
nothing outside that folder can move a piece, a panel or a wagon except by its methods. These are
**proved**, for any layout and any sequence of calls, and a method that's added has to prove them too:

- **Nothing is cut off.** Every panel that's down has unbroken road to the gate. Every wagon is on a
  road, and every open stage has one within reach, which is two cells. A lot that has a road keeps
  one while any of it stands. A lot may start with no road, and then waits for one.
- **No panel is ever on the pond or under an oak,** whoever proposes it, even in a town's first roads.
  The rules are told of the town's own pond and of every oak, and can't forget one.
- **Nothing is removed before what rests on it.** While any of a load is standing, not one piece is
  missing from the load under it, or from any below that. What rests on what never changes. Nothing
  is taken from an open stage, and a stage is open exactly while it's in the running order. A closed
  lot that isn't empty always has a load that's free to go.
- **Every piece is standing, on a wagon or counted out,** and the total never changes. Likewise,
  every road panel is down, on a wagon or in the yard.
- **Every piece leaves by road.** It gets on a wagon that's within reach of its lot, and stays on
  that wagon until it's counted out at the gate. A wagon moves one cell at a time, along the road.
- **A cell's wear is exactly the pieces that have been driven on to it.** A new festival has none,
  the gate never has any, and nothing but driving changes it.
- **Each panel's arrow shows the best way to the gate.** That's the way with the fewest marked panels,
  and the cheapest of those. On a tie, the arrow stays as it was. That the wagons follow the arrows is
  only tested.
- **Only a panel has a mark.** The mark goes when the panel is lifted, so a new panel has none.

The rules can't meet these by refusing everything. It's also proved exactly when each of today's
methods drives, loads, unloads, closes, lays or lifts, and that it leaves the other wagons, lots and
loads alone.

Each line of the bill is proved to be what the table says, given the wear, the seconds and the number
of stages closed by hand. Handing it those, and adding up the three lines, is only tested.

These are proved of the world as a whole:

- Once the meadow is said to be clear, there's no peg and no stroke in hand. The wear, the finishing
  time and the number of stages closed by hand never change again.
- A refund is counted once when the player closes a stage that's open, and at no other time.
- A click on a panel marks or unmarks just that panel. It doesn't change the bill, or make the surveyor
  stand back. Nothing else makes a mark, and neither a click elsewhere nor "Pull up pegs" takes one
  off. That the planner never takes off a mark by itself isn't proved.
- That click changes none of the planner's plans, only the preview of what will turn red. That the
  next tick drops the preview, so that an undone mark leaves no trace, is only tested.
- The pegs never grow in number by themselves while a stroke is in hand, or while the surveyor is off.

One thing is proved of the page: it only calls `play.start`, which discards the festival, if the
player has agreed or the page's record says that the meadow is clear.

**Where the proofs stop:**

- They know of loads, such as a tent's roof, and take the town's word for what each rests on. They
  don't know where a piece is, or the order within a load.
- Of the planner and the player's requests, it's proved that they never change the total, put a piece
  back, lessen any wear, reopen a stage or take the last road from a lot that's standing. The compiler
  won't let anything copy the site, and only world.stet may make a new one.
- They don't say that a wagon ever comes, or how soon, whether to fetch a load, lay a road or lift a
  marked panel.
- The claims on what a call may change bind methods. A plain function that's added to the same file
  could go round them, and there's none that does today.
- Only code in page/play.stet could discard a festival without calling `start`, and none does.
- They say nothing of a call that panics, of which cell a click lands on, or of what the picture, the
  caption and the side panel show.

**Checked at run time,** as a town is built: that every open stage starts with a road, that those
roads fit the stock and miss the pond and the oaks, that each plot is in the meadow, and that a load
rests only on an earlier one that isn't empty. A town that broke one would panic, and never appear.
The number of the wagon, lot or load in a call is checked too, where that isn't proved.

These are **only tested**:

- That a town has exactly 100,000 pieces, for generated seeds.
- That what's recorded as resting on what is right. Every design is compared with a list written by
  hand. In four whole towns, the shapes show that no piece can be left in the air or lose what it
  stands on, even within a load, as with stacked chairs.
- That the planner finishes and lifts what's spare. Whole festivals are run to the end, some with a
  player who scribbles or clicks at random, while a separate search checks every road. Small sites
  are given generated strokes, none of which may lose a panel before it's finished. They're also given
  wagons with generated jobs, and generated ruts that keep turning the traffic, and no wagon may get
  stuck.
- That wagons keep off a marked panel and lift it, and that the meadow is cleared however panels are
  marked. Small sites are given generated clicks, and whole festivals a player who marks at random, or
  marks everything.
- That road work doesn't wait. In whole festivals with random strokes and marks, each job has to begin
  within five seconds of when a wagon that left for a load could have got there.
- That marks that come and go while paused change nothing, ties apart, at hundreds of moments in each
  of three festivals, and among strokes and other clicks.
- That the first festival, left alone, matches the surveyor's bill at 1×, at 8× and with pauses, and
  that a player who draws twenty ways round can beat it by a third.
- The festival's address, and the best bill, with storage that's full or damaged.
- That the stages close in order, and that the crowd follows them. People walk on the grass, so the
  rules don't cover them.
- That nobody is within a quarter of a cell of a wagon's middle, in whole festivals and among
  generated wagons. People step aside at a run, and one who's hemmed in leaps clear.
- That the question is asked until the meadow is clear, that the festival stands still for it, and
  that after "Keep going" it runs just as one that was never asked.
- The picture and the panel. Tests look in the picture for the stages, roads, pegs, outlines, wagons,
  pieces in flight, wheel, crowd, night, mud, ruts, scars, crosses and print. Others check that just
  the pieces that were taken fly, to a wagon that's loading from their lot, and where the headlights
  and stage beams are. The picture has to come back after the GPU is lost, even in a hidden tab.
- The key, the stages' names, and the layout at 1280 by 800 and on five sizes of phone. That no name,
  caption or list of keys covers a cross is tried on five screens, and that the result is in view on 30.
- Drawing, pointing, clicking and moving the picture, with a mouse, the keys and simulated fingers, and
  that the caption follows the picture under a still mouse.

**Not tested:** dragging with the right button, how the headlights and beams look, that the music
stops for the question, and that the page tries again if the surveyor's worker can't be loaded. The
page has only run on a software GPU, and nobody has listened to the music.

## The code

It's all in site/src. Start with rules/clearance.stet, and then world.stet.

| Where | What |
|-|-|
| rules/ | The roads, their wear and marks, the lots, the count and the bill, with their claims |
| town/ | The design of every tent and stage, piece by piece, and their layout from a seed |
| planner/ | Which wagon goes where, the pegs, and the running order |
| crowd.stet, traffic.stet | Where people walk, and how they keep out of the wagons' way |
| room.stet | Where a label can go without covering a cross |
| draw/ | The shaders. Each piece is a flat shape that's drawn farther up the picture the higher it is |
| page/ | The canvas, its labels, the keyboard's marker, the panel, the bills to beat and the music |

The page uses Stet's look, extra/sortable, extra/gestures, dialog, toasts, shortcuts, and
extra/zoomable's rules and buttons. It leaves out the `Zoomable` view, which would stretch the canvas
and take the drag that draws a road. The caption and the stages' names aren't tooltips, since they're
about places in the canvas and not elements. There's no dialog at the end, as it would cover the print.
The bill is six labeled figures with nothing to sort, so it's a plain list and not extra/data_table.
