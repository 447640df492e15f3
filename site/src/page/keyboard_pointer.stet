// The keyboard's pointer. It stands on one cell, and can do there whatever the mouse can.
import widgets/shortcuts { Command, Sheet }
import /site/src/geometry { middle_of }
import /site/src/rules/cells { Cell, gate }
import ./labels { OffTheCrosses }
import ./play
import ./pointing
import ./requests { Request }
import ./viewport

type Action = step(east: Int, south: Int) | click | begin_road | finish_road | drop_road

var cell = Cell { ..gate, y: gate.y - 1 }
var is_shown = false
var is_drawing = false
var listener = shortcuts.Listener()

const steps: List<Command<Action>> = [
  Command { id: :step(0, -1), label: "Up", keys: "w" },
  Command { id: :step(-1, 0), label: "Left", keys: "a" },
  Command { id: :step(0, 1), label: "Down", keys: "s" },
  Command { id: :step(1, 0), label: "Right", keys: "d" },
]

// As constants, these two would hold up the claim in app.stet, since the prover can't check a
// named key.
fn while_pointing() -> List<Command<Action>> {
  [
    Command { id: :begin_road, label: "Begin a road", keys: "space" },
    Command { id: :click, label: "Click", keys: "enter" },
  ]
}

fn while_drawing() -> List<Command<Action>> {
  [
    Command { id: :finish_road, label: "Peg it out", keys: "space" },
    Command { id: :drop_road, label: "Drop it", keys: "escape" },
  ]
}

live commands = steps + (if @is_drawing { while_drawing() } else { while_pointing() })

pub fn press(event: KeyEvent) {
  action = @listener.press(event, @commands) else return
  if event.repeat and action is not :step(_, _) { return }
  match action {
    :step(east, south) => step_to(Cell { x: @cell.x + east, y: @cell.y + south })
    :click => play.ask(:choose(@cell))
    :begin_road => @is_drawing = true
    :finish_road => end_road(:finish_sketch)
    :drop_road => end_road(:drop_sketch)
  }

  if @is_drawing { play.ask(:sketch_to(@cell)) }
  viewport.move(viewport.camera.motion_to_show(middle_of(@cell)))
  show()
}

fn step_to(next: Cell) {
  if next.is_in_meadow() { @cell = next }
}

fn end_road(request: Request) {
  if replace(edit @is_drawing, false) { play.ask(request) }
}

pub fn show() {
  @is_shown = true
  pointing.point_at(:cell(@cell))
}

// A road that's half drawn goes with it, as one does when a touch is interrupted.
pub fn put_away() {
  end_road(:drop_sketch)
  if replace(edit @is_shown, false) { pointing.point_at(none) }
}

pub view KeyboardPointer() {
  if @is_shown {
    (x, y) = viewport.camera.pixel_of(middle_of(@cell))
    <span class="keyboard-pointer" style.left="{x}px" style.top="{y}px"></span>
    <OffTheCrosses class="keys"><Sheet commands={@commands}/></OffTheCrosses>
  }
}
