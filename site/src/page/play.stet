// The running world: this steps it, passes on the player's requests, and draws it on each frame.
import browser
import gpu
import graphics
import router
import extra/gestures { Motion }
import widgets/dialog
import widgets/toasts
import /site/src/camera { Camera }
import /site/src/draw/scene { Scene }
import /site/src/geometry { cell_at }
import /site/src/inspection { Inspection, inspect }
import /site/src/planner/drivers { tick }
import /site/src/rules/cells { Cell }
import /site/src/world { World }
import ./best
import ./festival { Festival }
import ./report { Report }
import ./requests { Request, carry_out }

pub table Pace | label: Str | times: F32 {
  paused       | "Pause"    | 0.0
  steady       | "1×"       | 1.0
  brisk        | "3×"       | 3.0
  headlong     | "8×"       | 8.0
}

// What the caption is about. A mouse stays on its pixel of the canvas as the picture moves, while a
// tap and the keyboard's pointer stay with their cell.
pub type Target = pixel(x: F64, y: F64) | cell(Cell)

pub var has_gpu: Bool? = none
pub var camera = Camera {}
pub var pace = Pace.steady
pub var has_surveyor = true
pub var inspected: Inspection? = none

// These change together, so that one festival's bill is never taken for another's.
pub var number = festival.asked_for(router.query("festival"))
pub var latest = Report {}
pub var best_bill: Int? = none

// The festival stands still while the player is being asked whether to discard it.
pub live is_still = @pace == :paused or ask_to_start.running

var pointed_at: Target? = none
var waiting: List<Request> = []
var due_to_start: Festival? = none

// A hidden tab has no frames, so its GPU can go and come back between one frame and the next.
var was_gpu_lost = false

// The request is carried out before the next frame is drawn.
pub fn ask(request: Request) { @waiting.push(request) }

pub fn move_camera(motion: Motion) { @camera.follow(motion) }

pub fn point_at(target: Target?) { @pointed_at = target }

pub fn cell_of(target: Target) -> Cell {
  match target {
    :pixel(x, y) => cell_at(@camera.place_at(x, y))
    :cell(cell) => cell
  }
}

pub fn set_pace(chosen: Pace) { @pace = chosen }

pub fn set_surveyor(is_wanted: Bool) { @has_surveyor = is_wanted }

// Starts a festival, if the player agrees or there's nothing left to lose.
pub action ask_to_start(chosen: Festival, question: Text, agreement: Text) {
  skip if running

  if is_clear() { return start(chosen) }
  is_agreed = await dialog.confirm(
    question,
    detail: "This festival will be lost.",
    accept: agreement,
    decline: "Keep going",
    is_destructive: true,
  )
  if is_agreed { start(chosen) }
}

pub fn is_clear() -> Bool { @latest.is_finished }

// Buttons call `ask_to_start`. The claim in app.stet stops them from calling this.
pub fn start(chosen: Festival) { @due_to_start = chosen }

// Back may return to an address that has an earlier festival's number, without loading the page.
task keep_address {
  restart on @number, router.url

  if router.query("festival") != "{@number}" { router.replace("?festival={@number}") }
}

// A browser may take its GPU away, as after a long sleep, and then have none for a while.
task find_gpu {
  loop {
    @has_gpu = await gpu.start()
    if @has_gpu == true {
      await gpu.lost()
      (@has_gpu, @was_gpu_lost) = (none, true)
    }

    await sleep(2s)
  }
}

pub fn run(canvas: HTMLCanvasElement) {
  loop { await run_festival(canvas) }
}

fn run_festival(canvas: HTMLCanvasElement) {
  (@number, @waiting) = (@due_to_start.take() else @number, [])
  var world = World.under_way(@number), scene: Scene? = none
  (@latest, @best_bill) = (Report.of(world), best.lowest(@number))
  fit_camera(canvas)

  // Starting half a tick in keeps rounding from giving one frame two ticks and the next none.
  var last_frame = await Window.next_frame(), unspent = tick / 2.0
  while @due_to_start is none {
    now = await Window.next_frame()

    // Frame times are in milliseconds. A hidden tab gets no frames, so the gap is limited.
    if not @is_still {
      unspent += F32(min(now - last_frame, 250.0) / 1000.0) * @pace.times
    }

    last_frame = now
    if not ask_to_start.running { pass_on_requests(edit world) }
    while unspent >= tick {
      world.step()
      unspent -= tick
    }

    take_stock(world)
    fit_camera(canvas)
    @inspected = if @pointed_at is some(target) { inspect(world, cell_of(target)) } else { none }
    if replace(edit @was_gpu_lost, false) { scene = none }
    if @has_gpu == true and scene is none { scene = Scene(world) }
    if edit scene is some(ready) { ready.draw(world, @inspected, canvas, @camera.view()) }
  }
}

fn take_stock(world: World) {
  before = replace(edit @latest, Report.of(world))
  if @latest.has_ruts and not before.has_ruts {
    toasts.show("The first rut! Draw a way round, and it will spare the ground.", duration: 12s)
  }

  if @latest.is_finished and not before.is_finished {
    best.record(@number, @latest.bill.total())
    @best_bill = best.lowest(@number)
  }
}

fn pass_on_requests(edit world: World) {
  world.has_surveyor = @has_surveyor
  for request in replace(edit @waiting, []) {
    if carry_out(request, edit world) is some(reply) { toasts.show(reply) }
  }
}

fn fit_camera(canvas: HTMLCanvasElement) {
  graphics.resize_to_display(canvas)
  @camera.width = F64(max(canvas.client_width, 1))
  @camera.height = F64(max(canvas.client_height, 1))
}
