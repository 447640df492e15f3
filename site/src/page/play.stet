// The running world: this steps it, passes on the player's requests, and draws it on each frame.
import browser
import gpu
import graphics
import extra/gestures { Motion }
import widgets/dialog
import widgets/toasts
import /site/src/camera { Camera }
import /site/src/draw/scene { Scene }
import /site/src/inspection { Inspection, inspect }
import /site/src/planner/drivers { tick }
import /site/src/rules/cells { Cell }
import /site/src/world { World }
import ./report { Report }
import ./requests { Request, carry_out }

pub table Pace | label: Str | times: F32 {
  paused       | "Pause"    | 0.0
  steady       | "1×"       | 1.0
  brisk        | "3×"       | 3.0
  headlong     | "8×"       | 8.0
}

pub var has_gpu: Bool? = none
pub var camera = Camera {}
pub var seed = 1
pub var pace = Pace.steady
pub var has_surveyor = true
pub var latest = Report {}
pub var inspected: Inspection? = none

// The festival stands still while the player is being asked whether to discard it.
pub live is_still = @pace == :paused or ask_to_start.running

var pointed_at: Cell? = none
var waiting: List<Request> = []
var is_starting_over = false

// A hidden tab has no frames, so its GPU can go and come back between one frame and the next.
var was_gpu_lost = false

// The request is carried out before the next frame is drawn.
pub fn ask(request: Request) { @waiting.push(request) }

pub fn move_camera(motion: Motion) { @camera.follow(motion) }

pub fn point_at(cell: Cell?) { @pointed_at = cell }

pub fn set_pace(chosen: Pace) { @pace = chosen }

pub fn set_surveyor(is_wanted: Bool) { @has_surveyor = is_wanted }

// Starts the festival that has this seed, if the player agrees or there's nothing left to lose.
pub action ask_to_start(chosen_seed: Int, question: Text, agreement: Text) {
  skip if running

  if is_clear() { return start(chosen_seed) }
  is_agreed = await dialog.confirm(
    question,
    detail: "This festival will be lost.",
    accept: agreement,
    decline: "Keep going",
    is_destructive: true,
  )
  if is_agreed { start(chosen_seed) }
}

pub fn is_clear() -> Bool { @latest.is_finished }

// Buttons call `ask_to_start`. The claim in app.stet stops them from calling this.
pub fn start(chosen_seed: Int) { (@seed, @is_starting_over) = (chosen_seed, true) }

// A browser may take its GPU away, as after a long sleep, and then have none for a while.
task find_gpu {
  loop {
    @has_gpu = await gpu.start()
    if @has_gpu == true {
      await gpu.lost()
      (@has_gpu, @was_gpu_lost) = (none, true)
    }

    await sleep(2s)
  }
}

pub fn run(canvas: HTMLCanvasElement) {
  loop { await run_festival(canvas) }
}

fn run_festival(canvas: HTMLCanvasElement) {
  (@is_starting_over, @waiting) = (false, [])
  var world = World.under_way(@seed), scene: Scene? = none
  @latest = Report.of(world)
  fit_camera(canvas)

  // Starting half a tick in keeps rounding from giving one frame two ticks and the next none.
  var last_frame = await Window.next_frame(), unspent = tick / 2.0
  while not @is_starting_over {
    now = await Window.next_frame()

    // Frame times are in milliseconds. A hidden tab gets no frames, so the gap is limited.
    if not @is_still {
      unspent += F32(min(now - last_frame, 250.0) / 1000.0) * @pace.times
    }

    last_frame = now
    if not ask_to_start.running { pass_on_requests(edit world) }
    while unspent >= tick {
      world.step()
      unspent -= tick
    }

    @latest = Report.of(world)
    @inspected = if @pointed_at is some(cell) { inspect(world, cell) } else { none }
    fit_camera(canvas)
    if replace(edit @was_gpu_lost, false) { scene = none }
    if @has_gpu == true and scene is none { scene = Scene(world) }
    if edit scene is some(ready) { ready.draw(world, @inspected, canvas, @camera.view()) }
  }
}

fn pass_on_requests(edit world: World) {
  world.has_surveyor = @has_surveyor
  for request in replace(edit @waiting, []) {
    if carry_out(request, edit world) is some(reply) { toasts.show(reply) }
  }
}

fn fit_camera(canvas: HTMLCanvasElement) {
  graphics.resize_to_display(canvas)
  @camera.width = F64(max(canvas.client_width, 1))
  @camera.height = F64(max(canvas.client_height, 1))
}
