// The festival that's being played. On each frame, this passes on the player's requests, moves the
// world on, and has it shown.
import browser
import widgets/toasts
import /site/src/draw/scene { Scene }
import /site/src/world { World }
import ./address
import ./best
import ./festival { Festival }
import ./pace { Ticker }
import ./painter
import ./pointing
import ./question
import ./report { Report }
import ./requests { Request, carry_out }
import ./viewport

// These change together, so that one festival's bill is never taken for another's.
pub var number = address.festival_asked_for()
pub var latest = Report {}
pub var best_bill: Int? = none

pub var has_surveyor = true

var waiting: List<Request> = []
var due_to_start: Festival? = none

// The request is carried out before the next frame is drawn.
pub fn ask(request: Request) { @waiting.push(request) }

pub fn set_surveyor(is_wanted: Bool) { @has_surveyor = is_wanted }

pub fn is_clear() -> Bool { @latest.is_finished }

// Buttons call `question.ask_to_start`. The claim in app.stet stops them from calling this.
pub fn start(chosen: Festival) { @due_to_start = chosen }

pub fn run(canvas: HTMLCanvasElement) {
  loop { await run_festival(canvas) }
}

fn run_festival(canvas: HTMLCanvasElement) {
  var world = open_festival(), scene: Scene? = none
  viewport.fit(canvas)

  var ticker = Ticker(await Window.next_frame())
  while @due_to_start is none {
    now = await Window.next_frame()
    if not question.is_up { pass_on_requests(edit world) }
    for _ in 0..ticker.ticks_until(now, pace.current) { world.step() }
    take_stock(world)

    viewport.fit(canvas)
    pointing.look_again(world)
    painter.draw(world, edit scene, canvas)
  }
}

fn open_festival() -> World {
  (@number, @waiting) = (@due_to_start.take() else @number, [])
  world = World.under_way(@number)
  (@latest, @best_bill) = (Report.of(world), best.lowest(@number))
  world
}

fn take_stock(world: World) {
  before = replace(edit @latest, Report.of(world))
  if @latest.has_ruts and not before.has_ruts {
    toasts.show("The first rut! Draw a way round, and it will spare the ground.", duration: 12s)
  }

  if @latest.is_finished and not before.is_finished {
    best.record(@number, @latest.bill.total())
    @best_bill = best.lowest(@number)
  }
}

fn pass_on_requests(edit world: World) {
  world.has_surveyor = @has_surveyor
  for request in replace(edit @waiting, []) {
    if carry_out(request, edit world) is some(reply) { toasts.show(reply) }
  }
}
