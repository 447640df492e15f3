// What's written over the picture. Each label has its own place, and moves just far enough from
// there to leave the crosses plain.
import browser
import shading { vec2 }
import /site/src/draw/marks { width_of_cross }
import /site/src/geometry { center_of, middle_of }
import /site/src/room { Rect, Shift }
import /site/src/town/stages { Stage }
import ./play
import ./viewport

// `x` and `y` are the middle of the name where it's drawn, and `rect` is what it covers there.
data Name { key stage: Stage, x: F64, y: F64, rect: Rect }

// The style sheet and the browser's fonts decide these.
var name_sizes = Map<Stage, (Int, Int)>()

// These three seldom change, so the search for room isn't repeated on each frame.
live marked = play.latest.marked
live camera = viewport.camera

live open_stages =
  play.latest.open_stages.map(stage => (stage, play.latest.stage_plots[Int(stage)]))

live canvas = Rect {
  width: @camera.width.to_int_clamped(),
  height: @camera.height.to_int_clamped(),
}

live crosses = crosses_in_view()
live names = place_names()

fn crosses_in_view() -> List<Rect> {
  width = F64(width_of_cross(@camera.view().size.y / F32(@camera.height)))
  all = @marked.map(cell => Rect.around(@camera.pixel_of(middle_of(cell)), width, width))
  all.filter(cross => cross.overlaps(@canvas))
}

// A name's own place is the back of its stage's roof, where it hides neither the band nor a lane.
fn place_names() -> List<Name> {
  var placed = List<Name>(), taken = copy @crosses
  for (stage, plot) in @open_stages {
    (x, y) = @camera.pixel_of(vec2(center_of(plot).x, F32(plot.top) + 0.4))
    (width, height) = @name_sizes.get(stage) else (0, 0)
    home = Rect.around((x, y), F64(width), F64(height))
    shift = room.find(home, taken, @canvas) else Shift {}
    rect = home.shifted(shift)
    placed.push(Name { stage, x: x + F64(shift.across), y: y + F64(shift.down), rect })
    taken.push(rect)
  }

  placed
}

// Measures an element on each frame. The measures take no notice of its transform.
fn keep_measuring(element: HTMLElement, record: fn(Rect)) {
  loop {
    (x, y) = (element.offset_left, element.offset_top)
    record(Rect { x, y, width: element.offset_width, height: element.offset_height })
    _ = await Window.next_frame()
  }
}

// The browser rounds its measures, so this allows a pixel more.
fn record_size(stage: Stage, measured: Rect) {
  size = (measured.width + 1, measured.height + 1)
  if @name_sizes.get(stage) != size { @name_sizes[stage] = size }
}

pub view StageNames() {
  for name in @names {
    <span
      class="stage-name {name.stage.name}"
      style.left="{name.x}px"
      style.top="{name.y}px"
      on.mount={await keep_measuring(element, measured => record_size(name.stage, measured))}
    >
      {name.stage.title}
    </span>
  }
}

// A box that the style sheet places. If it has to move off a cross, it keeps off the names too.
pub view OffTheCrosses(children: view(), ...div) {
  var home = Rect {}
  live shift = if @crosses.any(cross => cross.overlaps(@home)) {
    room.find(@home, @crosses + @names.map(name => name.rect), @canvas) else Shift {}
  } else {
    Shift {}
  }

  <div
    style.transform="translate({@shift.across}px, {@shift.down}px)"
    on.mount={await keep_measuring(element, measured => { @home = measured })}
    ...
  >
    children()
  </div>
}
