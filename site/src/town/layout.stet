// Lays out a festival from a seed: the stages first, then a road to each, and then as much else as
// will fit.
import random { Rng }
import shading { Rgb, vec2, vec3 }
import /site/src/geometry { center_of, middle_of, plot_at }
import /site/src/routes
import /site/src/rules/cells { Cell, Plot, columns, gate, rows }
import /site/src/rules/roads { Roads }
import ./fair
import ./land { Land }
import ./pieces { Piece }
import ./scenery
import ./stages { Stage }
import ./structure { Structure }
import ./tents

pub const piece_total = 100_000

// The structures begin with the stages, in their table's order, and then the big wheel.
pub const wheel_lot = Stage.all.size

pub data Town { land: Land, scenery: List<Piece>, structures: List<Structure>, first_roads: Roads }

pub fn Town.new(seed: Int) -> Town {
  claim result.first_roads.obstacles == result.land.oaks + [result.land.pond]
  claim every cell: Cell { result.first_roads.wear.at(cell) == 0 }

  var rng = random.new(seed)
  land = Land.new(edit rng)
  var structures = landmarks(land, edit rng)
  first_roads = roads_to_stages(structures, land)
  fill_gaps(edit structures, land, first_roads, edit rng)
  stack_spare_chairs(edit structures)
  Town { scenery: scenery.around(land, edit rng), land, structures, first_roads }
}

fn stage_colors() -> List<Rgb> { Stage.all.map(stage => stage.color()) }

// Each stage has two banks of chairs, with an aisle between them for its road.
fn landmarks(land: Land, edit rng: Rng) -> List<Structure> {
  var corners: List<(Int, Int)> = [(9, 4), (31, 1), (53, 4), (9, 26), (53, 26)]
  rng.shuffle(edit corners)

  var built = List<Structure>(), banks = List<Structure>()
  for k, stage in Stage.all {
    plot = plot_at(corners[k].0 + rng.below(2), corners[k].1 + rng.below(3), 9, 6)
    built.push(stages.build(stage, plot))
    for left in [plot.left - 1, plot.left + 5] {
      bank = plot_at(left, plot.bottom, 5, 4)
      banks.push(stages.seating(bank, stages.footlights(plot), stage.color()))
    }
  }

  built.push(
    fair.big_wheel(plot_at(land.pond.left + 1, land.pond.bottom + 1, 7, 7), stage_colors())
  )
  built + banks
}

fn roads_to_stages(structures: [Structure], land: Land) -> Roads {
  claim result.obstacles == land.oaks + [land.pond]
  claim every cell: Cell { result.wear.at(cell) == 0 }

  plots = structures.map(built => built.plot) + land.obstacles()
  blocked = Set.of(plots.flat_map(plot => plot.cells()))
  var roads = Roads(land.obstacles())
  for north in 1..=9 {
    roads.lay(Cell { ..gate, y: gate.y - north }, Cell { ..gate, y: gate.y - north + 1 })
  }

  for plot in plots[..Stage.all.size].sorted_by(plot => plot.top) {
    aisle = Cell { x: plot.left + 4, y: plot.bottom }
    line = routes.find(aisle, blocked, cell => roads.has(cell)) else panic("the aisles are clear")
    for k in reverse 1..line.size { roads.lay(line[k - 1], line[k]) }
  }

  roads
}

type Design = big_top | marquee | terrace | market | camp | banners

// What to look for room for, and how many times. The large things have to go in first.
const wishes: List<(Design, Int, Int, Int)> = [
  (:big_top, 8, 8, 3), (:big_top, 6, 6, 5), (:marquee, 7, 4, 3), (:marquee, 4, 6, 3),
  (:market, 7, 2, 5), (:terrace, 4, 4, 4), (:camp, 5, 4, 4), (:big_top, 4, 4, 5),
  (:marquee, 5, 3, 4), (:camp, 3, 4, 4), (:terrace, 3, 3, 5), (:market, 4, 2, 6),
  (:big_top, 3, 3, 5), (:camp, 2, 3, 6), (:banners, 2, 2, 7), (:camp, 3, 1, 6),
]

// A lane of one cell is left round everything, so that a road can reach any lot.
fn fill_gaps(edit structures: List<Structure>, land: Land, roads: Roads, edit rng: Rng) {
  plots = structures.map(built => built.plot) + land.obstacles()
  var taken = Set.of(plots.flat_map(plot => plot.grown(1).cells()) + roads.panels.keys())
  var spots = plot_at(0, 0, columns, rows).cells()
  var pieces_left = piece_total - structures.sum(built => built.piece_count())
  for (design, width, height, times) in wishes {
    rng.shuffle(edit spots)
    for _ in 0..times {
      spot = spots.first_where(cell => is_clear(plot_at(cell.x, cell.y, width, height), taken))
      corner = spot else break
      plot = plot_at(corner.x, corner.y, width, height)
      built = build(design, plot, color_near(plot, structures, edit rng))
      if built.piece_count() > pieces_left { break }
      pieces_left -= built.piece_count()
      structures.push(built)
      for cell in plot.grown(1).cells() { taken.add(cell) }
    }
  }
}

// The town keeps back from the hedge, and out of the meadow's corners.
fn is_clear(plot: Plot, taken: Set<Cell>) -> Bool {
  if not plot.grown(1).is_in_meadow() or taken.has(Cell { x: plot.left, y: plot.top }) {
    return false
  }

  plot.cells().all(cell => {
    from_middle = middle_of(cell) / vec2(F32(columns), F32(rows)) * 2.0 - 1.0
    not taken.has(cell) and from_middle.x.powi(4) + from_middle.y.powi(4) < 1.1
  })
}

// Most things take the color of the nearest stage, which gives the town its quarters.
fn color_near(plot: Plot, structures: [Structure], edit rng: Rng) -> Rgb {
  if rng.chance(0.2) { return Stage.all[rng.below(Stage.all.size)].color() }
  nearest =
    Stage.all.min_by(stage => (center_of(structures[Int(stage)].plot) - center_of(plot)).length())
  (nearest else panic("there are stages")).color()
}

fn build(design: Design, plot: Plot, color: Rgb) -> Structure {
  match design {
    :big_top => tents.big_top(plot, color)
    :marquee => tents.marquee(plot, color)
    :terrace => fair.terrace(plot, color)
    :market => tents.market(plot, stage_colors())
    :camp => tents.camp(plot, color)
    :banners => fair.banners(plot, stage_colors())
  }
}

// Chairs are stacked on others until the town has exactly its total. They go on the end of their
// load, so they're taken first.
fn stack_spare_chairs(edit structures: List<Structure>) {
  var missing = piece_total - structures.sum(built => built.piece_count())
  while missing > 0 {
    for edit built in structures {
      for edit part in built.parts {
        if part.kind != :chair { continue }
        count = min(missing, part.pieces.size)
        top = part.pieces.last()?.center.z else 0.0
        stacked = part.pieces[..count].map(seat => Piece {
          ..seat,
          center: vec3(seat.center.x, seat.center.y, top + 0.01),
        })

        part.pieces.append(stacked)
        missing -= count
      }
    }
  }
}
