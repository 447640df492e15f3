// A road is pegged out first, and wagons come and lay it afterward.
import /site/src/geometry { cell_at, center_of }
import /site/src/routes
import /site/src/rules/cells { Cell, Plot }
import /site/src/rules/clearance { Clearance, panel_stock }
import /site/src/rules/roads { Roads }

pub type Refusal = too_few_panels(needed: Int, left: Int) | no_way_through

// Every line of pegs is joined to a road, and there are enough panels in the stock to lay them all.
// `unfinished` has the whole of each line that still has a peg, with any road that it runs over.
pub type Pegs { pub readonly cells: Set<Cell> = Set(), unfinished: List<List<Cell>> = [] }

pub fn Pegs.new() -> Pegs { Pegs {} }

fn blocked_cells(site: Clearance) -> Set<Cell> {
  built_on = site.lots.filter(lot => lot.remains()).map(lot => lot.plot)
  Set.of((built_on + site.roads.obstacles).flat_map(plot => plot.cells()))
}

// The panels that are neither down nor promised to a peg.
pub fn Pegs.panels_left(self, site: Clearance) -> Int {
  panel_stock - site.roads.panels.size - @cells.size
}

fn Pegs.is_road_or_peg(self, site: Clearance, cell: Cell) -> Bool {
  site.roads.has(cell) or @cells.has(cell)
}

// Carries a sketch on to a cell, round whatever is in the way. Going back a little rubs it out.
pub fn extend(edit sketch: List<Cell>, to: Cell, site: Clearance) {
  if sketch.find_last_where(cell => cell == to) is some(k) and k + 4 >= sketch.size {
    return sketch.truncate(k + 1)
  }

  blocked = blocked_cells(site)
  if not to.is_in_meadow() or blocked.has(to) { return }
  from = sketch.last() else return sketch.push(to)
  line = routes.find(from, blocked, cell => cell == to) else return
  sketch.extend(line[1..])
}

// Pegs out a sketch. If it doesn't touch a road, its nearer end is joined to one.
pub fn Pegs.add(edit self, sketch: [Cell], site: Clearance) {
  var line = List<Cell>()
  line.extend(sketch)
  if not sketch.any(cell => cell.neighbors().any(other => @is_road_or_peg(site, other))) {
    [first, ..] = sketch else return
    blocked = blocked_cells(site)
    links = [first, sketch[sketch.size - 1]].filter_map(
      end => routes.find(end, blocked, cell => @is_road_or_peg(site, cell))
    )
    line.extend(links.min_by(link => link.size) else fail Refusal.no_way_through)
  }

  fresh = Set.of(line.filter(cell => not @is_road_or_peg(site, cell)))
  if fresh.size > @panels_left(site) { fail Refusal.too_few_panels(fresh.size, @panels_left(site)) }

  for cell in fresh { @cells.add(cell) }
  if has_peg(line, @cells) { @unfinished.push(line) }
}

// Pegs out the shortest road from the edge of a lot.
pub fn Pegs.add_spur(edit self, plot: Plot, site: Clearance) {
  var blocked = blocked_cells(site)
  for cell in plot.cells() { blocked.swap_remove(cell) }
  found = routes.find(cell_at(center_of(plot)), blocked, cell => @is_road_or_peg(site, cell))
  line = found else fail Refusal.no_way_through
  last_inside = line.find_last_where(cell => plot.covers(cell)) else panic("it starts inside")
  @add(line[last_inside + 1..], site)
}

// A peg is laid from the road beside it that has the fewest marks to cross, and then is nearest the
// gate.
pub fn road_beside(peg: Cell, roads: Roads) -> Cell? {
  beside = peg.neighbors().filter(cell => roads.has(cell))
  beside.min_by(cell => (roads.marks_from(cell), roads.steps(cell) else 0))
}

// Each peg that's beside a road, with the cell that it's laid from.
pub fn Pegs.frontier(self, site: Clearance) -> List<(Cell, Cell)> {
  var found = List<(Cell, Cell)>()
  for peg in @cells {
    if road_beside(peg, site.roads) is some(road) { found.push((peg, road)) }
  }

  found
}

// The panels that the pegged roads need: those that they lead on from, and those that are part of
// them. A stretch that's laid early may lead nowhere until the rest arrives.
pub fn Pegs.panels_needed(self, site: Clearance) -> List<Cell> {
  @frontier(site).map(((_, road)) => road)
    + @unfinished.flat_map(line => line.filter(cell => site.roads.has(cell)))
}

// This peg, and all that are joined to it by other pegs.
pub fn Pegs.stretch_of(self, peg: Cell) -> Set<Cell> {
  var found = Set<Cell>(), waiting: List<Cell> = [peg]
  while waiting.pop() is some(cell) {
    if not @cells.has(cell) or found.has(cell) { continue }
    found.add(cell)
    waiting.extend(cell.neighbors())
  }

  found
}

pub fn Pegs.remove(edit self, cell: Cell) {
  @cells.swap_remove(cell)
  @unfinished.retain(line => has_peg(line, @cells))
}

fn has_peg(line: [Cell], pegged: Set<Cell>) -> Bool { line.any(cell => pegged.has(cell)) }

pub fn Pegs.pull_up(edit self) { (@cells, @unfinished) = (Set(), []) }
