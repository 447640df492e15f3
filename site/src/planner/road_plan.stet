// Which road is still needed, and which can be lifted. The planner works this out afresh at least
// twice a second.
import /site/src/geometry { center_of, middle_of }
import /site/src/rules/cells { Cell }
import /site/src/rules/clearance { Clearance }
import /site/src/rules/lots { Lot }
import /site/src/rules/roads { Roads }

// `docks` has the panel where each lot's wagons stop, or none if it's cleared or has no road.
// `spare` has the panels that nothing depends on, and `spare_ends` has those that can go first.
pub data RoadPlan { docks: List<Cell?>, spare: Set<Cell>, spare_ends: List<Cell> }

// The panels in `wanted` are kept as the docks are, along with their ways out.
pub fn RoadPlan.new(site: Clearance, wanted: [Cell]) -> RoadPlan {
  docks = site.lots.map(lot => if lot.remains() { dock_of(lot, site.roads) } else { none })
  var spare = Set.of(site.roads.panels.keys())
  for cell in docks.filter_map(dock => dock) + wanted { keep_way_out(edit spare, site.roads, cell) }

  passed_through = Set.of(site.roads.panels.map((_, sign) => sign.next))
  spare_ends =
    site.roads.panels.keys().filter(cell => spare.has(cell) and not passed_through.has(cell))
  RoadPlan { docks, spare, spare_ends }
}

// It can stop at a panel that's kept already, since the rest of the way has been kept too.
fn keep_way_out(edit spare: Set<Cell>, roads: Roads, from: Cell) {
  var here = from
  while spare.has(here) and roads.panels.get(here) is some(sign) {
    spare.swap_remove(here)
    here = sign.next
  }
}

// Whether the spare stretch that ends here has a marked panel in it.
pub fn RoadPlan.frees_a_mark(self, end: Cell, roads: Roads) -> Bool {
  roads.marks_from(end) > 0
    and roads.way_out(end).any(cell => roads.marked.has(cell) and @spare.has(cell))
}

// The fewest marks come first. After that, a cell of carrying is as bad as three of driving on
// sound road.
pub fn dock_of(lot: Lot, roads: Roads) -> Cell? {
  var best: Cell? = none, least = (Size.largest(), F32.infinity())
  for cell, sign in roads.panels {
    if not lot.reaches(cell) { continue }
    carrying = (middle_of(cell) - center_of(lot.plot)).length()
    effort = (roads.marks_from(cell), F32(sign.ground_cost()) + carrying * 3.0)
    if effort < least { (best, least) = (cell, effort) }
  }

  best
}
