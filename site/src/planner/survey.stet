// What the planner knows of the site. It takes a fresh look twice a second.
import /site/src/geometry { center_of, middle_of }
import /site/src/rules/cells { Cell }
import /site/src/rules/clearance { Clearance }
import /site/src/rules/lots { Lot }
import /site/src/rules/roads { Roads }

// `docks` has the panel where each lot's wagons stop, or none if it's cleared or has no road.
pub data Survey { docks: List<Cell?> }

pub fn Survey.new(site: Clearance) -> Survey {
  Survey {
    docks: site.lots.map(lot => if lot.remains() { dock_of(lot, site.roads) } else { none }),
  }
}

// A cell of carrying is as bad as three of driving.
fn dock_of(lot: Lot, roads: Roads) -> Cell? {
  var best: Cell? = none, least = F32.infinity()
  for cell, sign in roads.panels {
    if not lot.reaches(cell) { continue }
    effort = F32(sign.steps) + (middle_of(cell) - center_of(lot.plot)).length() * 3.0
    if effort < least { (best, least) = (cell, effort) }
  }

  best
}
