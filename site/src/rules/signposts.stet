// The signposts, which show each panel's cheapest way to the gate.
import ./cells { Cell, gate }
import ./wear { Wear, rut_cost }

// The way to the gate goes on at `next`, and `cost` adds up each cell that it drives on to.
pub data Signpost { next: Cell, cost: Size }

pub type Signposts = Map<Cell, Signpost>

// What it costs to drive on to a cell and follow the signposts from there, if it has road.
pub fn cost_via(signs: Signposts, wear: Wear, via: Cell) -> Size? {
  (if via == gate { 0 } else { (try signs.get(via)).cost }) + wear.cost_of(via)
}

// Charges a new rut to every way that's long enough to cross it. `turn` then lets off those that
// needn't.
pub fn allow_for_rut(edit signs: Signposts, rut: Cell) {
  rut_sign = copy signs.get(rut) else return
  for _, edit sign in signs {
    if sign.cost > rut_sign.cost { sign.cost += rut_cost - 1 }
  }
}

// Turns the signposts to the cheapest ways. When a road closes a loop, the dearer way round becomes
// two dead ends, which can then be lifted.
pub fn turn(edit signs: Signposts, wear: Wear) {
  before = copy signs
  take_cheaper_ways(edit signs, wear)

  // A signpost may have been turned before its old way was found to be just as cheap.
  for cell, sign in before {
    if cost_via(signs, wear, sign.next) is some(cost) and signs.get(cell)?.cost == cost {
      signs[cell] = Signpost { ..sign, cost }
    }
  }
}

fn take_cheaper_ways(edit signs: Signposts, wear: Wear) {
  var waiting = signs.keys() + [gate]
  while waiting.pop() is some(via) {
    cost = cost_via(signs, wear, via) else panic("only road is waiting")
    for cell in via.neighbors() {
      if signs.get(cell) is some(sign) and cost < sign.cost {
        signs[cell] = Signpost { next: via, cost }
        waiting.push(cell)
      }
    }
  }
}
