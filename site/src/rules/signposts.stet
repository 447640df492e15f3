// The signposts, which show each panel's cheapest way to the gate.
import ./cells { Cell, gate }
import ./wear { Wear, rut_cost }

// The way to the gate goes on at `next`, and `cost` adds up each cell that it drives on to.
pub data Signpost { next: Cell, cost: Size }

pub type Signposts = Map<Cell, Signpost>

// What it costs to drive on to a cell and follow the signposts from there, if it has road.
pub fn cost_via(signs: Signposts, wear: Wear, via: Cell) -> Size? {
  claim result == price_via(signs, wear, via)

  (if via == gate { 0 } else { (try signs.get(via)).cost }) + wear.cost_of(via)
}

// The same for claims, where the sum can't overflow.
spec fn price_via(signs: Signposts, wear: Wear, via: Cell) -> Int? {
  if via == gate { return 1 }
  Int((try signs.get(via)).cost) + (if wear.at(via) >= 20_000 { 3 } else { 1 })
}

// Each signpost points to road that's cheaper still, so they can't lead round in a circle.
pub spec fn lead_to_gate(signs: Signposts, wear: Wear) -> Bool {
  not signs.has(gate)
    and (every cell, sign in signs {
      cell.shares_side(sign.next)
        and price_via(signs, wear, sign.next) is some(cost)
        and cost <= sign.cost
    })
}

// Whether no panel would be better off going by this cell.
pub spec fn offers_nothing(signs: Signposts, wear: Wear, via: Cell) -> Bool {
  cost = price_via(signs, wear, via) else return true
  every cell, sign in signs {
    if cell.shares_side(via) { sign.cost <= cost }
  }
}

// Whether each signpost that has turned has left a way that's now dearer.
pub spec fn kept_on_ties(signs: Signposts, before: Signposts, wear: Wear) -> Bool {
  every cell, was in before {
    if signs.get(cell) is some(sign) and sign.next != was.next {
      price_via(signs, wear, was.next) is some(cost) and cost > sign.cost
    }
  }
}

pub spec fn have_same_cells(signs: Signposts, before: Signposts) -> Bool {
  signs.size == before.size and (every cell: Cell { signs.has(cell) == before.has(cell) })
}

// Charges a new rut to every way that's long enough to cross it. `turn` then lets off those that
// needn't.
pub fn allow_for_rut(edit signs: Signposts, rut: Cell) {
  claim have_same_cells(signs, old signs)
  claim every cell, was in old signs {
    spec is_beyond = (old signs).get(rut) is some(at_rut) and was.cost > at_rut.cost
    signs.get(cell) == Signpost { ..was, cost: was.cost + (if is_beyond { 2 } else { 0 }) }
  }

  rut_sign = copy signs.get(rut) else return
  for _, edit sign in signs {
    if sign.cost > rut_sign.cost { sign.cost += rut_cost - 1 }
  }
}

// Turns the signposts to the cheapest ways. When a road closes a loop, the dearer way round becomes
// two dead ends, which can then be lifted.
pub fn turn(edit signs: Signposts, wear: Wear) {
  proved require lead_to_gate(signs, wear)
  claim lead_to_gate(signs, wear) and have_same_cells(signs, old signs)
  claim every via: Cell { offers_nothing(signs, wear, via) }
  claim kept_on_ties(signs, old signs, wear)

  before = copy signs
  take_cheaper_ways(edit signs, wear)

  // A signpost may have been turned before its old way was found to be just as cheap.
  spec cheapest = signs
  for cell, sign in before {
    invariant have_same_cells(signs, before) and lead_to_gate(signs, wear)
    invariant every other: Cell { signs.get(other)?.cost == cheapest.get(other)?.cost }
    invariant every other, was in before {
      _rest.has(other)
        or signs.get(other)?.next == was.next
        or price_via(cheapest, wear, was.next) != cheapest.get(other)?.cost
    }

    if cost_via(signs, wear, sign.next) is some(cost) and signs.get(cell)?.cost == cost {
      signs[cell] = Signpost { ..sign, cost }
    }
  }
}

fn take_cheaper_ways(edit signs: Signposts, wear: Wear) {
  proved require lead_to_gate(signs, wear)
  claim lead_to_gate(signs, wear) and have_same_cells(signs, old signs)
  claim every via: Cell { offers_nothing(signs, wear, via) }

  var waiting = signs.keys() + [gate]
  while waiting.pop() is some(via) {
    invariant lead_to_gate(signs, wear) and have_same_cells(signs, old signs)
    invariant every other: Cell { waiting.has(other) or offers_nothing(signs, wear, other) }

    cost = cost_via(signs, wear, via) else panic("only road is waiting")
    for k, cell in via.neighbors() {
      invariant lead_to_gate(signs, wear) and have_same_cells(signs, old signs)
      invariant price_via(signs, wear, via) == cost
      invariant every other: Cell {
        other == via or waiting.has(other) or offers_nothing(signs, wear, other)
      }

      invariant every done in 0..k {
        if signs.get(via.neighbors()[done]) is some(sign) { sign.cost <= cost }
      }

      if signs.get(cell) is some(sign) and cost < sign.cost {
        signs[cell] = Signpost { next: via, cost }
        waiting.push(cell)
      }
    }
  }
}
