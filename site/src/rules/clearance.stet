// The whole clearance: the lots, the roads, the wagons and the count at the gate. The planner and
// the player can ask for anything, and these methods refuse whatever would break a rule.
import ./cells { Cell, gate }
import ./lots { Lot, is_later_state, pieces_in }
import ./roads { Roads, has_kept_marks, has_toggled_mark }
import ./signposts { have_same_cells }

pub const most_pieces_aboard = 200
pub const most_panels_aboard = 24
pub const panel_stock = 360

// A wagon that's moving has wheels on two cells. One that has stopped has `from` equal to `at`.
pub data Wagon { at: Cell = gate, from: Cell = gate, pieces: Size = 0, panels: Size = 0 }
  where pieces <= most_pieces_aboard and panels <= most_panels_aboard

// What keeps a panel from being lifted. A lot is given by its number.
pub type Dependent = wagon | lot(Size) | road_beyond

// It's unique, so code that's lent one can't keep a copy and put that back later.
pub unique type Clearance {
  pub readonly lots: List<Lot>,
  pub readonly roads: Roads,
  pub readonly wagons: List<Wagon>,
  pub readonly total: Int,
  pub readonly counted_out: Size,
  pub readonly panels_in_yard: Size,
}
  // Every piece is standing, on a wagon or counted out, and so is every road panel.
  claim @lots.sum(lot => pieces_in(lot)) + @wagons.sum(w => Int(w.pieces)) + @counted_out == @total
  claim @roads.panels.size + @wagons.sum(w => Int(w.panels)) + @panels_in_yard == panel_stock
  // Every wagon is on a road, and every open stage has one. Roads proves that they lead to the
  // gate.
  claim every wagon in @wagons { @roads.has(wagon.at) and @roads.has(wagon.from) }
  claim every lot in @lots { not lot.is_open or has_road(lot, @roads) }
  // The claims from here on hold of each method that edits it, including any that's added later.
  claim every method { @total == old @total and @wagons.size == old @wagons.size }
  // A wagon goes one cell at a time, and doesn't load or unload in the same move.
  claim every method {
    every k, before in old @wagons { @wagons[k].at == before.at or has_driven(before, @wagons[k]) }
  }
  // A piece only leaves its wagon at the gate, and just those pieces are counted out.
  claim every method {
    every k, before in old @wagons { @wagons[k].pieces >= before.pieces or before.at == gate }
  }
  claim every method {
    @counted_out == old @counted_out
      or (any k in 0..@wagons.size {
        (old @wagons)[k].at == gate
          and @wagons[k].pieces == 0
          and @counted_out == old @counted_out + (old @wagons)[k].pieces
      })
  }
  // No piece passes from one wagon to another, since only one wagon's load changes at a time.
  claim every method {
    every j, first in old @wagons {
      every k, second in old @wagons {
        j == k or @wagons[j].pieces == first.pieces or @wagons[k].pieces == second.pieces
      }
    }
  }
  // Lots only close and lose pieces, and only `close_stage` closes one.
  claim every method {
    @lots.size == old @lots.size
      and (every k, before in old @lots { is_later_state(@lots[k], before) })
  }
  claim every method except [close_stage] { has_same_stages_open(self, old self) }
  // The pieces that leave a lot all go on to a wagon that's within reach of it.
  claim every method {
    every k, before in old @lots {
      spec taken = pieces_in(before) - pieces_in(@lots[k])
      taken == 0
        or (any w in 0..@wagons.size {
          before.reaches(@wagons[w].at) and @wagons[w].pieces == (old @wagons)[w].pieces + taken
        })
    }
  }
  // No load is cut off: a lot that has a road keeps one for as long as any of it stands.
  claim every method {
    every lot in @lots {
      if lot.remains() and has_road(lot, old @roads) { has_road(lot, @roads) }
    }
  }
  claim every method except [lay, lift] { have_same_cells(@roads.panels, old @roads.panels) }
  claim every method except [drive, lay, lift, toggle_mark] { identical(@roads, old @roads) }
  claim every method except [toggle_mark] { has_kept_marks(@roads, old @roads) }
  // Only `drive` moves a wagon or wears the ground, and it claims by just how much.
  claim every method except [drive] {
    identical(@roads.wear, old @roads.wear)
      and (every k, before in old @wagons { @wagons[k].at == before.at })
  }
  claim every method { follows_from(self, old self) }

// What stays true over any number of calls. Code that's lent a Clearance claims this, since it
// could otherwise undo the work by swapping that for a new one.
pub spec fn follows_from(now: Clearance, before: Clearance) -> Bool {
  now.total == before.total
    and now.counted_out >= before.counted_out
    and now.roads.obstacles == before.roads.obstacles
    and (every cell: Cell { now.roads.wear.at(cell) >= before.roads.wear.at(cell) })
    and (before.counted_out < before.total or identical(now.roads.wear, before.roads.wear))
    and now.lots.size == before.lots.size
    and (every k, lot in before.lots {
      is_later_state(now.lots[k], lot)
        and (if now.lots[k].remains() and has_road(lot, before.roads) { has_road(lot, now.roads) })
    })
}

pub spec fn has_same_stages_open(now: Clearance, before: Clearance) -> Bool {
  now.lots.size == before.lots.size
    and (every k, lot in before.lots { now.lots[k].is_open == lot.is_open })
}

pub spec fn has_no_new_marks(now: Clearance, before: Clearance) -> Bool {
  every cell in now.roads.marked { before.roads.marked.has(cell) }
}

spec fn has_driven(before: Wagon, after: Wagon) -> Bool {
  after.at.is_beside(before.at) and after == Wagon { ..before, at: after.at, from: before.at }
}

// Whether two lists are the same, apart from the item that has this number.
spec fn differ_only_at<T>(number: Size, before: [T], after: [T]) -> Bool {
  after.size == before.size
    and (every k in 0..before.size { k == number or identical(after[k], before[k]) })
}

// The gate itself doesn't count, so that even a lot beside it needs one panel.
pub fn has_road(lot: Lot, roads: Roads) -> Bool { roads.panels.any((cell, _) => lot.reaches(cell)) }

pub fn Clearance.new(take lots: List<Lot>, take roads: Roads, wagon_count: Size) -> Clearance {
  require roads.panels.size <= panel_stock
  require lots.all(lot => not lot.is_open or has_road(lot, roads))
  claim result.total == lots.sum(lot => pieces_in(lot)) and result.counted_out == 0
  claim identical(result.lots, lots) and identical(result.roads, roads)
  claim result.wagons.size == wagon_count
  claim every wagon in result.wagons {
    wagon == Wagon { at: gate, from: gate, pieces: 0, panels: 0 }
  }

  Clearance {
    total: lots.sum(lot => lot.standing()),
    panels_in_yard: panel_stock - roads.panels.size,
    wagons: List.filled(wagon_count, Wagon {}),
    counted_out: 0,
    lots,
    roads,
  }
}

pub fn Clearance.standing(self) -> Int {
  claim result + @aboard() + @counted_out == @total

  @lots.sum(lot => lot.standing())
}

pub fn Clearance.aboard(self) -> Int { @wagons.sum(wagon => Int(wagon.pieces)) }

pub fn Clearance.is_finished(self) -> Bool {
  spec is_bare = @roads.panels.size == 0 and (every lot in @lots { pieces_in(lot) == 0 })
  claim result == (is_bare and (every wagon in @wagons { wagon.pieces == 0 and wagon.panels == 0 }))
  claim if result {
    @counted_out == @total and not @lots.any(lot => lot.remains())
  }

  @counted_out == @total and @panels_in_yard == panel_stock
}

// ## Driving

// Sets a wagon moving to a cell beside it, if there's road there. Its pieces wear that cell.
pub fn Clearance.drive(edit self, wagon: Size, to: Cell) -> Bool {
  require wagon < @wagons.size
  spec cart = (old @wagons)[wagon]
  claim result == (@roads.has(to) and to.is_beside(cart.at))
  claim @wagons[wagon] == (if result { Wagon { ..cart, at: to, from: cart.at } } else { cart })
  claim differ_only_at(wagon, old @wagons, @wagons)
  claim @roads.wear.has_grown_from(old @roads.wear, to, if result { cart.pieces } else { 0 })
  claim identical(self, Clearance { ..old self, roads: @roads, wagons: @wagons })

  from = @wagons[wagon].at
  if not @roads.has(to) or not to.is_beside(from) { return false }
  @wagons[wagon] = Wagon { ..@wagons[wagon], at: to, from }
  @roads.wear_down(to, @wagons[wagon].pieces)
  true
}

// Brings a wagon to a stop, which frees the cell that it came from.
pub fn Clearance.arrive(edit self, wagon: Size) {
  require wagon < @wagons.size
  spec cart = (old @wagons)[wagon]
  claim @wagons[wagon] == Wagon { ..cart, from: cart.at }
  claim differ_only_at(wagon, old @wagons, @wagons)
  claim identical(self, Clearance { ..old self, wagons: @wagons })

  @wagons[wagon].from = @wagons[wagon].at
}

// ## Carting

// Puts up to `most` pieces of one load on a wagon that's in reach, and returns how many.
pub fn Clearance.load(edit self, wagon: Size, lot: Size, load: Size, most: Size) -> Size {
  require wagon < @wagons.size and lot < @lots.size and load < @lots[lot].loads.size
  spec before = (old @lots)[lot]
  spec cart = (old @wagons)[wagon]
  spec is_allowed = before.is_free(load) and before.reaches(cart.at)
  spec fits = min(before.loads[load].standing, most_pieces_aboard - cart.pieces)
  claim result == (if is_allowed { min(most, fits) } else { 0 })
  claim @lots[lot].loads[load].standing == before.loads[load].standing - result
  claim differ_only_at(load, before.loads, @lots[lot].loads)
  claim differ_only_at(lot, old @lots, @lots)
  claim @wagons[wagon] == Wagon { ..cart, pieces: cart.pieces + result }
  claim differ_only_at(wagon, old @wagons, @wagons)
  claim identical(self, Clearance { ..old self, lots: @lots, wagons: @wagons })

  if not @lots[lot].reaches(@wagons[wagon].at) or not @lots[lot].is_free(load) { return 0 }
  room = most_pieces_aboard - @wagons[wagon].pieces
  count = min(min(most, room), @lots[lot].loads[load].standing)
  @lots[lot].remove(load, count)
  @wagons[wagon].pieces += count
  count
}

// Empties a wagon that's at the gate. This is the only way that a piece is counted out.
pub fn Clearance.unload(edit self, wagon: Size) {
  require wagon < @wagons.size
  spec cart = (old @wagons)[wagon]
  claim @counted_out == old @counted_out + (if cart.at == gate { cart.pieces } else { 0 })
  claim @wagons[wagon]
    == (if cart.at == gate { Wagon { ..cart, pieces: 0, panels: 0 } } else { cart })
  claim differ_only_at(wagon, old @wagons, @wagons)
  claim identical(@roads, old @roads) and identical(@lots, old @lots) and @total == old @total

  if @wagons[wagon].at != gate { return }
  @counted_out += @wagons[wagon].pieces
  @panels_in_yard += @wagons[wagon].panels
  @wagons[wagon] = Wagon { ..@wagons[wagon], pieces: 0, panels: 0 }
}

pub fn Clearance.close_stage(edit self, lot: Size) {
  require lot < @lots.size
  claim not @lots[lot].is_open and @lots[lot].loads == (old @lots)[lot].loads
  claim differ_only_at(lot, old @lots, @lots)
  claim identical(self, Clearance { ..old self, lots: @lots })

  @lots[lot].close()
}

// ## Laying and lifting roads

// Gives a wagon that's at the gate as many of the yard's panels as it can have, up to `most`.
pub fn Clearance.fetch_panels(edit self, wagon: Size, most: Size) {
  require wagon < @wagons.size
  spec cart = (old @wagons)[wagon]
  spec fits = min(old @panels_in_yard, most_panels_aboard - cart.panels)
  spec given = if cart.at == gate { min(most, fits) } else { 0 }
  claim @wagons[wagon] == Wagon { ..cart, panels: cart.panels + given }
  claim differ_only_at(wagon, old @wagons, @wagons)
  claim identical(self, Clearance { ..old self, wagons: @wagons, panels_in_yard: @panels_in_yard })

  if @wagons[wagon].at != gate { return }
  count = min(min(most, @panels_in_yard), most_panels_aboard - @wagons[wagon].panels)
  @panels_in_yard -= count
  @wagons[wagon].panels += count
}

pub fn Clearance.is_built_on(self, cell: Cell) -> Bool {
  @lots.any(lot => lot.plot.covers(cell) and lot.remains())
}

// Lays one of a wagon's panels on the bare ground beside it.
pub fn Clearance.lay(edit self, wagon: Size, cell: Cell) -> Bool {
  require wagon < @wagons.size
  claim every other: Cell {
    @roads.has(other) == (old @roads.has(other) or (result and other == cell))
  }

  claim if result { not @is_built_on(cell) }
  spec cart = (old @wagons)[wagon]
  spec is_clear = every lot in old @lots {
    if lot.plot.covers(cell) { not lot.remains() }
  }

  spec is_grass =
    cell.is_in_meadow() and (every plot in old @roads.obstacles { not plot.covers(cell) })
  spec is_bare = is_grass and not old @roads.has(cell) and is_clear
  claim result == (cart.panels > 0 and cell.is_beside(cart.at) and is_bare)
  claim @wagons[wagon] == (if result { Wagon { ..cart, panels: cart.panels - 1 } } else { cart })
  claim differ_only_at(wagon, old @wagons, @wagons)
  claim identical(self, Clearance { ..old self, roads: @roads, wagons: @wagons })

  at = @wagons[wagon].at
  if @wagons[wagon].panels == 0 or not cell.is_beside(at) { return false }
  if not cell.is_in_meadow() or @roads.is_obstructed(cell) { return false }
  if @roads.has(cell) or @is_built_on(cell) { return false }
  @wagons[wagon].panels -= 1
  @roads.lay(cell, at)
  true
}

// Marks a panel for lifting, or takes its mark off. That only turns the signposts.
pub fn Clearance.toggle_mark(edit self, cell: Cell) {
  claim has_toggled_mark(@roads, old @roads, cell)
  claim identical(self, Clearance { ..old self, roads: @roads })

  @roads.toggle_mark(cell)
}

// The first thing that would be cut off if this panel were lifted.
pub fn Clearance.dependent_on(self, cell: Cell) -> Dependent? {
  spec leads_on = any _, sign in @roads.panels { sign.next == cell }
  spec bears_wagon = any wagon in @wagons { wagon.at == cell or wagon.from == cell }
  spec serves_lot = any lot in @lots { would_strand(cell, lot, @roads) }
  claim (result is not none) == (leads_on or bears_wagon or serves_lot)

  if not @roads.is_end(cell) { return :road_beyond }
  if @wagons.any(wagon => wagon.at == cell or wagon.from == cell) { return :wagon }
  :lot(try @lots.find_where(lot => lot.remains() and is_only_road(cell, lot, @roads)))
}

spec fn would_strand(cell: Cell, lot: Lot, roads: Roads) -> Bool {
  lot.remains()
    and lot.reaches(cell)
    and (every other, _ in roads.panels {
      if lot.reaches(other) { other == cell }
    })
}

fn is_only_road(cell: Cell, lot: Lot, roads: Roads) -> Bool {
  lot.reaches(cell) and not roads.panels.any((other, _) => other != cell and lot.reaches(other))
}

// Lifts the panel beside a wagon on to it, unless something depends on that panel. No other method
// takes any road away.
pub fn Clearance.lift(edit self, wagon: Size, cell: Cell) -> Bool {
  require wagon < @wagons.size
  claim every other: Cell {
    @roads.has(other) == (old @roads.has(other) and not (result and other == cell))
  }

  spec cart = (old @wagons)[wagon]
  spec can_take = cell.is_beside(cart.at) and cart.panels < most_panels_aboard
  claim result == (can_take and old @roads.panels.has(cell) and old @dependent_on(cell) is none)
  claim @wagons[wagon] == (if result { Wagon { ..cart, panels: cart.panels + 1 } } else { cart })
  claim differ_only_at(wagon, old @wagons, @wagons)
  claim identical(self, Clearance { ..old self, roads: @roads, wagons: @wagons })

  if not @is_ready_to_lift(wagon, cell) or @dependent_on(cell) is not none { return false }
  @roads.lift(cell)
  @wagons[wagon].panels += 1
  true
}

fn Clearance.is_ready_to_lift(self, wagon: Size, cell: Cell) -> Bool {
  @roads.panels.has(cell)
    and cell.is_beside(@wagons[wagon].at)
    and @wagons[wagon].panels < most_panels_aboard
}
