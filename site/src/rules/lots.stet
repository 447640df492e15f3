// A lot is one thing that stands in the meadow, such as a tent, a stage or a bank of chairs. It's
// made of loads, and each load is a number of like pieces that rest on the ground or on another
// load.
import ./cells { Cell, Plot }

// Crews will carry pieces across this many cells of grass, and no farther.
pub const carrying_distance = 2

// `rests_on` is the number of an earlier load in the same lot, or none for the ground. That load
// can't be empty, or nothing would hold the one under it in place.
pub data Load { size: Size, standing: Size, rests_on: Size? }

pub type Lot { pub readonly plot: Plot, pub readonly loads: List<Load>, pub readonly is_open: Bool }
  where plot.is_in_meadow()
  claim is_well_stacked(@loads)
  claim every k, load in @loads {
    if load.rests_on is some(under) { under < k and @loads[under].size > 0 }
  }
  claim every load in @loads { load.standing <= load.size }
  // While any of a load stands, not one piece is missing from the load that it rests on.
  claim every load in @loads {
    if load.standing > 0 and load.rests_on is some(under) { is_whole(@loads[under]) }
  }
  // Nothing is taken from a stage while it's open.
  claim if @is_open { @loads.all(is_whole) }
  claim every method { is_later_state(self, old self) }

// All that can happen to a lot is that it closes and loses pieces. It never moves, and what rests
// on what never changes.
pub spec fn is_later_state(now: Lot, before: Lot) -> Bool {
  now.plot == before.plot
    and (before.is_open or not now.is_open)
    and now.loads.size == before.loads.size
    and (every k, load in before.loads {
      now.loads[k].standing <= load.standing
        and now.loads[k].size == load.size
        and now.loads[k].rests_on == load.rests_on
    })
}

fn is_whole(load: Load) -> Bool { load.standing == load.size }

fn is_well_stacked(loads: [Load]) -> Bool {
  for k, load in loads {
    if load.rests_on is some(under) and (under >= k or loads[under].size == 0) { return false }
  }

  true
}

// Whether `lower` is under `upper`, however many loads there are between them.
spec fn Lot.is_under(self, lower: Size, upper: Size) -> Bool {
  decreases upper

  load = @loads.get(upper) else return false
  under = load.rests_on else return false
  under == lower or (under < upper and @is_under(lower, under))
}

// While one flag flies, its pole is there, and so is the floor under the pole.
pub proof fn all_beneath_is_whole(lot: Lot, lower: Size, upper: Size) {
  require lower < lot.loads.size and upper < lot.loads.size
  require lot.loads[upper].standing > 0 and lot.is_under(lower, upper)
  claim lot.loads[lower].standing == lot.loads[lower].size
  decreases upper

  if lot.loads[upper].rests_on is some(under) and under != lower {
    all_beneath_is_whole(lot, lower, under)
  }
}

pub fn Lot.new(plot: Plot, take loads: List<Load>, is_open: Bool = false) -> Lot {
  require plot.is_in_meadow() and loads.all(is_whole) and is_well_stacked(loads)
  claim result.plot == plot and result.loads == loads and result.is_open == is_open

  Lot { plot, loads, is_open }
}

pub spec fn pieces_in(lot: Lot) -> Int { lot.loads.sum(load => Int(load.standing)) }

pub fn Lot.standing(self) -> Int {
  claim result == pieces_in(self)

  @loads.sum(load => Int(load.standing))
}

// Whether the lot still needs a road.
pub fn Lot.remains(self) -> Bool {
  claim result == (@is_open or pieces_in(self) > 0)

  @is_open or @loads.any(load => load.standing > 0)
}

// Whether a wagon in this cell is near enough to be loaded.
pub fn Lot.reaches(self, cell: Cell) -> Bool {
  // The distance is the README's, and is written out so that a slip in the constant is caught.
  spec last_x = @plot.right - 1
  spec last_y = @plot.bottom - 1
  claim result == (@plot.left - 2 <= cell.x <= last_x + 2 and @plot.top - 2 <= cell.y <= last_y + 2)

  @plot.grown(carrying_distance).covers(cell)
}

pub fn Lot.is_free(self, number: Size) -> Bool {
  spec is_bare = every load in @loads {
    if load.rests_on == number { load.standing == 0 }
  }

  claim result == (is_bare and not @is_open)

  not @is_open and not @loads.any(load => load.standing > 0 and load.rests_on == number)
}

// The next load that's free to go. A lot that's closed can always be cleared to the last piece.
pub fn Lot.next_free(self) -> Size? {
  claim (result is none) == (@is_open or not @remains())
  claim if result is some(number) { @loads[number].standing > 0 and @is_free(number) }

  if @is_open { return none }
  @loads.find_last_where(load => load.standing > 0)
}

pub fn Lot.remove(edit self, number: Size, count: Size) {
  require number < @loads.size and count <= @loads[number].standing and @is_free(number)
  claim pieces_in(self) == pieces_in(old self) - count
  claim @loads.size == old @loads.size
  claim every k, before in old @loads {
    @loads[k].standing == before.standing - (if k == number { count } else { 0 })
      and @loads[k].size == before.size
      and @loads[k].rests_on == before.rests_on
  }

  claim @plot == old @plot and not @is_open

  @loads[number].standing -= count
}

pub fn Lot.close(edit self) {
  claim identical(self, Lot { ..old self, is_open: false })

  @is_open = false
}
