// The rules keep a load until all that's recorded as resting on it has gone. These tests check the
// records, against where the pieces really are.
import /site/src/geometry { cell_at, plot_at }
import /site/src/rules/cells { Cell }
import ./fair
import ./layout { Town }
import ./stages

// Chairs and tables are drawn without legs, so things that are this close count as touching.
const slack: F32 = 0.11

// The lamps of a string are this far apart at most, and its wire isn't drawn.
const wire_length: F32 = 0.45

// A piece, and the box that just holds it. `rank` is its place in its part.
data Solid { kind: Kind, part: Size, rank: Size, low: Vec3, high: Vec3 }

fn solids_of(built: Structure) -> List<Solid> {
  var all = List<Solid>()
  for number, part in built.parts {
    for rank, piece in part.pieces {
      half = piece.across.abs() * (1.0 + piece.taper.abs()) + piece.down.abs()
      (low, high) = (piece.center - half, piece.center + half)
      all.push(Solid { kind: part.kind, part: number, rank, low, high })
    }
  }

  all
}

fn Solid.middle(self) -> Vec3 { (@low + @high) / 2.0 }

fn Solid.is_within(self, distance: F32, other: Solid) -> Bool {
  (@low - other.high).max(other.low - @high).max(Vec3.zero()).length() <= distance
}

// Whether it's certain to be there for as long as the other is.
fn Solid.outlasts(self, other: Solid, built: Structure) -> Bool {
  if @part == other.part { return @rank < other.rank }
  var above = other.part
  while built.parts[above].rests_on is some(under) {
    if under == @part { return true }
    above = under
  }

  false
}

// A level top bears whatever stands on it, and a pole bears whatever is hung on it.
fn Solid.bears(self, other: Solid) -> Bool {
  if @kind == :pole {
    return other.kind is :canvas | :flag | :car | :lamp and @is_within(slack, other)
  }

  (at, gap) = (other.middle(), other.low.z - @high.z)
  is_top = @kind is :floor | :chair | :table | :speaker and @high.z - @low.z < 0.001
  is_over = @low.x <= at.x <= @high.x and @low.y <= at.y <= @high.y
  is_top and is_over and -0.001 < gap <= slack and at.z > @high.z + 0.001
}

// The squares of a fine grid that a solid is in, or nearly in.
fn Solid.squares(self, margin: F32) -> List<Cell> {
  (first, last) = (cell_at((@low.xy() - margin) * 4.0), cell_at((@high.xy() + margin) * 4.0))
  plot_at(first.x, first.y, last.x - first.x + 1, last.y - first.y + 1).cells()
}

// The ways in which taking a structure down could leave a piece with nothing under it.
fn faults_of(built: Structure) -> List<Text> {
  solids = solids_of(built)
  var grid = Map<Cell, List<Solid>>(), faults = Set<Text>()
  for solid in solids {
    for square in solid.squares(0.0) { grid.get_or_insert(square, []).push(solid) }
  }

  for solid in solids {
    reach = if solid.kind == :lamp { wire_length } else { slack }
    var is_held = solid.low.z <= slack
    for square in solid.squares(reach) {
      for other in grid.get(square) else continue {
        if other.outlasts(solid, built) {
          is_held = is_held or other.is_within(reach, solid)
        } else if other.bears(solid) {
          faults.add("{built.name}: {other.kind.many} can go from under {solid.kind.many}")
        }
      }
    }

    if not is_held {
      faults.add("{built.name}: {solid.kind.many} can be left in the air")
    }
  }

  var listed = List<Text>()
  for fault in faults { listed.push(fault) }
  listed
}

test "in whatever order a town comes down, no piece loses what holds it up" {
  set_time_limit(2m)
  expect Town(each(1..=4)).structures.flat_map(faults_of) == []
}

test "a shell that's recorded as on the deck is noticed, and so are chairs stacked upside down" {
  plot = plot_at(10, 20, 9, 6)
  var stage = stages.build(:poppy, plot)
  shell = stage.parts.find_where(part => part.kind == :canvas) else panic("it has a shell")
  stage.parts[shell].rests_on = stage.parts.find_last_where(part => part.kind == :floor)
  expect faults_of(stage) == ["Poppy Stage: poles can go from under sheets of canvas"]

  stage.parts[shell].rests_on = none
  expect faults_of(stage).has("Poppy Stage: sheets of canvas can be left in the air")

  seat = chair(vec2(11.0, 21.0), vec2(0.0, 1.0), cream)
  spare = Piece { ..seat, center: raised(seat.center.xy(), 0.07) }
  var stack = Structure { name: "Stack", plot }
  stack.add(:chair, [spare, seat])
  expect faults_of(stack) == ["Stack: chairs can go from under chairs"]
}

// The kind of a part, and of each one under it, down to the ground.
fn pile_under(built: Structure, number: Size) -> Text {
  part = built.parts[number]
  under = part.rests_on else return part.kind.name
  "{part.kind.name} on {pile_under(built, under)}"
}

// This is written out by hand. It settles what the shapes can't, such as what a lamp is tied to.
fn piles_in(name: Str) -> List<Text> {
  match name {
    "Seating" => ["floor", "chair on floor"]
    "Banners" => ["pole", "flag on pole"]
    "Bell tents" => ["floor", "pole on floor", "canvas on pole on floor", "lamp on pole on floor"]
    "Marquee" => piles_in("Bell tents") + ["chair on floor"]
    "Terrace" => piles_in("Marquee") + ["table on floor"]
    "Market stalls" => [
      "floor",
      "table on floor",
      "pole on floor",
      "canvas on pole on floor",
      "lamp on canvas on pole on floor",
    ]
    "Big top" => [
      "floor", "chair on floor", "pole on floor", "canvas on pole on floor",
      "lamp on canvas on pole on floor", "flag on pole on floor",
    ]
    "Big wheel" => [
      "floor",
      "pole on floor",
      "pole on pole on floor",
      "car on pole on pole on floor",
      "lamp on pole on pole on floor",
    ]
    _ if name.ends_with(" Stage") => [
      "floor", "pole", "floor on pole", "speaker on floor on pole", "pole on floor on pole",
      "canvas on pole on floor on pole", "lamp on pole on floor on pole",
    ]
    else => panic("nobody has said what rests on what in a {name}")
  }
}

test "every part of every design is recorded as resting on the right one" {
  structures = Town(1).structures
  expect Set.of(structures.map(built => built.name)).size == 13
  for built in structures {
    piles = List.filled_by(built.parts.size, number => pile_under(built, number))
    expect piles.sorted() == piles_in(built.name).sorted()
  }
}

// The kinds of piece that are in exactly the same place as another, to a thousandth of a cell.
fn doubles_in(built: Structure) -> List<Text> {
  var seen = Set<List<Int>>(), doubles = List<Text>()
  for solid in solids_of(built) {
    corners = [solid.low, solid.high].flat_map(at => [at.x, at.y, at.z])
    place = corners.map(length => (length * 1000.0).round().to_int_clamped())
    if seen.has(place) { doubles.push("{built.name}: {solid.kind.one}") }
    seen.add(place)
  }

  doubles
}

test "a terrace's strings of lamps cross without two lamps meeting" {
  side = each(3, 4)
  expect doubles_in(fair.terrace(plot_at(10, 20, side, side), cream)) == []
}

test "no two pieces of a town are in the same place" {
  set_time_limit(2m)
  expect Town(each(1..=4)).structures.flat_map(doubles_in) == []
}
