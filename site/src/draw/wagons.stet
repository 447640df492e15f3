// The wagons, and the stacks in the yard. They're built afresh for each frame, out of pieces.
import shading { Rgb, Vec2, srgb, vec2, vec3 }
import /site/src/geometry { middle_of }
import /site/src/planner/drivers { Driver }
import /site/src/rules/cells { gate }
import /site/src/rules/clearance { Wagon, most_panels_aboard, most_pieces_aboard }
import /site/src/town/layout { Town }
import /site/src/town/pieces { Piece, box, raised }
import /site/src/town/stages { Stage }
import /site/src/world { World }
import ./roadway { curb }

pub const cab_paint = srgb(0xff7a1a)
const cab_roof = srgb(0xfff6e0)
const flatbed = srgb(0x74502f)

const pieces_per_pallet = 1000
const panels_per_stack = 24

pub fn wagons(world: World) -> List<Piece> {
  var all = List<Piece>()
  for number, driver in world.planner.drivers {
    if driver.is_in_barn() { continue }
    wagon = if driver.job == :rest { driver.delivered } else { world.site.wagons[number] }
    all.append(wagon_pieces(driver, wagon, world.town))
  }

  all
}

// The cargo is three bundles, which fill from the front and have the colors of what was loaded.
fn wagon_pieces(driver: Driver, wagon: Wagon, town: Town) -> List<Piece> {
  var parts = block(driver, 0.0, 0.46, 0.1, flatbed)
  fullness =
    F32(wagon.pieces) / F32(most_pieces_aboard) + F32(wagon.panels) / F32(most_panels_aboard)
  for k in 0..3 {
    share = min(fullness * 3.0 - F32(k), 1.0)
    if share <= 0.0 { break }
    color = if wagon.panels > 0 { curb } else { cargo_color(driver, town, k) }
    parts.append(block(driver, 0.07 - F32(k) * 0.21, 0.1, 0.1 + share * 0.2, color))
  }

  parts + block(driver, 0.33, 0.14, 0.24, cab_paint) + [slab(driver, 0.29, 0.05, 0.26, cab_roof)]
}

fn cargo_color(driver: Driver, town: Town, bundle: Int) -> Rgb {
  (lot, load) = driver.last_load
  taken = town.structures[lot].parts[load].pieces
  taken[taken.size * (bundle * 2 + 1) / 7].color
}

// A darker slab under a lighter one reads as a solid block, whichever way it's turned.
fn block(driver: Driver, ahead: F32, half_length: F32, height: F32, color: Rgb) -> List<Piece> {
  [
    slab(driver, ahead, half_length, height * 0.4, color * 0.45),
    slab(driver, ahead, half_length, height, color),
  ]
}

fn slab(driver: Driver, ahead: F32, half_length: F32, height: F32, color: Rgb) -> Piece {
  Piece {
    shape: :sheet,
    center: raised(driver.place + driver.heading * ahead, height),
    across: raised(driver.heading * half_length, 0.0),
    down: raised(driver.heading.perpendicular() * 0.2, 0.0),
    color,
  }
}

// What has been counted out is stacked east of the barn, and the yard's road panels west of it.
pub fn yard(world: World) -> List<Piece> {
  var all = List<Piece>()
  for k in 0..world.site.counted_out / pieces_per_pallet {
    color = Stage.all[(k / 5 + k * 3) % Stage.all.size].color()
    all.append(box(raised(pallet_place(k), 0.0), vec3(0.52, 0.5, 0.3), color))
  }

  in_yard = world.site.panels_in_yard
  for k in 0..in_yard.ceil_div(panels_per_stack) {
    height = F32(min(in_yard - k * panels_per_stack, panels_per_stack)) * 0.02
    foot = middle_of(gate) + vec2(-3.6 - F32(k / 3) * 1.3, 3.2 + F32(k % 3) * 1.35)
    all.append(box(raised(foot, 0.0), vec3(0.9, 0.85, height), roadway.plate * 1.6))
  }

  all
}

pub fn pallet_place(number: Int) -> Vec2 {
  middle_of(gate) + vec2(3.4 + F32(number / 5) * 0.68, 2.9 + F32(number % 5) * 0.8)
}
