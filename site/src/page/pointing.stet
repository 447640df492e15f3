// What the player is pointing at, which the caption is about.
import /site/src/geometry { cell_at }
import /site/src/inspection { Inspection, inspect }
import /site/src/rules/cells { Cell }
import /site/src/world { World }
import ./viewport

// A mouse stays on its pixel of the canvas as the picture moves, while a tap and the keyboard's
// pointer stay with their cell.
pub type Target = pixel(x: F64, y: F64) | cell(Cell)

pub var inspected: Inspection? = none

var pointed_at: Target? = none

pub fn point_at(target: Target?) { @pointed_at = target }

pub fn cell_of(target: Target) -> Cell {
  match target {
    :pixel(x, y) => cell_at(viewport.camera.place_at(x, y))
    :cell(cell) => cell
  }
}

// This is for each frame, since the world and the picture both move under a still pointer.
pub fn look_again(world: World) {
  @inspected = if @pointed_at is some(target) { inspect(world, cell_of(target)) } else { none }
}
