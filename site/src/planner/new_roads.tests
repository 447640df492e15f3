// Laying the roads that are pegged out.
import /site/src/rules/cells { Cell }
import /site/src/testing/sites { at, line }
import ./pegs
import ./planner { Planner, Strokes, avenue, run, stranded_tent }

test "a pegged road is laid, its tent is fetched, and it's lifted again" {
  var site = avenue(), planner = Planner(site)
  planner.peg_out(line([at(1, 8), at(7, 8)]), site)
  run(edit planner, edit site, 12)
  expect site.roads.has(at(7, 8)) and planner.pegs.cells.size == 0 and planner.panels_laid == 7

  run(edit planner, edit site, 60)
  expect not site.lots[stranded_tent].remains() and not site.roads.has(at(1, 8))
}

test "a road that takes several wagons isn't lifted while it's being laid" {
  var site = avenue(), planner = Planner(site)
  planner.peg_out(line([at(1, 20), at(35, 20)]), site)
  while planner.pegs.cells.size > 0 and planner.time() < 90.0 { planner.step(edit site) }
  expect line([at(1, 20), at(35, 20)]).all(cell => site.roads.has(cell))
    and planner.panels_laid == 35
}

test "a wagon brings its panels back if the pegs are pulled up" {
  var site = avenue(), planner = Planner(site)
  planner.peg_out(line([at(1, 8), at(7, 8)]), site)
  run(edit planner, edit site, 1)
  planner.pull_up_pegs()
  run(edit planner, edit site, 90)
  expect planner.panels_laid == 0 and site.panels_in_yard == 350
}

test "no part of a drawn road is lifted until all of it has been laid" (strokes: Strokes) {
  var site = avenue(), planner = Planner(site), unfinished = List<List<Cell>>()
  for stroke in strokes {
    var sketch = List<Cell>()
    for (east, north) in [stroke.from, stroke.to] {
      pegs.extend(edit sketch, at(east, north), site)
    }

    planner.peg_out(sketch, site)
    unfinished.push(sketch)
    for _ in 0..=stroke.seconds_after * 60 {
      unfinished.retain(road => road.any(cell => planner.pegs.cells.has(cell)))
      planner.step(edit site)
      for road in unfinished {
        expect road.all(cell => site.roads.has(cell) or planner.pegs.cells.has(cell))
      }
    }
  }
}
