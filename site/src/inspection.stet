// What there is to say about the cell that the player is pointing at.
import ./rules/cells { Cell, Plot }
import ./town/stages { Stage }
import ./world { World }

// `plots` and `way_out` are picked out in the picture.
pub data Inspection { title: Text, detail: Text, plots: List<Plot> = [], way_out: List<Cell> = [] }

pub fn inspect(world: World, cell: Cell) -> Inspection? {
  if world.site.roads.panels.has(cell) { return inspect_panel(world, cell) }
  if world.site.roads.wear.is_rutted(cell) {
    detail = "The ground is rutted, and a road that's laid here again will be too."
    return Inspection { title: "Scar, {wear_in_words(world, cell)}", detail }
  }

  number = try world.site.lots.find_where(lot => lot.plot.covers(cell))
  (lot, built) = (world.site.lots[number], world.town.structures[number])
  if not lot.remains() {
    detail = "All {built.piece_count().with_commas()} pieces have gone, and this is their print."
    return Inspection { title: built.name, detail }
  }

  Inspection {
    title: "{built.name}, {lot.standing().with_commas()} standing",
    detail: "{state_of(world, number)} {advice_for(world, number)}",
    plots: [lot.plot],
    way_out: way_out_of(world, number),
  }
}

fn wear_in_words(world: World, cell: Cell) -> Text {
  "wear {world.site.roads.wear.at(cell).with_commas()}"
}

fn way_out_of(world: World, lot: Size) -> List<Cell> {
  dock = world.planner.shown_plan().docks[lot] else return []
  world.site.roads.way_out(dock)
}

fn state_of(world: World, number: Size) -> Text {
  (lot, parts) = (world.site.lots[number], world.town.structures[number].parts)
  next = lot.next_free() else return "Nothing can go while it's playing."
  kind = parts[next].kind
  going = lot.loads[next].standing.with_noun(kind.one, kind.many)
  under = parts[next].rests_on else return "Next to go: {going}."
  "Next to go: {going}, resting on the {parts[under].kind.many}."
}

fn advice_for(world: World, lot: Size) -> Text {
  if world.site.lots[lot].is_open { return "Click to have it play last." }
  if world.planner.stranded_lots(world.site).has(lot) { return "Click to peg out a road to it." }
  if world.planner.hurried == lot {
    "It's first in line."
  } else {
    "Click to have it cleared first."
  }
}

fn inspect_panel(world: World, cell: Cell) -> Inspection {
  site = world.site
  var plots = List<Plot>(), pieces = 0, stages = List<Text>()
  for number, lot in site.lots {
    if not lot.remains() or not way_out_of(world, number).has(cell) { continue }
    plots.push(lot.plot)
    if lot.is_open { stages.push(Stage.all[number].title) } else { pieces += lot.standing() }
  }

  wagons = site.wagons.count(wagon => wagon.from == cell or site.roads.way_out(wagon.at).has(cell))
  users = users_in_words(pieces, wagons, stages)
  use = if not users.is_empty() {
    "It's the way out for {in_a_list(users)}."
  } else if world.planner.shown_plan().spare.has(cell) {
    "Nothing depends on it, so a wagon will lift it."
  } else {
    "It's kept for a new road."
  }

  advice = if site.roads.marked.has(cell) {
    "Marked for lifting. Click to unmark it."
  } else {
    "Not marked. Click to mark it for lifting."
  }

  kind = if site.roads.wear.is_rutted(cell) { "Rutted panel" } else { "Road panel" }
  title = "{kind}, {wear_in_words(world, cell)}"
  Inspection { title, detail: "{use} {advice}", plots, way_out: site.roads.way_out(cell) }
}

fn users_in_words(pieces: Int, wagons: Int, stages: [Text]) -> List<Text> {
  var users = List<Text>()
  if pieces > 0 { users.push(pieces.with_noun("piece", "pieces")) }
  if wagons > 0 { users.push(wagons.with_noun("wagon", "wagons")) }
  match stages {
    [] => {}
    [only] => users.push("the {only} Stage")
    else => users.push("{stages.size} open stages")
  }

  users
}

fn in_a_list(items: [Text]) -> Text {
  last = items.size - 1
  if last == 0 { items[0] } else { "{items[..last].join(", ")} and {items[last]}" }
}
