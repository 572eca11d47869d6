// What the exhibit takes for granted, which the other side is entitled to know.
import ../findings/findings { Findings }
import ../findings/wording
import ../rules/names
import ../rules/scene { Scene }
import ../rules/thing { building_shelter, vehicle_shelter }
import ../solver/network { corner_error_degrees }

pub fn notes(scene: Scene, found: Findings) -> List<Text> {
  var all: List<Text> = [
    "Measurements are printed as they were entered. One that's set aside or in conflict is listed, but no finding relies on it.",
    "Each likely error is taken as a limit, and all the errors may fall the worst way at once. A mistake in a measurement that no other one checks can't be detected.",
    "{treatment_of_heights(scene)} {obstacles(found)}",
    "Vehicles, buildings and hedges are rectangles, square to within {corner_error_degrees}°, with corners lettered clockwise.",
  ]
  if not scene.inside.is_empty() { all.push(shelters(scene)) }
  [origin, ahead, apex, ..] = found.located.map(mark => names.of_mark(scene, mark)) else return all

  all.push("Positions are relative to the line from {origin} to {ahead}.")
  if way_round(scene, found, apex) is some(basis) {
    all.push("Distances can't tell a whole scene from its mirror image, so {basis}.")
  }

  all
}

fn treatment_of_heights(scene: Scene) -> Text {
  if scene.heights.all(height => height.is_set_aside) {
    return "Views are judged in plan, without heights."
  }

  "The ground is taken to be level, and each obstacle to be solid up to its top. One with no height in use is taken as endlessly tall, if it's counted at all."
}

fn shelters(scene: Scene) -> Text {
  marks = scene.inside.map(
    (id, obstacle) => "{names.of_thing(scene, id)} in {names.of_thing(scene, obstacle)}"
  )
  is_shared = scene.sightlines.any(
    line => scene.inside.has(line.eye)
      and scene.inside.get(line.eye) == scene.inside.get(line.target)
  )
  exception = if is_shared {
    ", unless both ends are in it. Then what it would block is left in doubt, since its inside isn't drawn"
  } else {
    ""
  }

  "Taken to be in a vehicle or a building: {names.listed(marks)}. A vehicle can't block the part of a view within {vehicle_shelter} m of an end that's in it, nor a building the part within {building_shelter} m, measured in plan. It blocks the rest as usual{exception}."
}

fn way_round(scene: Scene, found: Findings, apex: Str) -> Text? {
  // The investigator is said to have confirmed it exactly while a confirmation counts.
  claim if found.confirmed is none {
    result is none or result?.starts_with("the investigator's sketch decides ") == true
  } else {
    result?.starts_with("the investigator confirmed ") == true
  }

  if found.confirmed is some(it) {
    return "the investigator confirmed {wording.side_confirmed(scene, it)}"
  }

  if not found.is_oriented { return none }
  "the investigator's sketch decides which side of that line {apex} is on"
}

fn obstacles(found: Findings) -> Text {
  solid = found.things.filter(placed => placed.thing.kind.role == :obstacle)
  tall = solid.filter(placed => placed.can_block()).map(placed => placed.thing.name)
  low = solid.filter(placed => not placed.can_block()).map(placed => placed.thing.name)
  counted = if tall.is_empty() {
    "Nothing is counted as an obstacle."
  } else {
    "Counted as obstacles: {names.listed(tall)}."
  }

  if low.is_empty() {
    counted
  } else {
    "{counted} Taken as too low to block a view: {names.listed(low)}."
  }
}
