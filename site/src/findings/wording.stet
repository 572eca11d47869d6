// The findings in words. The panels and the exhibit share these, so that they can't disagree.
import fields
import ../rules/names
import ../rules/scene { Confirmation, Height, Scene }
import ../solver/survey { Conflict }
import ./findings { Findings, Fit, Row }
import ./remarks { Remark }
import ./rounding { write_with_margin }
import ./sighting { Graze, Reason, Sighting }

// A row of the table of measurements, as it's printed.
pub data Entry {
  number: Int,
  from: Text,
  to: Text,
  measured: Text,
  error: Text,
  drawn: Text,
  difference: Text,
  fit: Fit,
}

pub Entry is fields.Fields

// Whether a printed row is about this measurement, and this one alone.
spec fn Entry.is_true_to(self, scene: Scene, row: Row) -> Bool {
  reading = row.measurement.reading
  @number == row.measurement.number
    and @from == names.of_mark(scene, reading.from)
    and @to == names.of_mark(scene, reading.to)
    and @measured == reading.distance.text
    and @error == reading.error.text
    and @drawn == scene.units.write(row.drawn)
    and @difference == scene.units.write_difference(row.drawn - reading.distance.microns)
    and @fit == row.fit
}

pub fn entries(scene: Scene, found: Findings) -> List<Entry> {
  // The printed table has a row for each measurement and no other, in the words that were entered.
  claim result.size == found.rows.size
  claim every at, row in found.rows { result[at].is_true_to(scene, row) }

  found.rows.map(row => Entry {
    number: row.measurement.number,
    from: names.of_mark(scene, row.measurement.reading.from),
    to: names.of_mark(scene, row.measurement.reading.to),
    measured: row.measurement.reading.distance.text,
    error: row.measurement.reading.error.text,
    drawn: scene.units.write(row.drawn),
    difference: scene.units.write_difference(row.difference()),
    fit: row.fit,
  })
}

pub table Use | label: Str {
  in_use      | "In use"
  set_aside   | "Set aside"
}

// A row of the table of heights, as it's printed.
pub data HeightEntry {
  number: Int,
  thing: Int,
  object: Text,
  height: Text,
  error: Text,
  status: Use,
}

pub HeightEntry is fields.Fields

spec fn HeightEntry.is_true_to(self, scene: Scene, height: Height) -> Bool {
  @number == height.number
    and @thing == height.thing
    and @object == scene.things[height.thing].name
    and @height == height.elevation.text
    and @error == height.error.text
    and (@status == :set_aside) == height.is_set_aside
}

pub fn height_entries(scene: Scene) -> List<HeightEntry> {
  // The printed table has a row for each height and no other, in the words that were entered.
  claim result.size == scene.heights.size
  claim every at, height in scene.heights { result[at].is_true_to(scene, height) }

  scene.heights.map(height => HeightEntry {
    number: height.number,
    thing: height.thing,
    object: names.of_thing(scene, height.thing),
    height: height.elevation.text,
    error: height.error.text,
    status: if height.is_set_aside { :set_aside } else { :in_use },
  })
}

// The plain copy and the full one list the measurements and the heights in the same words.
pub proof fn both_copies_list_the_same(first: Scene, second: Scene) {
  require identical(first.in_full(), second.in_full())
  claim height_entries(first) == height_entries(second)
  claim if Findings.of(first) returns a and Findings.of(second) returns b {
    entries(first, a) == entries(second, b)
  }
}

pub fn conflict_title(conflict: Conflict) -> Text {
  // A search can miss a drawing, so no title says that there isn't one.
  claim result.starts_with("No drawing was found that fits ")

  numbers = names.listed(conflict.suspects.map(number => "M{number}"))
  others = if conflict.suspects.size == 1 { " with the others" } else { "" }
  "No drawing was found that fits {numbers}{others}"
}

pub fn conflict_detail(scene: Scene, found: Findings, conflict: Conflict) -> Text {
  match found.rows.filter(row => conflict.suspects.has(row.measurement.number)) {
    [row] => lone_suspect(scene, row)
    else => "Nothing says which, if any, is wrong, so no finding relies on any of them."
  }
}

fn lone_suspect(scene: Scene, row: Row) -> Text {
  reading = row.measurement.reading
  "{names.of_ends(scene, reading)} was entered as {reading.distance.text}, but is drawn at {scene.units.write(row.drawn)} to fit the rest. No finding relies on it."
}

pub fn side_confirmed(scene: Scene, it: Confirmation) -> Text {
  "which side {names.of_mark(scene, it.point)} is on, relative to the line from {names.of_line(scene, it)}"
}

pub fn reason(scene: Scene, found: Findings, sighting: Sighting) -> Text {
  has_mirror = found.things.any(placed => {
    is_end = sighting.line.ends_at(placed.id)
    placed.standing == :mirrored and (is_end or placed.can_block())
  })

  sentences: List<Text> = [main_reason(scene, sighting.reason, has_mirror)]
  (sentences + sighting.remarks.map(it => remark(scene, it, has_mirror))).join(" ")
}

fn main_reason(scene: Scene, why: Reason, has_mirror: Bool) -> Text {
  always = if has_mirror {
    "in any mirrored position, however the errors fall"
  } else {
    "however the errors fall"
  }

  match why {
    :no_obstacles => "The scene has nothing that could block it."
    :passes(graze) => "Nothing is in the way, {always}.{near_miss(scene, graze, has_mirror)}"
    :blocked_by(ids) => "Blocked by {listed(scene, ids)}, {always}."
    :unmeasured(ids) => "It can't be decided without more measurements of {listed(scene, ids)}."
    :mirrored(ids) =>
      "It may be blocked by {listed(scene, ids)}, depending on which mirrored position is right."
    :too_loose(ids) =>
      "The measurements leave too much room to say whether it's blocked by {listed(scene, ids)}."
    :too_close(ids, graze) => {
      "It's too close to {listed(scene, ids)} to call.{near_miss(scene, graze, has_mirror)}"
    }
    :maybe_over(ids) => "It may or may not pass over {listed(scene, ids)}."
    :undrawn_inside(id, other) => {
      more = if other is some(it) { " {main_reason(scene, it, has_mirror)}" } else { "" }
      "It's left in doubt, since {names.of_thing(scene, id)}'s inside isn't drawn.{more}"
    }
  }
}

fn remark(scene: Scene, it: Remark, has_mirror: Bool) -> Text {
  match it {
    :passes_over(surely, maybe, clearance) => {
      var ways = List<Text>()
      if not surely.is_empty() { ways.push("passes over {listed(scene, surely)}") }
      if not maybe.is_empty() { ways.push("may pass over {listed(scene, maybe)}") }
      half = (clearance.high - clearance.low).ceil_div(2)
      (gap, margin) = write_with_margin(scene.units, clearance.low + half, half)
      position = if has_mirror { " in the closest of the positions" } else { "" }
      "It {ways.join(", and ")}, with a least clearance of {gap}{position}, give or take {margin}."
    }
    :lower_than_ends(ids) => "It may pass over {listed(scene, ids)}, which {if ids.size == 1 { "is" } else { "are" }} lower than both its ends."
    :near_top(ids) => "It's too close to {names.listed(ids.map(id => "{names.of_thing(scene, id)}'s top"))} to call."
    :ends_lack_heights([id]) => "{names.of_thing(scene, id)}'s height is missing."
    :ends_lack_heights(ids) => "The heights of {listed(scene, ids)} are missing."
    :endless([id]) => "{names.of_thing(scene, id)} has no height, so it's taken as endlessly tall."
    :endless(ids) => "{listed(scene, ids)} have no heights, so they're taken as endlessly tall."
    :inside(end, obstacle) =>
      "{names.of_thing(scene, end)} was taken to be in {names.of_thing(scene, obstacle)}."
  }
}

fn listed(scene: Scene, ids: [Int]) -> Text {
  names.listed(ids.map(id => names.of_thing(scene, id)))
}

fn near_miss(scene: Scene, graze: Graze?, has_mirror: Bool) -> Text {
  near = graze else return ""
  (gap, margin) = write_with_margin(scene.units, near.gap, near.margin)
  line = if has_mirror { "In the closest of the positions, the line" } else { "The line" }
  " {line} is {gap} from {names.of_mark(scene, near.corner)}, give or take {margin}."
}
