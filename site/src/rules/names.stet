// What the page calls the parts of a scene.
import ./scene { Confirmation, Corner, Mark, Reading, Scene, Sightline }
import ./thing { Kind }

const corner_letters: List<Text> = ["A", "B", "C", "D"]

pub fn of_corner(corner: Corner) -> Text { corner_letters[corner] }

pub fn of_thing(scene: Scene, id: Int) -> Text { scene.things.get(id)?.name else "" }

pub fn of_mark(scene: Scene, mark: Mark) -> Text {
  claim if scene.things.get(mark.thing) is some(thing) {
    letter = match mark.corner {
      0 => "A"
      1 => "B"
      2 => "C"
      else => "D"
    }

    result == if thing.kind.has_corners() { "{thing.name} ({letter})" } else { thing.name }
  }

  name = of_thing(scene, mark.thing)
  if scene.is_point(mark.thing) { name } else { "{name} ({of_corner(mark.corner)})" }
}

pub fn of_ends(scene: Scene, reading: Reading) -> Text {
  "{of_mark(scene, reading.from)} to {of_mark(scene, reading.to)}"
}

pub fn of_line(scene: Scene, confirmation: Confirmation) -> Text {
  "{of_mark(scene, confirmation.from)} to {of_mark(scene, confirmation.to)}"
}

pub fn of_sightline(scene: Scene, line: Sightline) -> Text {
  "{of_thing(scene, line.eye)} to {of_thing(scene, line.target)}"
}

pub fn unused(scene: Scene, kind: Kind) -> Text {
  var number = 1
  while scene.has_lookalike(scene.next_id, "{kind.label} {number}", kind) { number += 1 }
  "{kind.label} {number}"
}

// Writes "a, b and c".
pub fn listed(names: [Text]) -> Text {
  if names.size < 2 { return names.join("") }
  "{names[..names.size - 1].join(", ")} and {names[names.size - 1]}"
}
