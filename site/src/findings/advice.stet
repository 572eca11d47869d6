// Why a thing stands as it does, and which measurement would help.
import ../rules/length { to_meters }
import ../rules/names
import ../rules/scene { Mark, Measurement, Scene }
import ../rules/support { is_held, is_taped }
import ./findings { Findings }
import ./placed { Placed }

pub fn explanation(scene: Scene, found: Findings, placed: Placed) -> Text {
  margin = scene.units.write_margin(placed.at.margin)
  match placed.standing {
    :fixed if placed.at.points.size == 1 and found.located[0].thing == placed.id =>
      "The reference point."
    :fixed => "Within {margin} of where it's drawn."
    :mirrored => "Its measurements fit {placed.at.ghosts.size + 1} positions, and don't say which is right.{way_round(scene, found, placed)}"
    :approximate => shortfall(found, placed)
  }
}

fn way_round(scene: Scene, found: Findings, placed: Placed) -> Text {
  open = found.unconfirmed() else return ""
  if open.point.thing != placed.id { return "" }
  line = names.of_line(scene, open)
  " The sketch doesn't settle it. Measure to a landmark that's well off the line from {line}, and is sketched that way."
}

fn shortfall(found: Findings, placed: Placed) -> Text {
  own = found.rows.filter(row => row.measurement.reading.touches(placed.id))
  if own.any(row => row.fit == :conflict) { return "It depends on measurements that conflict." }
  if own.all(row => row.fit == :set_aside) { return "Only sketched, with no measurement in use." }
  if found.located.is_empty() {
    return "Nothing is fixed until three points, not in a line, are all measured to each other."
  }

  if loose_marks(found, placed).any(mark => is_held(fitting_tapes(found), mark, found.located)) {
    return "Its measurements are too nearly in line, or too loose, to pin it down."
  }

  if placed.thing.kind.has_corners() {
    "It needs two corners that are each measured to two located points, and its width."
  } else {
    "It needs measurements to two located points."
  }
}

fn marks_of(placed: Placed) -> List<Mark> {
  List.filled_by(placed.at.points.size, corner => Mark { thing: placed.id, corner })
}

fn loose_marks(found: Findings, placed: Placed) -> List<Mark> {
  marks_of(placed).filter(mark => not found.located.has(mark))
}

fn fitting_tapes(found: Findings) -> List<Measurement> {
  found.rows.filter(row => row.fit == :fits).map(row => row.measurement)
}

// The located points that a mark is taped to.
fn anchors(found: Findings, mark: Mark) -> List<Mark> {
  tapes = fitting_tapes(found)
  found.located.filter(other => is_taped(tapes, mark, other))
}

fn fixed_marks(found: Findings) -> List<Mark> {
  found.things.filter(it => it.standing == :fixed).flat_map(marks_of)
}

// The ends of the measurement that's most worth taking next.
pub fn next_tape(found: Findings, placed: Placed) -> (Mark, Mark)? {
  match placed.standing {
    :fixed => none
    :mirrored => telling_tape(found, placed)
    :approximate => missing_tape(found, placed)
  }
}

// The one whose length would differ the most between the thing's positions.
fn telling_tape(found: Findings, placed: Placed) -> (Mark, Mark)? {
  var best: (Mark, Mark)? = none, widest = 2.0 * to_meters(placed.at.margin)
  for anchor in fixed_marks(found) {
    from = try found.point_at(anchor)
    for mark in marks_of(placed) {
      drawn = (placed.at.points[mark.corner] - from).length()
      gaps = placed.at.ghosts.map(ghost => ((ghost[mark.corner] - from).length() - drawn).abs())
      gap = try gaps.min()
      if gap > widest { (best, widest) = ((anchor, mark), gap) }
    }
  }

  best
}

// A rectangle's own side, once two corners are located. Otherwise it's from a new fixed point.
fn missing_tape(found: Findings, placed: Placed) -> (Mark, Mark)? {
  loose = loose_marks(found, placed)
  mark = try loose.max_by(it => anchors(found, it).size)
  held = marks_of(placed).filter(it => not loose.has(it))
  sides = held.filter(it => (Int(it.corner) + mark.corner) % 2 == 1)
  choices = if held.size >= 2 { sides + fixed_marks(found) } else { fixed_marks(found) }
  used = anchors(found, mark)
  (try choices.first_where(it => not used.has(it)), mark)
}
