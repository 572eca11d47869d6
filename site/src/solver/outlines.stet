// Describes an obstacle as a witness sees it, which is what rules/sight judges.
import vectors { vec2 }
import ../rules/passage { verdict_on }
import ../rules/profile { Profile }
import ../rules/sight { Outline, Zone }
import ../rules/span { Span }
import ./construction { Construction }
import ./estimate { Arm, Estimate }

// The estimates are numerical, so they're given a little room to spare.
const safety = 1.05

// An outline for each way that these points could lie. There are none if that can't be bounded.
pub fn outlines(
  built: Construction,
  eye: Int,
  target: Int,
  corners: [Int],
  profile: Profile,
) -> List<Outline> {
  claim every it in result { it.profile == profile or it.profile == profile.reversed() }

  points = corners + [eye, target]
  if not points.all(point => built.order.has(point)) { return [] }

  var found = List<Outline>()
  for way in built.arrangements(points) else return [] {
    placed = corners.map(corner => way[corner])
    forward = outline(way[eye], way[target], placed) else return []

    // A view is the same both ways, and what's near the target is bounded better from there.
    backward = outline(way[target], way[eye], placed) else return []
    found.push(
      sharper(Outline { ..forward, profile }, Outline { ..backward, profile: profile.reversed() })
    )
  }

  found
}

fn sharper(forward: Outline, backward: Outline) -> Outline {
  is_forward = match (forward.passage(), backward.passage()) {
    (:over(first, _), :over(second, _)) => first.high - first.low < second.high - second.low
    (:beside, :over(_, _)) => true
    (_, :indoors) => false
    (_, passage) => verdict_on(passage) == :uncertain
  }

  if is_forward { forward } else { backward }
}

fn outline(eye: Estimate, target: Estimate, corners: [Estimate]) -> Outline? {
  view = Arm.between(eye, target)
  stretch = view.along + (try view.turn()) * view.across / 2.0
  [a, b, c, d] = corners.filter_map(corner => zone(eye, target, view, corner)) else return none
  Outline { reach: try Span.around(view.length, stretch * safety), a, b, c, d }
}

// An error can move the corner itself, or swing the line of sight toward it. Those are added up for
// each measurement before its sign is dropped, since they often cancel.
fn zone(eye: Estimate, target: Estimate, view: Arm, corner: Estimate) -> Zone? {
  ahead = try (target.at - eye.at).normalize()
  offset = corner.at - eye.at
  (x, y) = (ahead.dot(offset), ahead.cross(offset))

  target_sways = target.sways_from(eye)
  var margin = vec2(0.0, 0.0)
  for id, sway in corner.sways_from(eye) {
    swing = ahead.cross(target_sways[id]) / view.length
    margin += vec2(ahead.dot(sway) + y * swing, ahead.cross(sway) - x * swing).abs()
  }

  // That took the swing for a straight move, when it's really an arc.
  (arm, turn) = (Arm.between(eye, corner), try view.turn())
  arc = arm.length * ((try view.unseen_turn()) + turn * turn / 2.0)
    + arm.along.hypot(arm.across) * turn
  Zone {
    x: try Span.around(x, (margin.x + arc) * safety),
    y: try Span.around(y, (margin.y + arc) * safety),
  }
}
