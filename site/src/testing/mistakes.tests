// Holds what the page finds about a made-up street against a layout that fits its tapes.
import random { Rng }
import ../findings/findings { Findings }
import ../rules/length { to_microns }
import ../rules/thing { Point, angle_of, toward }
import ../solver/frame { Frame }
import ./layouts { fitting_layouts }
import ./streets { Street, spot_point, witness_point }

fn are_apart(a: Point, b: Point, line_start: Point, line_end: Point) -> Bool {
  line = line_end - line_start
  line.cross(a - line_start) * line.cross(b - line_start) < 0.0
}

fn is_blocked(layout: [Point]) -> Bool {
  (from, to) = (layout[witness_point], layout[spot_point])
  [(4, 5), (5, 6), (6, 7), (7, 4), (8, 9), (9, 10), (10, 11), (11, 8)].any(((a, b)) => {
    are_apart(from, to, layout[a], layout[b]) and are_apart(layout[a], layout[b], from, to)
  })
}

pub fn is_within(region: [Point], place: Point) -> Bool {
  List
    .filled_by(32, at => toward(F64(at) * 0.19635))
    .all(direction => { region.any(edge => (edge - place).dot(direction) > -0.002) })
}

// The places that this layout gives the points which the page located, in the page's order.
fn chain_in(layout: [Point], street: Street, found: Findings) -> List<Point> {
  marks = street.scene.marks()
  found.located.filter_map(mark => layout.get(try marks.find(mark)))
}

// The truth comes first. If the exhibit says that the sketch decides which way round the scene is,
// the other layouts have to be the same way round as the truth.
pub fn layouts_of(edit rng: Rng, street: Street, found: Findings) -> List<List<Point>> {
  others = fitting_layouts(edit rng, street.scene, 1500)
  all: List<List<Point>> = [street.truth] + others
  if not found.is_oriented { return all }
  turns = is_clockwise(chain_in(street.truth, street, found))
  all.filter(layout => is_clockwise(chain_in(layout, street, found)) == turns)
}

fn is_clockwise(chain: [Point]) -> Bool { (chain[1] - chain[0]).cross(chain[2] - chain[0]) > 0.0 }

// What would be false in the findings if the street were laid out like this.
pub fn mistakes_in(layout: [Point], street: Street, found: Findings) -> List<Text> {
  var wrong = List<Text>()
  verdict = found.sightings[0].verdict
  if verdict != :uncertain and (verdict == :blocked) != is_blocked(layout) {
    wrong.push("the verdict")
  }

  // Positions are relative to the baseline, so the layout is laid along that, where it's drawn.
  [origin, ahead, ..] = chain_in(layout, street, found) else return wrong
  drawn = found.located.filter_map(mark => found.point_at(mark))
  turn = toward(angle_of(drawn[1] - drawn[0]) - angle_of(ahead - origin))
  to_drawing = Frame { from: origin, to: drawn[0], turn }
  for at, mark in street.scene.marks() {
    placed = found.things[mark.thing - 1]
    if placed.standing == :approximate { continue }
    real = to_drawing.apply(layout[at])
    if not placed.at.regions.any(region => is_within(region, real)) {
      wrong.push("the place of point {at}")
    }

    miss = to_microns((real - placed.at.points[mark.corner]).length())
    if placed.standing == :fixed and miss > placed.at.margin + 2000 {
      wrong.push("the margin of point {at}")
    }
  }

  wrong
}
