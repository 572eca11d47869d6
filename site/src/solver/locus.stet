// Ruler and compass: where a point can be, given ties to points whose places are known.
import ../rules/thing { Point }
import ./tie { Tie }

data Circle { center: Point, radius: F64 }

// `direction` has a length of 1.
data Line { through: Point, direction: Point }

type Locus = circle(Circle) | line(Line)

fn locus_of(tie: Tie, point: Int, layout: [Point]) -> Locus {
  match tie.rule {
    :tape(_, from, to, length) => {
      :circle(Circle { center: layout[if from == point { to } else { from }], radius: length })
    }
    // Every right angle over a diameter is on its circle.
    :square(before, corner, after) if corner == point => {
      half = (layout[after] - layout[before]) / 2.0
      :circle(Circle { center: layout[before] + half, radius: half.length() })
    }
    :square(before, corner, after) => {
      side = layout[if before == point { after } else { before }] - layout[corner]
      :line(Line { through: layout[corner], direction: side.normalize_or_zero().perpendicular() })
    }
  }
}

fn Locus.direction_at(self, place: Point) -> Point {
  match self {
    :circle(circle) => (place - circle.center).normalize_or_zero().perpendicular()
    :line(line) => line.direction
  }
}

// If they don't meet, both places are the line's nearest to the circle.
fn Circle.meet(self, line: Line) -> List<Point> {
  nearest = line.through + line.direction * (@center - line.through).dot(line.direction)
  half_chord = max(@radius.powi(2) - (nearest - @center).length_squared(), 0.0).sqrt()
  [nearest + line.direction * half_chord, nearest - line.direction * half_chord]
}

// The line through the places where two circles meet.
fn Circle.common_chord(self, other: Circle) -> Line? {
  apart = other.center - @center
  direction = try apart.normalize()
  along = (apart.length_squared() + @radius.powi(2) - other.radius.powi(2)) / (2.0 * apart.length())
  Line { through: @center + direction * along, direction: direction.perpendicular() }
}

fn meetings(first: Locus, second: Locus) -> List<Point>? {
  match (first, second) {
    (:circle(circle), :circle(other)) => circle.meet(try circle.common_chord(other))
    (:circle(circle), :line(line)) | (:line(line), :circle(circle)) => circle.meet(line)
    else => none
  }
}

// The two places where the point could be, by the pair of its ties that cross most squarely.
pub fn candidates(holds: [Tie], point: Int, layout: [Point]) -> List<Point> {
  loci = holds.map(tie => locus_of(tie, point, layout))
  var best = List<Point>(), best_crossing = -1.0
  for at, first in loci {
    for second in loci[at + 1..] {
      places = meetings(first, second) else continue
      crossing = first.direction_at(places[0]).cross(second.direction_at(places[0])).abs()
      if crossing > best_crossing { (best, best_crossing) = (places, crossing) }
    }
  }

  best
}
