// Ruler and compass: where a point can be, given ties to points whose places are known.
import ../rules/thing { Point }
import ./tie { Tie }

data Circle { center: Point, radius: F64 }

// `direction` has a length of 1.
data Line { through: Point, direction: Point }

type Locus = circle(Circle) | line(Line)

fn locus_of(tie: Tie, point: Int, layout: [Point]) -> Locus {
  match tie.rule {
    :tape(_, from, to, length) => {
      :circle(Circle { center: layout[if from == point { to } else { from }], radius: length })
    }
    // Every right angle over a diameter is on its circle.
    :square(before, corner, after) if corner == point => {
      half = (layout[after] - layout[before]) / 2.0
      :circle(Circle { center: layout[before] + half, radius: half.length() })
    }
    :square(before, corner, after) => {
      side = layout[if before == point { after } else { before }] - layout[corner]
      :line(Line { through: layout[corner], direction: side.normalize_or_zero().perpendicular() })
    }
  }
}

fn Locus.direction_at(self, place: Point) -> Point {
  match self {
    :circle(circle) => (place - circle.center).normalize_or_zero().perpendicular()
    :line(line) => line.direction
  }
}

// If they don't meet, both places are the line's nearest to the circle.
fn Circle.meet(self, line: Line) -> List<Point> {
  nearest = line.through + line.direction * (@center - line.through).dot(line.direction)
  half_chord = max(@radius.powi(2) - (nearest - @center).length_squared(), 0.0).sqrt()
  [nearest + line.direction * half_chord, nearest - line.direction * half_chord]
}

// The line through the places where two circles meet.
fn Circle.common_chord(self, other: Circle) -> Line? {
  apart = other.center - @center
  direction = try apart.normalize()
  along = (apart.length_squared() + @radius.powi(2) - other.radius.powi(2)) / (2.0 * apart.length())
  Line { through: @center + direction * along, direction: direction.perpendicular() }
}

fn meetings(first: Locus, second: Locus) -> List<Point>? {
  match (first, second) {
    (:circle(circle), :circle(other)) => circle.meet(try circle.common_chord(other))
    (:circle(circle), :line(line)) | (:line(line), :circle(circle)) => circle.meet(line)
    else => none
  }
}

// About how far a tie lets a point that's at `place` stray from its locus, in meters.
fn slack(tie: Tie, point: Int, place: Point, layout: [Point]) -> F64 {
  :square(before, corner, after) = tie.rule else return tie.error
  arm = if corner == point {
    min((layout[before] - place).length(), (layout[after] - place).length())
  } else {
    (layout[corner] - place).length()
  }

  arm * tie.error
}

// The two places where a pair of ties meet, and about how far out those could be.
data Crossing { places: List<Point>, blur: F64 }

fn Crossing.is_sharp(self) -> Bool { (@places[1] - @places[0]).length() > 20.0 * @blur }

const max_crossings = 3

// The places where the point could be, by the pair of its ties that hold it best. If even those are
// blurred, one of them could span two mirrored places, so other pairs are asked too. `wobble` is
// how far the points that it's tied to can move against each other.
pub fn candidates(holds: [Tie], point: Int, layout: [Point], wobble: F64) -> List<Point> {
  loci = holds.map(tie => locus_of(tie, point, layout))
  var crossings = List<Crossing>()
  for first in 0..loci.size {
    for second in first + 1..loci.size {
      places = meetings(loci[first], loci[second]) else continue
      at = places[0]
      sine = loci[first].direction_at(at).cross(loci[second].direction_at(at)).abs()
      play = slack(holds[first], point, at, layout) + slack(holds[second], point, at, layout)
      crossings.push(Crossing { places, blur: (play + wobble) / max(sine, 1e-6) })
    }
  }

  crossings.sort_by(crossing => crossing.blur)
  crossings.truncate(if crossings.first()?.is_sharp() == true { 1 } else { max_crossings })
  crossings.flat_map(crossing => crossing.places)
}
