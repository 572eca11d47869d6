// The errors can shorten a narrow rectangle's end to nearly nothing, and then its corners seem free
// to turn any way. So in working out margins, each corner can give way to something that it
// implies: the ends are square to the better taped long side, and the other is parallel to it.
// Those hold however short an end is.
import vectors { vec2 }
import ../rules/thing { Point }
import ./estimate { Arm, Estimates }
import ./tie { Constraint, Slope, Tie, angle_between, turn_rate }

// A side of a rectangle, going clockwise.
data Side { from: Int, to: Int }
Side is Ordered

fn Side.run(self, layout: [Point]) -> Point { layout[@to] - layout[@from] }

fn Side.tape_count(self, ties: [Tie]) -> Int {
  ties.count(tie => not tie.is_corner() and tie.points().any(it => it == @from or it == @to))
}

// Of two sides with as many tapes, it doesn't matter which wins, so long as just one does.
fn Side.is_better_taped(self, other: Side, ties: [Tie]) -> Bool {
  (own, others) = (@tape_count(ties), other.tape_count(ties))
  own > others or (own == others and self > other)
}

// `side` runs the way that `guide` does, once that's turned by `turn`, to within `error` radians.
// It has the id of the corner that it stands in for.
pub type Alignment {
  pub readonly id: Int,
  guide: Side,
  side: Side,
  turn: Point,
  pub readonly error: F64,
}

const quarter_turn: Point = vec2(0.0, 1.0)
const quarter_turn_back: Point = vec2(0.0, -1.0)
const half_turn: Point = vec2(-1.0, 0.0)

// Where a long side meets an end. `turn` takes the first's direction to the second's, and
// `neighbor` is the end's other corner.
data Corner { long: Side, end: Side, turn: Point, neighbor: Int }

fn Corner.of(tie: Tie, layout: [Point]) -> Corner? {
  :square(before, corner, after) = tie.rule else return none
  (inward, onward) = (Side { from: before, to: corner }, Side { from: corner, to: after })
  if inward.run(layout).length() >= onward.run(layout).length() {
    Corner { long: inward, end: onward, turn: quarter_turn, neighbor: after }
  } else {
    Corner { long: onward, end: inward, turn: quarter_turn_back, neighbor: before }
  }
}

// A rectangle is narrow if it's less than this wide, in meters or as a share of its length.
const narrow_meters = 1.0
const narrow_share = 0.25

fn Corner.is_narrow(self, layout: [Point]) -> Bool {
  @end.run(layout).length() < max(narrow_meters, @long.run(layout).length() * narrow_share)
}

// The other long side, if `tie` is what squares that with this corner's end.
fn Corner.opposite_side(self, tie: Tie) -> Side? {
  :square(before, corner, after) = tie.rule else return none
  if corner != @neighbor { return none }
  if @end.to == corner {
    Side { from: corner, to: after }
  } else {
    Side { from: before, to: corner }
  }
}

// What stands in for one of `ties`, if that's a corner of a narrow rectangle.
pub fn Alignment.of(tie: Tie, ties: [Tie], layout: [Point]) -> Alignment? {
  corner = try Corner.of(tie, layout)
  if not corner.is_narrow(layout) { return none }

  for other in ties {
    opposite = corner.opposite_side(other) else continue
    if not opposite.is_better_taped(corner.long, ties) { break }

    // It takes both of the end's corners to make the long sides parallel.
    error = tie.error + other.error
    return Alignment { id: tie.id, guide: opposite, side: corner.long, turn: half_turn, error }
  }

  Alignment {
    id: tie.id,
    guide: corner.long,
    side: corner.end,
    turn: corner.turn,
    error: tie.error,
  }
}

pub Alignment is Constraint {
  fn points(self) -> List<Int> { [@guide.from, @guide.to, @side.from, @side.to] }

  fn strain(self, layout: [Point]) -> F64 {
    angle_between(@guide.run(layout).rotate(@turn), @side.run(layout)) / @error
  }

  fn slopes(self, layout: [Point]) -> List<Slope> {
    lead = turn_rate(@guide.run(layout)) / @error
    own = turn_rate(@side.run(layout)) / @error
    [
      Slope { point: @guide.from, rate: lead },
      Slope { point: @guide.to, rate: -lead },
      Slope { point: @side.from, rate: -own },
      Slope { point: @side.to, rate: own },
    ]
  }
}

// The most by which the angle between its sides can differ from a linear estimate of it.
pub fn Alignment.curve(self, found: Estimates) -> F64? {
  lead = Arm.between(found[@guide.from], found[@guide.to])
  own = Arm.between(found[@side.from], found[@side.to])
  expected = (found[@guide.to].at - found[@guide.from].at).rotate(@turn)
  skew = angle_between(expected, found[@side.to].at - found[@side.from].at).abs()

  // The side can turn only as far as its guide and the error let it. A linear estimate of that is
  // out by the share that its length changes.
  most = (try lead.turn()) + @error + skew
  if not (most < 1.0) { return none }
  (try lead.unseen_turn()) + most.tan() * (1.0 + own.along / own.length) - most
}
