// A tie is one thing that's known about a few points: a taped distance, or a square corner. A point
// is known by its position in a layout, which is a list of places.
import vectors { vec2 }
import ../rules/thing { Point }

// The line `side` is `aligned` if it runs the way that `guide` does, once that's turned by `turn`.
// No network has such a tie. It stands in for a narrow rectangle's corner, in working out margins.
pub type Rule =
  | tape(number: Int, from: Int, to: Int, length: F64)
  | square(before: Int, corner: Int, after: Int)
  | aligned(guide: (Int, Int), side: (Int, Int), turn: Point)

// `error` is in meters for a tape, and otherwise in radians.
pub data Tie { id: Int, rule: Rule, error: F64 }

// The measurement that this came from.
pub fn Tie.number(self) -> Int? {
  if @rule is :tape(number, _, _, _) { number } else { none }
}

pub fn Tie.points(self) -> List<Int> {
  match @rule {
    :tape(_, from, to, _) => [from, to]
    :square(before, corner, after) => [before, corner, after]
    :aligned(guide, side, _) => [guide.0, guide.1, side.0, side.1]
  }
}

// The lines whose length or direction the tie is about.
pub fn Tie.arms(self) -> List<(Int, Int)> {
  match @rule {
    :tape(_, from, to, _) => [(from, to)]
    :square(before, corner, after) => [(before, corner), (corner, after)]
    :aligned(guide, side, _) => [guide, side]
  }
}

// How far the layout is from agreeing, as a share of the error. It agrees from -1 to 1.
pub fn Tie.strain(self, layout: [Point]) -> F64 {
  match @rule {
    :tape(_, from, to, length) => ((layout[to] - layout[from]).length() - length) / @error
    :square(before, corner, after) => {
      expected = (layout[corner] - layout[before]).perpendicular()
      angle_between(expected, layout[after] - layout[corner]) / @error
    }
    :aligned(guide, side, turn) => {
      angle_between(run_of(guide, layout).rotate(turn), run_of(side, layout)) / @error
    }
  }
}

fn run_of(arm: (Int, Int), layout: [Point]) -> Point { layout[arm.1] - layout[arm.0] }

pub fn angle_between(from: Point, to: Point) -> F64 { from.cross(to).atan2(from.dot(to)) }

// How fast the strain grows as one point moves.
pub data Slope { point: Int, rate: Point }

pub fn Tie.slopes(self, layout: [Point]) -> List<Slope> {
  match @rule {
    :tape(_, from, to, _) => {
      // Two points in one place may part in any direction.
      rate = ((layout[to] - layout[from]).normalize() else vec2(0.8, 0.6)) / @error
      [Slope { point: from, rate: -rate }, Slope { point: to, rate }]
    }
    :square(before, corner, after) => {
      inward = turn_rate(layout[corner] - layout[before]) / @error
      onward = turn_rate(layout[after] - layout[corner]) / @error
      [
        Slope { point: before, rate: inward },
        Slope { point: corner, rate: -inward - onward },
        Slope { point: after, rate: onward },
      ]
    }
    :aligned(guide, side, _) => {
      inward = turn_rate(run_of(guide, layout)) / @error
      onward = turn_rate(run_of(side, layout)) / @error
      [
        Slope { point: guide.0, rate: inward },
        Slope { point: guide.1, rate: -inward },
        Slope { point: side.0, rate: -onward },
        Slope { point: side.1, rate: onward },
      ]
    }
  }
}

fn turn_rate(arm: Point) -> Point { arm.perpendicular() / max(arm.length_squared(), 1e-8) }

// A layout that's far from agreeing finds its way best when all its ties are soft. A rough tape is
// softer still, or it would pull as hard as a careful one.
pub fn Tie.softened(self) -> Tie {
  Tie { ..self, error: if @number() is none { 0.3 } else { 1.0 + 10.0 * @error } }
}

// A rectangle is inside out if its corners turn the wrong way.
pub fn Tie.is_inside_out(self, layout: [Point]) -> Bool {
  :square(before, corner, after) = @rule else return false
  (layout[corner] - layout[before]).cross(layout[after] - layout[corner]) <= 1e-6
}

// A rectangle is narrow if it's less than this wide, in meters or as a share of its length.
const narrow_meters = 1.0
const narrow_share = 0.25

// The same ties, with each corner of a narrow rectangle replaced by something that it implies: the
// ends are square to the better taped long side, and the other is parallel to it. Those hold
// however short an end is.
pub fn with_narrow_corners_aligned(ties: [Tie], layout: [Point]) -> List<Tie> {
  ties.map(tie => {
    :square(before, corner, after) = tie.rule else return tie
    is_long_inward =
      (layout[corner] - layout[before]).length() >= (layout[after] - layout[corner]).length()
    (long, end, turn, next_corner) = if is_long_inward {
      ((before, corner), (corner, after), vec2(0.0, 1.0), after)
    } else {
      ((corner, after), (before, corner), vec2(0.0, -1.0), before)
    }

    least = max(narrow_meters, run_of(long, layout).length() * narrow_share)
    if run_of(end, layout).length() >= least { return tie }
    if ties.first_where(it => it.rule is :square(_, at, _) and at == next_corner) is some(next)
        and next.arms().first_where(arm => arm != end) is some(opposite)
        and (tapes_to(opposite, ties), opposite) > (tapes_to(long, ties), long) {
      return Tie {
        ..tie,
        rule: :aligned(opposite, long, vec2(-1.0, 0.0)),
        error: tie.error + next.error,
      }
    }

    Tie { ..tie, rule: :aligned(long, end, turn) }
  })
}

fn tapes_to(arm: (Int, Int), ties: [Tie]) -> Int {
  ties.count(tie => tie.number() is not none and tie.points().any(it => it == arm.0 or it == arm.1))
}
