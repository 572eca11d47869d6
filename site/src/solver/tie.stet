// A tie is one thing that's known about a few points: a taped distance, or a square corner. A point
// is known by its position in a layout, which is a list of places.
import vectors { vec2 }
import ../rules/thing { Point }

pub type Rule =
  | tape(number: Int, from: Int, to: Int, length: F64)
  | square(before: Int, corner: Int, after: Int)

// `error` is in meters for a tape, and otherwise in radians.
pub data Tie { id: Int, rule: Rule, error: F64 }

pub fn Tie.is_corner(self) -> Bool { @rule is :square(_, _, _) }

// The measurement that this came from.
pub fn Tie.number(self) -> Int? {
  if @rule is :tape(number, _, _, _) { number } else { none }
}

// The lines whose length or direction the tie is about.
pub fn Tie.arms(self) -> List<(Int, Int)> {
  match @rule {
    :tape(_, from, to, _) => [(from, to)]
    :square(before, corner, after) => [(before, corner), (corner, after)]
  }
}

pub fn angle_between(from: Point, to: Point) -> F64 { from.cross(to).atan2(from.dot(to)) }

// How fast the strain grows as one point moves.
pub data Slope { point: Int, rate: Point }

// All that least squares needs to know about a tie, or about something that stands in for one.
pub trait Constraint {
  points(self) -> List<Int>
  strain(self, layout: [Point]) -> F64
  slopes(self, layout: [Point]) -> List<Slope>
}

pub Tie is Constraint {
  fn points(self) -> List<Int> {
    match @rule {
      :tape(_, from, to, _) => [from, to]
      :square(before, corner, after) => [before, corner, after]
    }
  }

  // How far the layout is from agreeing, as a share of the error. It agrees from -1 to 1.
  fn strain(self, layout: [Point]) -> F64 {
    match @rule {
      :tape(_, from, to, length) => ((layout[to] - layout[from]).length() - length) / @error
      :square(before, corner, after) => {
        expected = (layout[corner] - layout[before]).perpendicular()
        angle_between(expected, layout[after] - layout[corner]) / @error
      }
    }
  }

  fn slopes(self, layout: [Point]) -> List<Slope> {
    match @rule {
      :tape(_, from, to, _) => {
        // Two points in one place may part in any direction.
        rate = ((layout[to] - layout[from]).normalize() else vec2(0.8, 0.6)) / @error
        [Slope { point: from, rate: -rate }, Slope { point: to, rate }]
      }
      :square(before, corner, after) => {
        inward = turn_rate(layout[corner] - layout[before]) / @error
        onward = turn_rate(layout[after] - layout[corner]) / @error
        [
          Slope { point: before, rate: inward },
          Slope { point: corner, rate: -inward - onward },
          Slope { point: after, rate: onward },
        ]
      }
    }
  }
}

// How fast an arm turns as its far end moves, in radians to the meter.
pub fn turn_rate(arm: Point) -> Point { arm.perpendicular() / max(arm.length_squared(), 1e-8) }

// A layout that's far from agreeing finds its way best when all its ties are soft. A rough tape is
// softer still, or it would pull as hard as a careful one.
pub fn Tie.softened(self) -> Tie {
  Tie { ..self, error: if @is_corner() { 0.3 } else { 1.0 + 10.0 * @error } }
}

// A rectangle is inside out if its corners turn the wrong way.
pub fn Tie.is_inside_out(self, layout: [Point]) -> Bool {
  :square(before, corner, after) = @rule else return false
  (layout[corner] - layout[before]).cross(layout[after] - layout[corner]) <= 1e-6
}
