// Obstacles as a witness sees them, in millimeters.
import ../rules/sight { Outline, Zone }
import ../rules/span { Span }

// The target is 10 m away, and each corner may be `slack` millimeters from where it's given.
pub fn outline_of(corners: [(Int, Int)], slack: Int) -> Outline {
  zones = corners.map(((x, y)) => Zone {
    x: Span { low: x - slack, high: x + slack },
    y: Span { low: y - slack, high: y + slack },
  })

  reach = Span { low: 10_000 - slack, high: 10_000 + slack }
  Outline { reach, a: zones[0], b: zones[1], c: zones[2], d: zones[3] }
}

// A square of 2 m, by its first corner.
pub fn square(x: Int, y: Int, slack: Int = 50) -> Outline {
  outline_of([(x, y), (x + 2000, y), (x + 2000, y + 2000), (x, y + 2000)], slack)
}
