import ../rules/sight { Zone }
import ../rules/span { Span }

fn zone(x: Int, y: Int) -> Zone {
  Zone { x: Span { low: x - 10, high: x + 10 }, y: Span { low: y - 30, high: y + 30 } }
}

test "the nearest corner is reported with its margin, but not one that's beyond the target" {
  outline = Outline {
    reach: Span { low: 5000, high: 5000 },
    a: zone(6000, -100),
    b: zone(4000, -500),
    c: zone(4200, -1500),
    d: zone(6200, -1100),
  }

  nearest = Graze { corner: Mark { thing: 7, corner: 1 }, gap: 500_000, margin: 30_000 }
  expect closest_graze([Obstacle { id: 7, outlines: [outline] }]) == nearest
}
