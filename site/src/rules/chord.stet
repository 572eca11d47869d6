// Where the line of a view enters an outline and leaves it, in millimeters from the eye. The line
// is taken to run on past both ends.
import ./sight { Outline, Zone }
import ./span { Span }

// Unless `is_sure`, the line may miss the outline, and the spans are for when it doesn't.
pub data Chord { enters: Span, leaves: Span, is_sure: Bool }

// There's none if the line is sure to miss. Going round an outline that's in the way, one side
// climbs across the line and another falls back across it.
pub fn Chord.of(outline: Outline) -> Chord? {
  (a, b, c, d) = (outline.a, outline.b, outline.c, outline.d)
  (up, down) = (try climbs(a, b, c, d), try climbs(d, c, b, a))
  Chord {
    enters: Span { low: min(up.low, down.low), high: min(up.high, down.high) },
    leaves: Span { low: max(up.low, down.low), high: max(up.high, down.high) },
    is_sure: min(min(a.y.high, b.y.high), min(c.y.high, d.y.high)) < 0
      and max(max(a.y.low, b.y.low), max(c.y.low, d.y.low)) > 0,
  }
}

// Where any side could climb across the line, going round in this order.
fn climbs(a: Zone, b: Zone, c: Zone, d: Zone) -> Span? {
  either(either(climb(a, b), climb(b, c)), either(climb(c, d), climb(d, a)))
}

fn climb(from: Zone, to: Zone) -> Span? {
  if from.y.low > 0 or to.y.high < 0 { return none }
  Span.between(from.x, to.x, Span { low: -from.y.high, high: -from.y.low }, to.y)
}

fn either(first: Span?, second: Span?) -> Span? {
  if first is some(one) and second is some(other) { one.joined(other) } else { first else second }
}
