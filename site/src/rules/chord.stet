// Where the line of a view enters an outline and leaves it, in millimeters from the eye. The line
// is taken to run on past both ends.
import ./sight { Outline, Place, Truth, Zone }
import ./span { Ratio, Span, keeps_order, point_is_between, wider_span_holds }

// Unless `is_sure`, the line may miss the outline, and the spans are for when it doesn't.
pub data Chord { enters: Span, leaves: Span, is_sure: Bool }

// There's none if the line is sure to miss. Going round an outline that's in the way, one side
// climbs across the line and another falls back across it.
pub fn Chord.of(outline: Outline) -> Chord? {
  (a, b, c, d) = (outline.a, outline.b, outline.c, outline.d)
  (up, down) = (try climbs(a, b, c, d), try climbs(d, c, b, a))
  Chord {
    enters: Span { low: min(up.low, down.low), high: min(up.high, down.high) },
    leaves: Span { low: max(up.low, down.low), high: max(up.high, down.high) },
    is_sure: min(min(a.y.high, b.y.high), min(c.y.high, d.y.high)) < 0
      and max(max(a.y.low, b.y.low), max(c.y.low, d.y.low)) > 0,
  }
}

// Where any side could climb across the line, going round in this order.
fn climbs(a: Zone, b: Zone, c: Zone, d: Zone) -> Span? {
  either(either(climb(a, b), climb(b, c)), either(climb(c, d), climb(d, a)))
}

fn climb(from: Zone, to: Zone) -> Span? {
  if from.y.low > 0 or to.y.high < 0 { return none }
  Span.between(from.x, to.x, Span { low: -from.y.high, high: -from.y.low }, to.y)
}

fn either(first: Span?, second: Span?) -> Span? {
  if first is some(one) and second is some(other) { one.joined(other) } else { first else second }
}

// The rest of this file is proof. A point of the line is given by how far it is from the eye.
spec fn does_climb(low: Place, high: Place) -> Bool { low.y <= 0 <= high.y and low.y < high.y }

// Where a side that climbs reaches the line.
spec fn crossing(low: Place, high: Place) -> Ratio {
  Ratio { amount: low.x * high.y - high.x * low.y, per: high.y - low.y }
}

spec fn climbs_at(a: Place, b: Place, c: Place, d: Place, at: Ratio) -> Bool {
  (does_climb(a, b) and at == crossing(a, b))
    or (does_climb(b, c) and at == crossing(b, c))
    or (does_climb(c, d) and at == crossing(c, d))
    or (does_climb(d, a) and at == crossing(d, a))
}

spec fn is_on_a_side(truth: Truth, at: Ratio) -> Bool {
  climbs_at(truth.a, truth.b, truth.c, truth.d, at)
    or climbs_at(truth.d, truth.c, truth.b, truth.a, at)
}

// A rectangle has no dents, so it contains whatever is between two points of its sides.
pub spec fn is_within(truth: Truth, at: Ratio) -> Bool {
  at.per > 0
    and any first: Ratio { is_on_a_side(truth, first) and first.is_at_most(at) }
    and any last: Ratio { is_on_a_side(truth, last) and at.is_at_most(last) }
}

// Every point of the line that's within the outline is in its chord.
pub proof fn chord_covers(outline: Outline, truth: Truth, at: Ratio) {
  require outline.allows(truth) and is_within(truth, at)
  claim Chord.of(outline) is some(chord)
    and Span { low: chord.enters.low, high: chord.leaves.high }.holds(at)

  prove every side: Ratio {
    if is_on_a_side(truth, side) {
      Chord.of(outline) is some(chord)
        and (if side.is_at_most(at) { chord.enters.low * at.per <= at.amount })
        and (if at.is_at_most(side) { at.amount <= chord.leaves.high * at.per })
    }
  } by {
    side_is_in_chord(outline, truth, side)
    if Chord.of(outline) is some(chord) {
      keeps_order(Ratio { amount: chord.enters.low, per: 1 }, side, at)
      keeps_order(at, side, Ratio { amount: chord.leaves.high, per: 1 })
    }
  }
}

proof fn side_is_in_chord(outline: Outline, truth: Truth, side: Ratio) {
  require outline.allows(truth) and is_on_a_side(truth, side)
  claim Chord.of(outline) is some(chord)
    and Span { low: chord.enters.low, high: chord.leaves.high }.holds(side)

  climbs_hold(outline.a, outline.b, outline.c, outline.d, truth.a, truth.b, truth.c, truth.d, side)
  climbs_hold(outline.d, outline.c, outline.b, outline.a, truth.d, truth.c, truth.b, truth.a, side)
}

proof fn climbs_hold(
  a: Zone,
  b: Zone,
  c: Zone,
  d: Zone,
  p: Place,
  q: Place,
  r: Place,
  s: Place,
  at: Ratio,
) {
  require a.has(p) and b.has(q) and c.has(r) and d.has(s)
  claim if climbs_at(p, q, r, s, at) { climbs(a, b, c, d) is some(span) and span.holds(at) }

  climb_holds(a, b, p, q)
  climb_holds(b, c, q, r)
  climb_holds(c, d, r, s)
  climb_holds(d, a, s, p)
  if climbs(a, b, c, d) is some(all) {
    if climb(a, b) is some(one) { wider_span_holds(one, all, at) }
    if climb(b, c) is some(one) { wider_span_holds(one, all, at) }
    if climb(c, d) is some(one) { wider_span_holds(one, all, at) }
    if climb(d, a) is some(one) { wider_span_holds(one, all, at) }
  }
}

proof fn climb_holds(from: Zone, to: Zone, p: Place, q: Place) {
  require from.has(p) and to.has(q)
  claim if does_climb(p, q) { climb(from, to) is some(span) and span.holds(crossing(p, q)) }

  if does_climb(p, q) {
    point_is_between(
      from.x,
      to.x,
      Span { low: -from.y.high, high: -from.y.low },
      to.y,
      p.x,
      q.x,
      Ratio { amount: -p.y, per: 1 },
      Ratio { amount: q.y, per: 1 },
    )
  }
}

spec fn a_climb(a: Place, b: Place, c: Place, d: Place) -> Ratio {
  if does_climb(a, b) { return crossing(a, b) }
  if does_climb(b, c) { return crossing(b, c) }
  if does_climb(c, d) { crossing(c, d) } else { crossing(d, a) }
}

// Where the line really enters and leaves, if it's sure to.
pub spec fn ends_of_chord(truth: Truth) -> (Ratio, Ratio) {
  (up, down) =
    (a_climb(truth.a, truth.b, truth.c, truth.d), a_climb(truth.d, truth.c, truth.b, truth.a))
  if up.is_at_most(down) { (up, down) } else { (down, up) }
}

pub proof fn sure_chord_is_real(outline: Outline, truth: Truth, chord: Chord) {
  (first, last) = (ends_of_chord(truth).0, ends_of_chord(truth).1)

  require outline.allows(truth) and Chord.of(outline) == chord and chord.is_sure

  claim chord.enters.holds(first) and chord.leaves.holds(last) and first.is_at_most(last)
  claim is_on_a_side(truth, first) and is_on_a_side(truth, last)

  (up, down) =
    (a_climb(truth.a, truth.b, truth.c, truth.d), a_climb(truth.d, truth.c, truth.b, truth.a))
  climbs_hold(outline.a, outline.b, outline.c, outline.d, truth.a, truth.b, truth.c, truth.d, up)
  climbs_hold(outline.d, outline.c, outline.b, outline.a, truth.d, truth.c, truth.b, truth.a, down)
  if climbs(outline.a, outline.b, outline.c, outline.d) is some(ups)
      and climbs(outline.d, outline.c, outline.b, outline.a) is some(downs) {
    sorted_stay_in_spans(downs, ups, down, up)
  }
}

proof fn sorted_stay_in_spans(xs: Span, ys: Span, x: Ratio, y: Ratio) {
  require xs.holds(x) and ys.holds(y)
  claim if x.is_at_most(y) {
    Span { low: min(xs.low, ys.low), high: min(xs.high, ys.high) }.holds(x)
      and Span { low: max(xs.low, ys.low), high: max(xs.high, ys.high) }.holds(y)
  }

  keeps_order(Ratio { amount: xs.low, per: 1 }, x, y)
}
