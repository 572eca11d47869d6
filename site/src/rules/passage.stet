// How a view gets past an obstacle that's solid up to its top, or all the way up if it has none.
import ./chord { Chord }
import ./sight { Outline, Verdict }
import ./span { Span }

// The clearance is the least along the way, in microns. Unless `is_sure`, it may pass beside.
pub type Passage =
  | beside
  | over(clearance: Span, is_sure: Bool)
  | through
  | near_edge
  | near_top
  | unknown_height

pub table verdict_on(passage: Passage) -> Verdict {
  :beside or :over(_, _)                     => :clear
  :through                                   => :blocked
  :near_edge or :near_top or :unknown_height => :uncertain
}

pub fn Passage.past_solid(outline: Outline) -> Passage {
  (profile, reach) = (outline.profile, outline.reach)
  inside = exposed_chord(outline) else return :beside
  if_low: Passage = if inside.is_sure { :through } else { :near_edge }
  top = profile.top else return if_low
  (some(eye), some(target)) =
    (profile.eye.height, profile.target.height) else return :unknown_height

  // A straight line is lowest where it enters or where it leaves.
  whole = inside.enters.joined(inside.leaves)
  lowest = Span {
    low: height_at(whole, reach, eye, target).low,
    high: min(
      height_at(inside.enters, reach, eye, target).high,
      height_at(inside.leaves, reach, eye, target).high,
    ),
  }

  clearance = lowest.minus(top)
  if clearance.low > 0 { return :over(clearance, inside.is_sure) }
  if clearance.high <= 0 { if_low } else { :near_top }
}

// The part of the chord that's between the eye and the target, and that neither is sheltered from.
// There's none if no part could be.
fn exposed_chord(outline: Outline) -> Chord? {
  Chord { enters, leaves, is_sure } = try Chord.of(outline)
  (start, skipped) = (outline.profile.eye.shelter else 0, outline.profile.target.shelter else 0)
  end = Span { low: outline.reach.low - skipped, high: outline.reach.high - skipped }
  if max(enters.low, start) > min(leaves.high, end.high) { return none }

  // A shelter includes its own limit, so what's sure begins a millimeter past that.
  Chord {
    enters: Span { low: max(enters.low, start), high: max(enters.high, start + 1) },
    leaves: Span { low: min(leaves.low, end.low - 1), high: min(leaves.high, end.high) },
    is_sure: is_sure and leaves.low > start and max(enters.high, start + 1) < end.low,
  }
}

fn height_at(along: Span, reach: Span, eye: Span, target: Span) -> Span {
  Span.between(eye, target, along, reach.minus(along))
}
