// How a view gets past an obstacle that's solid up to its top.
import ./chord { Chord }
import ./sight { Outline, Verdict }
import ./span { Span }

// The clearance is the least along the way, in microns. Unless `is_sure`, it may pass beside.
pub type Passage =
  | beside
  | over(clearance: Span, is_sure: Bool)
  | through
  | near_edge
  | near_top
  | unknown_height

pub table verdict_on(passage: Passage) -> Verdict {
  :beside or :over(_, _)                     => :clear
  :through                                   => :blocked
  :near_edge or :near_top or :unknown_height => :uncertain
}

pub fn Passage.past_solid(outline: Outline) -> Passage {
  (profile, reach) = (outline.profile, outline.reach)
  inside = within_view(Chord.of(outline) else return :beside, reach) else return :beside
  if_low: Passage = if inside.is_sure { :through } else { :near_edge }
  top = profile.top else return if_low
  (some(eye), some(target)) =
    (profile.eye.height, profile.target.height) else return :unknown_height

  // A straight line is lowest where it enters or where it leaves.
  whole = inside.enters.joined(inside.leaves)
  lowest = Span {
    low: height_at(whole, reach, eye, target).low,
    high: min(
      height_at(inside.enters, reach, eye, target).high,
      height_at(inside.leaves, reach, eye, target).high,
    ),
  }

  clearance = lowest.minus(top)
  if clearance.low > 0 { return :over(clearance, inside.is_sure) }
  if clearance.high <= 0 { if_low } else { :near_top }
}

// The part of a chord that's between the eye and the target, if any could be.
fn within_view(chord: Chord, reach: Span) -> Chord? {
  (enters, leaves) = (chord.enters, chord.leaves)
  if leaves.high < 0 or enters.low > reach.high { return none }
  Chord {
    enters: Span { low: max(enters.low, 0), high: max(enters.high, 0) },
    leaves: Span { low: min(leaves.low, reach.low), high: min(leaves.high, reach.high) },
    is_sure: chord.is_sure and leaves.low >= 0 and enters.high <= reach.low,
  }
}

fn height_at(along: Span, reach: Span, eye: Span, target: Span) -> Span {
  Span.between(eye, target, along, reach.minus(along))
}
