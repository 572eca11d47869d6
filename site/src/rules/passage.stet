// How a view gets past an obstacle that's solid up to its top, or all the way up if it has none.
import ./chord { Chord, chord_covers, ends_of_chord, is_within, sure_chord_is_real }
import ./profile { Profile }
import ./sight { Outline, Truth, Verdict }
import ./span { Ratio, Span, keeps_order, point_is_between }

// The clearance is the least along the way, in microns. Unless `is_sure`, it may pass beside. A
// view is `indoors` if it would go through an obstacle that both its ends are marked as in.
pub type Passage =
  | beside
  | over(clearance: Span, is_sure: Bool)
  | through
  | indoors
  | near_edge
  | near_top
  | unknown_height

pub table verdict_on(passage: Passage) -> Verdict {
  :beside or :over(_, _) => :clear
  :through               => :blocked
  :indoors or :near_edge or :near_top or :unknown_height => :uncertain
}

pub fn Passage.past_solid(outline: Outline) -> Passage {
  // Nothing with a top is said to block a view, or to be passed over, while an end has no height.
  claim if outline.profile.top is not none
      and (outline.profile.eye.height is none or outline.profile.target.height is none) {
    result is :beside | :unknown_height
  }

  (profile, reach) = (outline.profile, outline.reach)
  inside = exposed_chord(outline) else return :beside
  if_low: Passage = if inside.is_sure { :through } else { :near_edge }
  top = profile.top else return if_low
  (some(eye), some(target)) =
    (profile.eye.height, profile.target.height) else return :unknown_height

  // A straight line is lowest where it enters or where it leaves.
  whole = inside.enters.joined(inside.leaves)
  lowest = Span {
    low: height_at(whole, reach, eye, target).low,
    high: min(
      height_at(inside.enters, reach, eye, target).high,
      height_at(inside.leaves, reach, eye, target).high,
    ),
  }

  clearance = lowest.minus(top)
  if clearance.low > 0 { return :over(clearance, inside.is_sure) }
  if clearance.high <= 0 { if_low } else { :near_top }
}

// The part of the chord that's between the eye and the target, and that neither is sheltered from.
// There's none if no part could be.
fn exposed_chord(outline: Outline) -> Chord? {
  Chord { enters, leaves, is_sure } = try Chord.of(outline)
  (start, skipped) = (outline.profile.eye.shelter else 0, outline.profile.target.shelter else 0)
  end = Span { low: outline.reach.low - skipped, high: outline.reach.high - skipped }
  if max(enters.low, start) > min(leaves.high, end.high) { return none }

  // A shelter includes its own limit, so what's sure begins a millimeter past that.
  Chord {
    enters: Span { low: max(enters.low, start), high: max(enters.high, start + 1) },
    leaves: Span { low: min(leaves.low, end.low - 1), high: min(leaves.high, end.high) },
    is_sure: is_sure and leaves.low > start and max(enters.high, start + 1) < end.low,
  }
}

fn height_at(along: Span, reach: Span, eye: Span, target: Span) -> Span {
  Span.between(eye, target, along, reach.minus(along))
}

// The rest of this file is proof. `at` is a point of the view, by its distance from the eye in
// plan.
spec fn is_exposed(truth: Truth, at: Ratio) -> Bool {
  (from_eye, from_target) = (at.amount, truth.reach * at.per - at.amount)
  is_within(truth, at)
    and from_eye >= 0
    and from_target >= 0
    and (if truth.levels.eye_shelter is some(shelter) { from_eye > shelter * at.per })
    and (if truth.levels.target_shelter is some(shelter) { from_target > shelter * at.per })
}

spec fn line_height(truth: Truth, at: Ratio) -> Ratio {
  Ratio {
    amount: truth.levels.eye * (truth.reach * at.per - at.amount) + truth.levels.target * at.amount,
    per: truth.reach * at.per,
  }
}

spec fn whole(amount: Int) -> Ratio { Ratio { amount, per: 1 } }

spec fn is_blocked_at(truth: Truth, at: Ratio) -> Bool {
  is_exposed(truth, at)
    and (if truth.levels.top is some(top) { line_height(truth, at).is_at_most(whole(top)) })
}

pub spec fn is_solidly_blocked(truth: Truth) -> Bool {
  any at: Ratio { is_blocked_at(truth, at) }
}

pub proof fn passage_is_right(outline: Outline, truth: Truth) {
  require outline.allows(truth) and truth.reach > 0
  claim if Passage.past_solid(outline) is :beside | :over(_, _) { not is_solidly_blocked(truth) }
  claim if Passage.past_solid(outline) == :through { is_solidly_blocked(truth) }

  prove every at: Ratio {
    if Passage.past_solid(outline) is :beside | :over(_, _) { not is_blocked_at(truth, at) }
  } by {
    a_clearance_is_true(outline, truth, at)
  }

  if Passage.past_solid(outline) == :through and exposed_chord(outline) is some(inside) {
    (near, far) = exposed_ends(outline, truth)
    sure_ends_are_exposed(outline, truth, inside)
    height_holds(outline, truth, inside.enters, near)
    height_holds(outline, truth, inside.leaves, far)
    if outline.profile.eye.height is some(eye)
        and outline.profile.target.height is some(target)
        and truth.levels.top is some(top) {
      keeps_order(
        line_height(truth, near),
        whole(height_at(inside.enters, outline.reach, eye, target).high),
        whole(top),
      )
      keeps_order(
        line_height(truth, far),
        whole(height_at(inside.leaves, outline.reach, eye, target).high),
        whole(top),
      )
    }

    prove is_blocked_at(truth, near) or is_blocked_at(truth, far)
  }
}

spec fn later(at: Ratio, limit: Int) -> Ratio {
  if at.is_at_most(whole(limit)) { whole(limit) } else { at }
}

spec fn earlier(at: Ratio, limit: Int) -> Ratio {
  if whole(limit).is_at_most(at) { whole(limit) } else { at }
}

// Two points at which the view is really exposed, if it's sure to be.
spec fn exposed_ends(outline: Outline, truth: Truth) -> (Ratio, Ratio) {
  (first, last) = ends_of_chord(truth)
  (
    later(first, (outline.profile.eye.shelter else 0) + 1),
    earlier(last, outline.reach.low - (outline.profile.target.shelter else 0) - 1),
  )
}

proof fn sure_ends_are_exposed(outline: Outline, truth: Truth, inside: Chord) {
  (near, far) = (exposed_ends(outline, truth).0, exposed_ends(outline, truth).1)

  require outline.allows(truth) and exposed_chord(outline) == inside and inside.is_sure

  claim inside.enters.holds(near) and inside.leaves.holds(far)
  claim is_exposed(truth, near) and is_exposed(truth, far)

  if Chord.of(outline) is some(chord) {
    sure_chord_is_real(outline, truth, chord)
    (first, last) = ends_of_chord(truth)
    (start, end) = (
      (outline.profile.eye.shelter else 0) + 1,
      outline.reach.low - (outline.profile.target.shelter else 0) - 1,
    )
    clipped_ends(chord, first, last, start, end)
    is_exposed_between(truth, near, start, end)
    is_exposed_between(truth, far, start, end)
  }
}

proof fn clipped_ends(chord: Chord, first: Ratio, last: Ratio, start: Int, end: Int) {
  (near, far) = (later(first, start), earlier(last, end))

  require chord.enters.holds(first) and chord.leaves.holds(last) and first.is_at_most(last)
  require start <= end and start <= chord.leaves.low and chord.enters.high <= end

  claim near.per > 0
    and max(chord.enters.low, start) * near.per
      <= near.amount
      <= max(chord.enters.high, start) * near.per
  claim far.per > 0
    and min(chord.leaves.low, end) * far.per <= far.amount <= min(chord.leaves.high, end) * far.per
  claim start * near.per <= near.amount <= end * near.per
    and start * far.per <= far.amount <= end * far.per
  claim first.is_at_most(near)
    and near.is_at_most(last)
    and first.is_at_most(far)
    and far.is_at_most(last)
}

proof fn is_exposed_between(truth: Truth, at: Ratio, start: Int, end: Int) {
  require is_within(truth, at) and start * at.per <= at.amount <= end * at.per
  require start > (truth.levels.eye_shelter else 0)
    and end < truth.reach - (truth.levels.target_shelter else 0)
  claim is_exposed(truth, at)
}

// Wherever a clear view could be blocked, it's above the top by at least the low end of its
// clearance.
pub proof fn a_clearance_is_true(outline: Outline, truth: Truth, at: Ratio) {
  require outline.allows(truth) and truth.reach > 0
  claim if Passage.past_solid(outline) == :beside { not is_exposed(truth, at) }
  claim if is_exposed(truth, at) and Passage.past_solid(outline) is :over(clearance, _) {
    clearance.low > 0
      and truth.levels.top is some(top)
      and whole(top + clearance.low).is_at_most(line_height(truth, at))
  }

  if is_exposed(truth, at) {
    exposed_chord_covers(outline, truth, at)
    if exposed_chord(outline) is some(inside) {
      height_holds(outline, truth, inside.enters.joined(inside.leaves), at)
    }
  }
}

proof fn exposed_chord_covers(outline: Outline, truth: Truth, at: Ratio) {
  require outline.allows(truth) and is_exposed(truth, at)
  claim exposed_chord(outline) is some(inside) and inside.enters.joined(inside.leaves).holds(at)

  chord_covers(outline, truth, at)
}

proof fn height_holds(outline: Outline, truth: Truth, along: Span, at: Ratio) {
  require outline.allows(truth) and truth.reach > 0 and along.holds(at) and is_exposed(truth, at)
  claim if outline.profile.eye.height is some(eye)
      and outline.profile.target.height is some(target)
      and height_at(along, outline.reach, eye, target) returns height {
    height.holds(line_height(truth, at))
  }

  if outline.profile.eye.height is some(eye)
      and outline.profile.target.height is some(target)
      and height_at(along, outline.reach, eye, target) returns _ {
    rest = Ratio { amount: truth.reach * at.per - at.amount, per: at.per }
    point_is_between(
      eye,
      target,
      along,
      outline.reach.minus(along),
      truth.levels.eye,
      truth.levels.target,
      at,
      rest,
    )
  }
}

// So it's safe to leave such an obstacle out, even if nothing says where it or the ends are.
pub proof fn what_is_under_both_ends_never_blocks(profile: Profile, truth: Truth) {
  require profile.is_under_both_ends() and profile.allows(truth.levels) and truth.reach > 0
  claim not truth.is_blocked()
}
