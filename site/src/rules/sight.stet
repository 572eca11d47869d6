// Whether a view is clear, when each obstacle's corners are only known to lie in zones.
//
// Everything here is seen from the witness, in millimeters. The eye is at (0, 0), and looks along
// the x axis to a target at (reach, 0).
import ./passage { Passage, is_solidly_blocked, passage_is_right, verdict_on }
import ./profile { Levels, Profile }
import ./span { Extent, Millimeters, Span, product_is_in_span }

pub table Verdict | label: Str {
  clear           | "Clear"
  blocked         | "Blocked"
  uncertain       | "Uncertain"
}

pub data Zone { x: Extent, y: Extent }

// One way that an obstacle could lie across a view, with its corners in order.
pub data Outline {
  reach: Extent,
  a: Zone,
  b: Zone,
  c: Zone,
  d: Zone,
  profile: Profile = Profile {},
}

// Judges a whole view. Each obstacle has an outline for every way that it could lie, or none at all
// if nothing bounds where it is.
pub fn judge(obstacles: [List<Outline>]) -> Verdict {
  claim (result == :clear) == every outlines in obstacles { agree_on(outlines, :clear) }
  claim (result == :blocked) == any outlines in obstacles { agree_on(outlines, :blocked) }

  if obstacles.all(outlines => agree_on(outlines, :clear)) { return :clear }
  if obstacles.any(outlines => agree_on(outlines, :blocked)) { :blocked } else { :uncertain }
}

fn agree_on(outlines: [Outline], verdict: Verdict) -> Bool {
  not outlines.is_empty() and outlines.all(outline => outline.verdict() == verdict)
}

fn Outline.verdict(self) -> Verdict { verdict_on(@passage()) }

pub fn Outline.passage(self) -> Passage {
  claim if @profile.has_both_ends_in() { result != :through } else { result != :indoors }

  if not @profile.is_plain() {
    // Nothing says what's between two ends that are both in it, since its inside isn't drawn.
    solid = Passage.past_solid(self)
    return if solid == :through and @profile.has_both_ends_in() { :indoors } else { solid }
  }

  (a, b, c, d, reach) = (@a, @b, @c, @d, @reach)
  if misses(a, b, reach) and misses(b, c, reach) and misses(c, d, reach) and misses(d, a, reach) {
    return :beside
  }

  if cuts(a, b, c, reach) or cuts(b, c, d, reach) or cuts(c, d, a, reach) or cuts(d, a, b, reach) {
    return :through
  }

  :near_edge
}

const at_eye = Span { low: 0, high: 0 }

// Its sign says which side of the line through `a` and `b` the point (x, 0) is on.
fn side_of(a: Zone, b: Zone, x: Span) -> Span {
  a.x.minus(x).times(b.y).minus(b.x.minus(x).times(a.y))
}

fn have_same_sign(a: Span, b: Span) -> Bool {
  (a.low > 0 and b.low > 0) or (a.high < 0 and b.high < 0)
}

fn have_opposite_signs(a: Span, b: Span) -> Bool {
  (a.low > 0 and b.high < 0) or (a.high < 0 and b.low > 0)
}

// Whether the side from `a` to `b` is sure to miss the view.
fn misses(a: Zone, b: Zone, reach: Span) -> Bool {
  is_behind = a.x.high < 0 and b.x.high < 0
  is_beyond = a.x.low > reach.high and b.x.low > reach.high
  is_aside = have_same_sign(a.y, b.y)
  is_behind or is_beyond or is_aside or have_same_sign(side_of(a, b, at_eye), side_of(a, b, reach))
}

// Whether the line through `a` and `b` is sure to pass between the eye and the target.
fn parts_ends(a: Zone, b: Zone, reach: Span) -> Bool {
  have_opposite_signs(side_of(a, b, at_eye), side_of(a, b, reach))
}

// Whether the view is sure to be cut by the side from `a` to `b`, or else by the next one. Both are
// needed when the witness looks straight at corner `b`.
fn cuts(a: Zone, b: Zone, c: Zone, reach: Span) -> Bool {
  if not parts_ends(a, b, reach) { return false }
  have_opposite_signs(a.y, b.y) or (have_opposite_signs(a.y, c.y) and parts_ends(b, c, reach))
}

// The rest of this file is proof. It compares a verdict with the truth, where every position is
// exact.
pub data Place { x: Millimeters, y: Millimeters }
pub data Truth { reach: Millimeters, a: Place, b: Place, c: Place, d: Place, levels: Levels }

pub fn Zone.has(self, place: Place) -> Bool { @x.has(place.x) and @y.has(place.y) }

pub spec fn Outline.allows(self, truth: Truth) -> Bool {
  @reach.has(truth.reach)
    and @a.has(truth.a)
    and @b.has(truth.b)
    and @c.has(truth.c)
    and @d.has(truth.d)
    and @profile.allows(truth.levels)
    and (@profile.is_plain() or truth.reach > 0)
}

// A side that climbs from `low` to `high` reaches the x axis at low.x − low.y × run / rise. It cuts
// the view if that's between the eye and the target.
spec fn climbs_across(low: Place, high: Place, reach: Int) -> Bool {
  (run, rise) = (high.x - low.x, high.y - low.y)
  low.y <= 0 <= high.y and rise > 0 and 0 <= low.x * rise - low.y * run <= reach * rise
}

spec fn touches(p: Place, q: Place, reach: Int) -> Bool {
  lies_along = p.y == 0 and q.y == 0 and min(p.x, q.x) <= reach and max(p.x, q.x) >= 0
  lies_along or climbs_across(p, q, reach) or climbs_across(q, p, reach)
}

// An obstacle is solid if it has a top or an end is in it. Otherwise only its outline counts.
pub spec fn Truth.is_blocked(self) -> Bool {
  if @levels.top is none and @levels.eye_shelter is none and @levels.target_shelter is none {
    @crosses_outline()
  } else {
    is_solidly_blocked(self)
  }
}

spec fn Truth.crosses_outline(self) -> Bool {
  touches(@a, @b, @reach)
    or touches(@b, @c, @reach)
    or touches(@c, @d, @reach)
    or touches(@d, @a, @reach)
}

// Wherever the obstacles really are within their outlines, and whatever the heights, a verdict of
// clear or blocked is right. So a view that the measuring error could decide either way is
// uncertain.
pub proof fn a_firm_verdict_is_true(obstacles: [List<Outline>], truths: [Truth]) {
  require truths.size == obstacles.size
  require every at, truth in truths {
    truth.reach >= 0
      and (obstacles[at].is_empty() or any outline in obstacles[at] { outline.allows(truth) })
  }

  claim if judge(obstacles) == :clear {
    every truth in truths { not truth.is_blocked() }
  }

  claim if judge(obstacles) == :blocked {
    any truth in truths { truth.is_blocked() }
  }

  prove every at, truth in truths {
    every outline in obstacles[at] { is_right_about(outline, truth) }
  } by {
    each_is_right(obstacles[at], truth)
  }
}

// The doubt about an obstacle's inside takes the place of nothing but a view that it would block.
pub proof fn a_view_indoors_would_be_blocked(outline: Outline, truth: Truth) {
  require outline.allows(truth) and outline.passage() == :indoors
  claim truth.is_blocked()

  passage_is_right(outline, truth)
}

spec fn is_right_about(outline: Outline, truth: Truth) -> Bool {
  if truth.reach >= 0 and outline.allows(truth) and outline.verdict() != :uncertain {
    truth.is_blocked() == (outline.verdict() == :blocked)
  } else {
    true
  }
}

proof fn each_is_right(outlines: [Outline], truth: Truth) {
  claim every outline in outlines { is_right_about(outline, truth) }

  prove every outline in outlines { is_right_about(outline, truth) } by {
    outline_is_right(outline, truth)
  }
}

proof fn outline_is_right(outline: Outline, truth: Truth) {
  claim is_right_about(outline, truth)

  if outline.allows(truth) and not outline.profile.is_plain() {
    passage_is_right(outline, truth)
  } else if truth.reach >= 0 and outline.allows(truth) {
    side_is_right(outline.a, outline.b, outline.reach, truth.a, truth.b, truth.reach)
    side_is_right(outline.b, outline.c, outline.reach, truth.b, truth.c, truth.reach)
    side_is_right(outline.c, outline.d, outline.reach, truth.c, truth.d, truth.reach)
    side_is_right(outline.d, outline.a, outline.reach, truth.d, truth.a, truth.reach)
  }
}

proof fn side_is_right(a: Zone, b: Zone, reaches: Extent, p: Place, q: Place, reach: Millimeters) {
  require a.has(p) and b.has(q) and reaches.has(reach) and reach >= 0
  claim if misses(a, b, reaches) { not touches(p, q, reach) }
  claim if parts_ends(a, b, reaches) and min(p.y, q.y) <= 0 <= max(p.y, q.y) {
    touches(p, q, reach)
  }

  product_is_in_span(a.x, b.y, p.x, q.y)
  product_is_in_span(b.x, a.y, q.x, p.y)
  product_is_in_span(a.x.minus(reaches), b.y, p.x - reach, q.y)
  product_is_in_span(b.x.minus(reaches), a.y, q.x - reach, p.y)
}
