// How far the measuring error could move each point.
//
// An error is taken as a limit, and all of them may go the worst way at once. Each tie's effect is
// kept apart, so that an error which moves two points alike cancels between them.
import vectors { vec2 }
import ../rules/thing { Point, toward }
import ./adjust { Equations, adjusted }
import ./alignment { Alignment }
import ./frame { Frame }
import ./limit { Limit }
import ./tie { Slope, Tie }

// The point is at `at`, plus from -1 to 1 times each sway. A tie's id is its sway's position.
pub data Estimate { at: Point, sways: Frozen<List<Point>> }

// Estimates by their points.
pub type Estimates = Map<Int, Estimate>

// Positions are measured from `origin`, with `ahead` on the x axis.
pub data Baseline { origin: Int, ahead: Int }

// How this point sways as seen from another.
pub fn Estimate.sways_from(self, other: Estimate) -> List<Point> {
  List.filled_by(@sways.size, id => @sways[id] - other.sways[id])
}

// The farthest that these sways can go in one direction.
pub fn reach(sways: [Point], direction: Point) -> F64 {
  sways.sum(sway => sway.dot(direction).abs())
}

const region_sides = 16
const region_step = (360.0 / F64(region_sides)).to_radians()

// A polygon round all the places where the point could be.
pub fn Estimate.region(self) -> List<Point> {
  List.filled_by(region_sides, side => {
    (first, second) = (toward(F64(side) * region_step), toward(F64(side + 1) * region_step))
    (near, next) = (reach(@sways, first), reach(@sways, second))
    @at + (first.perpendicular() * next - second.perpendicular() * near) / region_step.sin()
  })
}

// Whether a place is in that polygon, to the millimeter.
pub fn Estimate.covers(self, place: Point) -> Bool {
  List.filled_by(region_sides, side => toward(F64(side) * region_step)).all(direction => {
    (place - @at).dot(direction) <= reach(@sways, direction) + 0.001
  })
}

// `estimates` are `linear`, with each limit's sways multiplied by its factor to allow for its
// curve.
pub type Solution {
  pub readonly estimates: Estimates,
  limits: List<Limit>,
  linear: Estimates,
  factors: Map<Int, F64>,
}

// Estimates every point that the ties name, near a layout that agrees with them. Returns none if
// they don't hold them all firmly, as when two tapes meet in almost a straight line.
pub fn Solution.near(
  ties: [Tie],
  layout: [Point],
  baseline: Baseline,
  id_count: Size,
) -> Solution? {
  limits = ties.map(tie => Limit.tie(tie))
  if bounded(limits, layout, baseline, id_count) is some(solution) { return solution }

  // A narrow rectangle's corners may be all that couldn't be bounded.
  aligned = ties.map(tie => match Alignment.of(tie, ties, layout) {
    some(alignment) => Limit.alignment(alignment)
    none => Limit.tie(tie)
  })

  if aligned == limits { none } else { bounded(aligned, layout, baseline, id_count) }
}

fn bounded(limits: [Limit], layout: [Point], baseline: Baseline, id_count: Size) -> Solution? {
  found = try linear_estimates(limits, layout, baseline, id_count)
  if widened(limits, found) is some(wide) { return wide }

  // A tape of "a foot, give or take a foot" has no direction to speak of, but the others may do.
  steady = limits.filter(limit => not limit.is_swinging_tape(found))
  if steady.size == limits.size { return none }
  wide = try widened(steady, try linear_estimates(steady, layout, baseline, id_count))
  if wide.estimates.size == found.size { wide } else { none }
}

pub fn estimates(ties: [Tie], layout: [Point], baseline: Baseline, id_count: Size) -> Estimates? {
  Solution.near(ties, layout, baseline, id_count)?.estimates
}

// These treat each tape's circle as a straight line.
fn linear_estimates(
  limits: [Limit],
  start: [Point],
  baseline: Baseline,
  id_count: Size,
) -> Estimates? {
  best = adjusted(limits, start)
  frame = Frame.along(best[baseline.origin], best[baseline.ahead])
  layout = best.map(point => frame.apply(point))

  var equations = Equations(limits, layout.size, [])
  for limit in limits { equations.add(limit.slopes(layout)) }
  equations.add([Slope { point: baseline.origin, rate: vec2(100.0, 0.0) }])
  equations.add([Slope { point: baseline.origin, rate: vec2(0.0, 100.0) }])
  equations.add([Slope { point: baseline.ahead, rate: vec2(0.0, 100.0) }])
  factored = try equations.matrix.factor(0.0)

  var sways = Map<Int, List<Point>>()
  for point in Set.of(limits.flat_map(limit => limit.points())) {
    sways[point] = List.filled(id_count, vec2(0.0, 0.0))
  }

  for limit in limits {
    (id, moves) = (limit.id(), equations.response(factored, limit.slopes(layout)))
    for point, edit own in sways { own[id] = moves[point] }
  }

  var found = Map<Int, Estimate>()
  for point, own in take sways {
    found[point] = Estimate { at: layout[point], sways: Frozen.of(own) }
  }

  found
}

const max_widenings = 25

// Each widening goes a little too far, since otherwise it would only creep up on what's needed.
const overshoot = 1.05

// Allows for the circles' curves, by adding what was ignored to each limit's error. That lets the
// points sway further round the curves, so it's repeated until it covers them, if it ever does.
// Growing slowly isn't enough, since that's what a triangle does that could just be flat.
fn widened(limits: [Limit], linear: Estimates) -> Solution? {
  var factors = Map<Int, F64>(), wide = copy linear
  for _ in 0..max_widenings {
    var is_covered = true
    for limit in limits {
      share = (try limit.curve(wide)) / limit.error()
      if not (1.0 + share <= (factors.get(limit.id()) else 1.0)) { is_covered = false }
      factors[limit.id()] = 1.0 + share * overshoot
    }

    if is_covered { return Solution { estimates: wide, limits, linear, factors } }
    wide = scaled(linear, factors)
  }

  none
}

fn scaled(linear: Estimates, factors: Map<Int, F64>) -> Estimates {
  var wide = Map<Int, Estimate>()
  for point, estimate in linear {
    var sways = List.filled(estimate.sways.size, vec2(0.0, 0.0))
    for id, factor in factors { sways[id] = estimate.sways[id] * factor }
    wide[point] = Estimate { at: estimate.at, sways: Frozen.of(sways) }
  }

  wide
}

// Widening covers the layouts that can be reached from this one, but a circle can curve away and
// meet the others again. This works inward instead: `bounds` limit the curves, which give closer
// bounds, and so on. If it's true, every layout within `bounds` that agrees is within the
// estimates.
pub fn Solution.accounts_for(self, bounds: Estimates) -> Bool {
  var wide = Map<Int, Estimate>(), factors = Map<Int, F64>()
  for point, estimate in @linear {
    var sways: List<Point> = copy bounds[point].sways
    sways.push(bounds[point].at - estimate.at)
    wide[point] = Estimate { at: estimate.at, sways: Frozen.of(sways) }
  }

  for _ in 0..max_widenings {
    for limit in @limits {
      factor = 1.0 + (limit.curve(wide) else return false) / limit.error()
      factors[limit.id()] = min(factor, factors.get(limit.id()) else factor)
    }

    // A thousandth is allowed for rounding.
    if factors.all((id, factor) => factor <= @factors[id] + 0.001) { return true }
    wide = scaled(@linear, factors)
  }

  false
}

// A line between two points, and how far one end can sway along it and across it.
pub data Arm { length: F64, along: F64, across: F64 }

pub fn Arm.between(from: Estimate, to: Estimate) -> Arm {
  direction = (to.at - from.at).normalize() else vec2(1.0, 0.0)
  var along = 0.0, across = 0.0
  for id in 0..to.sways.size {
    sway = to.sways[id] - from.sways[id]
    along += sway.dot(direction).abs()
    across += sway.cross(direction).abs()
  }

  Arm { length: (to.at - from.at).length(), along, across }
}

pub fn Arm.of(offset: Point, sways: [Point]) -> Arm {
  direction = offset.normalize() else vec2(1.0, 0.0)
  Arm {
    length: offset.length(),
    along: reach(sways, direction),
    across: reach(sways, direction.perpendicular()),
  }
}

// The most that it can turn, in radians. It's none if its ends could meet.
pub fn Arm.turn(self) -> F64? {
  if @length > @along { @across / (@length - @along) } else { none }
}

// The most by which its turn can differ from a linear estimate of that.
pub fn Arm.unseen_turn(self) -> F64? {
  turn = try @turn()
  turn * @along / @length + turn.powi(3) / 3.0
}
