// Moves points until they agree with their ties, by damped least squares.
import vectors { vec2 }
import ../rules/thing { Point }
import ./matrix { Factored, Matrix }
import ./tie { Constraint, Slope, Tie }

// The normal equations of a least squares problem. Each point that may move has two columns.
pub type Equations { columns: List<Int?>, size: Size, pub readonly matrix: Matrix }

pub fn Equations.new<T: Constraint>(ties: [T], point_count: Size, held: [Int]) -> Equations {
  var tie_counts = Map<Int, Int>()
  for point in ties.flat_map(tie => tie.points()) { tie_counts.get_or_insert(point, 0) += 1 }

  // With the busiest points last, the matrix stays sparse as it's factored.
  var columns: List<Int?> = List.filled(point_count, none), size = 0
  for point in tie_counts.keys().sorted_by(it => tie_counts[it]) {
    if held.has(point) { continue }
    columns[point] = size
    size += 2
  }

  Equations { columns, size, matrix: Matrix(size) }
}

pub fn Equations.add(edit self, slopes: [Slope]) {
  for first in slopes {
    row = @columns[first.point] else continue
    for second in slopes {
      column = @columns[second.point] else continue
      @matrix.add(row, column, first.rate.x * second.rate.x)
      @matrix.add(row, column + 1, first.rate.x * second.rate.y)
      @matrix.add(row + 1, column, first.rate.y * second.rate.x)
      @matrix.add(row + 1, column + 1, first.rate.y * second.rate.y)
    }
  }
}

// How far each point moves when it's pushed like this.
pub fn Equations.response(self, factored: Factored, pushes: [Slope]) -> List<Point> {
  var totals = List.filled(@size, 0.0)
  for push in pushes {
    column = @columns[push.point] else continue
    totals[column] += push.rate.x
    totals[column + 1] += push.rate.y
  }

  moves = factored.solve(totals)
  @columns.map(column => if column is some(at) {
    vec2(moves[at], moves[at + 1])
  } else {
    vec2(0.0, 0.0)
  })
}

fn excess<T: Constraint>(tie: T, layout: [Point], allowance: F64) -> F64 {
  strain = tie.strain(layout)
  max(strain.abs() - allowance, 0.0).copysign(strain)
}

pub fn misfit<T: Constraint>(ties: [T], layout: [Point], allowance: F64 = 0.0) -> F64 {
  ties.sum(tie => excess(tie, layout, allowance).powi(2))
}

// A rough tape can leave a point meters to creep, along the curve of a careful one.
fn max_steps(allowance: F64) -> Int {
  if allowance > 0.0 { 400 } else { 80 }
}

// Returns the best layout near `start`. A strain costs nothing up to `allowance`, and the points in
// `held` stay where they are. What the ties leave free moves as little as it can.
pub fn adjusted<T: Constraint>(
  ties: [T],
  start: [Point],
  allowance: F64 = 0.0,
  held: [Int] = [],
) -> List<Point> {
  var equations = Equations(ties, start.size, held)
  var layout: List<Point> = copy start
  var cost = misfit(ties, start, allowance: allowance)
  var damping = 0.01
  for _ in 0..max_steps(allowance) {
    if cost < 1e-10 or damping > 1e12 { break }
    trial = stepped(edit equations, ties, layout, allowance, damping)
    trial_cost = if trial is some(moved) {
      misfit(ties, moved, allowance: allowance)
    } else {
      F64.infinity()
    }

    // There's no need to polish a layout that's nowhere near agreeing.
    least_gain = if cost > 2.0 * F64(ties.size) { 1e-3 } else { 1e-5 }
    has_stalled = (cost - trial_cost).abs() < cost * least_gain
    if trial is some(moved) and trial_cost < cost {
      (layout, cost, damping) = (moved, trial_cost, max(damping / 4.0, 1e-5))
    } else {
      damping *= 8.0
    }

    if has_stalled { break }
  }

  layout
}

fn stepped<T: Constraint>(
  edit equations: Equations,
  ties: [T],
  layout: [Point],
  allowance: F64,
  damping: F64,
) -> List<Point>? {
  equations.matrix.clear()
  var pushes = List<Slope>()
  for tie in ties {
    strain = excess(tie, layout, allowance)
    slopes = tie.slopes(layout)

    // A tie that's within its allowance has no pull, but it drags. Otherwise a step that suits a
    // rough tape would shoot far past a careful one, and be cut down until it got nowhere.
    if strain == 0.0 and allowance > 0.0 {
      drag = (damping / 10.0).sqrt()
      equations.add(slopes.map(slope => Slope { ..slope, rate: slope.rate * drag }))
      continue
    }

    equations.add(slopes)
    for slope in slopes { pushes.push(Slope { ..slope, rate: slope.rate * -strain }) }
  }

  moves = equations.response(try equations.matrix.factor(damping), pushes)
  List.filled_by(layout.size, point => layout[point] + moves[point])
}

// About how much less the misfit would be without each tie, given a least squares layout. A tie has
// pulled the layout toward itself, so it's further out than its strain shows.
pub fn reliefs(ties: [Tie], layout: [Point]) -> List<F64>? {
  var equations = Equations(ties, layout.size, [])
  for tie in ties { equations.add(tie.slopes(layout)) }
  factored = try equations.matrix.factor(1e-3)
  ties.map(tie => {
    slopes = tie.slopes(layout)
    moves = equations.response(factored, slopes)
    pull = slopes.sum(slope => slope.rate.dot(moves[slope.point]))
    tie.strain(layout).powi(2) / max(1.0 - pull, 1e-6)
  })
}

// A thousandth is allowed for rounding, so tapes that only just meet don't conflict.
pub fn agrees(ties: [Tie], layout: [Point]) -> Bool {
  ties.all(tie => tie.strain(layout).abs() <= 1.001)
}

// The last is repeated, since points that are nearly in line creep a long way to reach it.
const allowances: List<F64> = [0.8, 0.95, 0.99, 0.999, 0.999, 0.999, 0.999, 0.999, 0.999]

// Least squares can leave one tape outside its error when there's room for them all. This returns a
// layout that agrees with every tie if there's one nearby, and otherwise the least squares one.
pub fn reconciled(ties: [Tie], start: [Point]) -> List<Point> {
  best = adjusted(ties, start)
  if agrees(ties, best) or misfit(ties, best) > 1.01 * F64(ties.size) { return best }

  var layout = copy best
  for allowance in allowances {
    layout = adjusted(ties, layout, allowance: allowance)
    if agrees(ties, layout) { return layout }

    // It's still well outside what's allowed, so there's no such layout nearby.
    if misfit(ties, layout, allowance: 1.0) > 0.25 { break }
  }

  best
}

// Like `reconciled`, for a start that may be far out.
pub fn pulled_together(ties: [Tie], start: [Point]) -> List<Point> {
  reconciled(ties, adjusted(ties.map(tie => tie.softened()), start))
}
