// Locates points one at a time, as a draftsman would with a compass. Two tapes meet in two places,
// and both are followed up until some other tape rules one out.
import vectors { vec2 }
import ../rules/thing { Point }
import ./adjust { agrees, reconciled }
import ./estimate { Baseline, Estimates, Solution, estimates }
import ./network { Network, Turn }
import ./patch { Patch, patches }
import ./seed { Seed }
import ./tie { Tie }

// A point that would have more possible places than this is left unlocated.
const max_options = 16

// Solutions that are this close, in meters, are the same one.
pub const same_place = 0.01

// Points that flip together. Each option places all of them.
pub data Group { options: List<Estimates> }

// Groups flip independently, so ten mirrored points make ten groups of two, and not 1,024 layouts.
pub data Construction {
  order: List<Int> = [],
  settled: Estimates = Map(),
  groups: List<Group> = [],
  turn: Turn? = none,          // The way round that it's taken to be, if it's taken to be either.
  is_confirmed: Bool = false,  // Whether that's on the investigator's word, and not the sketch's.
}

// `side` is 1 or -1, for the side of the baseline that an oriented seed's apex is on. If it's none,
// both sides are followed up.
pub fn construct(network: Network, seeds: [Seed], side: F64?) -> Construction {
  for seed in seeds {
    Baseline { origin, ahead } = seed.baseline
    turn = side.map(it => Turn { from: origin, to: ahead, point: seed.apex, side: it })
    var built = start(network, seed, if seed.is_oriented { turn } else { none }) else continue
    built.grow(network, seed)
    return built
  }

  Construction {}
}

// Follows up both sides of the seed, and drops only the layouts that go against the confirmation.
// If its three points can't all be located that way round, it has no effect.
pub fn construct_as_confirmed(network: Network, seeds: [Seed], turn: Turn) -> Construction {
  for seed in seeds {
    var built = start(network, seed, turn) else continue
    built.grow(network, seed)
    if built.locates(turn) { built.is_confirmed = true } else { built.turn = none }
    return built
  }

  Construction {}
}

pub fn Construction.locates(self, turn: Turn) -> Bool {
  turn.points().all(point => @order.has(point))
}

fn start(network: Network, seed: Seed, turn: Turn?) -> Construction? {
  order: List<Int> = [seed.baseline.origin, seed.baseline.ahead]
  var layout = List.filled(network.marks.size, vec2(0.0, 0.0))
  layout[seed.baseline.ahead] = vec2(seed.length, 0.0)
  settled = try estimates(ties_among(network, order), layout, seed.baseline, network.id_count)

  var built = Construction { order, settled, turn }
  built.record(seed.apex, try built.options_for(network, seed, seed.apex))
  built
}

// Takes the best held point each time, since it's the least likely to be mirrored. But those that
// say which way round the scene is come first, since they halve the options. One that can't be
// located is tried again once more holds it.
fn Construction.grow(edit self, network: Network, seed: Seed) {
  var holds_needed = List.filled(network.marks.size, 2)
  loop {
    is_located = @located_flags(network)
    waiting = network.points().filter(point => not is_located[point])
    counted = waiting.map(point => (point, network.holds_on(point, is_located).size))
    ready = counted.filter(((point, holds)) => holds >= holds_needed[point])
    (next, count) =
      ready.min_by(((point, holds)) => (not @turn_points().has(point), -holds)) else return

    match @options_for(network, seed, next) {
      some(options) => @record(next, options)
      none => holds_needed[next] = count + 1
    }
  }
}

fn Construction.turn_points(self) -> List<Int> { @turn?.points() else [] }

fn Construction.located_flags(self, network: Network) -> List<Bool> {
  network.points().map(point => @order.has(point))
}

fn ties_among(network: Network, points: [Int]) -> List<Tie> {
  among = Set.of(points)
  network.ties.filter(tie => tie.points().all(point => among.has(point)))
}

// Every way to add this point. It's none if there's no way, if there are too many, if one of them
// holds the point too loosely to bound, or if the tapes also fit a layout that none of them covers.
fn Construction.options_for(self, network: Network, seed: Seed, point: Int) -> List<Estimates>? {
  holds = network.holds_on(point, @located_flags(network))
  var options = List<Estimates>(), doubts = List<Patch>()
  var anchors = holds.flat_map(tie => tie.points()).filter(other => other != point)

  // The turn's points have to be placed together to be judged, even if no tape joins them.
  if @turn_points().has(point) { anchors.extend(@turn_points()) }
  for base in try @arrangements(anchors) {
    ties = ties_among(network, base.keys() + [point])
    var layout = layout_of(base, network)
    for patch in patches(holds, point, base, layout) {
      layout[point] = patch.place
      fitted = agreeing_near(ties, holds, layout) else {
        doubts.push(patch)
        continue
      }

      solution = try Solution.near(ties, fitted, seed.baseline, network.id_count)
      option = solution.estimates

      // One that's the wrong way round is dropped, but its room for error may reach the right way.
      is_dropped = @is_turned_over(layout_of(option, network), option.keys())
      if is_dropped or not solution.accounts_for(patch.bounds) { doubts.push(patch) }
      if not is_dropped and not options.any(other => are_same(option, other)) {
        options.push(option)
      }
    }
  }

  if not (1 <= options.size <= max_options) { return none }
  if doubts.any(patch => @has_stray(patch, options, network, seed)) { none } else { options }
}

fn agreeing_near(ties: [Tie], holds: [Tie], start: [Point]) -> List<Point>? {
  if holds.any(tie => tie.is_inside_out(start)) { return none }
  layout = reconciled(ties, start)
  if agrees(ties, layout) { layout } else { none }
}

// Whether a layout of these points is the other way round from the one that's taken.
pub fn Construction.is_turned_over(self, layout: [Point], points: [Int]) -> Bool {
  @turn is some(turn)
    and turn.points().all(point => points.has(point))
    and turn.is_reversed_in(layout)
}

pub fn Construction.defies_confirmation(self, layout: [Point]) -> Bool {
  @is_confirmed and @is_turned_over(layout, @order)
}

fn layout_of(found: Estimates, network: Network) -> List<Point> {
  network.points().map(point => found.get(point)?.at else vec2(0.0, 0.0))
}

// Whether a search of the patch finds a layout that's outside every option.
fn Construction.has_stray(
  self,
  patch: Patch,
  options: [Estimates],
  network: Network,
  seed: Seed,
) -> Bool {
  ties = ties_among(network, patch.bounds.keys())
  patch.search(ties, seed.baseline, network.marks.size).any(layout => {
    is_covered =
      options.any(option => option.all((point, estimate) => estimate.covers(layout[point])))
    not is_covered and not @is_turned_over(layout, patch.bounds.keys())
  })
}

fn are_same(first: Estimates, second: Estimates) -> Bool {
  first.all((point, estimate) => (second[point].at - estimate.at).length() < same_place)
}

pub fn Group.has_any(self, points: [Int]) -> Bool { points.any(point => @options[0].has(point)) }

// The groups that the point hangs on become one, or are settled if only one option is left.
fn Construction.record(edit self, point: Int, take options: List<Estimates>) {
  @order.push(point)
  covered = options[0].keys()
  @groups.retain(group => not group.has_any(covered))
  if options.size == 1 {
    @settled = options[0]
    return
  }

  for edit option in options { option.retain((other, _) => not @settled.has(other)) }
  @groups.push(Group { options })
}

// Every way that these points could lie together, each with all the settled points too. It's none
// if there are too many to try.
pub fn Construction.arrangements(self, points: [Int]) -> List<Estimates>? {
  var ways: List<Estimates> = [@settled]
  for group in @groups {
    if not group.has_any(points) { continue }
    if ways.size * group.options.size > 4 * max_options { return none }
    ways = ways.flat_map(way => group.options.map(option => joined(way, option)))
  }

  ways
}

fn joined(take all: Estimates, more: Estimates) -> Estimates {
  for point, estimate in more { all[point] = estimate }
  all
}
