// Finds the tapes that could be at fault, by leaving them out and seeing whether the rest agree.
import ../rules/thing { Point }
import ./adjust { agrees, misfit, pulled_together, reconciled, reliefs }
import ./construction { Construction }
import ./drawing { Drawing, draw }
import ./network { Network }
import ./tie { Tie }

// How well the rest agree when some measurements are left out, and the best layout for them.
data Trial { numbers: List<Int>, is_resolved: Bool, misfit: F64, layout: List<Point> }

// The suspects' numbers, in a list for each conflict. It takes the fewest tapes that will do: one,
// then two, and then a guess.
pub fn suspects_in(network: Network, drawing: Drawing, may_try_pairs: Bool) -> List<List<Int>> {
  if agrees(network.ties, drawing.layout) { return [] }

  singles = single_trials(network, drawing)
  culprits = resolving_singles(network, singles)
  if not culprits.is_empty() { return [numbers_in(culprits)] }

  built = drawing.construction
  pairs = if may_try_pairs { resolving_pairs(network, singles, built) } else { [] }
  if not pairs.is_empty() { return suspects_among(pairs, network, built) }

  guessed = most_helpful(network, singles, drawing.layout)
  if guessed.is_empty() { [] } else { [guessed] }
}

// A tape that no other one checks is met exactly, so leaving it out can't help. A strain of up to
// this share of its error is only rounding.
const negligible_strain = 0.001

// A trial without each tape that's strained, with the best first.
fn single_trials(network: Network, drawing: Drawing) -> List<Trial> {
  starts = starts_for(drawing)
  strained =
    network.ties.filter(tie => starts.any(start => tie.strain(start).abs() > negligible_strain))
  numbers = strained.filter_map(tie => tie.number())
  trials = numbers.map(number => try_without(network, [number], starts, drawing.construction))
  trials.sorted_by(trial => trial.misfit)
}

// A located point was pulled far if it ends up this many meters from where it was constructed.
const far_pull = 0.5

// A bad tape may have pulled located points right over, and left the strain on honest tapes. Then
// the draft, from before that pull, is a start too.
fn starts_for(drawing: Drawing) -> List<List<Point>> {
  (layout, draft) = (drawing.layout, drawing.draft)
  is_pulled_far =
    drawing.construction.order.any(point => (layout[point] - draft[point]).length() > far_pull)
  if is_pulled_far { [layout, draft] } else { [layout] }
}

const max_redrawn = 4

// The tapes that the rest agree without. A bad one can also hold a point on its mirrored side, so
// the best of those that failed get a whole new drawing.
fn resolving_singles(network: Network, singles: [Trial]) -> List<Trial> {
  failed = singles.filter(trial => not trial.is_resolved)
  redrawn = failed[..min(failed.size, max_redrawn)].map(it => redraw_without(network, it.numbers))
  (singles + redrawn).filter(trial => trial.is_resolved)
}

// Tapes that check only each other help about equally, so the very best may be an honest one. Any
// that falls short of its gain by no more than this share is taken with it. It's a rule of thumb.
const near_best = 0.1

// With more than two wrong, this takes those that help the most, and leaves the rest to the next
// round. If no tape is strained, nothing tells them apart, so it takes them all.
fn most_helpful(network: Network, singles: [Trial], layout: [Point]) -> List<Int> {
  least = singles.first()?.misfit else return network.ties.filter_map(tie => tie.number())
  gain = max(misfit(network.ties, layout) - least, 0.0)
  numbers_in(singles.filter(trial => trial.misfit <= least + gain * near_best))
}

fn numbers_in(trials: [Trial]) -> List<Int> {
  Set.of(trials.flat_map(trial => trial.numbers)).keys().sorted()
}

// A hundred tapes make 4,950 pairs, so the search ends once this many haven't helped.
const max_failed_pairs = 150
const max_redrawn_pairs = 8

// The pairs that the rest agree without. `singles` has the best trials first.
fn resolving_pairs(network: Network, singles: [Trial], built: Construction) -> List<Trial> {
  var resolved = List<Trial>(), failed = List<(F64, List<Int>)>()
  for (at, second) in likeliest_pairs(network, singles) {
    if failed.size == max_failed_pairs { break }
    first = singles[at]
    trial = try_without(network, first.numbers + [second], [first.layout], built)
    if trial.is_resolved {
      resolved.push(trial)
    } else {
      failed.push((trial.misfit / first.misfit, trial.numbers))
    }
  }

  // A new drawing is slow, so it's kept for pairs that would add one suspect to those there are.
  var redrawn = 0
  for (_, pair) in failed.sorted_by(it => it.0) {
    if redrawn == max_redrawn_pairs { break }
    suspects = numbers_in(resolved)
    if not suspects.is_empty() and pair.count(number => suspects.has(number)) != 1 { continue }
    trial = redraw_without(network, pair)
    if trial.is_resolved { resolved.push(trial) } else { redrawn += 1 }
  }

  resolved
}

// Each pair, as a position in `singles` and a second tape. Those come first whose second tape seems
// to cause the greatest share of the misfit that's left without the first.
fn likeliest_pairs(network: Network, singles: [Trial]) -> List<(Int, Int)> {
  var shares = List<(F64, (Int, Int))>()
  for at, first in singles {
    (ties, done) = (network.without(first.numbers).ties, numbers_in(singles[..at]))
    for position, relief in reliefs(ties, first.layout) else [] {
      second = ties[position].number() else continue
      if not done.has(second) { shares.push((relief / first.misfit, (at, second))) }
    }
  }

  shares.sorted_by(it => -it.0).map(it => it.1)
}

fn suspects_among(pairs: [Trial], network: Network, built: Construction) -> List<List<Int>> {
  // A pair's layout can show that one of its tapes would have done, which the search had missed.
  enough = numbers_in(pairs).filter(number => {
    starts = pairs.filter(pair => pair.numbers.has(number)).map(pair => pair.layout)
    try_without(network, [number], starts[..1], built).is_resolved
  })

  if not enough.is_empty() { return [enough] }

  // If any tape of one list does with any tape of another, they're two separate conflicts.
  firsts = partners_of(pairs[0].numbers[1], pairs)
  seconds = partners_of(pairs[0].numbers[0], pairs)
  are_separate = numbers_in(pairs).all(number => {
    partners_of(number, pairs) == if firsts.has(number) { seconds } else { firsts }
  })

  if are_separate { [firsts, seconds] } else { [numbers_in(pairs)] }
}

fn partners_of(number: Int, pairs: [Trial]) -> List<Int> {
  numbers_in(pairs.filter(pair => pair.numbers.has(number))).filter(other => other != number)
}

// A bad tape may have dragged the layout somewhere that it can't get back from, so the sketch is
// tried as a start too. That may be the mirror image of what's confirmed, which doesn't count.
fn try_without(
  network: Network,
  numbers: [Int],
  starts: [List<Point>],
  built: Construction,
) -> Trial {
  ties = network.without(numbers).ties
  all = starts.map(start => reconciled(ties, start)) + [pulled_together(ties, network.sketch)]
  trials =
    all.filter(it => not built.defies_confirmation(it)).map(it => Trial.of(numbers, ties, it))
  best = trials.min_by(trial => trial.misfit)
    else Trial { numbers, is_resolved: false, misfit: F64.infinity(), layout: starts[0] }
  trials.first_where(trial => trial.is_resolved) else best
}

fn redraw_without(network: Network, numbers: [Int]) -> Trial {
  rest = network.without(numbers)
  Trial.of(numbers, rest.ties, draw(rest, []).layout)
}

fn Trial.of(numbers: [Int], ties: [Tie], layout: [Point]) -> Trial {
  Trial { numbers, is_resolved: agrees(ties, layout), misfit: misfit(ties, layout), layout }
}
