// Picks the one layout to draw. Wherever the tapes leave a choice, the sketch makes it.
import random { Rng }
import ../rules/thing { Point, toward }
import ./adjust { adjusted, agrees, misfit, pulled_together, reconciled }
import ./construction { Construction, Group }
import ./estimate { Estimates }
import ./frame { Frame }
import ./locus { candidates }
import ./network { Network }
import ./orientation { construct_oriented }
import ./tie { Tie }

// `frame` takes the construction's places to the layout's. `draft` has the located points just
// where they were constructed, before the other tapes had their pull.
pub data Drawing {
  construction: Construction,
  frame: Frame,
  layout: List<Point>,
  draft: List<Point>,
}

// `hints` are tapes that can't be trusted, which move only what the others leave free.
pub fn draw(network: Network, hints: [Tie]) -> Drawing {
  fitted(construct_oriented(network), network, hints).on_its_baseline()
}

// Pulling the layout into agreement moves its baseline, which the construction is measured from.
fn Drawing.on_its_baseline(take self) -> Drawing {
  if @construction.order[..] is [origin, ahead, ..] {
    @frame = Frame.along(@layout[origin], @layout[ahead]).inverse()
  }

  self
}

// Another layout on the same baseline, with the points in `picks` in whichever of their positions
// is nearest. If there's none that agrees with the ties, it's this one.
pub fn Drawing.flipped(
  self,
  network: Network,
  hints: [Tie],
  picks: Map<Int, Point>,
) -> List<Point> {
  if not @construction.groups.any(group => group.has_any(picks.keys())) { return copy @layout }

  // If loose points get stuck, the search begins again from the sketch, which would undo the picks.
  var picked = copy network
  for point, place in picks {
    if @construction.groups.any(group => group.has_any([point])) { picked.sketch[point] = place }
  }

  // A loose point's tapes can rule out the very options that were picked, and leave others nearby.
  nearest = @construction.groups.map(group => narrowed(group, @frame, picks))
  for groups in [nearest, @construction.groups] {
    other = fitted(Construction { ..copy @construction, groups }, picked, hints).on_its_baseline()
    if agrees(network.ties, other.layout) {
      return other.layout.map(place => @frame.apply(other.frame.inverse().apply(place)))
    }
  }

  copy @layout
}

// Options that differ only in other points can still move a picked one by this many meters.
const pick_play = 0.1

// Keeps the options that suit the picks best, so that the sketch can choose among those.
fn narrowed(group: Group, frame: Frame, picks: Map<Int, Point>) -> Group {
  least =
    group.options.map(option => miss(option, frame, picks)).min() else panic("a group has options")
  Group { options: group.options.filter(option => miss(option, frame, picks) <= least + pick_play) }
}

fn miss(option: Estimates, frame: Frame, picks: Map<Int, Point>) -> F64 {
  picked = picks.keys().filter(point => option.has(point))
  picked.sum(point => (frame.apply(option[point].at) - picks[point]).length_squared()).sqrt()
}

fn fitted(construction: Construction, network: Network, hints: [Tie]) -> Drawing {
  drawing = laid_over(construction, network, hints, network.sketch)
  if agrees(network.ties, drawing.layout) { return drawing }

  // Loose points can get stuck on the wrong side of something, which mustn't pass for a conflict.
  freed = shaken_free(network, drawing)
  if not agrees(network.ties, freed) { return Drawing { ..drawing, layout: freed } }

  // Tidying it can get it stuck again, and then it's drawn as it is.
  tidied = laid_over(construction, network, [], freed)
  if agrees(network.ties, tidied.layout) or is_turned_over(construction, freed) { return tidied }
  Drawing { ..tidied, layout: freed }
}

fn is_turned_over(construction: Construction, layout: [Point]) -> Bool {
  construction.is_turned_over(layout, construction.order)
}

fn laid_over(
  construction: Construction,
  network: Network,
  hints: [Tie],
  sketch: [Point],
) -> Drawing {
  settled = construction.settled
  pins = pins_of(construction)
  frame = Frame.fitting(pins.map(point => settled[point].at), pins.map(point => sketch[point]))

  var start: List<Point> = copy sketch
  for point, estimate in settled { start[point] = frame.apply(estimate.at) }
  for group in construction.groups {
    option = group.options.min_by(it => distance_from(it, frame, network, sketch)) else continue
    for point, estimate in option { start[point] = frame.apply(estimate.at) }
  }

  carry_loose_corners(edit start, network, construction.order, sketch)
  soft = (network.ties + hints).map(tie => tie.softened()) + sketched_sides(network, sketch)
  draft = adjusted(soft, start, held: construction.order)
  pulled = reconciled(network.ties, draft)

  // Tapes that fit only the mirror image are in conflict, and mustn't pull the scene over.
  layout = if agrees(network.ties, pulled) and is_turned_over(construction, pulled) {
    draft
  } else {
    pulled
  }

  // That last pull may have slid the whole scene a little.
  back =
    Frame.fitting(settled.map((point, _) => layout[point]), settled.map((point, _) => start[point]))
  Drawing { construction, frame, layout: layout.map(place => back.apply(place)), draft }
}

// The points by which the construction is laid over the sketch. A confirmed scene may be the
// sketch's mirror image, which could spin it right round, so that goes by the confirmed line alone.
fn pins_of(construction: Construction) -> List<Int> {
  settled = construction.settled
  if construction.is_confirmed
      and construction.turn is some(turn)
      and settled.has(turn.from)
      and settled.has(turn.to) {
    return [turn.from, turn.to]
  }

  settled.keys()
}

// A van is placed with one click, so its four corners count as much as one lamppost.
fn distance_from(option: Estimates, frame: Frame, network: Network, sketch: [Point]) -> F64 {
  option.keys().sum(point => {
    siblings = network.marks.count(mark => mark.thing == network.marks[point].thing)
    (frame.apply(option[point].at) - sketch[point]).length_squared() / F64(siblings)
  })
}

// A rectangle's loose corners go along with its located ones, or it could be turned inside out.
fn carry_loose_corners(
  edit layout: List<Point>,
  network: Network,
  located: [Int],
  sketch: [Point],
) {
  for point, mark in network.marks {
    if located.has(point) { continue }
    held = network.points_of(mark.thing).filter(other => located.has(other))
    frame = Frame.fitting(held.map(other => sketch[other]), held.map(other => layout[other]))
    layout[point] = frame.apply(sketch[point])
  }
}

// Faint ties that keep a rectangle's sketched size, so that a tape tows it and doesn't stretch it.
fn sketched_sides(network: Network, sketch: [Point]) -> List<Tie> {
  network.ties.filter_map(tie => {
    :square(_, from, to) = tie.rule else return none
    Tie { id: tie.id, rule: :tape(0, from, to, (sketch[to] - sketch[from]).length()), error: 5.0 }
  })
}

const shakes = 24

// Returns the best layout that can be reached from the sketch, or from a shaken or redrafted copy
// of the drawing.
fn shaken_free(network: Network, stuck: Drawing) -> List<Point> {
  tense = network.ties.filter(tie => tie.strain(stuck.layout).abs() > 0.2)
  strained = tense.flat_map(tie => tie.points())

  // The seed is fixed, so that a scene always gives the same findings.
  var rng = random.new(1), starts: List<List<Point>> = [network.sketch]
  for _ in 0..shakes {
    start = stuck.shaken(network, strained, edit rng)
    if start != stuck.layout and not starts.has(start) { starts.push(start) }
  }

  var best = copy stuck.layout
  for start in starts {
    layout = pulled_together(network.ties, start)
    if stuck.construction.defies_confirmation(layout) { continue }
    if agrees(network.ties, layout) { return layout }
    if misfit(network.ties, layout) < misfit(network.ties, best) { best = layout }
  }

  for _ in 0..shakes {
    start = stuck.redrafted(network, edit rng)
    if starts.has(start) { continue }
    layout = reconciled(network.ties, start)
    if stuck.construction.defies_confirmation(layout) { continue }
    if agrees(network.ties, layout) { return layout }
    if misfit(network.ties, layout) < misfit(network.ties, best) { best = layout }
    starts.push(start)
  }

  nudged_free(network, stuck.construction, best, edit rng)
}

const max_nudges = 24

// Points that are nearly in line can settle on the wrong side of it. That strains the tapes only a
// little, so a gross blunder doesn't wait for this search.
fn nudged_free(
  network: Network,
  built: Construction,
  take best: List<Point>,
  edit rng: Rng,
) -> List<Point> {
  ties = network.ties
  unsettled = network.points().filter(point => not built.settled.has(point))
  if misfit(ties, best) > F64(ties.size) { return best }
  for _ in 0..min(2 * unsettled.size, max_nudges) {
    var start = copy best
    for point in unsettled { start[point] += random_push(edit rng, 4.0) }
    layout = reconciled(ties, start)
    if built.defies_confirmation(layout) { continue }
    if agrees(ties, layout) { return layout }
    if misfit(ties, layout) < misfit(ties, best) { best = layout }
  }

  best
}

fn random_push(edit rng: Rng, farthest: F64) -> Point {
  direction = toward((rng.float() * 360.0).to_radians())
  direction * rng.float() * farthest
}

// Flips the strained groups at random, and pushes about the strained things that aren't located.
fn Drawing.shaken(self, network: Network, strained: [Int], edit rng: Rng) -> List<Point> {
  var layout = copy @layout
  for group in @construction.groups.filter(it => it.has_any(strained)) {
    option = group.options[rng.below(group.options.size)]
    for point, estimate in option { layout[point] = @frame.apply(estimate.at) }
  }

  for id in Set.of(strained.map(point => network.marks[point].thing)) {
    push = random_push(edit rng, 12.0)
    for point in network.points_of(id) {
      if not @construction.order.has(point) { layout[point] += push }
    }
  }

  layout
}

// Draws the points that aren't located with a compass too, and guesses wherever there's a choice.
fn Drawing.redrafted(self, network: Network, edit rng: Rng) -> List<Point> {
  var layout = copy @draft
  for group in @construction.groups {
    option = group.options[rng.below(group.options.size)]
    for point, estimate in option { layout[point] = @frame.apply(estimate.at) }
  }

  var is_placed = network.points().map(point => @construction.order.has(point))
  loop {
    waiting = network.points().filter(point => not is_placed[point])
    next = waiting.max_by(point => network.holds_on(point, is_placed).size) else return layout
    holds = network.holds_on(next, is_placed)

    // The better a place fits, the likelier it is to be taken.
    var least = F64.infinity(), trial = copy layout
    for place in candidates(holds, next, layout, 0.0) {
      trial[next] = place
      score = (misfit(holds, trial) + F64(holds.size)) * rng.float().powi(2)
      if score < least { (layout[next], least) = (place, score) }
    }

    is_placed[next] = true
  }
}
