// Everywhere that a point could be, however the points that it's tied to sway. The ground is cut
// into smaller and smaller tiles, and a tile is dropped only if one tie rules all of it out.
import random
import vectors { vec2 }
import ../rules/thing { Point }
import ./adjust { adjusted, agrees }
import ./estimate { Arm, Baseline, Estimate, Estimates }
import ./frame { Frame }
import ./locus { candidates }
import ./tie { Tie }

// `place` is where the point's ties cross. `bounds` has the points that were located before it, and
// a box for the point itself, which sways with them.
pub data Patch { place: Point, bounds: Estimates }

// Every layout that agrees with `holds`, and has the other points within `base`, is within the
// bounds of one of these. `layout` has those points where `base` does.
pub fn patches(holds: [Tie], point: Int, base: Estimates, layout: [Point]) -> List<Patch> {
  ties = holds.sorted_by(tie => (tie.is_corner(), tie.error))
  :tape(_, from, to, length) = ties[0].rule else return [fourth_corner(ties, point, base)]

  // The tiles move with the far end of the best tape, so a sway that's shared with it doesn't
  // count.
  pivot = base[if from == point { to } else { from }]
  tests = ties.map(tie => TileTest.of(tie, base, pivot))
  var tiles = Tiles { middles: [pivot.at], half: length + ties[0].error }
  var trial: List<Point> = copy layout
  while 0 < tiles.middles.size <= max_tiles and tiles.half > ties[0].error {
    tiles = tiles.quartered()
    radius = tiles.radius()
    tiles.middles.retain(middle => {
      trial[point] = middle
      tests.all(it => it.could_agree(trial, point, radius))
    })
  }

  anchors = holds.flat_map(tie => tie.points()).filter(other => other != point)
  tiles.shared_among(candidates(holds, point, layout, wobble(base, anchors)))
    .map(((place, own)) => {
      (middle, axes) = own.box((place - pivot.at).normalize() else vec2(1.0, 0.0))
      Patch { place, bounds: with_box(base, point, Estimate { ..pivot, at: middle }, axes, ties) }
    })
}

// The most that any two of these points can move toward each other, or apart.
fn wobble(found: Estimates, points: [Int]) -> F64 {
  points.flat_map(from => points.map(to => Arm.between(found[from], found[to]).along)).max()
    else 0.0
}

// Nothing sways with the point's own ties yet, so two of them lend their ids to the box's axes.
fn with_box(
  take base: Estimates,
  point: Int,
  middle: Estimate,
  axes: [Point],
  holds: [Tie],
) -> Estimates {
  var sways: List<Point> = copy middle.sways
  for at, axis in axes { sways[holds[at].id] = axis }
  base[point] = Estimate { at: middle.at, sways: Frozen.of(sways) }
  base
}

// A point that has no tape completes a rectangle, to within how square its three corners are.
fn fourth_corner(squares: [Tie], point: Int, base: Estimates) -> Patch {
  own = squares.first_where(tie => tie.points()[1] == point) else panic("it has three squares")
  opposite = squares.flat_map(tie => tie.points()).first_where(it => not own.points().has(it))
    else panic("a rectangle has four corners")
  (a, b, c) = (base[own.points()[0]], base[opposite], base[own.points()[2]])
  sways = List.filled_by(a.sways.size, id => a.sways[id] + c.sways[id] - b.sways[id])
  middle = Estimate { at: a.at + c.at - b.at, sways: Frozen.of(sways) }
  diagonal = Arm.between(a, c)
  play = 3.0 * own.error * (diagonal.length + diagonal.along + diagonal.across)
  Patch {
    place: middle.at,
    bounds: with_box(base, point, middle, [vec2(play, 0.0), vec2(0.0, play)], squares),
  }
}

// Squares of one size. `half` is half a side.
data Tiles { middles: List<Point>, half: F64 }

// Stopping at this many leaves them coarser, which only makes a patch larger.
const max_tiles = 100

fn Tiles.radius(self) -> F64 { @half.hypot(@half) }

fn Tiles.quartered(self) -> Tiles {
  half = @half / 2.0
  steps = [vec2(-half, -half), vec2(half, -half), vec2(-half, half), vec2(half, half)]
  var middles = List<Point>()
  for middle in @middles {
    for step in steps { middles.push(middle + step) }
  }

  Tiles { middles, half }
}

// Gives each tile to the nearest place, and leaves out the places that get none.
fn Tiles.shared_among(self, places: [Point]) -> List<(Point, Tiles)> {
  if places.is_empty() { return @middles.first().map(it => [(it, copy self)]) else [] }
  var shares = places.map(place => (place, Tiles { middles: [], half: @half }))
  indexes = List.filled_by(places.size, at => Int(at))
  for middle in @middles {
    nearest =
      indexes.min_by(at => (places[at] - middle).length_squared()) else panic("there's a place")
    shares[nearest].1.middles.push(middle)
  }

  shares.filter(share => not share.1.middles.is_empty())
}

// The middle of a box round the tiles that lies along `direction`, and half of each of its sides.
fn Tiles.box(self, direction: Point) -> (Point, List<Point>) {
  var middle = vec2(0.0, 0.0), axes = List<Point>()
  for axis in [direction, direction.perpendicular()] {
    distances = @middles.map(it => it.dot(axis))
    low = distances.min() else panic("a patch has a tile")
    high = distances.max() else panic("a patch has a tile")
    middle += axis * (low + high) / 2.0
    axes.push(axis * ((high - low) / 2.0 + @radius()))
  }

  (middle, axes)
}

// One of a tie's arms, and how its ends sway against each other. `most` is all of that added up.
data SwayingArm { from: Int, to: Int, sways: List<Point>, most: F64 }

data TileTest { tie: Tie, arms: List<SwayingArm> }

fn TileTest.of(tie: Tie, base: Estimates, pivot: Estimate) -> TileTest {
  arms = tie.arms().map(((from, to)) => {
    all = (base.get(to) else pivot).sways_from(base.get(from) else pivot)
    sways = all.filter(sway => sway != vec2(0.0, 0.0))
    SwayingArm { from, to, most: sways.sum(sway => sway.length()), sways }
  })

  TileTest { tie, arms }
}

// It's false only if the tie can't agree with `point` anywhere within `radius` of its place.
fn TileTest.could_agree(self, layout: [Point], point: Int, radius: F64) -> Bool {
  if @tie.rule is :tape(_, from, to, length) {
    offset = layout[to] - layout[from]
    miss = (offset.length() - length).abs() - @tie.error - radius
    if miss <= 0.0 or miss > @arms[0].most { return miss <= 0.0 }
    arm = Arm.of(offset, @arms[0].sways)
    return miss <= arm.along + (arm.turn() else return true) * arm.across / 2.0
  }

  var play = @tie.error
  for it in @arms {
    arm = Arm.of(layout[it.to] - layout[it.from], it.sways)
    own = if it.from == point or it.to == point { radius } else { 0.0 }
    play += Arm { ..arm, along: arm.along + own, across: arm.across + own }.turn() else return true
  }

  @tie.strain(layout).abs() * @tie.error <= play
}

const searches = 24

// Layouts that agree with `ties`, found from starts all over the patch. Each start is moved only
// until it agrees, since least squares would slide them all to the same few places.
pub fn Patch.search(self, ties: [Tie], baseline: Baseline, point_count: Size) -> List<List<Point>> {
  // The seed is fixed, so that a scene always gives the same findings.
  var rng = random.new(1), found = List<List<Point>>()
  for _ in 0..searches {
    var start = List.filled_by(point_count, point => @bounds.get(point)?.at else vec2(0.0, 0.0))
    for tie in ties {
      share = (rng.float() * 4.0 - 2.0).clamp(-1.0, 1.0)
      for point, bound in @bounds { start[point] += bound.sways[tie.id] * share }
    }

    layout = adjusted(ties, start, allowance: 0.99)
    if not agrees(ties, layout) { continue }
    frame = Frame.along(layout[baseline.origin], layout[baseline.ahead])
    found.push(layout.map(place => frame.apply(place)))
  }

  found
}
