// Which way round a scene is. No tape can tell it from its mirror image, so the investigator has to
// confirm that, or else the sketch has to show it. But a sketch is rough, and is believed only
// where it couldn't be wrong by being a little out.
import ../rules/thing { Point, middle_of }
import ./construction { Construction, construct, construct_as_confirmed }
import ./network { Network }
import ./seed { Seed, seeds }

// A triangle is wide if each corner is this far from the opposite side, in meters. In a small scene
// this share of its length will do.
const wide_meters = 4.0
const wide_share = 1.0 / 6.0

pub fn construct_oriented(network: Network) -> Construction {
  ranked = seeds(network)
  turn = network.confirmed else return construct_as_sketched(network, ranked)
  confirmed = construct_as_confirmed(network, ranked, turn)
  if confirmed.is_confirmed { return confirmed }

  // A later triangle may rank higher, and yet not lead back to the one that was confirmed.
  own = ranked.filter(
    seed => [seed.baseline.origin, seed.baseline.ahead, seed.apex].all(it => turn.points().has(it))
  )
  restarted = construct_as_confirmed(network, own, turn)
  if restarted.is_confirmed { return restarted }

  // The sketch has its say again, unless that would let it place the confirmed points.
  sketched = construct_as_sketched(network, ranked)
  if sketched.locates(turn) { confirmed } else { sketched }
}

// Locates the points the way round that the sketch plainly shows. If it doesn't show one, both ways
// are kept, so what depends on the choice is mirrored until a tape settles it.
fn construct_as_sketched(network: Network, ranked: [Seed]) -> Construction {
  first = construct(network, ranked, 1.0)
  if first.turn is none { return first }
  second = construct(network, ranked, -1.0)

  // Landmarks have the first say, so that a witness who was dropped just anywhere can't undo it.
  for only_landmarks in [true, false] {
    match (is_belied(network, first, only_landmarks), is_belied(network, second, only_landmarks)) {
      (false, true) => return first
      (true, false) => return second
      (true, true) => break
      (false, false) => continue
    }
  }

  construct(network, ranked, none)
}

// The middle of a thing's settled points, by the tapes and by the sketch.
data Spot { taped: Point, sketched: Point, is_landmark: Bool }

fn spots_in(network: Network, built: Construction) -> List<Spot> {
  var by_thing = Map<Int, List<Int>>()
  for point, _ in built.settled {
    by_thing.get_or_insert(network.marks[point].thing, []).push(point)
  }

  by_thing.map((_, points) => Spot {
    taped: middle_of(points.map(point => built.settled[point].at)),
    sketched: middle_of(points.map(point => network.sketch[point])),
    is_landmark: network.is_landmark[points[0]],
  })
}

// Whether three things make a wide triangle that turns one way here, and the other in the sketch.
fn is_belied(network: Network, built: Construction, only_landmarks: Bool) -> Bool {
  all = spots_in(network, built)
  length = max(length_of(all.map(spot => spot.taped)), longest_tape(network))
  wide = min(wide_meters, length * wide_share)
  spots = all.filter(spot => spot.is_landmark or not only_landmarks)
  (taped, sketched) = (spots.map(spot => spot.taped), spots.map(spot => spot.sketched))

  // A sketch needn't be to scale.
  sketched_wide = wide * length_of(sketched) / length_of(taped)
  for a in 0..spots.size {
    for b in 0..a {
      for c in 0..b {
        real = width_of(taped[a], taped[b], taped[c])
        rough = width_of(sketched[a], sketched[b], sketched[c])
        if real * rough < 0.0 and real.abs() >= wide and rough.abs() >= sketched_wide {
          return true
        }
      }
    }
  }

  false
}

// Only a small part of a long scene may be settled, and it was sketched as roughly as the rest.
fn longest_tape(network: Network) -> F64 {
  network.ties.map(tie => if tie.rule is :tape(_, _, _, length) { length } else { 0.0 }).max()
    else 0.0
}

fn length_of(points: [Point]) -> F64 {
  points.flat_map(from => points.map(to => (to - from).length())).max() else 0.0
}

// A triangle's least height. Its sign says which way the triangle turns.
fn width_of(a: Point, b: Point, c: Point) -> F64 {
  longest = max((b - a).length(), max((c - b).length(), (a - c).length()))
  if longest > 0.0 { (b - a).cross(c - a) / longest } else { 0.0 }
}
