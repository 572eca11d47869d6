// Chooses the triangle that a survey starts from.
import ./estimate { Baseline }
import ./network { Network }

// No tape can tell a whole scene from its mirror image, so the sketch has to. `is_oriented` says
// that it may be trusted for which side of the baseline the apex is on, if it shows that plainly.
// That's so if the apex is a landmark, which anyone can go and look at, or is too well braced to
// flip over by itself.
pub data Seed { baseline: Baseline, apex: Int, length: F64, is_oriented: Bool }

// Every taped triangle, with the best first: one that leads to the most points, rests on landmarks,
// and is large for its errors.
pub fn seeds(network: Network) -> List<Seed> {
  neighbors = network.neighbors()
  var ranked = List<((Int, Int, Bool, Bool, F64), Seed)>()
  for origin, around in neighbors {
    for ahead in around {
      if network.marks[origin].thing >= network.marks[ahead].thing { continue }
      for apex in around.filter(point => neighbors[ahead].has(point)) {
        seed = Seed {
          baseline: Baseline { origin, ahead },
          apex,
          length: taped(network, origin, ahead).0,
          is_oriented: network.is_landmark[apex] or is_braced(network, apex, neighbors[apex]),
        }

        ranked.push((rank(network, seed), seed))
      }
    }
  }

  ranked.sorted_by(entry => entry.0).map(entry => entry.1)
}

fn is_braced(network: Network, point: Int, neighbors: [Int]) -> Bool {
  things = neighbors.map(other => network.marks[other].thing)
  Set.of(things.filter(id => id != network.marks[point].thing)).size >= 3
}

// A lower rank is better.
fn rank(network: Network, seed: Seed) -> (Int, Int, Bool, Bool, F64) {
  (origin, ahead) = (seed.baseline.origin, seed.baseline.ahead)
  landmarks = [origin, ahead].count(point => network.is_landmark[point])
  is_on_a_landmark = network.is_landmark[seed.apex]
  reached = count_reached(network, [origin, ahead, seed.apex])
  (-reached, -landmarks, not is_on_a_landmark, not seed.is_oriented, -strength(network, seed))
}

// The square of the area, by Heron's formula, over that of the error. The baseline's length is a
// factor too, so that a triangle's longest side is preferred.
fn strength(network: Network, seed: Seed) -> F64 {
  (a, a_error) = taped(network, seed.baseline.origin, seed.baseline.ahead)
  (b, b_error) = taped(network, seed.baseline.origin, seed.apex)
  (c, c_error) = taped(network, seed.baseline.ahead, seed.apex)
  half = (a + b + c) / 2.0
  a * half * (half - a) * (half - b) * (half - c) / (a_error + b_error + c_error).powi(2)
}

// The length and the error of a tape between two points.
fn taped(network: Network, a: Int, b: Int) -> (F64, F64) {
  for tie in network.ties {
    :tape(_, from, to, length) = tie.rule else continue
    if (from == a and to == b) or (from == b and to == a) { return (length, tie.error) }
  }

  panic("these points aren't neighbors")
}

fn count_reached(network: Network, triangle: [Int]) -> Int {
  var is_located = List.filled_by(network.marks.size, point => triangle.has(point))
  var count = triangle.size
  loop {
    before = count
    for point in 0..is_located.size {
      if is_located[point] or network.holds_on(point, is_located).size < 2 { continue }
      is_located[point] = true
      count += 1
    }

    if count == before { return count }
  }
}
