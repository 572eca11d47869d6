// Makes up scenes with several wrong tapes, and holds their suspects against a slow model. That
// leaves out each tape in turn and then each pair, and draws what's left from scratch.
import random { Rng }
import vectors { vec2 }
import ../rules/scene { Scene }
import ../rules/thing { middle_of }
import ../solver/adjust { agrees }
import ../solver/drawing { draw }
import ../solver/network { Network }
import ../testing/scenes { add_box, add_point, look, mistyped, posts, tape }
import ../testing/streets { Setting, spread, street_from }
import ./findings { Findings }
import ./placed { poses_near }

// A van, a witness and a spot that are taped from three posts, and here and there from each other.
fn yard_from(edit rng: Rng) -> Scene {
  var scene = posts()
  a = vec2(8.0 + spread(edit rng, 3.0), 6.0 + spread(edit rng, 2.0))
  add_box(edit scene, "Van", :van, a, a + vec2(6.0, 2.0))
  if rng.chance(0.7) { tape(edit scene, [("Van (A)", "Van (B)", 6.0)]) }
  for (name, around) in [("Ann", vec2(12.0, 13.0)), ("Door", vec2(17.0, 1.0))] {
    at = around + vec2(spread(edit rng, 6.0), spread(edit rng, 2.0))
    add_point(edit scene, name, :spot, at.x, at.y)
    if rng.chance(0.6) { tape(edit scene, [("Van (A)", name, (at - a).length())]) }
  }

  look(edit scene, "Ann", "Door")
  scene
}

// Each slip is from 0.3 to 10 m. The scene is a street in this setting, or else a yard.
fn with_slips(setting: Setting?, seed: Int, count: Size) -> Scene {
  var rng = random.new(seed)
  scene = if setting is some(it) { street_from(edit rng, it).scene } else { yard_from(edit rng) }
  var slips = List<(Int, F64)>()
  for entry in rng.sample(scene.measurements, count) {
    (right, slip) = (entry.reading.distance.meters(), 0.3 + 9.7 * rng.float().powi(2))
    slips.push(
      (entry.number, right + if right > slip + 0.5 and rng.chance(0.5) { -slip } else { slip })
    )
  }

  mistyped(scene, slips)
}

fn fits_without(network: Network, numbers: [Int]) -> Bool {
  rest = network.without(numbers)
  agrees(rest.ties, draw(rest, []).layout)
}

// The pairs that account for the conflict. There are none if it doesn't take two tapes.
fn guilty_pairs(scene: Scene) -> List<(Int, Int)> {
  (network, numbers) = (Network.of(scene), scene.measurements.map(entry => entry.number))
  if numbers.any(number => fits_without(network, [number])) { return [] }
  pairs = numbers.flat_map(b => numbers.filter(a => a < b).map(a => (a, b)))
  pairs.filter(((a, b)) => fits_without(network, [a, b]))
}

test "where it takes two tapes, the suspects are those of every pair that would do, and no others" {
  set_time_limit(5m)
  scene = if each(true, false) {
    with_slips(none, each(0..40), 2)
  } else {
    with_slips(:corner, each(0..6), 2)
  }

  pairs = guilty_pairs(scene)
  if pairs.is_empty() { return }
  for row in Findings.of(scene).rows {
    number = row.measurement.number
    expect (row.fit == :conflict) == pairs.any(((a, b)) => number == a or number == b)
  }
}

// The tapes that are named alone though they're drawn within their errors, in the scene as it is
// or with any one object flipped.
fn scapegoats(scene: Scene) -> List<Int> {
  var scenes: List<Scene> = [scene]
  for placed in Findings.of(scene).things {
    ghost = placed.at.next_ghost() else continue
    var flipped = copy scene
    for (id, pose) in poses_near(scene, placed.id, middle_of(ghost)) { flipped.flip(id, pose) }
    scenes.push(flipped)
  }

  scenes.map(it => Findings.of(it)).flat_map(found => {
    within = found.rows.filter(it => it.difference().abs() <= it.measurement.reading.error.microns)
    numbers = within.map(row => row.measurement.number)
    numbers.filter(number => found.conflicts.any(conflict => conflict.suspects == [number]))
  })
}

test "however many tapes are wrong, none that's drawn within its error is singled out" {
  set_time_limit(5m)
  expect scapegoats(with_slips(none, each(0..15), each(1, 2, 3, 5))) == []
}

// About one scene in 400 is like these.
test "nor is one that fits after all, once other suspects are left out or something is flipped" {
  set_time_limit(5m)
  (setting, seed, count) = each<(Setting?, Int, Size)>(
    (none, 354, 3),
    (none, 248, 5),
    (:corner, 8, 5),
    (:corner, 152, 5),
    (:curb, 35, 2),
  )
  expect scapegoats(with_slips(setting, seed, count)) == []
}
