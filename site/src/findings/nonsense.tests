// A person can type any distance between any two points, however little sense it makes.
import ../rules/scene { Mark, Reading, Scene }
import ../solver/survey { Survey }
import ../testing/scenes { give_height, look, meters, parked, sketched, tape }
import ./advice
import ./findings { Findings }
import ./wording

type End = Int where 0 <= it < 8

table Amount | meters: F64 {
  least      | 0.001
  inch       | 0.02
  three      | 3.0
  four       | 4.0
  five       | 5.0
  eight      | 8.0
  most       | 10_000.0
}

data Tape { from: End, to: End, distance: Amount, error: Amount }

const triangle: List<Tape> = [
  Tape { from: 0, to: 1, distance: :five, error: :inch },
  Tape { from: 0, to: 2, distance: :four, error: :inch },
  Tape { from: 1, to: 2, distance: :three, error: :inch },
]

// The page has to work even if everything was sketched in one heap.
fn scene_with(tapes: [Tape], is_heaped: Bool) -> Scene {
  far = if is_heaped { 0.0 } else { 5.0 }
  var scene = sketched([
    ("P", :lamppost, 0.0, 0.0), ("Q", :sign, far, 0.0), ("Ann", :witness, 0.0, far),
    ("Door", :spot, far, far), ("Van", :van, -far, 0.0),
  ])
  look(edit scene, "Ann", "Door")
  marks: List<Mark> = scene.marks()
  for entry in tapes {
    (distance, error) = (meters(entry.distance.meters), meters(entry.error.meters))
    scene.measure(Reading {
      from: marks[entry.from],
      to: marks[entry.to],
      distance,
      error,
    }) catch _ {
      continue
    }
  }

  scene
}

test "whatever is entered, the drawing keeps to each measurement that's said to fit" (
  tapes: [Tape; 12],
  is_heaped: Bool,
) {
  set_time_limit(5m)
  scene = scene_with(triangle[each(0, 3)..] + tapes[..each(2, 4, 7, 12)], is_heaped)
  found = Findings.of(scene)
  for row in found.rows.filter(it => it.fit == :fits) {
    expect F64(row.difference().abs()) <= F64(row.measurement.reading.error.microns) * 1.002
  }

  // The solver never proposes a chain that the rules refuse.
  expect found.located.size == Survey.of(scene).drawing.construction.order.size
  expect not wording.reason(scene, found, found.sightings[0]).is_empty()
  for placed in found.things {
    expect placed.at.points.all(point => point.is_finite())
    expect not advice.explanation(scene, found, placed).is_empty()
    if advice.next_tape(found, placed) is some((from, to)) { expect from != to }
  }
}

test "any heights give a finding, and none moves anything" (
  tapes: [Tape; 6],
  heights: [(Amount, Amount); 3],
) {
  set_time_limit(5m)
  var scene = if each(true, false) { parked() } else { scene_with(triangle + tapes[..], false) }
  before = Findings.of(scene)
  line = copy scene.sightlines[0]
  obstacle = scene.next_id - 1
  for at, id in [line.eye, line.target, obstacle] {
    give_height(
      edit scene,
      copy scene.things[id].name,
      heights[at].0.meters,
      error: heights[at].1.meters,
    )
  }

  if each(true, false) { scene.set_inside(line.eye, obstacle) }
  found = Findings.of(scene)
  expect not wording.reason(scene, found, found.sightings[0]).is_empty()
  expect found.things == before.things
}

test "a witness who's taped to two posts has two places, even from a sketch that's all in a heap" {
  var scene = scene_with([], true)
  tape(edit scene, [("P", "Q", 8.0), ("P", "Ann", 5.0), ("Q", "Ann", 5.0)])
  ann = Findings.of(scene).things[2].at
  expect ann.ghosts.map(ghost => (ghost[0] - ann.points[0]).length().round_to(2)) == [6.0]
}
