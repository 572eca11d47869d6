// Scenes with more than one wrong tape.
import vectors { vec2 }
import ../rules/scene { Scene }
import ../scenes { add_box, add_point, look, mistyped, parked, posts, tape }
import ./findings { Findings }
import ./heights { said }

fn suspects_of(scene: Scene) -> List<List<Int>> {
  Findings.of(scene).conflicts.map(conflict => conflict.suspects)
}

// Ann's view of Door passes 0.41 m from Van (C). M2 is from P to R, and M12 from P to Ann.
fn beside_a_van() -> Scene {
  var scene = posts()
  add_box(edit scene, "Van", :van, vec2(7.0, 8.0), vec2(13.0, 10.0))
  tape(edit scene, [("Van (A)", "Van (B)", 6.0)])
  add_point(edit scene, "Ann", :witness, 13.0, 11.0)
  tape(edit scene, [("Van (B)", "Ann", 3.0)])
  add_point(edit scene, "Door", :spot, 17.0, 2.0)
  look(edit scene, "Ann", "Door")
  scene
}

test "two wrong tapes are both named, and the view that they'd block is still clear" {
  var scene = mistyped(beside_a_van(), [(2, 14.49), (12, 16.03)])
  found = Findings.of(scene)
  expect found.rows.filter(row => row.fit != :fits).map(row => row.measurement.number) == [2, 12]
  :passes(some(graze)) = found.sightings[0].reason else panic("it isn't clear")
  expect graze.corner.corner == 2 and (Int(graze.gap) - 410_000).abs() < 10_000

  finding = said(scene)
  for number in [2, 12] { scene.set_aside(number, true) }
  expect suspects_of(scene).is_empty() and said(scene) == finding
}

test "either of them alone is the only one that's named" {
  (number, distance) = each((2, 14.49), (12, 16.03))
  expect suspects_of(mistyped(beside_a_van(), [(number, distance)])) == [[number]]
}

test "two tapes that lost their first digit are suspects, and an honest one between posts isn't" {
  // M4 to M6 are Ann's tapes, and M10 is from P to Car (A).
  found = Findings.of(mistyped(parked(), [(10, 1.66), (5, 6.97)]))
  expect [10, 5, 3].map(number => found.rows[number - 1].fit.label)[..]
    == ["Conflict", "Conflict", "Fits"]
}

test "two slips that look like one are taken for that one" {
  expect suspects_of(mistyped(parked(), [(7, 7.17), (9, 11.12)])) == [[8]]
}
