// Particular scenes with two wrong tapes, whose suspects were worked out by hand.
import test_tabs { css }
import vectors { vec2 }
import ../rules/scene { Scene }
import ../testing/conclusions { said }
import ../testing/desk { cells, exhibit_of, open_scene, standing_of }
import ../testing/scenes { add_box, add_point, look, mistyped, parked, posts, tape }
import ./findings { Findings }

fn suspects_of(scene: Scene) -> List<List<Int>> {
  Findings.of(scene).conflicts.map(conflict => conflict.suspects)
}

// Ann's view of Door passes 0.41 m from Van (C). M2 is from P to R, and M12 from P to Ann.
fn beside_a_van() -> Scene {
  var scene = posts()
  add_box(edit scene, "Van", :van, vec2(7.0, 8.0), vec2(13.0, 10.0))
  tape(edit scene, [("Van (A)", "Van (B)", 6.0)])
  add_point(edit scene, "Ann", :witness, 13.0, 11.0)
  tape(edit scene, [("Van (B)", "Ann", 3.0)])
  add_point(edit scene, "Door", :spot, 17.0, 2.0)
  look(edit scene, "Ann", "Door")
  scene
}

test "two wrong tapes are both named, and the view that they'd block is still clear" {
  var scene = mistyped(beside_a_van(), [(2, 14.49), (12, 16.03)])
  found = Findings.of(scene)
  expect found.rows.filter(row => row.fit != :fits).map(row => row.measurement.number) == [2, 12]
  :passes(some(graze)) = found.sightings[0].reason else panic("it isn't clear")
  expect graze.corner.corner == 2 and (Int(graze.gap) - 410_000).abs() < 10_000

  finding = said(scene)
  for number in [2, 12] { scene.set_aside(number, true) }
  expect suspects_of(scene).is_empty() and said(scene) == finding
}

test "the exhibit says what each was entered as, and the panel sets both aside" with test_tabs {
  tab = exhibit_of(mistyped(beside_a_van(), [(2, 14.49), (12, 16.03)]))
  expect tab.texts(css(".dispute")) == [
    "No drawing was found that fits M2 with the others. P to R was entered as 14.49 m, but is drawn at 16.484 m to fit the rest. No finding relies on it.",
    "No drawing was found that fits M12 with the others. P to Ann was entered as 16.03 m, but is drawn at 17.028 m to fit the rest. No finding relies on it.",
  ]
  for control in ["Sketch", "Set M2 aside", "Set M12 aside", "Exhibit"] { tab.click(control) }
  expect tab.count(css(".dispute")) == 0 and cells(tab, "Lines of sight", "strong") == ["Clear"]
}

test "either of them alone is the only one that's named" {
  (number, distance) = each((2, 14.49), (12, 16.03))
  expect suspects_of(mistyped(beside_a_van(), [(number, distance)])) == [[number]]
}

test "two tapes that lost their first digit are suspects, and an honest one between posts isn't" {
  // M4 to M6 are Ann's tapes, and M10 is from P to Car (A).
  found = Findings.of(mistyped(parked(), [(10, 1.66), (5, 6.97)]))
  expect [10, 5, 3].map(number => found.rows[number - 1].fit.label)[..]
    == ["Conflict", "Conflict", "Fits"]
}

test "they're two conflicts, and setting one tape aside leaves the other" with test_tabs {
  tab = open_scene(mistyped(parked(), [(10, 1.66), (5, 6.97)]))
  about_car = "No drawing was found that fits M10 with the others"
  expect tab.texts(css(".conflict h2")) == ["No drawing was found that fits M5 and M6", about_car]
  expect standing_of(tab, "Ann").starts_with("Approximate")
  expect standing_of(tab, "Car").starts_with("Mirrored")
  tab.click("Set M5 aside")
  expect tab.texts(css(".conflict h2")) == [about_car]
  expect standing_of(tab, "Ann").starts_with("Mirrored")
}

test "two slips that look like one are taken for that one" {
  expect suspects_of(mistyped(parked(), [(7, 7.17), (9, 11.12)])) == [[8]]
}
