// The example in README.md, step by step. If either changes, change the other.
import test_tabs { css, open_tab }
import vectors { vec2 }
import ./testing/desk { cells, click_at, enter_tape, finding, select, standing_of, test_view }

with test_tabs

const placed: List<(Text, F64, F64)> = [
  ("Lamppost", 0.0, 0.0), ("Lamppost", 1.0, 0.0), ("Lamppost", 0.0, 1.0),
  ("Spot", 0.5, 0.2), ("Car", 0.5, 0.5), ("Witness", 0.5, 0.8),
]

const triangle: List<(Text, Text, Text)> = [
  ("Lamppost 1", "Lamppost 2", "24"),
  ("Lamppost 1", "Lamppost 3", "16.49"),
  ("Lamppost 2", "Lamppost 3", "25.61"),
]

const from_posts: List<(Text, List<Text>)> = [
  ("Witness 1", ["16.97", "16.97", "8.94"]),
  ("Spot 1", ["12.17", "12.17", "16.12"]),
  ("Car 1 (A)", ["11.66", "15.23", "11.66"]),
  ("Car 1 (B)", ["15.23", "11.66", "14.14"]),
]

test "the README's example runs as shown, from a wide sketch or a narrow one" {
  set_time_limit(5m)
  tab = open_tab("/")
  for control in ["Start your own scene", "Scene", "Meters"] { tab.click(control) }
  size = each(vec2(520.0, 380.0), vec2(240.0, 300.0))
  for (kind, x, y) in placed {
    tab.click("Place {kind}")
    click_at(tab, vec2(80.0, 100.0) + size.times(vec2(x, y)))
  }

  expect standing_of(tab, "Witness 1") == "Approximate Only sketched, with no measurement in use."

  tab.click("Measure")
  expect tab.value("Likely error (±)") == "2 cm"
  for (from, to, distance) in triangle { enter_tape(tab, from, to, distance) }
  for (point, distances) in from_posts {
    for at, distance in distances {
      enter_tape(tab, "Lamppost {at + 1}", point, distance)
      if point == "Witness 1" and at == 1 { expect tab.is_visible("Witness 1 (or here?)") }
    }
  }

  enter_tape(tab, "Car 1 (B)", "Car 1 (C)", "2")
  tab.click("Objects")
  expect tab.texts(css(".objects .tag")).join(" ") == "Fixed Fixed Fixed Fixed Fixed Fixed"

  tab.click("Sight line")
  test_view(tab, "Witness 1", "Spot 1")
  expect finding(tab) == ["Blocked", "Blocked by Car 1, however the errors fall."]

  for (name, height) in [("Witness 1", "1.80"), ("Car 1", "1.40"), ("Spot 1", "1.30")] {
    select(tab, name)
    tab.type("Height", height)
    tab.click("Add height")
  }

  for control in ["Exhibit", "Print"] { tab.click(control) }
  tab.set_printing(true)
  expect cells(tab, "Lines of sight", "td") == [
    "V1 · Witness 1 to Spot 1",
    "Clear",
    "Nothing is in the way, however the errors fall. It passes over Car 1, with a least clearance of 0.100 m, give or take 5 cm.",
  ]
  expect cells(tab, "Measurements", "td:last-child") == List.filled(16, Text("Fits"))
  expect cells(tab, "Heights", "td:first-child") == ["H1", "H2", "H3"]
}
