import test_tabs { BrowserTab, css }
import ../plan/plan { segment }
import ../testing/desk { click_at, enter_tape, open_scene, pixel_of, test_view }
import ../testing/scenes { tape, three_posts }

with test_tabs

// The van covers x from 1 to 7 and y from 3 to 5. Ann is at (8, 6), and so is level with R.
fn street() -> BrowserTab {
  var scene = three_posts([("Van", :van, 4.0, 4.0), ("Ann", :witness, 8.0, 6.0)])
  tape(edit scene, [("P", "Van (A)", 3.1623), ("Q", "Van (A)", 7.6158), ("R", "Van (A)", 3.1623)])
  tape(edit scene, [("P", "Van (B)", 7.6158), ("Q", "Van (B)", 3.1623), ("R", "Van (B)", 7.6158)])
  tape(edit scene, [("Van (B)", "Van (C)", 2.0), ("P", "Ann", 10.0)])
  open_scene(scene)
}

fn verdicts(tab: BrowserTab) -> List<Text> {
  tab.click("Views")
  tab.texts(css(".view :is(.tag, p)"))
}

test "a view stays uncertain until the witness is fixed" {
  tab = street()
  tab.click("Sight line")
  for id in [5, 3] { click_at(tab, pixel_of(tab, id)) }
  expect verdicts(tab) == ["Uncertain", "It can't be decided without more measurements of Ann."]

  tab.click("Measurements")
  enter_tape(tab, "Q", "Ann", "6")
  expect verdicts(tab)
    == ["Uncertain", "It may be blocked by Van, depending on which mirrored position is right."]

  tab.click("Measurements")
  enter_tape(tab, "R", "Ann", "8")
  expect verdicts(tab)[0] == "Clear" and tab.is_visible("V1 Clear")
  expect verdicts(tab)[1]
    .starts_with("Nothing is in the way, however the errors fall. The line is 1.00")
}

test "a van blocks a view only while it's tall enough" {
  tab = street()
  test_view(tab, "Q", "R")
  expect verdicts(tab) == ["Blocked", "Blocked by Van, however the errors fall."]
  click_at(tab, pixel_of(tab, 4))
  tab.click("Tall enough to block a view")
  expect verdicts(tab) == ["Clear", "The scene has nothing that could block it."]
}

test "a view needs two different ends, is listed once, and can be removed" {
  tab = street()
  tab.click("Test this view")
  expect tab.is_visible("Choose who was looking, and at what.")
  test_view(tab, "P", "P")
  expect tab.is_visible("A line of sight needs two different points.")
  for target in ["Q", "Q", "R"] { test_view(tab, "P", target) }
  expect tab.texts(css(".view h2")) == ["V1 · P to Q", "V2 · P to R"]
  tab.click("Remove V1")
  expect tab.texts(css(".view h2")) == ["V1 · P to R"]
}

test "a line of sight and a tape are each drawn between their own ends" {
  tab = street()
  test_view(tab, "Ann", "R")
  click_at(tab, pixel_of(tab, 5))
  expect tab.attribute(css("#plan .ray"), "d") == segment(pixel_of(tab, 5), pixel_of(tab, 3))
  expect tab.attribute(css("#plan .tape.lit"), "d") == segment(pixel_of(tab, 1), pixel_of(tab, 5))
}
