import test_tabs { BrowserTab, css }
import ../testing/desk { click_at, enter_tape, open_scene, pixel_of, saved }
import ../testing/scenes { sketched, three_posts }

with test_tabs

fn two_posts() -> BrowserTab {
  var scene = sketched([("P", :lamppost, 0.0, 0.0), ("Q", :lamppost, 9.0, 0.0)])
  scene.units = :feet
  tab = open_scene(scene)
  tab.click("Measure")
  tab
}

fn cells(tab: BrowserTab) -> List<Text> { tab.texts(css(".tapes tbody td:not(:last-child)")) }

test "two clicks and a distance make a measurement, which is drawn to the scale bar" {
  tab = two_posts()
  for id in [1, 2] { click_at(tab, pixel_of(tab, id)) }
  expect tab.is_focused("Distance")
  tab.type("Distance", "24.50")
  expect tab.is_visible(`Read as 24' 6" ± 1"`)
  tab.press("enter")
  expect cells(tab) == ["M1", "P to Q", "24.50 ft ± 1 in", `24' 6" Fits`]

  bar_pixels = (tab.attribute(css(".scale-bar .hollow"), "width") else "").to_float() else 0.0
  bar_feet = tab.texts(css(".scale-bar text"))[1].replace(" ft", "").to_float() else 0.0
  expect ((pixel_of(tab, 2) - pixel_of(tab, 1)).length() / bar_pixels * bar_feet).is_near(
    24.5,
    0.01,
  )

  // A second Enter has nothing to add.
  tab.press("enter")
  expect saved(tab).measurements.size == 1
}

test "a form that's wrong says why, and keeps what was typed" {
  tab = two_posts()
  tab.click("Add measurement")
  expect tab.is_visible("Choose the two points that the tape ran between.")
  enter_tape(tab, "P", "P", "12")
  expect tab.is_visible("A tape needs two different points.")
  enter_tape(tab, "P", "Q", "12 6")
  expect tab.is_visible(`Write the distance like 24' 6", 24.5 ft or 7.47 m.`)
  tab.type("Likely error (±)", "0")
  enter_tape(tab, "P", "Q", "12")
  expect tab.has_text(css("form [role=alert]"), "Write the likely error")
  expect tab.value("Distance") == "12" and saved(tab).measurements.is_empty()
}

test "a distance that disagrees with itself is a conflict, until one reading is set aside" {
  tab = two_posts()
  for distance in ["20", "22"] { enter_tape(tab, "P", "Q", distance) }
  expect tab.is_visible("No drawing was found that fits M1 and M2")
  expect tab.has_text(css(".conflict p"), "Nothing says which, if any, is wrong")
  expect cells(tab) == [
    "M2",
    "P to Q",
    "22 ft ± 1 in",
    `21' 0" Conflict`,
    "M1",
    "P to Q",
    "20 ft ± 1 in",
    `21' 0" Conflict`,
  ]

  tab.click("Set M2 aside")
  expect tab.count(css(".conflict")) == 0
  expect cells(tab) == [
    "M2",
    "P to Q",
    "22 ft ± 1 in",
    `20' 0" Set aside`,
    "M1",
    "P to Q",
    "20 ft ± 1 in",
    `20' 0" Fits`,
  ]

  tab.click("Actions for M2")
  tab.click("Use it again")
  expect tab.count(css(".conflict")) == 1
}

test "a measurement is taken again and deleted, and its number isn't reused" {
  tab = open_scene(three_posts([]))
  tab.click("Measure")
  tab.click("Actions for M3")
  tab.click("Measure again")
  tab.type("Distance", "9.5")
  tab.press("enter")
  tab.click("Actions for M3")
  tab.click("Delete")
  expect cells(tab)[..5] == ["M4", "Q to R", "9.5 m ± 2 cm", "9.500 m Fits", "M2"]
}

test "a tape to an object whose placing was undone is refused" {
  tab = two_posts()
  tab.click("Place Sign")
  tab.press("enter")
  tab.click("Measure")
  for id in [1, 3] { click_at(tab, pixel_of(tab, id)) }
  tab.type("Distance", "5")
  tab.click("Undo")
  tab.click("Add measurement")
  expect tab.is_visible("Choose the two points that the tape ran between.")
}
