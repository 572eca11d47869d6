import json
import test_tabs { css, open_blank_tab, open_tab }
import ./rules/scene { Scene }
import ./state/example { example }
import ./testing/desk { open_file, open_scene, saved, select }
import ./testing/scenes { parked, three_posts }

with test_tabs

test "a first visit draws the example" {
  tab = open_tab("/")
  expect tab.count(css("#plan .tape")) == 29
  expect tab.count(css("#plan .double")) == 1 and tab.count(css("#plan .ray.faint")) == 1
  expect tab.is_visible("V1 Uncertain") and tab.is_visible("Sedan (approx.)")
}

test "a scene that's saved to a file comes back as it was" {
  tab = open_scene(three_posts([]))
  tab.click("Scene")
  tab.click("Save to a file")
  file = tab.downloads()[0]
  expect file.name == "scene.json"

  tab.click("Scene")
  tab.click("New scene")
  expect saved(tab) == three_posts([])
  tab.click("Replace")
  expect saved(tab).things.is_empty()

  open_file(tab, file.name, file.body)
  expect saved(tab) == three_posts([])
}

test "a file that isn't a scene changes nothing" {
  tab = open_scene(three_posts([]))
  open_file(tab, "other.json", `{"name": "not a scene"}`.bytes)
  expect tab.is_visible("That file isn't a scene that this page can read.")
  expect saved(tab) == three_posts([])
}

test "an older file with a stray period opens, with those words and the length that they had" {
  older = json.encode(parked()).replace(`"24 m"`, `"24 ft.6 in"`).replace(`"1.8 m"`, `"6' .\""`)
  tab = open_scene(Scene())
  open_file(tab, "older.json", older.bytes)
  (distance, height) =
    (saved(tab).measurements[0].reading.distance, saved(tab).heights[0].elevation)
  expect distance.text == "24 ft.6 in" and distance.microns == 7_330_440
  expect height.text == `6' ."` and height.microns == 1_828_800
  tab.click("Measurements")
  expect tab.has_text(css("table[aria-label='Measurements']"), "24 ft.6 in")
}

test "a change of units converts the drawn distances, and never the measured ones" {
  tab = open_scene(three_posts([]))
  tab.click("Scene")
  tab.click("Feet and inches")
  tab.click("Measurements")
  expect tab.texts(css(".tapes tbody td"))[2..4] == ["10 m ± 0.02 m", `32' 9¾" Fits`]
}

test "the example gives way to a new scene without asking, and Undo brings it back" {
  tab = open_tab("/")
  tab.click("Start your own scene")
  expect tab.is_visible("Start by placing two or three landmarks, such as lampposts.")
  tab.click("Undo")
  expect saved(tab) == example()
}

test "two tabs add to one scene, and neither can undo the other's work" {
  first = open_scene(three_posts([]))
  second = open_tab("/")
  for (tab, tool) in [(first, "Place Van"), (second, "Place Car")] {
    tab.click(tool)
    tab.press("enter")
  }

  expect first.is_visible("Car 1 (approx.)") and second.is_visible("Van 1 (approx.)")
  expect first.is_disabled("Undo") and not second.is_disabled("Undo")
}

test "a saved scene that's damaged is reported" {
  tab = open_blank_tab()
  tab.store(:local, "scene", "torn")
  tab.visit("/")
  expect tab.is_visible("The scene that was saved in this browser couldn't be read.")
}

test "the browser's own Print command prints the exhibit from the sketch, each time" {
  tab = open_tab("/")
  for _ in 0..2 {
    tab.click("Sketch")
    expect tab.is_visible("Place Van") and tab.is_visible("Undo")
    tab.set_printing(true)
    expect tab.is_visible("Scale 1 inch = 20 feet (1:240) when printed at full size.")
    expect tab.count(css("table[aria-label='Measurements'] tbody tr")) == 29
    expect not tab.is_visible("Place Van") and not tab.is_visible("Undo")
    tab.set_printing(false)
  }
}

test "a name that's still being typed is in the printout" {
  tab = open_scene(three_posts([]))
  select(tab, "P")
  tab.type("Name", "North lamp")
  tab.set_printing(true)
  expect tab.has_text(css("table[aria-label='Positions']"), "North lamp")
}

test "nothing that's typed into the scene is lost, however the field is left" {
  set_time_limit(3m)
  field = each("Name", "Title", "Case", "Measured by")
  tab = open_scene(three_posts([]))
  if field == "Name" { select(tab, "P") } else { tab.click("Exhibit") }
  tab.type(field, "Elm and Third")
  each(tab.reload(), tab.hide(), tab.set_printing(true), tab.press("tab"))
  expect (tab.stored(:local, "scene") else "").contains("Elm and Third")
}

test "a question that's open isn't printed over the exhibit" {
  tab = open_tab("/")
  select(tab, "Van")
  tab.click("Delete object")
  tab.set_printing(true)
  expect tab.is_visible("Fifth and Alder") and not tab.is_visible("Delete Van?")
  tab.set_printing(false)
  expect tab.is_visible("Delete Van?")
}

test "every screen fits a phone" {
  tab = open_tab("/")
  tab.resize(390, 800)
  for screen in ["Objects", "Measurements", "Views", "Exhibit", "How it works"] {
    tab.click(screen)
    expect not tab.overflows_horizontally(css("html"))
  }
}

test "random use never makes the page panic" {
  set_time_limit(3m)
  expect open_tab("/").run_random_steps(80) succeeds
}
