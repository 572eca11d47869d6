// Words that are typed into the scene, and left without pressing Enter.
import test_tabs { BrowserTab, css }
import vectors { vec2 }
import ../rules/thing { Point }
import ../testing/desk { exhibit_of, open_scene, pixel_of, saved, select }
import ../testing/scenes { parked }

with test_tabs

fn typing_a_name() -> BrowserTab {
  tab = open_scene(parked())
  select(tab, "Ann")
  tab.type("Name", "Ms. Diaz")
  tab
}

fn touch(tab: BrowserTab, pixel: Point) {
  tab.finger_down(css("#plan"), pixel.x, pixel.y)
  tab.finger_up()
}

fn names_in(tab: BrowserTab) -> Text { saved(tab).things.values().map(it => it.name).join(", ") }

test "a finger on the plan renames the object, and one Undo takes that back" {
  tab = typing_a_name()
  is_on_car = each(false, true)
  touch(tab, if is_on_car { pixel_of(tab, 6) } else { pixel_of(tab, 2) + vec2(-40.0, 200.0) })
  expect names_in(tab) == "P, Q, R, Ms. Diaz, Hand, Car"
  expect if is_on_car { tab.value("Name") == "Car" } else { not tab.is_visible("Name") }
  tab.click("Undo")
  expect saved(tab) == parked() and tab.is_disabled("Undo")
}

// Some browsers leave the focus in the field when a finger presses a button.
fn press_without_focus(tab: BrowserTab, controls: [Str]) {
  for control in controls { tab.fire_event(control, "click") }
}

fn drag_a_finger(tab: BrowserTab, from: Point) {
  tab.finger_down(css("#plan"), from.x, from.y)
  tab.finger_move(css("#plan"), from.x + 60.0, from.y + 60.0)
  tab.finger_up()
}

test "a name is kept however its field goes away, or the scene is changed or saved meanwhile" {
  set_time_limit(3m)
  tab = typing_a_name()
  each(
    tab.press("escape"),
    touch(tab, pixel_of(tab, each(1, 4, 5))),
    drag_a_finger(tab, pixel_of(tab, 6)),
    press_without_focus(tab, [
      each("Exhibit", "Sketch", "Views", "Select Car", "Measure", "Place Van"),
    ]),
    press_without_focus(tab, ["Actions for H1", "Delete"]),
    press_without_focus(tab, ["Scene", each("Feet and inches", "Save to a file")]),
  )
  expect names_in(tab) == "P, Q, R, Ms. Diaz, Hand, Car"
  expect tab.downloads().all(file => file.text().contains("Ms. Diaz"))
}

test "so is a caption" {
  set_time_limit(3m)
  tab = open_scene(parked())
  tab.click("Exhibit")
  tab.type(each("Title", "Case", "Measured by"), "Elm and Third")
  each(
    press_without_focus(tab, ["Sketch"]),
    tab.fire_event("Plain copy", "change"),
    press_without_focus(tab, ["Scene", "Save to a file"]),
  )
  expect (tab.stored(:local, "scene") else "").contains("Elm and Third")
  expect tab.downloads().all(file => file.text().contains("Elm and Third"))
}

test "a title names the file, and each field of the caption is one step of Undo" {
  tab = exhibit_of(parked())
  tab.type("Title", "Elm and Third")
  tab.type("Case", "State v. Doe")
  for control in ["Scene", "Save to a file"] { tab.click(control) }
  expect tab.downloads()[0].name == "Elm and Third.json"
  tab.click("Undo")
  expect tab.value("Case") == "" and tab.value("Title") == "Elm and Third"
  tab.click("Undo")
  expect tab.value("Title") == "" and tab.is_disabled("Undo")
}

test "a name that's taken is refused aloud, however the field is left" {
  tab = typing_a_name()
  tab.type("Name", "car")
  each(touch(tab, pixel_of(tab, 1)), tab.press("escape"), press_without_focus(tab, ["Views"]))
  expect tab.is_visible("Another object is already called car.") and saved(tab) == parked()
}
