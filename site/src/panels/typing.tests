// Words that are typed into the scene, and left without pressing Enter.
import test_tabs { BrowserTab, css }
import vectors { vec2 }
import ../desk { open_scene, pixel_of, saved }
import ../rules/thing { Point }
import ../scenes { parked }

with test_tabs

fn typing_a_name() -> BrowserTab {
  tab = open_scene(parked())
  for control in ["Objects", "Select Ann"] { tab.click(control) }
  tab.type("Name", "Ms. Diaz")
  tab
}

fn touch(tab: BrowserTab, pixel: Point) {
  tab.finger_down(css("#plan"), pixel.x, pixel.y)
  tab.finger_up()
}

fn names_in(tab: BrowserTab) -> Text { saved(tab).things.values().map(it => it.name).join(", ") }

test "a finger on the plan renames the object, and one Undo takes that back" {
  tab = typing_a_name()
  is_on_car = each(false, true)
  touch(tab, if is_on_car { pixel_of(tab, 6) } else { pixel_of(tab, 2) + vec2(-40.0, 200.0) })
  expect names_in(tab) == "P, Q, R, Ms. Diaz, Hand, Car"
  expect if is_on_car { tab.value("Name") == "Car" } else { not tab.is_visible("Name") }
  tab.click("Undo")
  expect saved(tab) == parked() and tab.is_disabled("Undo")
}
