import test_tabs { BrowserTab, css }
import ../testing/desk { finding, notes, open_scene, saved, select }
import ../testing/scenes { add_point, give_height, id_of, look, parked, store }

with test_tabs

const field = "In a car, van or building"

// The only view is Bo's, from a seat in the car.
fn seated() -> BrowserTab {
  var scene = parked()
  scene.remove_sightline(copy scene.sightlines[0])
  add_point(edit scene, "Bo", :witness, 12.5, 7.0)
  give_height(edit scene, "Bo", 1.15)
  look(edit scene, "Bo", "Hand")
  tab = open_scene(scene)
  expect finding(tab)[0] == "Blocked" and not notes(tab).contains("3 m")
  select(tab, "Bo")
  tab.type(field, "Car")
  tab
}

test "a witness who's marked as in a car sees out of it, and the exhibit says so" {
  tab = seated()
  tab.reload()
  expect finding(tab)
    == ["Clear", "Nothing is in the way, however the errors fall. Bo was taken to be in Car."]
  expect notes(tab).contains(
    "a building: Bo in Car. A vehicle can't block the part of a view within 3 m of an end that's in it, nor a building the part within 1 m, measured in plan."
  )
  select(tab, "Bo")
  expect tab.value(field) == "{id_of(saved(tab), "Car")}"
}

test "a clerk isn't blocked by her own store, and the exhibit's note has that exception" {
  var scene = store()
  scene.remove_sightline(copy scene.sightlines[0])
  tab = open_scene(scene)
  expect finding(tab)[0] == "Clear"
  select(tab, "Clerk")
  tab.type(field, "Store")
  expect finding(tab)[0] == "Blocked" and notes(tab).contains("It blocks the rest as usual.")
  select(tab, "Till")
  tab.type(field, "Store")
  expect finding(tab) == [
    "Uncertain",
    "It's left in doubt, since Store's inside isn't drawn. Clerk was taken to be in Store. Till was taken to be in Store.",
  ]
  expect notes(tab)
    .contains("unless both ends are in it. Then what it would block is left in doubt")
}

test "the mark can be removed or undone" {
  tab = seated()
  each(tab.type(field, "Not in one"), tab.click("Undo"))
  expect tab.value(field) == ""
    and finding(tab) == ["Blocked", "Blocked by Car, however the errors fall."]
}

test "once the car is deleted, the exhibit has nobody in anything" {
  tab = seated()
  select(tab, "Car")
  for control in ["Delete object", "Delete", "Exhibit"] { tab.click(control) }
  expect not tab.screen().lower_ascii().contains("taken to be in")
  tab.click("Undo")
  expect tab.has_text(css(".notes"), "Bo in Car")
}

test "only a witness or a spot is offered the mark" {
  tab = open_scene(parked())
  for (name, is_offered) in [("Ann", true), ("Hand", true), ("P", false), ("Car", false)] {
    select(tab, name)
    expect tab.texts(css(".details option")) == if is_offered { ["Not in one", "Car"] } else { [] }
  }
}

test "the help explains heights, and being in something" {
  tab = open_scene(parked())
  tab.click("How it works")
  expect tab.is_visible("Heights.")
    and tab.has_text(css(".help"), "nearest 3 m of its views, nor a building the nearest 1 m")
}
