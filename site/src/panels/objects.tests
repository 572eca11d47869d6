import test_tabs { BrowserTab, css }
import vectors { vec2 }
import ../findings/findings { Findings }
import ../rules/thing { Thing }
import ../testing/desk {
  click_at, enter_tape, is_near, open_scene, pixel_of, saved, select, standing_of,
}
import ../testing/scenes { sketched, tape, three_posts }

with test_tabs

fn take_advice(tab: BrowserTab, ends: Str, distance: Str) {
  tab.click("Measure {ends}")
  expect tab.is_focused("Distance")
  tab.type("Distance", distance)
  tab.press("enter")
}

test "following the page's advice takes a witness from approximate to mirrored to fixed" {
  tab = open_scene(three_posts([("Ann", :witness, 7.0, 5.0)]))
  expect standing_of(tab, "Ann") == "Approximate Only sketched, with no measurement in use."
  take_advice(tab, "P to Ann", "10")
  expect standing_of(tab, "Ann") == "Approximate It needs measurements to two located points."
  take_advice(tab, "Q to Ann", "6")
  expect standing_of(tab, "Ann")
    == "Mirrored Its measurements fit 2 positions, and don't say which is right."
  take_advice(tab, "R to Ann", "8")
  expect standing_of(tab, "Ann").starts_with("Fixed Within")
}

test "the far end of the baseline is as sure as its one tape, rounded up" {
  tab = open_scene(three_posts([]))
  expect standing_of(tab, "Q") == "Fixed The reference point."
  expect standing_of(tab, "R") == "Fixed Within 2 cm of where it's drawn."
}

test "a van is approximate until its width is measured" {
  var scene = three_posts([("Van", :van, 4.0, 4.0)])
  tape(edit scene, [("P", "Van (A)", 3.162), ("Q", "Van (A)", 7.616), ("R", "Van (A)", 3.162)])
  tape(edit scene, [("P", "Van (B)", 7.616), ("Q", "Van (B)", 3.162), ("R", "Van (B)", 7.616)])
  tab = open_scene(scene)
  expect standing_of(tab, "Van").starts_with("Approximate")
  take_advice(tab, "Van (B) to Van (C)", "2")
  expect standing_of(tab, "Van").starts_with("Fixed")
}

test "objects that are taped together flip together" {
  var scene = three_posts([("Ann", :witness, 4.0, 3.0), ("Bo", :witness, 8.0, 6.0)])
  tape(edit scene, [("P", "Ann", 5.0), ("Q", "Ann", 5.0), ("P", "Bo", 10.0), ("Q", "Bo", 6.0)])
  tape(edit scene, [("Ann", "Bo", 5.0)])
  tab = open_scene(scene)
  there = pixel_of(tab, 5, part: "double")
  expect standing_of(tab, "Ann").starts_with("Mirrored")
  tab.click("Flip")
  expect is_near(pixel_of(tab, 5), there)
}

// How many different places an object is drawn in, as it's flipped this many times.
fn places_flipped_to(tab: BrowserTab, id: Int, flips: Int) -> Int {
  var places = Set<Text>()
  for _ in 0..flips {
    tab.click("Flip")
    center = Findings.of(saved(tab)).placed(id)?.at.points[0] else panic("it's gone")
    places.add("{(center.x * 2.0).round() + 0.0} {(center.y * 2.0).round() + 0.0}")
  }

  places.size
}

test "Flip reaches each of an object's four positions" {
  var scene = three_posts([("Ann", :witness, 8.0, 6.0), ("Bo", :witness, 12.0, 3.0)])
  tape(edit scene, [("P", "Ann", 10.0), ("Q", "Ann", 6.0), ("Ann", "Bo", 5.0), ("Q", "Bo", 5.0)])
  tab = open_scene(scene)
  expect standing_of(tab, "Bo").starts_with("Mirrored Its measurements fit 4 positions")
  expect places_flipped_to(tab, 5, 4) == 4
}

test "Flip goes through all of an object's positions, however many there are" {
  // Each witness is taped to Q and to the one before, which doubles the places that are open.
  var scene = three_posts([]), last = "P", count = 1
  for at, (to_last, to_q) in [(9.0, 6.0), (5.0, 4.0), (3.0, 5.5)][..each(1..=3)] {
    name = "W{at}"
    scene.place(Thing(name, :witness, vec2(5.0, 5.0)))
    tape(edit scene, [(last, name, to_last), ("Q", name, to_q)])
    (last, count) = (name, count * 2)
  }

  tab = open_scene(scene)
  expect standing_of(tab, last).starts_with("Mirrored Its measurements fit {count} positions")
  expect places_flipped_to(tab, scene.next_id - 1, count) == count
}

test "posts along a curb stay mirrored when they're flipped, until there's a landmark across it" {
  var scene = sketched([
    ("P", :lamppost, 0.0, 0.0), ("Q", :lamppost, 24.0, 0.0), ("R", :lamppost, 12.0, 2.0),
    ("S", :sign, 12.0, 9.0),
  ])
  tape(edit scene, [("P", "Q", 24.0), ("P", "R", 12.166), ("Q", "R", 12.166)])
  tab = open_scene(scene)
  expect standing_of(tab, "R").ends_with(
    "Measure to a landmark that's well off the line from P to Q, and is sketched that way."
  )

  there = pixel_of(tab, 3, part: "double")
  tab.click("Flip")
  expect is_near(pixel_of(tab, 3), there) and standing_of(tab, "R").starts_with("Mirrored")

  tab.click("Measurements")
  for (post, distance) in [("P", "15"), ("Q", "15"), ("R", "7")] {
    enter_tape(tab, post, "S", distance)
  }

  expect standing_of(tab, "R").starts_with("Fixed") and pixel_of(tab, 3).y > pixel_of(tab, 1).y
}

test "a name has to be free, and one that's half typed goes to the right object" {
  tab = open_scene(three_posts([]))
  click_at(tab, pixel_of(tab, 1))
  tab.type("Name", "q")
  tab.press("enter")
  expect tab.is_visible("Another object is already called q.") and tab.value("Name") == "P"
  tab.type("Name", " ")
  tab.press("enter")
  expect tab.is_visible("An object needs a name, of up to 40 letters.")
  tab.type("Name", "North lamp")
  click_at(tab, pixel_of(tab, 2))
  expect saved(tab).things.values().map(thing => thing.name) == ["North lamp", "Q", "R"]
}
