import test_tabs { BrowserTab, css }
import ../findings/findings { Findings }
import ../rules/scene { Scene }
import ../rules/thing { Kind, Pose, Thing }
import ../testing/desk { click_at, drag, is_near, open_scene, pixel_of, saved, select, start_drag }
import ../testing/scenes { add_box, parked, tape, three_posts }

with test_tabs

fn with_mirrored_ann() -> Scene {
  var scene = three_posts([("Ann", :witness, 4.0, 3.0)])
  tape(edit scene, [("P", "Ann", 5.0), ("Q", "Ann", 5.0)])
  scene
}

test "an object is placed where the plan is clicked, is dragged, and is still there after a reload" {
  tab = open_scene(Scene())
  tab.click("Place Van")
  click_at(tab, vec2(200.0, 300.0))
  expect is_near(pixel_of(tab, 1), vec2(200.0, 300.0))
  drag(tab, vec2(210.0, 300.0), vec2(410.0, 350.0))
  expect is_near(pixel_of(tab, 1), vec2(400.0, 350.0))
  tab.click("Undo")
  expect is_near(pixel_of(tab, 1), vec2(200.0, 300.0))
  tab.click("Redo")
  expect is_near(pixel_of(tab, 1), vec2(400.0, 350.0))
  tab.reload()
  expect tab.is_visible("Van 1 (approx.)")
}

test "an object can be placed, moved, turned and deleted by keys" {
  tab = open_scene(Scene())
  tab.click("Place Car")
  for key in ["enter", "right", "r"] { tab.press(key) }
  pose = saved(tab).things[1].pose
  expect pose.x > 0.5 and pose.y.abs() < 1e-6 and pose.heading.to_degrees().is_near(15.0, 1e-6)
  tab.press("delete")
  expect saved(tab).things.is_empty()
}

test "every kind of rectangle can be resized by keys, as it can by its corners" {
  kind = each(Kind.all.filter(it => it.has_corners()))
  tab = open_scene(three_posts([("It", kind, 4.0, 3.0)]))
  select(tab, "It")
  for key in ["shift+right", "shift+right", "shift+left", "shift+down"] { tab.press(key) }
  pose = saved(tab).things[4].pose
  expect pose.length > kind.length + 0.1 and (pose.center() - vec2(4.0, 3.0)).length() < 1e-6
  expect (pose.length - kind.length).is_near(pose.width - kind.width, 1e-6)
  tab.press("shift+up")
  expect saved(tab).things[4].pose.width.is_near(kind.width, 1e-6)
}

test "a corner resizes a van, and its knob turns it" {
  tab = open_scene(three_posts([("Van", :van, 4.0, 3.0)]))
  (origin, meter) = (pixel_of(tab, 1), (pixel_of(tab, 2).x - pixel_of(tab, 1).x) / 8.0)
  click_at(tab, pixel_of(tab, 4))
  drag(tab, origin + vec2(7.0, 4.0) * meter, origin + vec2(5.0, 5.0) * meter)
  drag(tab, origin + vec2(5.0, 3.5) * meter + vec2(25.0, 0.0), origin + vec2(3.0, 6.0) * meter)
  pose = saved(tab).things[4].pose
  sizes: List<F64> = [pose.x, pose.y, pose.length, pose.width, pose.heading.to_degrees()]
  expect sizes.map(it => it.round_to(1)) == [3.0, 3.5, 4.0, 3.0, 90.0]
}

// Where a place on the ground is drawn, going by P and Q, which are 24 m apart.
fn pixel_at(tab: BrowserTab, x: F64, y: F64) -> Point {
  pixel_of(tab, 1) + vec2(x, y).rotate(pixel_of(tab, 2) - pixel_of(tab, 1)) / 24.0
}

test "a click takes the smallest object there, and a street is dragged only once it's selected" {
  set_time_limit(3m)
  var scene = parked()
  add_box(edit scene, "Store", :building, vec2(7.0, -8.0), vec2(17.0, -2.0))
  add_box(edit scene, "Shelf", :hedge, vec2(10.5, -6.5), vec2(12.5, -3.5))
  elm = scene.place(Thing {
    name: "Elm",
    kind: :street,
    pose: Pose(vec2(12.0, 8.0), 0.0, 44.0, 9.0),
  })

  tab = open_scene(scene)
  for (x, y, name) in [(11.5, -5.0, "Shelf"), (15.0, -5.0, "Store"), (12.0, 7.0, "Car")] {
    click_at(tab, pixel_at(tab, x, y))
    expect tab.value("Name") == name
  }

  slid = pixel_at(tab, 0.0, 2.0)
  drag(tab, pixel_at(tab, 28.0, 8.0), pixel_at(tab, 28.0, 10.0))
  expect is_near(pixel_of(tab, 1), slid) and tab.is_disabled("Undo")

  click_at(tab, pixel_at(tab, 28.0, 8.0))
  drag(tab, pixel_at(tab, 28.0, 8.0), pixel_at(tab, 28.0, 10.0))
  pose = saved(tab).things[elm].pose
  expect (pose.center() - vec2(12.0, 10.0)).length() < 0.05 and is_near(pixel_of(tab, 1), slid)
  scene.move(elm, pose)
  expect saved(tab) == scene
}

test "Escape abandons a drag" {
  scene = three_posts([("Ann", :witness, 4.0, 3.0)])
  tab = open_scene(scene)
  start_drag(tab, pixel_of(tab, 4), vec2(300.0, 200.0))
  expect tab.count(css(".dragged")) == 1
  tab.press("escape")
  tab.pointer_up()
  expect tab.count(css(".dragged")) == 0 and saved(tab) == scene
}

test "a fixed object stays put, unless it's dragged across to turn the first triangle over" {
  tab = open_scene(with_mirrored_ann())
  before = pixel_of(tab, 3)
  drag(tab, before, before + vec2(60.0, -30.0))
  expect is_near(pixel_of(tab, 3), before)
  expect tab.is_visible("R is held in place by its measurements.")
  drag(tab, before, pixel_of(tab, 1) - vec2(0.0, 190.0))
  expect pixel_of(tab, 3).y < pixel_of(tab, 1).y
}

test "with four landmarks, one that's dragged across makes the scene mirrored, and it can then be turned" {
  var scene = three_posts([("S", :sign, 8.0, 6.0)])
  tape(edit scene, [("P", "S", 10.0), ("Q", "S", 6.0), ("R", "S", 8.0)])
  tab = open_scene(scene)
  for _ in 0..2 { tab.click("Zoom out") }
  is_clockwise = Findings.of(scene).is_clockwise()
  drag(tab, pixel_of(tab, 3), pixel_of(tab, 1).mix(pixel_of(tab, 3), -0.5))
  expect tab.is_visible("R (here?)")
  tab.click("Flip")
  found = Findings.of(saved(tab))
  expect found.things[2].standing == :mirrored and found.is_clockwise() != is_clockwise
  tab.click(css(".way-round button"))
  confirmed = Findings.of(saved(tab))
  expect confirmed.things.all(it => it.standing == :fixed)
    and confirmed.is_clockwise() != is_clockwise
}

test "clicking a mirrored object's other position draws it there, and it's still mirrored" {
  tab = open_scene(with_mirrored_ann())
  (here, there) = (pixel_of(tab, 4), pixel_of(tab, 4, part: "double"))
  expect is_near(here.mix(there, 0.5), pixel_of(tab, 1).mix(pixel_of(tab, 2), 0.5))
  click_at(tab, there)
  expect is_near(pixel_of(tab, 4), there) and is_near(pixel_of(tab, 4, part: "double"), here)
  expect saved(tab).measurements == with_mirrored_ann().measurements
}

test "deleting a measured object asks first" {
  tab = open_scene(with_mirrored_ann())
  click_at(tab, pixel_of(tab, 4))
  tab.press("delete")
  expect tab.is_visible("Its 2 measurements will be deleted too.")
  tab.click("Cancel")
  expect saved(tab).measurements.size == 5
  tab.press("delete")
  tab.click(css("dialog button", text: "Delete"))
  expect saved(tab).measurements.size == 3
}

// R is taped 6 m from the line of P and Q, but is sketched almost on it.
fn with_an_unclear_sketch() -> Scene {
  var scene = three_posts([])
  scene.move(3, Pose(vec2(0.0, 0.5), 0.0, 0.0, 0.0))
  scene
}

test "trying to turn a mirrored object doesn't settle which way round the scene is" {
  tab = open_scene(with_an_unclear_sketch())
  click_at(tab, pixel_of(tab, 1))
  expect tab.texts(css(".details .tag")) == ["Mirrored"]
  tab.press("r")
  expect tab.texts(css(".details .tag")) == ["Mirrored"]
}

// The van covers y from 0.8 to 2.8, or else from -0.8 to 1.2.
fn with_a_van_under_its_double() -> Scene {
  var scene = three_posts([("Van", :van, 4.0, 1.8)])
  tape(edit scene, [("P", "Van (A)", 1.2806), ("Q", "Van (A)", 7.0456)])
  tape(edit scene, [("P", "Van (B)", 7.0456), ("Q", "Van (B)", 1.2806)])
  tape(edit scene, [("Van (A)", "Van (B)", 6.0), ("Van (B)", "Van (C)", 2.0)])
  scene
}

test "nothing that's done to a mirrored object where it's drawn changes the scene" {
  (scene, id, off_center) = each(
    (with_an_unclear_sketch(), 1, 0.0),
    (with_mirrored_ann(), 4, 0.0),
    (with_a_van_under_its_double(), 4, 0.5),
  )

  tab = open_scene(scene)
  here = pixel_of(tab, id).mix(pixel_of(tab, id, part: "double"), off_center)
  click_at(tab, here)
  expect tab.texts(css(".details .tag")) == ["Mirrored"] and saved(tab) == scene
  drag(tab, here, here + vec2(12.0, 0.0))
  expect saved(tab) == scene
  for key in ["r", "right", "up"] { tab.press(key) }
  expect saved(tab) == scene
}
