import random { Rng }
import test_tabs { BrowserTab, css }
import vectors { vec2 }
import ../desk { click_at, drag, open_scene, pixel_of, saved }
import ../findings/findings { Findings }
import ../findings/streets { Setting, Street, spread, unclear_street }
import ../rules/scene { Scene }
import ../rules/thing { Pose, Thing }
import ../scenes { tape, unclear_curb }

with test_tabs

pub const r = 3

// The standings of P, Q, R, Ann, Door, Van and whatever was added, and then the view's verdict.
pub fn findings(tab: BrowserTab) -> Text {
  tab.click("Views")
  verdict = tab.texts(css(".view .tag"))
  tab.click("Objects")
  (tab.texts(css(".objects .tag")) + verdict).join(" ")
}

pub const unsettled = "Fixed Fixed Mirrored Mirrored Mirrored Mirrored Uncertain"

// How far below the line from P to Q something is drawn, in whole meters.
pub fn depth_of(tab: BrowserTab, id: Int) -> F64 {
  line = pixel_of(tab, 2) - pixel_of(tab, 1)
  expect line.x > line.y.abs()
  (line.cross(pixel_of(tab, id) - pixel_of(tab, 1)) * 24.0 / line.length_squared()).round()
}

pub fn flip(tab: BrowserTab, name: Str) {
  for control in ["Objects", "Select {name}", "Flip"] { tab.click(control) }
}

test "a flip draws the scene the other way round, and settles nothing" {
  set_time_limit(3m)
  tab = open_scene(unclear_curb())
  expect findings(tab) == unsettled and depth_of(tab, r) == 9.0
  means = each("Flip R", "Flip Ann", "click", "drag")
  for depth in [-9.0, 9.0] {
    match means {
      "Flip R" => flip(tab, "R")
      "Flip Ann" => flip(tab, "Ann")
      "click" => click_at(tab, pixel_of(tab, r, part: "double"))
      else => drag(tab, pixel_of(tab, r), pixel_of(tab, r, part: "double"))
    }

    expect findings(tab) == unsettled and depth_of(tab, r) == depth
    tab.reload()
    expect findings(tab) == unsettled and depth_of(tab, r) == depth
  }
}

fn conclusions(scene: Scene) -> List<Text> {
  found = Findings.of(scene)
  found.things.map(it => "{it.standing.name}") + found.sightings.map(it => "{it.verdict.name}")
}

// What's concluded now, and after each of some changes that the seed picks.
fn future_of(take street: Street, seed: Int) -> List<List<Text>> {
  var rng = random.new(seed), future: List<List<Text>> = [conclusions(street.scene)]
  for step in 0..6 {
    if rng.chance(0.5) {
      tapes = street.scene.measurements
      street.scene.remove_measurement(tapes[rng.below(tapes.size)].number)
    } else {
      place = vec2(spread(edit rng, 20.0), spread(edit rng, 20.0))
      street.scene.place(Thing("S{step}", :sign, place))
      street.truth.push(place)
      for post in rng.sample([0, 1, 2, 3], 3) {
        street.measure(edit rng, post, street.truth.size - 1)
      }
    }

    future.push(conclusions(street.scene))
  }

  future
}

test "whatever is flipped, no standing or verdict changes, then or after later changes" {
  set_time_limit(5m)
  (setting, seed) = (each(Setting.all), each(0..4))
  var rng = random.new(seed)
  street = unclear_street(edit rng, setting)
  expected = future_of(street, seed)
  tab = open_scene(street.scene)
  for placed in Findings.of(street.scene).things.filter(it => it.standing == :mirrored) {
    flip(tab, placed.thing.name)
    expect future_of(Street { ..street, scene: saved(tab) }, seed) == expected
  }
}

// A sign that's really 16 m below the line, and 7 m from R.
pub fn with_a_sign(take scene: Scene, sketched_y: F64) -> Scene {
  scene.place(Thing("S", :sign, vec2(12.0, sketched_y)))
  tape(edit scene, [("P", "S", 20.0), ("Q", "S", 20.0), ("R", "S", 7.0)])
  scene
}

test "a landmark that's added after a flip decides, as if Flip had never been pressed" {
  tab = open_scene(unclear_curb())
  flip(tab, "R")
  later = open_scene(with_a_sign(saved(tab), 16.0))
  expect findings(later) == "Fixed Fixed Fixed Fixed Fixed Fixed Fixed Blocked"
  expect (depth_of(later, r), depth_of(later, 7)) == (9.0, 16.0)
}

test "a flip outlasts the objects that are sketched and taped after it" {
  tab = open_scene(unclear_curb())
  flip(tab, "R")
  var scene = saved(tab)
  scene.place(Thing("Bo", :witness, vec2(0.0, 60.0)))
  tape(edit scene, [("P", "Bo", 25.0), ("R", "Bo", 20.0)])
  expect depth_of(open_scene(scene), r) == -9.0
}

test "turning or resizing a loose van doesn't sketch it where a flip has carried it" {
  set_time_limit(3m)
  var scene = unclear_curb()
  scene.place(Thing("Truck", :van, vec2(12.0, 16.0)))
  tape(edit scene, [("R", "Truck (A)", 6.7)])
  tab = open_scene(scene)
  flip(tab, "R")
  tab.click("Select Truck")
  expect depth_of(tab, 7) < 4.0
  key = each("r", "shift+right", "right", "knob")
  if key == "knob" {
    knob = tab.bounding_boxes(css(".handle"))[4]
    plan = tab.bounding_box(css("#plan"))
    from = vec2(knob.x - plan.x + 5.0, knob.y - plan.y + 5.0)
    drag(tab, from, from + vec2(0.0, 30.0))
  } else {
    tab.press(key)
  }

  pose = saved(tab).things[7].pose
  expect pose != scene.things[7].pose and pose.y.is_near(16.0, 0.5)
}
