import random
import test_tabs { css }
import vectors { vec2 }
import ../findings/findings { Findings }
import ../rules/thing { Thing }
import ../testing/conclusions { Conclusions, conclusions }
import ../testing/curb { depth_of, r_id, summary_on, unclear_curb, unsettled, with_a_sign }
import ../testing/desk { click_at, drag, flip, open_scene, pixel_of, saved, select }
import ../testing/scenes { tape }
import ../testing/streets { Setting, Street, spread, unclear_street }

with test_tabs

test "a flip draws the scene the other way round, and settles nothing" {
  set_time_limit(3m)
  tab = open_scene(unclear_curb())
  expect summary_on(tab) == unsettled and depth_of(tab, r_id) == 9.0
  means = each("Flip R", "Flip Ann", "click", "drag")
  for depth in [-9.0, 9.0] {
    match means {
      "Flip R" => flip(tab, "R")
      "Flip Ann" => flip(tab, "Ann")
      "click" => click_at(tab, pixel_of(tab, r_id, part: "double"))
      else => drag(tab, pixel_of(tab, r_id), pixel_of(tab, r_id, part: "double"))
    }

    expect summary_on(tab) == unsettled and depth_of(tab, r_id) == depth
    tab.reload()
    expect summary_on(tab) == unsettled and depth_of(tab, r_id) == depth
  }
}

// What's concluded now, and after each of some changes that the seed picks.
fn future_of(take street: Street, seed: Int) -> List<Conclusions> {
  var rng = random.new(seed), future: List<Conclusions> = [conclusions(street.scene)]
  for step in 0..6 {
    if rng.chance(0.5) {
      tapes = street.scene.measurements
      street.scene.remove_measurement(tapes[rng.below(tapes.size)].number)
    } else {
      place = vec2(spread(edit rng, 20.0), spread(edit rng, 20.0))
      street.scene.place(Thing("S{step}", :sign, place))
      street.truth.push(place)
      for post in rng.sample([0, 1, 2, 3], 3) {
        street.measure(edit rng, post, street.truth.size - 1)
      }
    }

    future.push(conclusions(street.scene))
  }

  future
}

test "whatever is flipped, no standing or verdict changes, then or after later changes" {
  set_time_limit(5m)
  (setting, seed) = (each(Setting.all), each(0..4))
  var rng = random.new(seed)
  street = unclear_street(edit rng, setting)
  expected = future_of(street, seed)
  tab = open_scene(street.scene)
  for placed in Findings.of(street.scene).things.filter(it => it.standing == :mirrored) {
    flip(tab, placed.thing.name)
    expect future_of(Street { ..street, scene: saved(tab) }, seed) == expected
  }
}

test "a landmark that's added after a flip decides, as if Flip had never been pressed" {
  tab = open_scene(unclear_curb())
  flip(tab, "R")
  later = open_scene(with_a_sign(saved(tab), 16.0))
  expect summary_on(later) == "Fixed Fixed Fixed Fixed Fixed Fixed Fixed Blocked"
  expect (depth_of(later, r_id), depth_of(later, 7)) == (9.0, 16.0)
}

test "a flip outlasts the objects that are sketched and taped after it" {
  tab = open_scene(unclear_curb())
  flip(tab, "R")
  var scene = saved(tab)
  scene.place(Thing("Bo", :witness, vec2(0.0, 60.0)))
  tape(edit scene, [("P", "Bo", 25.0), ("R", "Bo", 20.0)])
  expect depth_of(open_scene(scene), r_id) == -9.0
}

test "turning or resizing a loose van doesn't sketch it where a flip has carried it" {
  set_time_limit(3m)
  var scene = unclear_curb()
  scene.place(Thing("Truck", :van, vec2(12.0, 16.0)))
  tape(edit scene, [("R", "Truck (A)", 6.7)])
  tab = open_scene(scene)
  flip(tab, "R")
  select(tab, "Truck")
  expect depth_of(tab, 7) < 4.0
  key = each("r", "shift+right", "right", "knob")
  if key == "knob" {
    knob = tab.bounding_boxes(css(".handle"))[4]
    plan = tab.bounding_box(css("#plan"))
    from = vec2(knob.x - plan.x + 5.0, knob.y - plan.y + 5.0)
    drag(tab, from, from + vec2(0.0, 30.0))
  } else {
    tab.press(key)
  }

  pose = saved(tab).things[7].pose
  expect pose != scene.things[7].pose and pose.y.is_near(16.0, 0.5)
}
