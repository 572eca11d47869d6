import random { Rng }
import vectors { vec2 }
import ../rules/scene { Confirmation, Scene }
import ../rules/thing { Point, Pose, Thing }
import ../testing/conclusions { summary }
import ../testing/curb { unclear_curb }
import ../testing/layouts { fitting_layouts }
import ../testing/mistakes { mistakes_in }
import ../testing/scenes { mark_named, tape }
import ../testing/streets { Setting, Street, spread, unclear_street }
import ./findings { Findings }

// Confirms that R is below the line from P to Q, or that it's above. The things are P, Q, R, Ann,
// Door and Van, in that order.
fn confirmed_curb(is_below: Bool = true) -> Scene {
  var scene = unclear_curb()
  offer = Findings.of(scene).unconfirmed() else panic("there's no offer")
  scene.confirm(Confirmation { ..offer, is_clockwise: is_below })
  scene
}

// How far down the screen something is drawn, in whole meters.
fn depth_of(scene: Scene, name: Str) -> F64? {
  Findings.of(scene).point_at(mark_named(scene, name))?.y.round()
}

test "a confirmation decides the view, one way or the other" {
  (is_below, verdict, depth) = each((true, "Blocked", 9.0), (false, "Clear", -9.0))
  scene = confirmed_curb(is_below: is_below)
  expect summary(scene) == "Fixed Fixed Fixed Fixed Fixed Fixed {verdict}"
  expect depth_of(scene, "R") == depth and Findings.of(scene).unconfirmed() is none
}

test "it outranks a plain sketch, which decides once it's withdrawn" {
  var scene = confirmed_curb()
  scene.place(Thing("S", :sign, vec2(12.0, each(-16.0, -200.0))))
  tape(edit scene, [("P", "S", 20.0), ("Q", "S", 20.0)])
  expect summary(scene) == "Fixed Fixed Fixed Fixed Fixed Fixed Mirrored Blocked"
  tape(edit scene, [("R", "S", 7.0)])
  expect summary(scene) == "Fixed Fixed Fixed Fixed Fixed Fixed Fixed Blocked"
  expect depth_of(scene, "S") == 16.0

  scene.move(7, Pose(vec2(12.0, -16.0), 0.0, 0.0, 0.0))
  scene.withdraw()
  found = Findings.of(scene)
  expect summary(scene) == "Fixed Fixed Fixed Fixed Fixed Fixed Fixed Clear"
  expect found.is_oriented and found.confirmed is none
  expect (found.things[6].at.points[0].y - found.things[0].at.points[0].y).round() == -16.0
}

test "an object that's mirrored for its own reasons stays so, and deleting a point ends it" {
  var scene = confirmed_curb()
  bo = scene.place(Thing("Bo", :witness, vec2(8.0, 6.0)))
  tape(edit scene, [("P", "Bo", 10.0), ("Q", "Bo", 17.09)])
  expect summary(scene) == "Fixed Fixed Fixed Fixed Fixed Fixed Mirrored Blocked"
  scene.remove_thing(bo)
  expect scene.confirmed is not none
  scene.remove_thing(3)
  expect summary(scene) == "Fixed Fixed Mirrored Mirrored Mirrored Uncertain"
  expect scene.confirmed is none and Findings.of(scene).confirmed is none
}

test "it counts while any tapes locate its points, and counts again when they come back" {
  var scene = confirmed_curb(is_below: false)
  to_r = scene.measurements.filter(it => it.reading.touches(3)).map(it => it.number)
  for number in to_r[..2] { scene.set_aside(number, true) }
  expect summary(scene) == "Fixed Fixed Fixed Fixed Fixed Fixed Clear"

  for number in to_r[2..5] { scene.set_aside(number, true) }
  expect summary(scene) == "Fixed Fixed Approximate Mirrored Mirrored Mirrored Uncertain"
  expect Findings.of(scene).confirmed is none

  for number in to_r { scene.set_aside(number, false) }
  expect Findings.of(scene).confirmed is not none and depth_of(scene, "R") == -9.0
}

test "a tape that fits only the other way round is in conflict, and doesn't turn the scene over" {
  (is_below, to_c, depth) = each((true, 15.03, 9.0), (false, 15.81, -9.0))
  var scene = confirmed_curb(is_below: is_below)
  tape(edit scene, [("P", "Van (C)", to_c)])
  found = Findings.of(scene)
  expect found.conflicts.any(it => it.suspects.has(17))
  expect found.confirmed is not none and depth_of(scene, "R") == depth
}

fn turns_as(layout: [Point], scene: Scene, it: Confirmation) -> Bool {
  [from, to, point] = it.marks().filter_map(mark => layout.get(try scene.marks().find(mark)))
    else panic("a point is missing")
  ((to - from).cross(point - from) > 0.0) == it.is_clockwise
}

fn is_drawn_as(found: Findings, scene: Scene, it: Confirmation) -> Bool {
  turns_as(found.things.flat_map(placed => placed.at.points), scene, it)
}

// An unclear street whose true way round is confirmed, if the page offers that.
fn confirmed_street(edit rng: Rng, setting: Setting) -> Street? {
  var street = unclear_street(edit rng, setting)
  offer = try Findings.of(street.scene).unconfirmed()
  is_right = turns_as(street.truth, street.scene, offer)
  street.scene.confirm(Confirmation { ..offer, is_clockwise: offer.is_clockwise == is_right })
  street
}

// What's wrong with the findings as landmarks are added, things are sketched just anywhere, and
// tapes are set aside.
fn confirmed_mistakes(setting: Setting, seed: Int) -> List<Text> {
  var rng = random.new(seed), wrong = List<Text>()
  var street = confirmed_street(edit rng, setting) else return []
  confirmation = street.scene.confirmed else panic("it was just confirmed")
  first = Findings.of(street.scene)
  for layout in fitting_layouts(edit rng, street.scene, 300) {
    if turns_as(layout, street.scene, confirmation) {
      wrong.extend(mistakes_in(layout, street, first))
    }
  }

  for step in 0..6 {
    found = Findings.of(street.scene)
    is_located = confirmation.marks().all(mark => found.located.has(mark))

    // No tape has been set aside in the first two steps.
    if (found.confirmed is not none) != is_located or (step < 2 and not is_located) {
      wrong.push("whether it counts at step {step}")
    }

    if is_located {
      if not is_drawn_as(found, street.scene, confirmation) {
        wrong.push("the side at step {step}")
      }

      wrong.extend(mistakes_in(street.truth, street, found))
    }

    if step % 2 == 1 {
      for _ in 0..2 {
        street.scene.set_aside(1 + rng.below(street.scene.measurements.size), true)
      }

      continue
    }

    street.scene.place(Thing("S{step}", :sign, vec2(0.0, 0.0)))
    street.truth.push(vec2(spread(edit rng, 25.0), spread(edit rng, 25.0)))
    for post in rng.sample([0, 1, 2, 3], 2 + rng.below(2)) {
      street.measure(edit rng, post, street.truth.size - 1)
    }

    for id, thing in copy street.scene.things {
      street.scene.move(id, Pose { ..thing.pose, y: spread(edit rng, 25.0) })
    }
  }

  wrong
}

test "whatever follows, it counts while its points are located, and all that's found is then true" {
  set_time_limit(5m)
  expect confirmed_mistakes(each(Setting.all), each(0..25)) == []
}

test "a better first triangle doesn't lose it, and nor does a search that starts the other way round" {
  expect confirmed_mistakes(:curb, each(279, 816, 46, 77, 196)) == []
}

test "most unclear streets can be confirmed" {
  setting = each(Setting.all)
  var rng = random.new(1)
  expect List.filled_by(10, _ => confirmed_street(edit rng, setting) is not none).count(it => it)
    >= 7
}
