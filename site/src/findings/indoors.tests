// Views whose two ends are both marked as in one obstacle.
import vectors { vec2 }
import ../rules/scene { Scene }
import ../rules/thing { Kind, Thing }
import ../testing/conclusions { said, undrawn }
import ../testing/scenes { add_box, give_height, put_in, store }

fn mark_both(edit scene: Scene) {
  for name in ["Clerk", "Till"] { put_in(edit scene, name, "Store") }
}

fn give_heights(edit scene: Scene, top: F64) {
  for (name, height) in [("Store", top), ("Clerk", 1.6), ("Till", 1.6)] {
    give_height(edit scene, name, height)
  }
}

const by_store = "Blocked: Blocked by Store, however the errors fall."
const both_in = "Clerk was taken to be in Store. Till was taken to be in Store."

test "a store leaves a view within it in doubt, and still blocks one from the street" {
  var scene = store()
  expect said(scene)[1].starts_with("Clear: ") and said(scene)[2] == by_store
  mark_both(edit scene)
  from_street = "{by_store} Till was taken to be in Store."
  expect said(scene)[1..] == ["{undrawn} {both_in}", from_street]
  give_heights(edit scene, 4.0)
  expect said(scene)[1..] == ["{undrawn} {both_in}", from_street]
}

test "a shelf in the store blocks that view, and the store isn't blamed" {
  var scene = store()
  mark_both(edit scene)
  add_box(edit scene, "Shelf", :hedge, vec2(10.5, -6.5), vec2(12.5, -3.5))
  expect said(scene)[1] == "Blocked: Blocked by Shelf, however the errors fall. {both_in}"
}

test "a view that's all within the shelter of its ends is clear" {
  (kind, till_x, finding) = each(
    (Kind.building, 10.5, "Clear: "),
    (:building, 11.0, "Uncertain: It's too close to Store to call."),
    (Kind.building, 11.5, undrawn),
    (:van, 14.5, "Clear: "),
    (Kind.van, 15.5, undrawn),
  )
  var scene = store(till_x: till_x, kind: kind)
  mark_both(edit scene)
  expect said(scene)[1].starts_with(finding)
}

test "the store is solid unless both ends are marked as in it" {
  var scene = store()
  each(
    put_in(edit scene, "Clerk", "Store"),
    put_in(edit scene, "Till", "Store"),
    give_heights(edit scene, 4.0),
  )
  expect said(scene)[1].starts_with(by_store)
}

test "two ends that are in something else don't get past the store" {
  var scene = store()
  put_in(edit scene, "Till", each("Store", "Car"))
  put_in(edit scene, "Clerk", "Car")
  give_heights(edit scene, 4.0)
  expect said(scene)[1].starts_with(by_store)
}

test "heights that wouldn't have blocked the view are judged as for any other" {
  var scene = store()
  mark_both(edit scene)
  give_height(edit scene, "Store", 4.0)
  maybe = "Uncertain: It may or may not pass over Store."
  expect said(scene)[1] == "{maybe} The heights of Clerk and Till are missing. {both_in}"
  give_heights(edit scene, 1.6)
  expect said(scene)[1] == "{maybe} It's too close to Store's top to call. {both_in}"
  give_heights(edit scene, 1.0)
  expect said(scene)[1].starts_with("Clear: ")
}

test "the store's inside doesn't hide another doubt, nor is it hidden by one" {
  var scene = store()
  mark_both(edit scene)
  scene.place(Thing("Shelf", :hedge, vec2(11.5, -5.0)))
  expect said(scene)[1]
    == "{undrawn} It can't be decided without more measurements of Shelf. {both_in}"
}

test "no mirrored position is said to be blocked by the store" {
  var scene = store(till_x: each(14.0, 10.5))
  mark_both(edit scene)
  scene.set_aside(26, true)
  expect said(scene)[1] == "{undrawn} {both_in}"
}
