// Views over a parked car, from a seat in it, and into a doorway.
import vectors { vec2 }
import ../rules/thing { Kind, Thing }
import ../testing/conclusions { said, undrawn }
import ../testing/scenes { add_box, add_point, give_height, id_of, look, parked, put_in }
import ./findings { Findings }

const nothing = "Clear: Nothing is in the way, however the errors fall."
const over_car = "It passes over Car, with a least clearance of 0.100 m, give or take 5 cm."
const blocked = "Blocked: Blocked by Car, however the errors fall."
const maybe = "Uncertain: It may or may not pass over Car."

test "a view is clear over a car, blocked at its far side or too close to call, from either end" {
  (hand, finding) = each(
    (1.3, "{nothing} {over_car}"),
    (0.9, blocked),
    (1.15, "{maybe} It's too close to Car's top to call."),
  )
  var scene = parked()
  look(edit scene, "Hand", "Ann")
  give_height(edit scene, "Hand", hand)
  expect said(scene) == [finding, finding]
}

test "a view that lacks an end's height is in doubt, however high the car is" {
  var scene = parked()
  give_height(edit scene, "Car", each(0.0, 1.4, 30.0))
  scene.set_height_aside(1, true)
  expect said(scene) == ["{maybe} Ann's height is missing."]
  scene.set_height_aside(3, true)
  expect said(scene) == ["{maybe} The heights of Ann and Hand are missing."]
}

test "but not one that surely misses the car" {
  var scene = parked()
  look(edit scene, "R", "P")
  expect said(scene)[1].starts_with("{nothing} The line is ")
}

test "a car with no height is endlessly tall unless it's too low, and a height outranks that" {
  var scene = parked()
  car = id_of(scene, "Car")
  scene.set_height_aside(2, true)
  expect said(scene) == ["{blocked} Car has no height, so it's taken as endlessly tall."]
  scene.set_low(car, true)
  expect said(scene) == ["Clear: The scene has nothing that could block it."]
  scene.set_height_aside(2, false)
  give_height(edit scene, "Hand", 0.9)
  expect said(scene) == [blocked] and scene.things[car].is_low
  for number in 1..=4 { scene.remove_height(number) }
  scene.set_low(car, false)
  expect said(scene) == [blocked]
}

test "an approximate hedge leaves a view in doubt unless it's surely lower than both ends" {
  var scene = parked()
  scene.place(Thing("Hedge", :hedge, vec2(30.0, 20.0)))
  unmeasured = "Uncertain: It can't be decided without more measurements of Hedge."
  expect said(scene) == ["{unmeasured} Hedge has no height, so it's taken as endlessly tall."]
  give_height(edit scene, "Hedge", each(1.0, 1.259))
  expect said(scene)
    == ["{nothing} {over_car} It may pass over Hedge, which is lower than both its ends."]
  expect Findings.of(scene).things[6].standing == :approximate
  give_height(edit scene, "Hedge", each(1.26, 1.29))
  expect said(scene) == [unmeasured]
}

test "so does an approximate witness, whose view then has no clearance" {
  var scene = parked()
  for number in 4..=6 { scene.set_aside(number, true) }
  expect said(scene) == ["Uncertain: It can't be decided without more measurements of Ann."]
  give_height(edit scene, "Hand", 1.6)
  expect said(scene) == ["{nothing} It may pass over Car, which is lower than both its ends."]
}

test "a mirrored witness's view is judged in both her positions" {
  var scene = parked()
  scene.set_aside(6, true)
  expect said(scene) == [
    "Clear: Nothing is in the way, in any mirrored position, however the errors fall. It may pass over Car, with a least clearance of 0.100 m in the closest of the positions, give or take 5 cm.",
  ]
  give_height(edit scene, "Hand", 0.9)
  expect said(scene)
    == ["Uncertain: It may be blocked by Car, depending on which mirrored position is right."]
}

test "a steep view from upstairs depends on just where the witness was" {
  (error, finding) = each(
    (0.02, "{nothing} It passes over Car, with a least clearance of 0.199 m, give or take 10 cm."),
    (2.0, "{maybe} It's too close to Car's top to call."),
  )
  var scene = parked(ann_error: error)
  give_height(edit scene, "Ann", 4.0)
  give_height(edit scene, "Hand", 0.0)
  expect said(scene) == [finding]
}

test "a clear view names all that it passes over, and nothing that it passes beside" {
  var scene = parked()
  add_box(edit scene, "Hedge", :hedge, vec2(10.0, 10.0), vec2(14.0, 11.0))
  add_box(edit scene, "Van", :van, vec2(15.0, 4.0), vec2(21.0, 6.0))
  give_height(edit scene, "Van", 1.0)
  give_height(edit scene, "Hedge", 1.63)
  expect said(scene) == [
    "{nothing} The line is 2.995 m from Van (D), give or take 10 cm. It passes over Car and Hedge, with a least clearance of 0.070 m, give or take 5 cm.",
  ]
}

test "a car doesn't block the view from its own seat, but does from 4 m away whatever is marked" {
  var scene = parked()
  add_point(edit scene, "Bo", :witness, 12.5, 7.0)
  give_height(edit scene, "Bo", 1.15)
  look(edit scene, "Bo", "Hand")
  expect said(scene)[1] == blocked
  put_in(edit scene, "Bo", "Car")
  expect said(scene)[1] == "{nothing} Bo was taken to be in Car."
  give_height(edit scene, "Hand", 0.9)
  put_in(edit scene, "Ann", "Car")
  expect said(scene)[0] == "{blocked} Ann was taken to be in Car."
}

test "a seat needs no heights, and shelters from no other obstacle" {
  var scene = parked()
  scene.set_height_aside(2, each(true, false))
  add_point(edit scene, "Bo", :witness, 12.5, 7.0)
  look(edit scene, "Bo", "Hand")
  put_in(edit scene, "Bo", "Car")
  expect said(scene)[1] == "{nothing} Bo was taken to be in Car."
  add_box(edit scene, "Van", :van, vec2(10.0, 4.5), vec2(14.0, 5.5))
  expect said(scene)[1]
    == "Blocked: Blocked by Van, however the errors fall. Bo was taken to be in Car."
}

test "a doorway that's marked as in its building can be seen, but not one at the back" {
  var scene = parked()
  add_box(edit scene, "Store", :building, vec2(7.0, -8.0), vec2(17.0, -2.0))
  for (name, y) in [("Door", -2.0), ("Back", -8.0)] {
    add_point(edit scene, name, :spot, 12.0, y)
    give_height(edit scene, name, 1.6)
    look(edit scene, "Ann", name)
  }

  endless = "Store has no height, so it's taken as endlessly tall."
  expect said(scene)[1] == "Uncertain: It's too close to Store to call. {endless}"
  for name in ["Door", "Back"] { put_in(edit scene, name, "Store") }
  look(edit scene, "Door", "Back")
  by_store = "Blocked: Blocked by Store, however the errors fall. {endless}"
  expect said(scene)[1..] == [
    "{nothing} It passes over Car, with a least clearance of 0.314 m, give or take 5 cm. Door was taken to be in Store.",
    "{by_store} Back was taken to be in Store.",
    "{undrawn} {endless} Door was taken to be in Store. Back was taken to be in Store.",
  ]
}

test "a building shelters 1 m of a view, and a van 3 m" {
  (kind, depth, verdict) = each(
    (Kind.building, 0.8, "Clear"),
    (:building, 1.0, "Uncertain"),
    (:building, 1.2, "Blocked"),
    (:van, 2.8, "Clear"),
    (:van, 3.0, "Uncertain"),
    (:van, 3.2, "Blocked"),
  )
  var scene = parked()
  add_box(edit scene, "It", kind, vec2(9.0, 12.0 - depth), vec2(15.0, 13.0))
  put_in(edit scene, "Ann", "It")
  look(edit scene, "Hand", "Ann")
  expect said(scene).all(finding => finding.starts_with(verdict))
}
