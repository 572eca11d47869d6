import vectors { vec2 }
import ../rules/scene { Scene }
import ../rules/thing { Thing }
import ../testing/scenes { sketched, tape, three_posts }

// Whether the sketch is taken to show which way round the scene is, and if so whether P, Q and R
// then go clockwise.
fn is_clockwise(scene: Scene) -> Bool? {
  built = construct_oriented(Network.of(scene))
  if built.turn is none { return none }
  width_of(built.settled[0].at, built.settled[1].at, built.settled[2].at) > 0.0
}

// R is midway between P and Q, and off their line by `real` meters. The sketch is at half scale.
fn triangle(length: F64, real: F64, rough: F64) -> Scene {
  var scene = sketched([
    ("P", :lamppost, 0.0, 0.0),
    ("Q", :lamppost, length / 2.0, 0.0),
    ("R", :hydrant, length / 4.0, rough / 2.0),
  ])
  side = real.hypot(length / 2.0)
  tape(edit scene, [("P", "Q", length), ("P", "R", side), ("Q", "R", side)])
  scene
}

test "a triangle decides if it's 4 m wide, both on the ground and in the sketch" {
  expect is_clockwise(triangle(60.0, 4.1, 4.1)) == true
  expect is_clockwise(triangle(60.0, 4.1, -4.1)) == false
  expect is_clockwise(triangle(60.0, 3.9, 20.0)) is none
  expect is_clockwise(triangle(60.0, 20.0, each(3.9, 0.0, -3.9))) is none
}

test "in a small scene, a sixth of its length is enough" {
  expect is_clockwise(triangle(6.0, 1.1, 1.1)) == true
  expect is_clockwise(triangle(6.0, 0.9, 0.9)) is none
}

test "a witness across the street decides for landmarks that are nearly in line" {
  side = each(1.0, -1.0)
  var scene = triangle(24.0, 2.0, -1.0)
  scene.place(Thing("Ann", :witness, vec2(6.0, 4.5 * side)))
  tape(edit scene, [("P", "Ann", 15.0), ("Q", "Ann", 15.0), ("R", "Ann", 7.0)])
  expect is_clockwise(scene) == (side > 0.0)
}

test "a witness who's sketched far off on the wrong side doesn't outweigh the landmarks" {
  var scene = three_posts([("Ann", :witness, -40.0, -40.0)])
  tape(edit scene, [("P", "Ann", 10.0), ("Q", "Ann", 6.0), ("R", "Ann", 8.0)])
  expect is_clockwise(scene) == true
}

test "landmarks that contradict each other decide nothing" {
  var scene = three_posts([("S", :sign, 8.0, -6.0)])
  tape(edit scene, [("P", "S", 10.0), ("Q", "S", 6.0), ("R", "S", 8.0)])
  expect is_clockwise(scene) is none
}
