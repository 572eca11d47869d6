import ../rules/scene { Scene }
import ../rules/thing { Thing }
import ../testing/scenes { mark_named, tape, three_posts }
import ./seed { seeds }

fn built_from(scene: Scene) -> Construction {
  network = Network.of(scene)
  construct(network, seeds(network), 1.0)
}

// How many ways there are to place a mark, which is 0 if it isn't located.
fn ways_for(scene: Scene, name: Str) -> Int {
  point = Network.of(scene).point_of(mark_named(scene, name))
  (built_from(scene).arrangements([point]) else []).count(way => way.has(point))
}

test "one tape locates nothing, two give two places, and a third picks one" {
  var scene = three_posts([("Ann", :witness, 0.0, 0.0)])
  tape(edit scene, [("P", "Ann", 10.0), ("Ann", "P", 10.0)])
  expect ways_for(scene, "Ann") == 0
  tape(edit scene, [("Q", "Ann", 6.0)])
  expect ways_for(scene, "Ann") == 2
  tape(edit scene, [("R", "Ann", 8.0)])
  expect ways_for(scene, "Ann") == 1
}

test "a third tape from the same line of posts settles nothing" {
  var scene = three_posts([("S", :sign, 0.0, 0.0), ("Ann", :witness, 0.0, 0.0)])
  tape(edit scene, [("P", "S", 8.0), ("Q", "S", 16.0), ("R", "S", 10.0)])
  tape(edit scene, [("P", "Ann", 5.0), ("Q", "Ann", 5.0), ("S", "Ann", 12.369)])
  expect (ways_for(scene, "S"), ways_for(scene, "Ann")) == (1, 2)
}

test "a point that's taped from a mirrored one has four places, until a tape settles both" {
  var scene = three_posts([("Ann", :witness, 0.0, 0.0), ("Bo", :witness, 0.0, 0.0)])
  tape(edit scene, [("P", "Ann", 10.0), ("Q", "Ann", 6.0), ("Ann", "Bo", 5.0), ("Q", "Bo", 5.0)])
  expect ways_for(scene, "Bo") == 4
  tape(edit scene, [("R", "Bo", 12.369)])
  expect (ways_for(scene, "Ann"), ways_for(scene, "Bo")) == (1, 1)
}

test "two tapes in a straight line don't locate a point" {
  var scene = three_posts([("Ann", :witness, 0.0, 0.0)])
  tape(edit scene, [("P", "Ann", 3.0), ("Q", "Ann", each(4.99, 5.0, 5.03))])
  expect ways_for(scene, "Ann") == 0
}

test "a vague, short tape doesn't unsettle a point that others hold" {
  var scene = three_posts([("Ann", :witness, 0.0, 0.0)])
  tape(edit scene, [("Q", "Ann", 8.3), ("R", "Ann", 6.007)])
  tape(edit scene, [("P", "Ann", 0.3)], error: 0.3)
  expect ways_for(scene, "Ann") == 1
}

test "two corners and a width locate a van, on the one side that its corners allow" {
  var scene = three_posts([("Van", :van, 0.0, 0.0)])
  tape(edit scene, [("P", "Van (A)", 10.0), ("Q", "Van (A)", 6.0), ("R", "Van (A)", 8.0)])
  tape(edit scene, [("Van (A)", "Van (B)", 8.0), ("Q", "Van (B)", 10.0), ("R", "Van (B)", 16.0)])
  expect ways_for(scene, "Van (D)") == 0
  (from, to, length) = each(("Van (B)", "Van (C)", 6.0), ("Van (A)", "Van (C)", 10.0))
  tape(edit scene, [(from, to, length)])
  expect ways_for(scene, "Van (D)") == 1
}

test "twenty mirrored points don't multiply" {
  var scene = three_posts([])
  for at in 0..20 {
    name = "W{at}"
    scene.place(Thing(name, :witness, vec2(0.0, 0.0)))
    tape(edit scene, [("P", name, 6.0 + F64(at)), ("Q", name, 7.0 + F64(at))])
  }

  expect built_from(scene).groups.map(group => group.options.size) == List.filled(20, 2)
}
