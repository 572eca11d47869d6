import ../testing/scenes { sketched, tape, three_posts }

fn suspects_of(scene: Scene) -> List<List<Int>> {
  Survey.of(scene).conflicts.map(conflict => conflict.suspects)
}

// Four posts at the corners of an 8 m by 6 m yard, with Ann 5 m from each.
fn yard(ann_to_p: F64) -> Scene {
  var scene = three_posts([("S", :sign, 8.0, 6.0), ("Ann", :witness, 3.0, 3.0)])
  tape(edit scene, [("P", "S", 10.0), ("Q", "S", 6.0), ("R", "S", 8.0)])
  tape(edit scene, [
    ("P", "Ann", ann_to_p),
    ("Q", "Ann", 5.0),
    ("R", "Ann", 5.0),
    ("S", "Ann", 5.0),
  ])
  scene
}

test "tapes that are out by less than their error don't conflict" {
  expect suspects_of(yard(5.03)).is_empty()
}

test "rough distances that can all be met don't conflict, nor put a careful one in doubt" {
  // Ann can be 7 m from P and 14.55 m from Q.
  var scene = three_posts([("Ann", :witness, -6.0, 2.0)])
  tape(edit scene, [("P", "Ann", 7.0)])
  tape(edit scene, [("Q", "Ann", each(15.3, 15.5))], error: 1.0)
  tape(edit scene, [("Q", "Ann", 11.6)], error: 3.0)
  expect suspects_of(scene) == []
}

test "the suspects are all the tapes that could be at fault, and no others" {
  // Only M10, from the opposite corner, checks M7. Another tape like M10 tips the balance.
  var scene = yard(5.2)
  expect suspects_of(scene) == [[7, 10]]
  tape(edit scene, [("S", "Ann", 5.0)])
  expect suspects_of(scene) == [[7]]
}

test "a triangle that can't close has three suspects" {
  var scene = sketched([("P", :sign, 0.0, 0.0), ("Q", :sign, 5.0, 0.0), ("R", :sign, 0.0, 5.0)])
  tape(edit scene, [("P", "Q", 3.0), ("P", "R", 4.0), ("Q", "R", 7.1)])
  expect suspects_of(scene) == [[1, 2, 3]]
}

test "two separate mistakes are two conflicts" {
  var scene = yard(5.0)
  tape(edit scene, [("P", "Q", 9.5), ("R", "S", 7.5)])
  expect suspects_of(scene) == [[11], [12]]
}

test "a measurement that's set aside conflicts with nothing" {
  var scene = yard(9.0)
  expect suspects_of(scene) == [[7]]
  scene.set_aside(7, true)
  expect suspects_of(scene).is_empty()
}
