import vectors { vec2 }
import ../rules/scene { Scene }
import ../testing/scenes { sketched, tape, three_posts }

fn layout_of(scene: Scene) -> List<Point> {
  draw(Network.of(scene), []).layout.map(place => place.map(it => it.round_to(2) + 0.0))
}

test "a sketch with no tapes is drawn as it is" {
  scene = sketched([("P", :sign, 1.0, 2.0), ("Van", :van, 10.0, 5.0)])
  expect layout_of(scene) == Network.of(scene).sketch
  expect layout_of(Scene()).is_empty()
}

test "one tape pulls both its ends" {
  var scene = sketched([("P", :sign, 0.0, 0.0), ("Q", :sign, 10.0, 0.0)])
  tape(edit scene, [("P", "Q", 6.0)])
  expect layout_of(scene) == [vec2(2.0, 0.0), vec2(8.0, 0.0)]
}

test "a mirrored point is drawn on the side where it was sketched" {
  side = each(1.0, -1.0)
  var scene = three_posts([("Ann", :witness, 6.0, side)])
  tape(edit scene, [("P", "Ann", 5.0), ("Q", "Ann", 5.0)])
  expect layout_of(scene) == [vec2(0.0, 0.0), vec2(8.0, 0.0), vec2(0.0, 6.0), vec2(4.0, 3.0 * side)]
}

test "a point with one tape keeps its bearing, and moves no fixed point" {
  var scene = three_posts([("Ann", :witness, -6.0, -8.0)])
  tape(edit scene, [("P", "Ann", 5.0)])
  expect layout_of(scene) == [vec2(0.0, 0.0), vec2(8.0, 0.0), vec2(0.0, 6.0), vec2(-3.0, -4.0)]
}

test "a van that's towed by one corner keeps its size" {
  var scene = three_posts([("Van", :van, 10.0, 10.0)])
  tape(edit scene, [("P", "Van (A)", 30.0)])
  layout = layout_of(scene)
  expect layout[3].length().is_near(30.0, 0.02)
  expect (layout[4] - layout[3]).length().is_near(6.0, 0.02)
  expect (layout[5] - layout[4]).length().is_near(2.0, 0.02)
}

test "loose points that were sketched in a dead straight line can still bend" {
  var scene = sketched([
    ("P", :sign, 0.0, 0.0), ("Q", :sign, 3.0, 0.0), ("R", :sign, 6.0, 0.0), ("S", :sign, 9.0, 0.0),
  ])
  tape(edit scene, [("P", "Q", 4.0), ("Q", "R", 4.0), ("R", "S", 4.0), ("P", "S", 9.0)])
  network = Network.of(scene)
  expect agrees(network.ties, draw(network, []).layout)
}

test "a layout's mirror image is turned over, but only if the sketch shows which way round it is" {
  drawing = draw(Network.of(three_posts([])), [])
  mirrored = drawing.layout.map(place => vec2(place.x, -place.y))
  expect not is_turned_over(drawing.construction, drawing.layout)
  expect is_turned_over(drawing.construction, mirrored)
  expect not is_turned_over(Construction { ..drawing.construction, turn: none }, mirrored)
}
