// What's painted over what, as a browser lays it out.
import random
import test_tabs { BoundingBox, BrowserTab, css }
import vectors { vec2 }
import ../rules/scene { Scene }
import ../rules/thing { Kind, Thing }
import ../testing/desk { open_scene }
import ../testing/scenes { add_box, add_point, look, parked, posts, tape }

with test_tabs

// Outlines differ by a pixel or two in how thick they are.
fn encloses(outer: BoundingBox, inner: BoundingBox) -> Bool {
  outer.x <= inner.x + 2.0
    and outer.y <= inner.y + 2.0
    and outer.x + outer.width >= inner.x + inner.width - 2.0
    and outer.y + outer.height >= inner.y + inner.height - 2.0
}

// Whether another object is filled in over one of this one's positions, after it's last drawn
// there.
fn is_hidden(tab: BrowserTab, id: Int) -> Bool {
  own = "[data-thing='{id}']"
  lines = "{own}.curb, {own} g[transform]"
  fills = ".pavement:not({own}), [data-thing]:not({own}) .drawn > g"
  (mine, painted) = (tab.bounding_boxes(css(lines)), tab.bounding_boxes(css("{lines}, {fills}")))
  mine.any(box => {
    last = painted.find_last_where(it => mine.has(it) and encloses(it, box) and encloses(box, it))
      else panic("it's painted")
    painted[last + 1..].any(it => not mine.has(it) and encloses(it, box))
  })
}

// The objects that are hidden on the Sketch screen, the full copy or the plain one.
fn hidden_in(scene: Scene) -> List<Text> {
  tab = open_scene(scene)
  var hidden = List<Text>()
  for control in ["Sketch", "Exhibit", "Plain copy"] {
    tab.click(control)
    for id, thing in scene.things {
      if is_hidden(tab, id) { hidden.push("{thing.name} ({control})") }
    }
  }

  hidden
}

// It's around (12, 6), or else (12, -4).
fn add_mirrored_van(edit scene: Scene) {
  scene.place(Thing("Van", :van, vec2(12.0, 6.0)))
  tape(edit scene, [("P", "Van (A)", 10.3), ("Q", "Van (A)", 15.81), ("Van (A)", "Van (B)", 6.0)])
  tape(edit scene, [("P", "Van (B)", 15.81), ("Q", "Van (B)", 10.3), ("Van (B)", "Van (C)", 2.0)])
}

fn van_in_a_store() -> Scene {
  var scene = posts()
  add_point(edit scene, "Ann", :witness, 2.0, 6.0)
  add_point(edit scene, "Door", :spot, 22.0, 6.0)
  look(edit scene, "Ann", "Door")
  add_mirrored_van(edit scene)
  add_box(edit scene, "Store", :building, vec2(4.0, -12.0), vec2(20.0, -2.0))
  scene
}

fn shelf_in_a_store() -> Scene {
  var scene = parked()
  add_box(edit scene, "Shelf", :hedge, vec2(10.5, -6.5), vec2(12.5, -3.5))
  add_box(edit scene, "Store", :building, vec2(7.0, -8.0), vec2(17.0, -2.0))
  scene
}

test "a building doesn't hide a van's other position, or a shelf, that was placed before it" {
  set_time_limit(3m)
  expect hidden_in(each(van_in_a_store(), shelf_in_a_store())) == []
}

// Each has a length and a width, unless it's a point. The smallest is smaller than a point's
// symbol.
const heap: List<(Kind, F64, F64)> = [
  (:street, 30.0, 14.0), (:street, 22.0, 11.0), (:street, 12.0, 6.0), (:building, 16.0, 9.0),
  (:building, 9.0, 4.5), (:van, 7.0, 3.0), (:car, 4.6, 1.6), (:hedge, 3.0, 0.8), (:hedge, 0.4, 0.2),
  (:lamppost, 0.0, 0.0), (:hydrant, 0.0, 0.0), (:sign, 0.0, 0.0), (:witness, 0.0, 0.0),
  (:spot, 0.0, 0.0),
]

test "nothing is hidden in a heap of every kind of object, whatever order they were placed in" {
  set_time_limit(5m)
  var rng = random.new(each(0..3)), scene = posts()
  order = rng.sample(heap, heap.size)
  for at, (kind, length, width) in each(order, order.reversed()) {
    if at == heap.size / 2 { add_mirrored_van(edit scene) }
    half = vec2(length, width) / 2.0
    if kind.has_corners() {
      add_box(
        edit scene,
        "{kind.label} {at}",
        kind,
        vec2(12.0, -4.0) - half,
        vec2(12.0, -4.0) + half,
      )
    } else {
      add_point(edit scene, kind.label, kind, 12.0, -4.0)
    }
  }

  expect hidden_in(scene) == []
}
