// What's painted over what, as a browser lays it out.
import test_tabs { BoundingBox, BrowserTab, css }
import vectors { vec2 }
import ../desk { open_scene }
import ../rules/scene { Scene }
import ../rules/thing { Thing }
import ../scenes { add_box, add_point, look, parked, posts, tape }

with test_tabs

// Outlines differ by a pixel or two in how thick they are.
fn encloses(outer: BoundingBox, inner: BoundingBox) -> Bool {
  outer.x <= inner.x + 2.0
    and outer.y <= inner.y + 2.0
    and outer.x + outer.width >= inner.x + inner.width - 2.0
    and outer.y + outer.height >= inner.y + inner.height - 2.0
}

// Whether another object is filled in over one of this one's positions, after it's last drawn
// there.
fn is_hidden(tab: BrowserTab, id: Int) -> Bool {
  own = "[data-thing='{id}']"
  lines = "{own}.curb, {own} g[transform]"
  fills = ".pavement:not({own}), [data-thing]:not({own}) .drawn > g"
  (mine, painted) = (tab.bounding_boxes(css(lines)), tab.bounding_boxes(css("{lines}, {fills}")))
  mine.any(box => {
    last = painted.find_last_where(it => mine.has(it) and encloses(it, box) and encloses(box, it))
      else panic("it's painted")
    painted[last + 1..].any(it => not mine.has(it) and encloses(it, box))
  })
}

// The objects that are hidden on the Sketch screen, the full copy or the plain one.
fn hidden_in(scene: Scene) -> List<Text> {
  tab = open_scene(scene)
  var hidden = List<Text>()
  for control in ["Sketch", "Exhibit", "Plain copy"] {
    tab.click(control)
    for id, thing in scene.things {
      if is_hidden(tab, id) { hidden.push("{thing.name} ({control})") }
    }
  }

  hidden
}

// It's around (12, 6), or else (12, -4).
fn add_mirrored_van(edit scene: Scene) {
  scene.place(Thing("Van", :van, vec2(12.0, 6.0)))
  tape(edit scene, [("P", "Van (A)", 10.3), ("Q", "Van (A)", 15.81), ("Van (A)", "Van (B)", 6.0)])
  tape(edit scene, [("P", "Van (B)", 15.81), ("Q", "Van (B)", 10.3), ("Van (B)", "Van (C)", 2.0)])
}

fn van_in_a_store() -> Scene {
  var scene = posts()
  add_point(edit scene, "Ann", :witness, 2.0, 6.0)
  add_point(edit scene, "Door", :spot, 22.0, 6.0)
  look(edit scene, "Ann", "Door")
  add_mirrored_van(edit scene)
  add_box(edit scene, "Store", :building, vec2(4.0, -12.0), vec2(20.0, -2.0))
  scene
}

pub fn shelf_in_a_store() -> Scene {
  var scene = parked()
  add_box(edit scene, "Shelf", :hedge, vec2(10.5, -6.5), vec2(12.5, -3.5))
  add_box(edit scene, "Store", :building, vec2(7.0, -8.0), vec2(17.0, -2.0))
  scene
}

test "a building doesn't hide a van's other position, or a shelf, that was placed before it" {
  set_time_limit(3m)
  expect hidden_in(each(van_in_a_store(), shelf_in_a_store())) == []
}
