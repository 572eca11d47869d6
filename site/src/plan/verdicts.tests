// Where a verdict's label goes.
import test_tabs { css }
import vectors { vec2 }
import ../desk { pixel_of }
import ../exhibit/exhibit { exhibit_of }
import ../rules/thing { Pose, Thing }
import ../scenes { id_of, parked }

test "at 1:300, a verdict's label is on its line, and off the car and both ends" with test_tabs {
  set_time_limit(3m)
  var scene = parked()
  scene.place(Thing { name: "Elm", kind: :street, pose: Pose(vec2(12.0, 8.0), 0.0, 44.0, 9.0) })
  verdict = each("V1 Clear", "V1 Blocked")
  if verdict == "V1 Blocked" {
    for number in 1..=3 { scene.remove_height(number) }
  }

  tab = exhibit_of(scene)
  for _ in ["full", "plain"] {
    expect tab.is_visible(verdict) and tab.is_visible("Scale 1:300 when printed at full size.")
    label = tab.bounding_box(css(":is(.style-clear, .style-blocked) rect"))
    for name in ["Car", "Ann", "Hand"] {
      expect not label.overlaps(tab.bounding_box(css("[data-thing='{id_of(scene, name)}'] .drawn")))
    }

    (ann, hand) = (pixel_of(tab, id_of(scene, "Ann")), pixel_of(tab, id_of(scene, "Hand")))
    plan = tab.bounding_box(css("figure > svg"))
    expect label.x < plan.x + ann.x < label.x + label.width
    expect hand.y < label.y - plan.y < ann.y
    tab.click("Plain copy")
  }
}
