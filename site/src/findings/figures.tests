// The figures that a clear view is printed with.
import ../rules/scene { Scene }
import ../scenes { give_height, parked }
import ./heights { said }

fn with_hand_at(height: F64) -> Scene {
  var scene = parked()
  give_height(edit scene, "Hand", height)
  scene
}

test "a view that only just clears a car has a give or take that's less than its clearance" {
  (height, ending) = each(
    (1.3, "with a least clearance of 0.100 m, give or take 5 cm."),
    (1.215, "with a least clearance of 0.049 m, give or take 4.8 cm."),
    (1.21, "It's too close to Car's top to call."),
  )
  expect said(with_hand_at(height))[0].ends_with(ending)
}
