// The numbers that a clear view is printed with.
import test_tabs
import ../rules/length { Units }
import ../rules/scene { Mark, Scene }
import ../rules/span { Span }
import ../testing/conclusions { said }
import ../testing/desk { enter_height, finding, open_scene }
import ../testing/scenes { give_height, parked }
import ./findings { Findings }
import ./sighting { Graze, Sighting }
import ./wording

fn with_hand_at(height: F64) -> Scene {
  var scene = parked()
  give_height(edit scene, "Hand", height)
  scene
}

test "a view that only just clears a car has a give or take that's less than its clearance" {
  (height, ending) = each(
    (1.3, "with a least clearance of 0.100 m, give or take 5 cm."),
    (1.215, "with a least clearance of 0.049 m, give or take 4.8 cm."),
    (1.21, "It's too close to Car's top to call."),
  )
  expect said(with_hand_at(height))[0].ends_with(ending)
}

test "in feet, it has decimal inches where eighths aren't fine enough" with test_tabs {
  tab = open_scene(parked())
  for control in ["Scene", "Feet and inches"] { tab.click(control) }
  over_car = "Nothing is in the way, however the errors fall. It passes over Car, with a least"
  expect finding(tab) == ["Clear", over_car + ` clearance of 3⅞", give or take 2".`]
  enter_height(tab, "Hand", "1.215 m", error: "2 cm")
  expect finding(tab) == ["Clear", over_car + ` clearance of 1.92", give or take 1.88".`]
}

// Reads a printed length, in microns.
fn microns_in(text: Str) -> F64 {
  var plain: Text = text, total = 0.0
  for at, sign in ["⅛", "¼", "⅜", "½", "⅝", "¾", "⅞"] {
    plain = plain.replace(sign, " in {F64(at + 1) / 8.0}")
  }

  var amount = 0.0
  for word in plain.replace("'", " ft").replace("\"", " in").words() {
    match word {
      "m" => total += amount * 1e6
      "cm" => total += amount * 1e4
      "ft" => total += amount * 304_800.0
      "in" => total += amount * 25_400.0
      else => {}
    }

    amount = word.to_float() else 0.0
  }

  total
}

// What's printed of a clear view that passes over the car or beside it, by this much in microns.
fn numbers_for(units: Units, least: Int, margin: Int, is_over: Bool) -> (F64, F64) {
  var scene = parked()
  scene.units = units
  graze = Graze { corner: Mark { thing: 6 }, gap: least + margin, margin }
  sighting = Sighting {
    line: scene.sightlines[0],
    verdict: :clear,
    reason: :passes(if is_over { none } else { graze }),
    remarks: if is_over {
      [:passes_over([6], [], Span { low: least, high: least + 2 * margin })]
    } else {
      []
    },
    doubles: [],
  }

  words = wording.reason(scene, Findings.of(Scene()), sighting)
  (before, some(after)) = words.cut_text(", give or take ") else panic("it has no margin")
  (microns_in(before), microns_in(after[..after.size - 1]))
}

test "however near a clear view passes, its give or take is less than that, and never too little" (
  margin: u16,
  spare: u8,
) {
  least = 1 + Int(spare) * each(0, 1, 10, 200)
  real = Int(margin) * each(1, 20)
  (distance, printed) = numbers_for(each(Units.all), least, real, each(true, false))
  expect F64(real) - 1e-6 <= printed < distance

  // A distance is never out by more than a sixteenth of an inch.
  expect distance.is_near(F64(least + real), 1587.6)
}
