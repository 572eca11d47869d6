// The size and the scale of the printed plan.
import vectors { vec2 }
import ../plan/camera { Bounds, Camera, centered }
import ../rules/length { Units }
import ../rules/thing { Point }

// This fits both Letter and A4.
pub const millimeters: Point = vec2(180.0, 140.0)

const label_room = 20.0

// A CSS pixel is printed as a 96th of an inch.
const pixels_per_millimeter = 96.0 / 25.4

pub const pixels: Point = millimeters * pixels_per_millimeter

// These are the scales on an engineer's rule, and on a metric one. Each goes on in powers of ten.
fn first_ratios(units: Units) -> List<Int> {
  if units == :feet { [12, 24, 36, 48, 60, 72] } else { [10, 15, 20, 25, 30, 40, 50, 75] }
}

// Returns n, for the largest usual scale of 1:n at which everything fits.
pub fn ratio_for(bounds: Bounds, units: Units) -> Int {
  least = (bounds.size() * 1000.0).over(millimeters - label_room).max_abs_component()
  var power = 1
  loop {
    for ratio in first_ratios(units) {
      if F64(ratio * power) >= least { return ratio * power }
    }

    power *= 10
  }
}

pub fn camera_for(bounds: Bounds, ratio: Int) -> Camera {
  centered(bounds, pixels, 1000.0 * pixels_per_millimeter / F64(ratio))
}

pub fn scale_text(ratio: Int, units: Units) -> Text {
  if units == :meters { return "1:{ratio}" }
  "1 inch = {(ratio / 12).with_noun("foot", "feet")} (1:{ratio})"
}

test "the scale steps up as soon as either side doesn't fit" {
  (width, height, ratio) =
    each((16.0, 12.0, 100), (16.1, 5.0, 150), (5.0, 12.1, 150), (0.0, 0.0, 10))
  expect ratio_for(Bounds { low: vec2(0.0, 0.0), high: vec2(width, height) }, :meters) == ratio
}
