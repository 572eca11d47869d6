// Which part of the ground a plan shows. A camera's scale is in pixels to the meter.
import vectors { vec2 }
import extra/gestures { Placement }
import ../findings/findings { Findings }
import ../rules/length { Units, microns_per_foot, to_meters }
import ../rules/thing { Point }

pub type Camera = Placement

pub const min_scale = 0.02
pub const max_scale = 1500.0

pub fn to_screen(camera: Camera, point: Point) -> Point {
  point * camera.scale + vec2(camera.x, camera.y)
}

pub fn to_ground(camera: Camera, pixel: Point) -> Point {
  (pixel - vec2(camera.x, camera.y)) / camera.scale
}

pub data Bounds { low: Point, high: Point }

pub fn Bounds.around(points: [Point]) -> Bounds? {
  first = try points.first()
  var bounds = Bounds { low: first, high: first }
  for point in points {
    bounds = Bounds { low: bounds.low.min(point), high: bounds.high.max(point) }
  }

  bounds
}

pub fn Bounds.size(self) -> Point { @high - @low }

pub fn Bounds.center(self) -> Point { (@low + @high) / 2.0 }

pub fn Bounds.grown(self, by: F64) -> Bounds { Bounds { low: @low - by, high: @high + by } }

// The area that the two share.
pub fn Bounds.overlap(self, other: Bounds) -> F64 {
  width = min(@high.x, other.high.x) - max(@low.x, other.low.x)
  if width <= 0.0 { return 0.0 }
  width * max(min(@high.y, other.high.y) - max(@low.y, other.low.y), 0.0)
}

// The ground that has anything on it, mirrored positions included.
pub fn extent(found: Findings) -> Bounds {
  points = found.things.flat_map(
    it => it.at.points + (it.at.ghosts + it.at.regions).flat_map(part => part)
  )
  Bounds.around(points) else Bounds { low: vec2(-18.0, -12.0), high: vec2(18.0, 12.0) }
}

pub fn centered(bounds: Bounds, frame: Point, scale: F64) -> Camera {
  origin = frame / 2.0 - bounds.center() * scale
  Camera { x: origin.x, y: origin.y, scale }
}

// Shows all of `bounds` in a frame of this size, with room round it for labels.
pub fn fitted(bounds: Bounds, frame: Point) -> Camera {
  scales = (frame * 0.92).over(bounds.size().max(vec2(8.0, 8.0)))
  centered(bounds, frame, min(scales.x, scales.y).clamp(min_scale, max_scale))
}

// The length of the scale bar, which the grid follows too.
pub data RoundLength { text: Text, pixels: F64 }

pub fn RoundLength.of(scale: F64, units: Units) -> RoundLength {
  unit_pixels = scale * if units == :feet { to_meters(microns_per_foot) } else { 1.0 }
  count = round_number(60.0 / unit_pixels)
  RoundLength { text: "{count} {units.large}", pixels: F64(count) * unit_pixels }
}

// The first of 1, 2, 5, 10, 20, 50 and so on that's at least this much.
fn round_number(least: F64) -> Int {
  var power = 1
  loop {
    for step in [1, 2, 5] {
      if F64(step * power) >= least { return step * power }
    }

    power *= 10
  }
}

test "a scale bar is a round length of at least 60 pixels" {
  expect RoundLength.of(20.0, :meters) == RoundLength { text: "5 m", pixels: 100.0 }
  expect RoundLength.of(20.0, :feet).text == "10 ft"
    and RoundLength.of(20.0, :feet).pixels.is_near(60.96, 1e-9)
}
