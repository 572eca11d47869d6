// The room that something takes up on a plan, with its outline. Everything here is in pixels.
import vectors { vec2 }
import ../rules/thing { Point, Pose }
import ./camera { Bounds }

// How far a point's symbol reaches from its middle.
pub const symbol_radius = 9.0

const line_width = 3.0

pub type Footprint { corners: List<Point>, pub readonly bounds: Bounds }

// A thing's, when its marks are at these points.
pub fn Footprint.of(points: [Point]) -> Footprint {
  pose = Pose.around(points)
  extra = if points.size == 1 { 2.0 * symbol_radius } else { line_width }
  corners = Pose(pose.center(), pose.heading, pose.length + extra, pose.width + extra).corners()
  Footprint { bounds: Bounds.around(corners) else panic("it has corners"), corners }
}

pub fn Footprint.area_in(self, bounds: Bounds) -> F64 {
  if @bounds.overlap(bounds) == 0.0 { return 0.0 }
  var corners = copy @corners
  for axis in [vec2(1.0, 0.0), vec2(0.0, 1.0)] {
    corners = cut(cut(corners, bounds.low, axis), bounds.high, -axis)
  }

  var doubled = 0.0
  for at, corner in corners { doubled += corner.cross(corners[(at + 1) % corners.size]) }
  doubled.abs() / 2.0
}

// The part of a polygon that's on the `inward` side of a line through `edge`.
fn cut(corners: [Point], edge: Point, inward: Point) -> List<Point> {
  var kept = List<Point>()
  for at, corner in corners {
    next = corners[(at + 1) % corners.size]
    (depth, next_depth) = ((corner - edge).dot(inward), (next - edge).dot(inward))
    if depth >= 0.0 { kept.push(corner) }
    if depth * next_depth < 0.0 { kept.push(corner.mix(next, depth / (depth - next_depth))) }
  }

  kept
}

test "a slanting wall is in a box only where it crosses it" {
  // It runs from (0, 0) to (80, 60), and is 4 wide with its outline.
  wall = Footprint.of(Pose(vec2(40.0, 30.0), (0.6).asin(), 100.0, 1.0).corners())
  expect wall.area_in(Bounds { low: vec2(20.0, 0.0), high: vec2(60.0, 60.0) }).is_near(200.0, 1e-6)
  expect wall.area_in(Bounds { low: vec2(60.0, 0.0), high: vec2(80.0, 20.0) }) == 0.0
}
