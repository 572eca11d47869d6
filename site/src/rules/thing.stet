// The objects in a scene. The page calls them objects, and the code calls them things.
import vectors { Vec2, vec2 }

// A place on the ground, in meters. As on a screen, y grows downward.
pub type Point = Vec2<F64>

// Landmarks and people are single points. Obstacles and the ground are rectangles.
pub type Role = landmark | person | obstacle | ground

// `length` and `width` are the size in meters at which a new one is sketched.
pub table Kind | label: Str | role: Role | length: F64 | width: F64 {
  lamppost     | "Lamppost" | :landmark  | 0.0         | 0.0
  hydrant      | "Hydrant"  | :landmark  | 0.0         | 0.0
  sign         | "Sign"     | :landmark  | 0.0         | 0.0
  witness      | "Witness"  | :person    | 0.0         | 0.0
  spot         | "Spot"     | :person    | 0.0         | 0.0
  van          | "Van"      | :obstacle  | 6.0         | 2.0
  car          | "Car"      | :obstacle  | 4.6         | 1.8
  building     | "Building" | :obstacle  | 9.0         | 6.0
  hedge        | "Hedge"    | :obstacle  | 5.0         | 0.8
  street       | "Street"   | :ground    | 30.0        | 9.0
}

pub fn Kind.has_corners(self) -> Bool {
  claim result == (self is :van | :car | :building | :hedge | :street)

  @role is :obstacle | :ground
}

// How many points a tape can be held to.
pub fn Kind.mark_count(self) -> Size {
  if @has_corners() { 4 } else { 1 }
}

// How much of a view it can't block, from an end that's marked as in it, in meters. Nobody can be
// marked as in the other kinds.
pub const vehicle_shelter = 3
pub const building_shelter = 1

pub table shelter_of(kind: Kind) -> Int? {
  :van or :car => vehicle_shelter
  :building    => building_shelter
  else         => none
}

const farthest = 1e6

pub type Coordinate = F64 where -farthest <= it <= farthest
pub type Side = F64 where 0.1 <= it <= farthest

// Where a thing was roughly put by hand. It's never taken for a measurement.
pub data Pose { x: Coordinate, y: Coordinate, heading: Coordinate, length: Side, width: Side }

pub fn Pose.new(center: Point, heading: F64, length: F64, width: F64) -> Pose {
  Pose {
    x: center.x.clamp(-farthest, farthest),
    y: center.y.clamp(-farthest, farthest),
    heading: heading.clamp(-farthest, farthest),
    length: length.clamp(0.1, farthest),
    width: width.clamp(0.1, farthest),
  }
}

pub fn Pose.center(self) -> Point { vec2(F64(@x), F64(@y)) }

// The direction of an angle in radians.
pub fn toward(angle: F64) -> Point { vec2(angle.cos(), angle.sin()) }

pub fn angle_of(direction: Point) -> F64 { direction.y.atan2(direction.x) }

pub fn middle_of(points: [Point]) -> Point {
  vec2(points.sum(point => point.x), points.sum(point => point.y)) / F64(max(points.size, 1))
}

// The pose of a thing whose marks are at these points.
pub fn Pose.around(points: [Point]) -> Pose {
  [a, b, c, _] = points else return Pose(middle_of(points), 0.0, 0.0, 0.0)
  Pose(middle_of(points), angle_of(b - a), (b - a).length(), (c - b).length())
}

// Corners A to D go clockwise. A to B is the length, and B to C is the width.
pub fn Pose.corners(self) -> List<Point> {
  along = toward(@heading) * (@length / 2.0)
  across = toward(@heading).perpendicular() * (@width / 2.0)
  center = @center()
  [
    center - along - across,
    center + along - across,
    center + along + across,
    center - along + across,
  ]
}

pub const longest_name = 40

pub fn is_name(text: Str) -> Bool {
  text == text.trim() and 1 <= text.char_count() <= longest_name
}

pub data Thing { name: Text, kind: Kind, pose: Pose, is_low: Bool = false }

pub fn Thing.new(name: Str, kind: Kind, center: Point) -> Thing {
  Thing { name, kind, pose: Pose(center, 0.0, kind.length, kind.width) }
}

pub fn Kind.marks_at(self, pose: Pose) -> List<Point> {
  if @has_corners() { pose.corners() } else { [pose.center()] }
}

test "a rectangle's corners go clockwise from the top left, and give its pose back" {
  pose = Pose(vec2(10.0, 5.0), 0.0, 6.0, 2.0)
  expect pose.corners() == [vec2(7.0, 4.0), vec2(13.0, 4.0), vec2(13.0, 6.0), vec2(7.0, 6.0)]
  expect Pose.around(pose.corners()) == pose
}
