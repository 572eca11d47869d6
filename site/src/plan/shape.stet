// The shape that a thing's marks make, which is a point or a rectangle. These work in any unit, so
// they serve for meters on the ground and for pixels on a plan.
import ../rules/thing { Point, Pose, toward }

pub fn covers(points: [Point], point: Point, reach: F64) -> Bool {
  pose = Pose.around(points)
  (offset, ahead) = (point - pose.center(), toward(pose.heading))
  if points.size == 1 { return offset.length() <= reach }
  offset.dot(ahead).abs() <= (pose.length + reach) / 2.0
    and offset.cross(ahead).abs() <= (pose.width + reach) / 2.0
}

pub fn area_of(points: [Point]) -> F64 {
  pose = Pose.around(points)
  pose.length * pose.width
}
