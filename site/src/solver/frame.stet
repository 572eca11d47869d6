// Distances don't say where a scene is or which way it faces, so a layout can be slid and turned.
import vectors { vec2 }
import ../rules/thing { Point, middle_of }

// Takes the point `from` to `to`, and turns the x axis to the direction `turn`.
pub data Frame { from: Point, to: Point, turn: Point }

pub fn Frame.apply(self, point: Point) -> Point { (point - @from).rotate(@turn) + @to }

pub fn Frame.inverse(self) -> Frame {
  Frame { from: @to, to: @from, turn: vec2(@turn.x, -@turn.y) }
}

// The frame in which `origin` is at (0, 0) and `ahead` is on the x axis.
pub fn Frame.along(origin: Point, ahead: Point) -> Frame {
  direction = (ahead - origin).normalize() else vec2(1.0, 0.0)
  Frame { from: origin, to: vec2(0.0, 0.0), turn: vec2(direction.x, -direction.y) }
}

// The frame that lays `points` most nearly over `targets`, without stretching or mirroring them.
pub fn Frame.fitting(points: [Point], targets: [Point]) -> Frame {
  (from, to) = (middle_of(points), middle_of(targets))
  var turn = vec2(0.0, 0.0)
  for at, point in points {
    turn += vec2((point - from).dot(targets[at] - to), (point - from).cross(targets[at] - to))
  }

  Frame { from, to, turn: turn.normalize() else vec2(1.0, 0.0) }
}

test "a line is laid over a longer one by its middle" {
  frame = Frame.fitting([vec2(0.0, 0.0), vec2(2.0, 0.0)], [vec2(5.0, 0.0), vec2(5.0, 10.0)])
  expect frame.apply(vec2(2.0, 0.0)) == vec2(5.0, 6.0)
}
