// A scene as the solver sees it: numbered points, and the ties between them.
import ../rules/scene { Mark, Scene }
import ../rules/thing { Point }
import ./tie { Rule, Tie }

// Nothing real is quite square.
pub const corner_error_degrees = 0.2

// Which side of the line from `from` to `to` a third point is on. `side` is 1 for clockwise, or -1.
pub data Turn { from: Int, to: Int, point: Int, side: F64 }

pub fn Turn.points(self) -> List<Int> { [@from, @to, @point] }

pub fn Turn.is_reversed_in(self, layout: [Point]) -> Bool {
  (layout[@to] - layout[@from]).cross(layout[@point] - layout[@from]) * @side < 0.0
}

// The first three lists have an item for each point.
pub data Network {
  marks: List<Mark> = [],
  sketch: List<Point> = [],
  is_landmark: List<Bool> = [],
  ties: List<Tie> = [],
  id_count: Size = 0,
  confirmed: Turn? = none,
}

pub fn Network.of(scene: Scene) -> Network {
  var network = Network {}
  for id, thing in scene.things {
    first = network.marks.size
    for corner, place in thing.kind.marks_at(thing.pose) {
      network.marks.push(Mark { thing: id, corner })
      network.sketch.push(place)
      network.is_landmark.push(thing.kind.role == :landmark or thing.kind == :building)
      if not thing.kind.has_corners() { continue }
      rule = Rule.square(first + (corner + 3) % 4, first + corner, first + (corner + 1) % 4)
      network.add(rule, corner_error_degrees.to_radians())
    }
  }

  for entry in scene.measurements {
    if entry.is_set_aside { continue }
    reading = entry.reading
    (from, to) = (network.point_of(reading.from), network.point_of(reading.to))
    network.add(:tape(entry.number, from, to, reading.distance.meters()), reading.error.meters())
  }

  network.confirmed = scene.confirmed.map(it => Turn {
    from: network.point_of(it.from),
    to: network.point_of(it.to),
    point: network.point_of(it.point),
    side: if it.is_clockwise { 1.0 } else { -1.0 },
  })

  network
}

fn Network.add(edit self, rule: Rule, error: F64) {
  @ties.push(Tie { id: @id_count, rule, error })
  @id_count += 1
}

pub fn Network.point_of(self, mark: Mark) -> Int {
  @marks.find(mark) else panic("a scene names only its own points")
}

pub fn Network.points(self) -> List<Int> { List.filled_by(@marks.size, point => Int(point)) }

pub fn Network.points_of(self, id: Int) -> List<Int> {
  @points().filter(point => @marks[point].thing == id)
}

pub fn Network.without(self, numbers: [Int]) -> Network {
  Network {
    ..copy self,
    ties: @ties.filter(tie => not (tie.number() is some(number) and numbers.has(number))),
  }
}

// For each point, the different points that it's taped to.
pub fn Network.neighbors(self) -> List<List<Int>> {
  var neighbors = List.filled(@marks.size, List<Int>())
  for tie in @ties {
    :tape(_, from, to, _) = tie.rule else continue
    if neighbors[from].has(to) { continue }
    neighbors[from].push(to)
    neighbors[to].push(from)
  }

  neighbors
}

// The ties that join a point to located ones alone. Of a distance that was taped twice, only the
// more exact reading counts.
pub fn Network.holds_on(self, point: Int, is_located: [Bool]) -> List<Tie> {
  var holds = List<Tie>(), anchors = Map<Int, Int>()
  for tie in @ties {
    match tie.rule {
      :tape(_, from, to, _) => {
        other = if from == point { to } else if to == point { from } else { continue }
        if not is_located[other] { continue }
        if anchors.get(other) is some(at) {
          if tie.error < holds[at].error { holds[at] = tie }
          continue
        }

        anchors[other] = holds.size
      }
      :square(a, b, c) => {
        if a != point and b != point and c != point { continue }
        if [a, b, c].any(other => other != point and not is_located[other]) { continue }
      }
    }

    holds.push(tie)
  }

  holds
}
