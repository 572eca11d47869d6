// Where a verdict's label goes. Everything here is in pixels.
import vectors { vec2 }
import ../findings/placed { Placed }
import ../rules/sight { Verdict }
import ../rules/thing { Point }
import ./camera { Bounds }
import ./footprint { Footprint }
import ./labels { Label, Style, size_of }
import ./picture { Ray }

// What a verdict keeps off. `lines` are those of the other views.
data Surroundings {
  frame: Bounds,
  shapes: List<Footprint>,
  labels: List<Bounds>,
  landmarks: List<Bounds>,
  lines: List<(Point, Point)>,
}

// A verdict may lie on a street or a building, but a jury has to see who looked, and past what.
pub fn verdict_labels(rays: [Ray], figures: [Placed], names: [Label], size: Point) -> List<Label> {
  shown = figures.filter(it => it.thing.kind is :van | :car | :hedge | :witness | :spot)
  landmarks = figures.filter(it => it.thing.kind.role == :landmark)
  var around = Surroundings {
    frame: Bounds { low: vec2(0.0, 0.0), high: size },
    shapes: footprints(shown),
    labels: names.map(name => name.bounds()),
    landmarks: footprints(landmarks).map(it => it.bounds),
    lines: [],
  }

  var labels = List<Label>()
  for ray in rays {
    around.lines = rays.filter(it => it.number != ray.number).map(it => (it.from, it.to))
    (text, style) = ("V{ray.number} {ray.verdict.label}", style_of(ray.verdict))
    label = Label { text, style, at: place_by(ray, size_of(text, style) / 2.0, around) }
    around.labels.push(label.bounds())
    labels.push(label)
  }

  labels
}

table style_of(verdict: Verdict) -> Style {
  :clear     => :clear
  :blocked   => :blocked
  :uncertain => :uncertain
}

fn footprints(figures: [Placed]) -> List<Footprint> {
  figures.flat_map(it => it.at.ghosts + [it.at.points]).map(points => Footprint.of(points))
}

// What's wrong with a place. Each field counts for more than all those after it.
data Cost {
  outside: F64,        // How far the label is out of the frame.
  covered: F64 = 0.0,  // The area of the shapes that it covers.
  hidden: F64 = 0.0,   // The area of the labels and landmarks.
  crossed: Int = 0,    // How many other lines are nearer to it than its own.
}

Cost is Ordered

// The places that a verdict may have are this far apart, and at most this far from its line.
const step = 3.0
const widest_gap = 12.0

// The first place by the line that costs the least, for a label that reaches `half` each way.
fn place_by(ray: Ray, half: Point, around: Surroundings) -> Point {
  room = Bounds { low: around.frame.low + half, high: around.frame.high - half }.grown(-2.0)
  marks = around.labels + around.landmarks
  anchors = anchors_on(ray.from, ray.to, around.frame)
  var best = ray.from, least = Cost { outside: F64.infinity() }
  for shift in shifts_from(ray.to - ray.from, half + widest_gap) {
    gap = (shift.abs() - half).max(vec2(0.0, 0.0)).length()
    for anchor in anchors {
      // A cost only grows as it's filled in, so a place is dropped once it can't be the best.
      at = anchor + shift
      var cost = Cost { outside: (at - at.max(room.low).min(room.high)).length() }
      if cost >= least { continue }
      bounds = Bounds { low: at - half, high: at + half }
      cost.covered = around.shapes.sum(it => it.area_in(bounds))
      if cost >= least { continue }
      cost.hidden = marks.sum(it => it.overlap(bounds))
      if cost >= least { continue }
      cost.crossed = around.lines.count(((start, end)) => crosses(start, end, at, half + gap))
      if cost < least { (best, least) = (at, cost) }
    }

    // It won't go further from its own line just to get away from the others.
    if least.outside + least.covered + least.hidden == 0.0 { break }
  }

  best
}

// Whether a line passes through the box that reaches `half` each way from `middle`.
fn crosses(from: Point, to: Point, middle: Point, half: Point) -> Bool {
  (run, offset) = ((to - from) / 2.0, middle - (from + to) / 2.0)
  run.cross(offset).abs() < run.x.abs() * half.y + run.y.abs() * half.x
    and offset.x.abs() < run.x.abs() + half.x
    and offset.y.abs() < run.y.abs() + half.y
}

// Points of a line, starting on the witness's side of its middle, since views often share a target.
fn anchors_on(from: Point, to: Point, frame: Bounds) -> List<Point> {
  (length, ahead) = ((to - from).length(), (to - from).normalize_or_zero())

  // A line may run on for miles past the frame.
  (middle, reach) = ((frame.center() - from).dot(ahead), frame.size().length() / 2.0)
  var distances = List<F64>(), next = max(middle - reach, 0.0)
  while next <= min(middle + reach, length) {
    distances.push(next)
    next += step
  }

  first = 0.35 * length
  ([first] + distances.sorted_by(it => (it - first).abs())).map(distance => from + ahead * distance)
}

// Moves that take a label further and further off its line, to either side. None leaves its anchor
// more than `reach` from its middle, across or down.
fn shifts_from(line: Point, reach: Point) -> List<Point> {
  across = (line.normalize() else vec2(1.0, 0.0)).perpendicular().times(reach)
  farthest = across.times(reach) / across.length()
  count = (across.length() / step).ceil().to_int() else panic("a label is a few pixels wide")
  shares = List.filled_by(count, at => F64(at + 1) / F64(count))
  [vec2(0.0, 0.0)] + shares.flat_map(share => [farthest * share, farthest * -share])
}
