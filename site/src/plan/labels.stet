// Finds room on a plan for each label. Everything here is in pixels.
import vectors { vec2 }
import ../rules/thing { Point }
import ./camera { Bounds }
import ./footprint { Footprint }

// `letter` is about how wide a letter is, and `height` is that of a line.
pub table Style | letter: F64 | height: F64 {
  thing         | 7.0         | 16.0
  approximate   | 6.4         | 16.0
  mirrored      | 6.6         | 16.0
  corner        | 9.0         | 11.0
  tape          | 6.2         | 12.0
  conflict      | 6.4         | 14.0
  clear         | 7.2         | 20.0
  blocked       | 7.2         | 20.0
  uncertain     | 6.8         | 20.0
}

// `at` is the middle of the text.
pub data Label { text: Text, style: Style, at: Point }

fn size_of(text: Str, style: Style) -> Point {
  vec2(F64(text.char_count()) * style.letter + 4.0, style.height)
}

pub fn Label.bounds(self) -> Bounds {
  half = size_of(@text, @style) / 2.0
  Bounds { low: @at - half, high: @at + half }
}

// Labels that are added first get the best places.
pub type Lettering {
  frame: Bounds,
  taken: List<Bounds> = [],
  pub readonly labels: List<Label> = [],
}

pub fn Lettering.new(size: Point) -> Lettering {
  Lettering { frame: Bounds { low: vec2(0.0, 0.0), high: size } }
}

pub fn Lettering.avoid(edit self, point: Point, radius: F64) {
  @taken.push(Bounds { low: point - radius, high: point + radius })
}

// Takes the first of the places that covers the least, and is the most in view.
pub fn Lettering.add(edit self, text: Str, style: Style, places: [Point]) {
  label = places.map(at => Label { text, style, at }).min_by(it => {
    bounds = it.bounds()
    (@taken.sum(other => bounds.overlap(other)) - 2.0 * bounds.overlap(@frame)).round()
  }) else return

  @put(label)
}

pub fn Lettering.put(edit self, label: Label) {
  @reserve(label)
  @labels.push(label)
}

pub fn Lettering.reserve(edit self, label: Label) { @taken.push(label.bounds()) }

const sides: List<(F64, F64)> = [
  (0.0, 1.0), (0.0, -1.0), (1.0, 0.0), (-1.0, 0.0), (0.9, 0.8), (-0.9, 0.8), (0.9, -0.8),
  (-0.9, -0.8),
]

pub fn Lettering.add_beside(edit self, text: Str, style: Style, bounds: Bounds) {
  away = (size_of(text, style) + bounds.size()) / 2.0 + 11.0
  @add(text, style, sides.map(((x, y)) => bounds.center() + away.times(vec2(x, y))))
}

const stops: List<F64> = [0.5, 0.42, 0.58, 0.34, 0.66, 0.26, 0.74, 0.18, 0.82]

pub fn Lettering.add_along(edit self, text: Str, style: Style, from: Point, to: Point) {
  on_line = stops.map(share => from.mix(to, share))
  aside = (to - from).normalize_or_zero().perpendicular().times(size_of(text, style)) * 0.6
  @add(text, style, on_line + on_line.flat_map(at => [at + aside, at - aside]))
}

// The places that a verdict may have are this far apart, and at most this far from its line.
const step = 3.0
const widest_gap = 12.0

// What a verdict keeps off, with what matters most first. `lines` are those of the other views.
pub data Surroundings {
  shapes: List<Footprint>,
  landmarks: List<Footprint>,
  lines: List<(Point, Point)>,
}

// Takes the first place by the line that's the most in view, then covers the least of the shapes,
// then of labels and landmarks, and then the fewest other lines. It won't leave its own for those.
pub fn Lettering.add_verdict(
  edit self,
  text: Str,
  style: Style,
  from: Point,
  to: Point,
  around: Surroundings,
) {
  half = size_of(text, style) / 2.0
  room = Bounds { low: @frame.low + half, high: @frame.high - half }.grown(-2.0)
  marks = @labels.map(label => label.bounds()) + around.landmarks.map(it => it.bounds)
  anchors = anchors_on(from, to, @frame)
  var best = from, least = (F64.infinity(), 0.0, 0.0, 0.0)
  for shift in shifts_from(to - from, half + widest_gap) {
    gap = (shift.abs() - half).max(vec2(0.0, 0.0)).length()
    for anchor in anchors {
      // Each cost is worked out only if the place could still be the best.
      at = anchor + shift
      outside = (at - at.max(room.low).min(room.high)).length()
      if (outside, 0.0, 0.0, 0.0) >= least { continue }
      bounds = Bounds { low: at - half, high: at + half }
      covered = around.shapes.sum(it => it.area_in(bounds))
      if (outside, covered, 0.0, 0.0) >= least { continue }
      hidden = marks.sum(it => it.overlap(bounds))
      if (outside, covered, hidden, 0.0) >= least { continue }

      // No other line should be nearer to it than its own.
      crossed = around.lines.count(((start, end)) => crosses(start, end, at, half + gap))
      cost = (outside, covered, hidden, F64(crossed))
      if cost < least { (best, least) = (at, cost) }
    }

    if least.0 + least.1 + least.2 == 0.0 { break }
  }

  @put(Label { text, style, at: best })
}

// Whether a line passes through the box that reaches `half` each way from `middle`.
fn crosses(from: Point, to: Point, middle: Point, half: Point) -> Bool {
  (run, offset) = ((to - from) / 2.0, middle - (from + to) / 2.0)
  run.cross(offset).abs() < run.x.abs() * half.y + run.y.abs() * half.x
    and offset.x.abs() < run.x.abs() + half.x
    and offset.y.abs() < run.y.abs() + half.y
}

// Points of a line, starting on the witness's side of its middle, since views often share a target.
fn anchors_on(from: Point, to: Point, frame: Bounds) -> List<Point> {
  (length, ahead) = ((to - from).length(), (to - from).normalize_or_zero())

  // A line may run on for miles past the frame.
  (middle, reach) = ((frame.center() - from).dot(ahead), frame.size().length() / 2.0)
  var distances = List<F64>(), next = max(middle - reach, 0.0)
  while next <= min(middle + reach, length) {
    distances.push(next)
    next += step
  }

  first = 0.35 * length
  ([first] + distances.sorted_by(it => (it - first).abs())).map(distance => from + ahead * distance)
}

// Moves that take a label further and further off its line, to either side. None leaves its anchor
// more than `reach` from its middle, across or down.
fn shifts_from(line: Point, reach: Point) -> List<Point> {
  across = (line.normalize() else vec2(1.0, 0.0)).perpendicular().times(reach)
  farthest = across.times(reach) / across.length()
  count = (across.length() / step).ceil().to_int() else panic("a label is a few pixels wide")
  shares = List.filled_by(count, at => F64(at + 1) / F64(count))
  [vec2(0.0, 0.0)] + shares.flat_map(share => [farthest * share, farthest * -share])
}

test "a label keeps off the others, and stays in the frame" {
  var lettering = Lettering(vec2(300.0, 100.0))
  spot = Bounds { low: vec2(150.0, 90.0), high: vec2(150.0, 90.0) }
  for name in ["Ann", "Bo"] { lettering.add_beside(name, :thing, spot) }
  expect lettering.labels.map(label => label.at) == [vec2(150.0, 71.0), vec2(170.0, 90.0)]
}
