// Finds room on a plan for each label. Everything here is in pixels.
import vectors { vec2 }
import ../rules/thing { Point }
import ./camera { Bounds }

// `letter` is about how wide a letter is, and `height` is that of a line.
pub table Style | letter: F64 | height: F64 {
  thing         | 7.0         | 16.0
  approximate   | 6.4         | 16.0
  mirrored      | 6.6         | 16.0
  corner        | 9.0         | 11.0
  tape          | 6.2         | 12.0
  conflict      | 6.4         | 14.0
  clear         | 7.2         | 20.0
  blocked       | 7.2         | 20.0
  uncertain     | 6.8         | 20.0
}

// `at` is the middle of the text.
pub data Label { text: Text, style: Style, at: Point }

pub fn size_of(text: Str, style: Style) -> Point {
  vec2(F64(text.char_count()) * style.letter + 4.0, style.height)
}

pub fn Label.bounds(self) -> Bounds {
  half = size_of(@text, @style) / 2.0
  Bounds { low: @at - half, high: @at + half }
}

// A label with all the places that it could have. `slot` is the position of its bounds in `taken`.
data Choice { label: Label, places: List<Point>, slot: Size }

// Labels that are added first get the best places, apart from those that are imposed.
pub type Lettering {
  frame: Bounds,
  imposed: List<Bounds> = [],
  taken: List<Bounds> = [],
  choices: List<Choice> = [],
}

pub fn Lettering.new(size: Point) -> Lettering {
  Lettering { frame: Bounds { low: vec2(0.0, 0.0), high: size } }
}

pub fn Lettering.avoid(edit self, point: Point, radius: F64) {
  @taken.push(Bounds { low: point - radius, high: point + radius })
}

pub fn Lettering.labels(self) -> List<Label> { @choices.map(choice => choice.label) }

pub fn Lettering.add(edit self, text: Str, style: Style, places: [Point]) {
  label = Label { text, style, at: @best_place(size_of(text, style), places, @taken.size) }
  @choices.push(Choice { label, places, slot: @taken.size })
  @taken.push(label.bounds())
}

// The first of the places that covers the least of what came before `slot`, and is the most in
// view.
fn Lettering.best_place(self, size: Point, places: [Point], slot: Size) -> Point {
  others = @imposed + @taken[..slot]
  places.min_by(at => {
    bounds = Bounds { low: at - size / 2.0, high: at + size / 2.0 }
    (others.sum(other => bounds.overlap(other)) - 2.0 * bounds.overlap(@frame)).round()
  }) else panic("a label has somewhere to go")
}

// Adds labels that won't move. If one covers an earlier label, that chooses its place again, and so
// do those after it. To a later label, covering one of these counts double.
pub fn Lettering.impose(edit self, labels: [Label]) {
  @imposed.extend(labels.map(label => label.bounds()))
  first_covered = @choices.find_where(choice => {
    @imposed.any(bounds => bounds.overlap(choice.label.bounds()) > 0.0)
  })

  for at in (first_covered else @choices.size)..@choices.size {
    Choice { label, places, slot } = copy @choices[at]
    @choices[at].label.at = @best_place(size_of(label.text, label.style), places, slot)
    @taken[slot] = @choices[at].label.bounds()
  }

  for label in labels { @add(label.text, label.style, [label.at]) }
}

const sides: List<(F64, F64)> = [
  (0.0, 1.0), (0.0, -1.0), (1.0, 0.0), (-1.0, 0.0), (0.9, 0.8), (-0.9, 0.8), (0.9, -0.8),
  (-0.9, -0.8),
]

pub fn Lettering.add_beside(edit self, text: Str, style: Style, bounds: Bounds) {
  away = (size_of(text, style) + bounds.size()) / 2.0 + 11.0
  @add(text, style, sides.map(((x, y)) => bounds.center() + away.times(vec2(x, y))))
}

const stops: List<F64> = [0.5, 0.42, 0.58, 0.34, 0.66, 0.26, 0.74, 0.18, 0.82]

pub fn Lettering.add_along(edit self, text: Str, style: Style, from: Point, to: Point) {
  on_line = stops.map(share => from.mix(to, share))
  aside = (to - from).normalize_or_zero().perpendicular().times(size_of(text, style)) * 0.6
  @add(text, style, on_line + on_line.flat_map(at => [at + aside, at - aside]))
}

test "a label keeps off the others, and stays in the frame" {
  var lettering = Lettering(vec2(300.0, 100.0))
  spot = Bounds { low: vec2(150.0, 90.0), high: vec2(150.0, 90.0) }
  for name in ["Ann", "Bo"] { lettering.add_beside(name, :thing, spot) }
  expect lettering.labels().map(label => label.at) == [vec2(150.0, 71.0), vec2(170.0, 90.0)]
}

test "a label moves for one that's imposed on it, and a later one then moves for that" {
  var lettering = Lettering(vec2(300.0, 100.0))
  (left, middle, right) = (vec2(50.0, 50.0), vec2(150.0, 50.0), vec2(250.0, 50.0))
  lettering.add("Ann", :thing, [left, middle])
  lettering.add("Bo", :thing, [middle, right])
  lettering.impose([Label { text: "V1 Clear", style: :clear, at: left }])
  expect lettering.labels().map(label => label.at) == [middle, right, left]
}
