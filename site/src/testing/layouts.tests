// Finds layouts that fit a street's tapes, by trial and error with a compass. It shares nothing
// with the solver, so it knows nothing of margins, groups or the sketch.
import random { Rng }
import vectors { vec2 }
import ../rules/scene { Scene }
import ../rules/thing { Point, toward }
import ./scenes { tape, three_posts }
import ./streets { spread }

// A tape from a point back to an earlier one. Points are numbered as in `Scene.marks`.
data Tether { anchor: Int, length: F64, error: F64 }

fn tethers_of(scene: Scene) -> List<List<Tether>> {
  marks = scene.marks()
  var tethers = List.filled(marks.size, List<Tether>())
  for entry in scene.measurements {
    reading = entry.reading
    ends = [reading.from, reading.to].filter_map(mark => marks.find(mark)).sorted()
    (length, error) = (reading.distance.meters(), reading.error.meters())
    tethers[ends[1]].push(Tether { anchor: ends[0], length, error })
  }

  tethers
}

// Mostly this is at one limit or the other, since that's where a margin would be too small.
fn slip(edit rng: Rng, error: F64) -> F64 { spread(edit rng, 2.0).clamp(-0.999, 0.999) * error }

fn Tether.some_length(self, edit rng: Rng) -> F64 { @length + slip(edit rng, @error) }

// Either of the places where two of the tapes could meet.
fn crossing(edit rng: Rng, tethers: [Tether], layout: [Point]) -> Point? {
  pair = rng.sample(tethers, 2)
  (from, to) = (layout[pair[0].anchor], layout[pair[1].anchor])
  near = pair[0].some_length(edit rng)
  far = pair[1].some_length(edit rng)
  base = (to - from).length()
  cosine = (near * near + base * base - far * far) / (2.0 * near * base)
  if not (cosine.abs() <= 1.0) { return none }
  angle = if rng.chance(0.5) { cosine.acos() } else { -cosine.acos() }
  from + ((to - from) / base).rotate(toward(angle)) * near
}

// A place for the next point. A rectangle's corner C is taped from B, and its D isn't taped at all.
fn guess(edit rng: Rng, corner: Int, tethers: [Tether], layout: [Point]) -> Point? {
  next = layout.size
  if next == 0 { return vec2(0.0, 0.0) }
  if next == 1 { return vec2(tethers[0].some_length(edit rng), 0.0) }
  if corner < 2 { return crossing(edit rng, tethers, layout) }
  if corner == 3 {
    return layout[next - 1] + layout[next - 3] - layout[next - 2]
  }

  length = try (layout[next - 1] - layout[next - 2]).normalize()
  width = length.rotate(toward((90.0 + slip(edit rng, 0.2)).to_radians()))
  layout[next - 1] + width * tethers[0].some_length(edit rng)
}

const guesses = 40

fn fitting_place(edit rng: Rng, corner: Int, tethers: [Tether], layout: [Point]) -> Point? {
  for _ in 0..guesses {
    place = guess(edit rng, corner, tethers, layout) else continue
    if tethers.all(it => ((place - layout[it.anchor]).length() - it.length).abs() <= it.error) {
      return place
    }
  }

  none
}

// Each layout has a place for each mark. A try keeps some of the last layout's first points, since
// one that starts from nothing seldom gets to the end.
pub fn fitting_layouts(edit rng: Rng, scene: Scene, tries: Int) -> List<List<Point>> {
  (marks, tethers) = (scene.marks(), tethers_of(scene))
  var layouts = List<List<Point>>(), layout = List<Point>()
  for _ in 0..tries {
    layout.truncate(rng.below(min(layout.size + 1, marks.size)))
    for point in layout.size..marks.size {
      place = fitting_place(edit rng, marks[point].corner, tethers[point], layout) else break
      layout.push(place)
    }

    if layout.size == marks.size { layouts.push(layout) }
  }

  layouts
}

test "both places of a witness are found, in the scene and in its mirror image" {
  var scene = three_posts([("Ann", :witness, 0.0, 0.0)]), rng = random.new(1)
  tape(edit scene, [("P", "Ann", 5.0), ("Q", "Ann", 5.0)])
  sides = fitting_layouts(edit rng, scene, 50).map(it => (it[2].y.round(), it[3].y.round()))
  expect [(6.0, 3.0), (6.0, -3.0), (-6.0, 3.0), (-6.0, -3.0)].all(it => sides.has(it))
  tape(edit scene, [("R", "Ann", 5.0)])
  expect fitting_layouts(edit rng, scene, 50).all(it => it[2].y * it[3].y > 0.0)
}
