// The solver isn't proved, so these tests make up a street whose true layout they know. They give
// the page a rough sketch and tapes that are off by up to their whole error, and check what it
// finds.
import random { Rng }
import vectors { vec2 }
import ../rules/scene { Reading, Scene, Sightline }
import ../rules/thing { Kind, Point, Pose, Thing, toward }
import ../scenes { meters }
import ../solver/frame { Frame }
import ../solver/survey { Survey }
import ./findings { Findings }

// `truth` has a place for each of the scene's marks.
data Street { scene: Scene, truth: List<Point> }

const eye = 12
const target = 13

fn spread(edit rng: Rng, size: F64) -> F64 { (rng.float() * 2.0 - 1.0) * size }

fn near(edit rng: Rng, center: Point, size: F64) -> Point {
  x = spread(edit rng, size)
  center + vec2(x, spread(edit rng, size))
}

fn Street.add(edit self, edit rng: Rng, kind: Kind, around: Point, size: F64) {
  center = near(edit rng, around, size)
  pose = Pose(center, spread(edit rng, 3.0), kind.length, kind.width)
  @truth.extend(kind.marks_at(pose))
  rough_center = near(edit rng, center * 0.8, 2.0)
  rough = Pose(rough_center, pose.heading + spread(edit rng, 0.5), kind.length * 1.2, kind.width)
  @scene.place(Thing { name: "{@truth.size}", kind, pose: rough })
}

fn Street.measure(edit self, edit rng: Rng, from: Int, to: Int, blunder: F64 = 0.0) {
  error = if from == eye or to == eye { 0.1 } else { 0.02 }
  noise = spread(edit rng, 3.0).clamp(-0.99, 0.99) * error
  distance = max((@truth[to] - @truth[from]).length() + noise + blunder, 0.01)
  marks = @scene.marks()
  reading = Reading {
    from: marks[from],
    to: marks[to],
    distance: meters(distance),
    error: meters(error),
  }

  @scene.measure(reading) catch _ { panic("the tape was refused") }
}

fn street_from(edit rng: Rng) -> Street {
  var street = Street { scene: Scene(), truth: [] }
  for at in 0..4 {
    street.add(edit rng, :lamppost, toward(F64(at) * 1.57) * 13.0, 4.0)
  }

  street.add(edit rng, :van, vec2(0.0, 0.0), 2.0)
  street.add(edit rng, :car, vec2(8.0, 8.0), 3.0)
  street.add(edit rng, :witness, vec2(-8.0, -7.0), 3.0)

  // The view is aimed to graze a corner of the van, where a wrong verdict is likeliest.
  corner = street.truth[4 + rng.below(4)]
  street.add(edit rng, :spot, corner * 2.0 - street.truth[eye], 1.2)
  street.scene.add_sightline(Sightline { eye: 7, target: 8 }) catch _ { panic("refused") }

  for (from, to) in [(0, 1), (4, 5), (5, 6), (8, 9), (9, 10)] { street.measure(edit rng, from, to) }
  var earlier: List<Int> = [0, 1]
  for point in [2, 3, 4, 5, 8, 9, eye, target] {
    count = min(earlier.size, if rng.chance(0.75) { 3 } else { 2 })
    for other in rng.sample(earlier, count) { street.measure(edit rng, other, point) }
    earlier.push(point)
  }

  street
}

fn are_apart(a: Point, b: Point, line_start: Point, line_end: Point) -> Bool {
  line = line_end - line_start
  line.cross(a - line_start) * line.cross(b - line_start) < 0.0
}

fn Street.is_blocked(self) -> Bool {
  (from, to) = (@truth[eye], @truth[target])
  [(4, 5), (5, 6), (6, 7), (7, 4), (8, 9), (9, 10), (10, 11), (11, 8)].any(((a, b)) => {
    are_apart(from, to, @truth[a], @truth[b]) and are_apart(@truth[a], @truth[b], from, to)
  })
}

fn is_within(region: [Point], place: Point) -> Bool {
  List
    .filled_by(32, at => toward(F64(at) * 0.19635))
    .all(direction => { region.any(edge => (edge - place).dot(direction) > -0.002) })
}

// What the page gets wrong about a street whose tapes are all honest.
fn mistakes(seed: Int) -> List<Text> {
  var rng = random.new(seed)
  street = street_from(edit rng)
  (found, marks) = (Findings.of(street.scene), street.scene.marks())
  if not found.conflicts.is_empty() { return ["a false conflict"] }

  var wrong = List<Text>()
  verdict = found.sightings[0].verdict
  if verdict != :uncertain and (verdict == :blocked) != street.is_blocked() {
    wrong.push("the verdict")
  }

  for row in found.rows {
    if row.difference().abs() > row.measurement.reading.error.microns + 100 {
      wrong.push("a distance")
    }
  }

  // Regions are measured from the baseline, so the truth is laid along that.
  baseline = found.located[..2].filter_map(mark => street.truth.get(try marks.find(mark)))
  to_baseline = Frame.along(baseline[0], baseline[1])
  to_drawing = Survey.of(street.scene).drawing.frame
  for at, mark in marks {
    placed = found.things[mark.thing - 1]
    if placed.standing == :approximate { continue }
    real = to_drawing.apply(to_baseline.apply(street.truth[at]))
    if not placed.at.regions.any(region => is_within(region, real)) {
      wrong.push("the place of point {at}")
    }
  }

  wrong
}

// Whether a bad tape is among the suspects, if it makes any.
fn blames_the_bad_tape(seed: Int) -> Bool {
  var rng = random.new(seed)
  var street = street_from(edit rng)
  ends = rng.sample([0, 1, 2, 3, 4, 5, 8, 9, eye, target], 2)
  blunder = 0.3 + rng.float() * 5.0
  street.measure(edit rng, ends[0], ends[1], blunder: blunder)
  conflicts = Findings.of(street.scene).conflicts
  conflicts.is_empty() or conflicts.any(it => it.suspects.has(street.scene.measurements.size))
}

fn verdict_for(seed: Int) -> Text {
  var rng = random.new(seed)
  Findings.of(street_from(edit rng).scene).sightings[0].verdict.name
}

test "honest tapes never give a conflict, a wrong verdict or a region that misses the truth" {
  set_time_limit(3m)
  expect mistakes(each(0..200)) == []
}

test "a loose witness who starts on the wrong side isn't taken for a conflict" {
  expect mistakes(1972) == []
}

test "a bad tape is among the suspects" {
  set_time_limit(3m)
  expect blames_the_bad_tape(each(0..40))
}

test "many views are decided, even though they graze the van" {
  set_time_limit(3m)
  verdicts = List.filled_by(60, seed => verdict_for(seed))
  expect verdicts.count(verdict => verdict == "blocked") >= 15
  expect verdicts.count(verdict => verdict == "clear") >= 3
}
