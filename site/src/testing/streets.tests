// Makes up streets whose true layout is known. Each has a rough sketch, and tapes that are off by
// up to their whole error.
import random { Rng }
import vectors { vec2 }
import ../rules/scene { Reading, Scene, Sightline }
import ../rules/thing { Kind, Point, Pose, Thing, toward }
import ./scenes { meters }

// `truth` has a place for each of the scene's marks.
pub data Street { scene: Scene, truth: List<Point> }

// The scene knows each thing by its id. Those of the four lampposts come first, from 1.
pub const van_id = 5
pub const car_id = 6
pub const witness_id = 7
pub const spot_id = 8
pub const passenger_id = 9

// A point is a position in `truth`. The lampposts are 0 to 3, the van's corners 4 to 7, and the
// car's 8 to 11.
pub const witness_point = 12
pub const spot_point = 13

pub fn spread(edit rng: Rng, size: F64) -> F64 { (rng.float() * 2.0 - 1.0) * size }

fn near(edit rng: Rng, center: Point, size: F64) -> Point {
  x = spread(edit rng, size)
  center + vec2(x, spread(edit rng, size))
}

fn Street.add(edit self, edit rng: Rng, kind: Kind, around: Point, size: F64, turn: F64 = 3.0) {
  center = near(edit rng, around, size)
  pose = Pose(center, spread(edit rng, turn), kind.length, kind.width)
  @truth.extend(kind.marks_at(pose))
  rough_center = near(edit rng, center * 0.8, 2.0)
  rough = Pose(rough_center, pose.heading + spread(edit rng, 0.5), kind.length * 1.2, kind.width)
  @scene.place(Thing { name: "{@truth.size}", kind, pose: rough })
}

pub fn Street.measure(edit self, edit rng: Rng, from: Int, to: Int, blunder: F64 = 0.0) {
  error = if from == witness_point or to == witness_point { 0.1 } else { 0.02 }
  @measure_within(edit rng, from, to, error, blunder)
}

fn Street.measure_within(edit self, edit rng: Rng, from: Int, to: Int, error: F64, blunder: F64) {
  noise = spread(edit rng, 3.0).clamp(-0.99, 0.99) * error
  distance = max((@truth[to] - @truth[from]).length() + noise + blunder, 0.01)
  marks = @scene.marks()
  reading = Reading {
    from: marks[from],
    to: marks[to],
    distance: meters(distance),
    error: meters(error),
  }

  @scene.measure(reading) catch _ { panic("the tape was refused") }
}

// The lampposts are spread round a corner, or stand nearly in line along a curb, or all do but one
// that's across the street.
pub type Setting = corner | curb | both_curbs

fn around_a_corner(edit rng: Rng) -> Street {
  var street = Street { scene: Scene(), truth: [] }
  for at in 0..4 {
    street.add(edit rng, :lamppost, toward(F64(at) * 1.57) * 13.0, 4.0)
  }

  street.add(edit rng, :van, vec2(0.0, 0.0), 2.0)
  street.add(edit rng, :car, vec2(8.0, 8.0), 3.0)
  street.add(edit rng, :witness, vec2(-8.0, -7.0), 3.0)
  street
}

// The van is parked by the curb. The car and the witness may be there too, or across the street.
fn along_a_curb(edit rng: Rng, third_post_y: F64) -> Street {
  var street = Street { scene: Scene(), truth: [] }
  stray = [0.1, 0.5, 1.0, 2.0][rng.below(4)]
  for place in [vec2(-14.0, 0.0), vec2(13.0, 0.0), vec2(-1.0, third_post_y), vec2(22.0, 0.0)] {
    street.add(edit rng, :lamppost, place, stray)
  }

  street.add(edit rng, :van, vec2(5.0, 2.5), 1.0, turn: 0.1)
  street.add(edit rng, :car, vec2(16.0, if rng.chance(0.5) { 2.5 } else { 8.0 }), 1.0, turn: 0.1)
  street.add(edit rng, :witness, vec2(-7.0, [-2.0, 3.0, 10.0][rng.below(3)]), 1.5)
  street
}

fn untaped_street(edit rng: Rng, setting: Setting) -> Street {
  var street = match setting {
    :corner => around_a_corner(edit rng)
    :curb => along_a_curb(edit rng, 0.0)
    :both_curbs => along_a_curb(edit rng, 11.0)
  }

  street.add_view(edit rng)
  street
}

// The view is aimed to graze a corner of the van, where a wrong verdict is likeliest.
fn Street.add_view(edit self, edit rng: Rng) {
  corner = @truth[4 + rng.below(4)]
  @add(edit rng, :spot, corner * 2.0 - @truth[witness_point], 1.2)
  @scene.add_sightline(Sightline { eye: witness_id, target: spot_id }) catch _ { panic("refused") }
}

// A street that's taped as the page advises.
pub fn street_from(edit rng: Rng, setting: Setting) -> Street {
  var street = untaped_street(edit rng, setting)
  for (from, to) in [(0, 1), (4, 5), (5, 6), (8, 9), (9, 10)] { street.measure(edit rng, from, to) }
  var earlier: List<Int> = [0, 1]
  for point in [2, 3, 4, 5, 8, 9, witness_point, spot_point] {
    count = min(earlier.size, if rng.chance(0.75) { 3 } else { 2 })
    for other in rng.sample(earlier, count) { street.measure(edit rng, other, point) }
    earlier.push(point)
  }

  street
}

// Adds a witness in the van or close to it, who is the street's last point.
pub fn Street.add_passenger(edit self, edit rng: Rng) {
  @add(edit rng, :witness, (@truth[4] + @truth[6]) / 2.0, 3.0)
  for post in 0..4 { @measure(edit rng, post, @truth.size - 1) }
}

// A street whose sketch is squashed nearly flat, so that it doesn't show which way round it is.
pub fn unclear_street(edit rng: Rng, setting: Setting) -> Street {
  var street = street_from(edit rng, setting)
  for id, thing in copy street.scene.things {
    street.scene.move(id, Pose { ..thing.pose, y: thing.pose.y / 10.0 })
  }

  street
}

// From a steel tape to a guess.
const hasty_errors: List<F64> = [0.01, 0.025, 0.025, 0.1, 0.3, 1.0, 3.0]

// A street that's taped in no pattern. After the first triangle, any corner may be measured, some
// distances are taken twice, and some are only paced.
pub fn hasty_street_from(edit rng: Rng, setting: Setting) -> Street {
  var street = untaped_street(edit rng, setting)
  for (from, to) in [(0, 1), (0, 2), (1, 2)] { street.measure(edit rng, from, to) }
  for point in 3..street.truth.size {
    for _ in 0..2 + rng.below(3) {
      other = rng.below(point)
      error = hasty_errors[rng.below(hasty_errors.size)]
      street.measure_within(edit rng, other, point, error, 0.0)
    }
  }

  street
}

// A hedge's corners in order, starting with a long side. Each is out of square by up to 0.2°, and
// mostly by all of that, so that the far end of a long one can be far narrower than `width`.
fn hedge_corners(edit rng: Rng, center: Point, length: F64, width: F64) -> List<Point> {
  heading = spread(edit rng, 3.0)
  (a, b) = (center - toward(heading) * length / 2.0, center + toward(heading) * length / 2.0)
  loop {
    skews = List.filled_by(3, _ => spread(edit rng, 0.6).clamp(-0.199, 0.199))
    c = b + toward(heading + (90.0 + skews[0]).to_radians()) * width
    back = toward(heading + (skews[0] + skews[1]).to_radians())
    end = toward(heading + (90.0 - skews[2]).to_radians())
    far_width = (c - a).cross(back) / end.cross(back)
    if skews.sum().abs() < 0.2 and far_width > 0.005 { return [a, b, c, a + end * far_width] }
  }
}

// Four lampposts round a corner, with two hedges of any size in place of the van and the car. Each
// has the ends of a long side taped from every post, and its width, and may have any other tapes.
pub fn hedged_street_from(edit rng: Rng) -> Street {
  var street = Street { scene: Scene(), truth: [] }
  for at in 0..4 {
    street.add(edit rng, :lamppost, toward(F64(at) * 1.57) * 13.0, 4.0)
    for other in 0..at { street.measure(edit rng, other, at) }
  }

  for around in [vec2(0.0, 0.0), vec2(8.0, 8.0)] {
    (length, width) = (1.0 + 39.0 * rng.float().powi(2), 0.1 + 0.9 * rng.float().powi(3))
    corners = hedge_corners(edit rng, near(edit rng, around, 2.0), length, width)

    // Any corner may be A.
    (first, turns) = (street.truth.size, rng.below(4))
    street.truth.extend(corners[turns..] + corners[..turns])
    real = Pose.around(street.truth[first..])
    rough = Pose(near(edit rng, real.center(), 2.0), real.heading + spread(edit rng, 0.5), 5.0, 0.8)
    street.scene.place(Thing { name: "{street.truth.size}", kind: :hedge, pose: rough })

    points = [0, 1, 2, 3].map(at => first + (at + 4 - turns) % 4)
    more = [0.0, 0.0, 0.5, 1.0][rng.below(4)]
    for at, point in points {
      for post in 0..4 {
        if at < 2 or rng.chance(more) { street.measure(edit rng, post, point) }
      }

      if at == 1 or rng.chance(more) { street.measure(edit rng, point, points[(at + 1) % 4]) }
    }
  }

  street.add(edit rng, :witness, vec2(-8.0, -7.0), 3.0)
  street.add_view(edit rng)
  for post in 0..4 {
    for end in [witness_point, spot_point] { street.measure(edit rng, post, end) }
  }

  street
}
