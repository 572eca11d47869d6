// A witness is held to a good triangle by distances that may be only paced.
import random
import vectors { vec2 }
import ../rules/length { to_microns }
import ../rules/scene { Scene }
import ../rules/thing { Point, toward }
import ../testing/mistakes { is_within }
import ../testing/scenes { sketched, tape }
import ../testing/streets { spread }
import ./findings { Findings }

const names: List<Text> = ["P", "Q", "R"]
const posts: List<Point> = [vec2(0.0, 0.0), vec2(24.0, 0.0), vec2(12.0, 9.0)]

data Distance { post: Int, length: F64, error: F64 }

fn scene_with(ann: Point, distances: [Distance]) -> Scene {
  var scene = sketched([
    ("P", :lamppost, 0.0, 0.0),
    ("Q", :lamppost, 24.0, 0.0),
    ("R", :lamppost, 12.0, 9.0),
    ("Ann", :witness, ann.x, ann.y),
  ])
  tape(edit scene, [("P", "Q", 24.0), ("P", "R", 15.0), ("Q", "R", 15.0)])
  for it in distances {
    tape(edit scene, [(names[it.post], "Ann", it.length)], error: it.error)
  }

  scene
}

// Those of `places` that are outside Ann's room for error, or outside her margin if she's fixed.
// They're found on the plan as its reader would find them, from where P and Q are drawn.
fn missed(scene: Scene, places: [Point]) -> List<Point> {
  [p, q, _, ann] = Findings.of(scene).things else panic("a thing is missing")
  heading = (q.at.points[0] - p.at.points[0]).normalize_or_zero()
  if ann.standing == :approximate { return [] }
  places.filter(place => {
    drawn = p.at.points[0] + place.rotate(heading)
    miss = to_microns((drawn - ann.at.points[0]).length())
    not ann.at.regions.any(region => is_within(region, drawn))
      or (ann.standing == :fixed and miss > ann.at.margin + 2000)
  })
}

test "a witness isn't fixed in one of two places that both fit her paced distances" {
  scene = scene_with(vec2(19.0, 9.0), [
    Distance { post: 0, length: 21.0, error: 0.1 },
    Distance { post: 1, length: 14.5, error: 3.0 },
    Distance { post: 2, length: 7.5, error: 1.0 },
  ])
  expect missed(scene, [vec2(18.4, 10.3), vec2(14.9, 14.85)]) == []
}

// Walks round the circle of the most careful distance, so it shares nothing with the solver.
fn fitting_places(distances: [Distance]) -> List<Point> {
  best = distances.min_by(it => it.error) else return []
  var places = List<Point>()
  for step in 0..720 {
    for share in [-0.999, 0.0, 0.999] {
      radius = max(best.length + best.error * share, 0.0)
      places.push(posts[best.post] + toward((F64(step) / 2.0).to_radians()) * radius)
    }
  }

  places.filter(
    place => distances.all(it => ((place - posts[it.post]).length() - it.length).abs() <= it.error)
  )
}

const errors: List<F64> = [0.02, 0.1, 0.3, 1.0, 1.0, 3.0, 3.0]

// Her distances are mostly out by nearly their whole error.
fn paced_scene(seed: Int) -> (Scene, List<Distance>) {
  var rng = random.new(seed), distances = List<Distance>()
  ann = vec2(12.0 + spread(edit rng, 15.0), 4.0 + spread(edit rng, 12.0))
  for post in rng.sample([0, 1, 2], if rng.chance(0.8) { 3 } else { 2 }) {
    error = errors[rng.below(errors.size)]
    length = (ann - posts[post]).length() + spread(edit rng, 3.0).clamp(-0.99, 0.99) * error
    distances.push(Distance { post, length: max(length, 0.01).round_to(4), error })
  }

  (scene_with(ann, distances), distances)
}

fn paced_mistakes(seed: Int) -> Int {
  (scene, distances) = paced_scene(seed)
  missed(scene, fitting_places(distances)).size
}

test "unless a witness is approximate, every place that fits her is in her room for error" {
  set_time_limit(5m)
  expect paced_mistakes(each(0..1000)) == 0
}

test "most witnesses are located, however rough their distances are" {
  standings = List.filled_by(200, seed => Findings.of(paced_scene(seed).0).things[3].standing)
  expect standings.count(it => it != :approximate) >= 120
}
