// A witness is held to a good triangle by distances that may be only paced.
import random
import vectors { vec2 }
import ../rules/length { to_microns }
import ../rules/scene { Scene }
import ../rules/thing { Point, toward }
import ../scenes { sketched, tape }
import ./findings { Findings }
import ./truth { is_within }

const names: List<Text> = ["P", "Q", "R"]
const posts: List<Point> = [vec2(0.0, 0.0), vec2(24.0, 0.0), vec2(12.0, 9.0)]

data Distance { post: Int, length: F64, error: F64 }

fn scene_with(ann: Point, distances: [Distance]) -> Scene {
  var scene = sketched([
    ("P", :lamppost, 0.0, 0.0),
    ("Q", :lamppost, 24.0, 0.0),
    ("R", :lamppost, 12.0, 9.0),
    ("Ann", :witness, ann.x, ann.y),
  ])
  tape(edit scene, [("P", "Q", 24.0), ("P", "R", 15.0), ("Q", "R", 15.0)])
  for it in distances {
    tape(edit scene, [(names[it.post], "Ann", it.length)], error: it.error)
  }

  scene
}

// Those of `places` that are outside Ann's room for error, or outside her margin if she's fixed.
// They're found on the plan as its reader would find them, from where P and Q are drawn.
fn missed(scene: Scene, places: [Point]) -> List<Point> {
  [p, q, _, ann] = Findings.of(scene).things else panic("a thing is missing")
  heading = (q.at.points[0] - p.at.points[0]).normalize_or_zero()
  if ann.standing == :approximate { return [] }
  places.filter(place => {
    drawn = p.at.points[0] + place.rotate(heading)
    miss = to_microns((drawn - ann.at.points[0]).length())
    not ann.at.regions.any(region => is_within(region, drawn))
      or (ann.standing == :fixed and miss > ann.at.margin + 2000)
  })
}

test "a witness isn't fixed in one of two places that both fit her paced distances" {
  scene = scene_with(vec2(19.0, 9.0), [
    Distance { post: 0, length: 21.0, error: 0.1 },
    Distance { post: 1, length: 14.5, error: 3.0 },
    Distance { post: 2, length: 7.5, error: 1.0 },
  ])
  expect missed(scene, [vec2(18.4, 10.3), vec2(14.9, 14.85)]) == []
}
