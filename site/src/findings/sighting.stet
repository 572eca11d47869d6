// The verdict on a line of sight, and the reason for it.
import ../rules/scene { Mark, Scene, Sightline }
import ../rules/sight { Outline, Verdict, judge }
import ../solver/outlines { outlines }
import ../solver/survey { Survey }

// How near the line passes to a corner, and how far the error could shift that, in microns.
pub data Graze { corner: Mark, gap: Size, margin: Size }

// The lists hold the ids of things.
pub type Reason =
  | no_obstacles
  | passes(Graze?)
  | blocked_by(List<Int>)
  | unmeasured(List<Int>)
  | mirrored(List<Int>)
  | too_close(List<Int>, Graze?)

pub data Sighting { line: Sightline, verdict: Verdict, reason: Reason }

data Obstacle { id: Int, outlines: List<Outline> }

fn Obstacle.verdict(self) -> Verdict { judge([@outlines]) }

// `approximate` has the ids of the things that aren't located.
pub fn Sighting.of(scene: Scene, survey: Survey, line: Sightline, approximate: [Int]) -> Sighting {
  network = survey.network
  (eye, target) = (network.points_of(line.eye)[0], network.points_of(line.target)[0])
  obstacles = scene.things.keys().filter(id => scene.things[id].can_block()).map(id => Obstacle {
    id,
    outlines: outlines(survey.drawing.construction, eye, target, network.points_of(id)),
  })

  verdict = judge(obstacles.map(obstacle => obstacle.outlines))
  deciding = obstacles.filter(obstacle => obstacle.verdict() == verdict)
  reason: Reason = match verdict {
    :clear => if obstacles.is_empty() { :no_obstacles } else { :passes(closest_graze(obstacles)) }
    :blocked => :blocked_by(deciding.map(obstacle => obstacle.id))
    :uncertain => doubt(line, deciding, approximate)
  }

  Sighting { line, verdict, reason }
}

fn doubt(line: Sightline, doubtful: [Obstacle], approximate: [Int]) -> Reason {
  ids = doubtful.map(obstacle => obstacle.id)
  loose_ends = approximate.filter(id => id == line.eye or id == line.target)
  loose = if loose_ends.is_empty() { approximate.filter(id => ids.has(id)) } else { loose_ends }
  if not loose.is_empty() { return :unmeasured(loose) }

  close = doubtful.filter(it => it.outlines.any(outline => judge([[outline]]) == :uncertain))
  if close.is_empty() { return :mirrored(ids) }
  graze = if closest_graze(close) is some(found) and found.gap <= found.margin {
    some(found)
  } else {
    none
  }

  :too_close(close.map(obstacle => obstacle.id), graze)
}

// Of the corners between the eye and the target, the one that could come nearest to the line.
fn closest_graze(obstacles: [Obstacle]) -> Graze? {
  var grazes = List<Graze>()
  for obstacle in obstacles {
    for outline in obstacle.outlines {
      for corner, zone in [outline.a, outline.b, outline.c, outline.d] {
        if zone.x.high < 0 or zone.x.low > outline.reach.high { continue }
        grazes.push(Graze {
          corner: Mark { thing: obstacle.id, corner },
          gap: (zone.y.high + zone.y.low).abs() * 1000 / 2,
          margin: (zone.y.high - zone.y.low) * 1000 / 2,
        })
      }
    }
  }

  grazes.min_by(graze => Int(graze.gap) - graze.margin)
}
