// What heights, and ends that are in an obstacle, add to the reason for a verdict.
import ../rules/passage { Passage }
import ../rules/scene { Scene, Sightline }
import ../rules/sight { Verdict }
import ../rules/span { Span }
import ./sighting { Obstacle }

// The lists hold the ids of things. The clearance is the least over any of them, in microns.
pub type Remark =
  | passes_over(surely: List<Int>, maybe: List<Int>, clearance: Span)
  | lower_than_ends(List<Int>)
  | near_top(List<Int>)
  | ends_lack_heights(List<Int>)
  | endless(List<Int>)
  | inside(end: Int, obstacle: Int)

// `deciding` are the obstacles that would each give this verdict alone.
pub fn remarks_on(
  scene: Scene,
  line: Sightline,
  verdict: Verdict,
  deciding: [Obstacle],
) -> List<Remark> {
  var remarks = if verdict == :clear {
    overpasses(deciding)
  } else {
    hindrances(scene, line, deciding)
  }

  for end in [line.eye, line.target] {
    if scene.inside.get(end) is some(obstacle) { remarks.push(:inside(end, obstacle)) }
  }

  remarks
}

fn passages(obstacle: Obstacle) -> List<Passage> {
  obstacle.outlines.map(outline => outline.passage())
}

fn overpasses(obstacles: [Obstacle]) -> List<Remark> {
  var surely = List<Int>(), maybe = List<Int>(), least: Span? = none
  for obstacle in obstacles {
    ways = passages(obstacle)
    if not ways.any(way => way is :over(_, _)) { continue }
    if ways.all(way => way is :over(_, true)) {
      surely.push(obstacle.id)
    } else {
      maybe.push(obstacle.id)
    }

    for way in ways {
      :over(clearance, _) = way else continue
      before = least else clearance
      least = Span { low: min(before.low, clearance.low), high: min(before.high, clearance.high) }
    }
  }

  var remarks = List<Remark>()
  if least is some(clearance) { remarks.push(:passes_over(surely, maybe, clearance)) }

  // A clear view has an obstacle with no outlines only if that's lower than both its ends.
  unlocated = obstacles.filter(it => it.outlines.is_empty()).map(it => it.id)
  if not unlocated.is_empty() { remarks.push(:lower_than_ends(unlocated)) }
  remarks
}

fn hindrances(scene: Scene, line: Sightline, obstacles: [Obstacle]) -> List<Remark> {
  near = obstacles.filter(it => passages(it).has(:near_top)).map(it => it.id)
  endless = obstacles.map(it => it.id).filter(id => scene.height_of(id) is none)
  lacking = [line.eye, line.target].filter(id => scene.height_of(id) is none)

  var remarks = List<Remark>()
  if not near.is_empty() { remarks.push(:near_top(near)) }
  if not lacking.is_empty() and endless.size < obstacles.size {
    remarks.push(:ends_lack_heights(lacking))
  }

  if lacking.is_empty() and not endless.is_empty() { remarks.push(:endless(endless)) }
  remarks
}
