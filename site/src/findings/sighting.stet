// The verdict on a line of sight, and the reason for it.
import ../rules/profile { Profile }
import ../rules/scene { Mark, Scene, Sightline }
import ../rules/sight { Outline, Verdict, judge }
import ../rules/thing { Point }
import ../solver/outlines { outlines }
import ../solver/survey { Survey }
import ./placed { Placed, other_lines }
import ./remarks { Remark, remarks_on }

// How near the line passes to a corner, and how far the error could shift that, in microns.
pub data Graze { corner: Mark, gap: Size, margin: Size }

// The numbers are the ids of things. `other` is any doubt about the rest of the obstacles.
pub type Reason =
  | no_obstacles
  | passes(Graze?)
  | blocked_by(List<Int>)
  | unmeasured(List<Int>)
  | mirrored(List<Int>)
  | too_loose(List<Int>)
  | too_close(List<Int>, Graze?)
  | maybe_over(List<Int>)
  | undrawn_inside(obstacle: Int, other: Reason?)

// `doubles` are the other ways that the line could run, if either end is mirrored.
pub data Sighting {
  line: Sightline,
  verdict: Verdict,
  reason: Reason,
  remarks: List<Remark>,
  doubles: List<(Point, Point)>,
}

pub data Obstacle { id: Int, outlines: List<Outline> }

pub fn Obstacle.verdict(self) -> Verdict { judge([@outlines]) }

fn Obstacle.has_position(self, verdict: Verdict) -> Bool {
  @outlines.any(outline => judge([[outline]]) == verdict)
}

fn Obstacle.has_view_indoors(self) -> Bool {
  @outlines.any(outline => outline.passage() == :indoors)
}

// Every way that an obstacle could lie across a view. There are none if it or either end is
// approximate, whatever the solver says, so a verdict rests on the chain that was checked.
fn outlines_across(
  scene: Scene,
  survey: Survey,
  line: Sightline,
  things: [Placed],
  obstacle: Placed,
) -> List<Outline> {
  claim if obstacle.standing == :approximate or has_loose_end(line, things) { result.is_empty() }
  claim every outline in result {
    outline.profile.has_both_ends_in() == has_both_ends(scene, line, obstacle.id)
  }

  if obstacle.standing == :approximate or has_loose_end(line, things) { return [] }
  network = survey.network
  (eye, target) = (network.points_of(line.eye)[0], network.points_of(line.target)[0])
  profile = Profile.of(scene, line, obstacle.id)
  outlines(survey.drawing.construction, eye, target, network.points_of(obstacle.id), profile)
}

// Whether it's an obstacle that's tall enough to matter to this view.
fn could_block(scene: Scene, line: Sightline, placed: Placed) -> Bool {
  placed.can_block() and not Profile.of(scene, line, placed.id).is_under_both_ends()
}

fn has_loose_end(line: Sightline, things: [Placed]) -> Bool {
  things.any(placed => placed.standing == :approximate and line.ends_at(placed.id))
}

// Every obstacle that could block the view is judged, and nothing else is.
pub spec fn verdict_of(scene: Scene, survey: Survey, line: Sightline, things: [Placed]) -> Verdict {
  tall = things.filter(placed => could_block(scene, line, placed))
  judge(tall.map(placed => outlines_across(scene, survey, line, things, placed)))
}

// The same things with the same standings, wherever they're drawn.
pub spec fn stand_alike(first: [Placed], second: [Placed]) -> Bool {
  first.size == second.size and every at, it in first {
    it.id == second[at].id
      and it.standing == second[at].standing
      and it.can_block() == second[at].can_block()
  }
}

// Where things are drawn doesn't change what's judged, among the first `count` of them.
pub proof fn are_judged_alike(
  one: Scene,
  other: Scene,
  survey: Survey,
  line: Sightline,
  first: [Placed],
  second: [Placed],
  count: Size,
) {
  require identical(one.evidence_only(), other.evidence_only())
  require stand_alike(first, second) and count <= first.size
  claim identical(
    first[..count]
      .filter(it => could_block(one, line, it))
      .map(it => outlines_across(one, survey, line, first, it)),
    second[..count]
      .filter(it => could_block(other, line, it))
      .map(it => outlines_across(other, survey, line, second, it)),
  )

  if count > 0 {
    are_judged_alike(one, other, survey, line, first, second, count - 1)
    prove Profile.of(one, line, first[count - 1].id)
      == Profile.of(other, line, second[count - 1].id)
    prove has_loose_end(line, first) == has_loose_end(line, second)
    prove identical(
      outlines_across(one, survey, line, first, first[count - 1]),
      outlines_across(other, survey, line, second, second[count - 1]),
    )
  }
}

// Nobody is told that a view was clear or blocked on the strength of what's only sketched.
pub spec fn rests_on_tapes(
  verdict: Verdict,
  scene: Scene,
  line: Sightline,
  things: [Placed],
) -> Bool {
  ends_are_located = every end in things {
    if end.id == line.eye or end.id == line.target { end.standing != :approximate }
  }

  match verdict {
    :clear => every placed in things {
      if could_block(scene, line, placed) { ends_are_located and placed.standing != :approximate }
    }
    :blocked => any placed in things {
      could_block(scene, line, placed) and ends_are_located and placed.standing != :approximate
    }
    :uncertain => true
  }
}

spec fn has_both_ends(scene: Scene, line: Sightline, obstacle: Int) -> Bool {
  scene.inside.get(line.eye) == obstacle and scene.inside.get(line.target) == obstacle
}

// A view that's blocked names a culprit, and both its ends are never marked as in one.
pub spec fn Sighting.is_blocked_only_from_outside(self, scene: Scene) -> Bool {
  if @verdict == :blocked {
    @reason is :blocked_by(ids)
      and not ids.is_empty()
      and every id in ids { not has_both_ends(scene, @line, id) }
  }
}

pub fn Sighting.of(scene: Scene, survey: Survey, line: Sightline, things: [Placed]) -> Sighting {
  claim result.line == line
  claim result.verdict == verdict_of(scene, survey, line, things)
  claim rests_on_tapes(result.verdict, scene, line, things)
  claim result.is_blocked_only_from_outside(scene)
  claim if result.reason is :undrawn_inside(id, _) { has_both_ends(scene, line, id) }

  // The reason goes with the verdict, and blames only what does block the view.
  claim (result.verdict == :clear) == (result.reason is :no_obstacles | :passes(_))
  claim (result.verdict == :blocked) == (result.reason is :blocked_by(_))
  claim if result.reason is :blocked_by(ids) {
    every id in ids {
      any placed in things {
        placed.id == id
          and judge([outlines_across(scene, survey, line, things, placed)]) == :blocked
      }
    }
  }

  (verdict, weighed) = weigh(scene, survey, line, things)
  deciding = if verdict == :clear {
    weighed + lower_obstacles(scene, survey, line, things)
  } else {
    weighed
  }

  eye = things.first_where(it => it.id == line.eye) else panic("no such eye")
  target = things.first_where(it => it.id == line.target) else panic("no such target")
  Sighting {
    line,
    verdict,
    reason: reason_for(verdict, line, deciding, things),
    remarks: remarks_on(scene, line, verdict, deciding),
    doubles: other_lines(survey, eye, target),
  }
}

// The verdict, and the obstacles that would each give it alone.
fn weigh(
  scene: Scene,
  survey: Survey,
  line: Sightline,
  things: [Placed],
) -> (Verdict, List<Obstacle>) {
  claim result.0 == verdict_of(scene, survey, line, things)
  claim rests_on_tapes(result.0, scene, line, things)
  claim if result.0 == :blocked { not result.1.is_empty() }
  claim every obstacle in result.1 {
    if result.0 == :blocked { not has_both_ends(scene, line, obstacle.id) }
  }

  claim every obstacle in result.1 {
    if obstacle.has_view_indoors() { has_both_ends(scene, line, obstacle.id) }
  }

  claim every obstacle in result.1 {
    any placed in things {
      placed.id == obstacle.id
        and judge([outlines_across(scene, survey, line, things, placed)]) == result.0
    }
  }

  obstacles = things.filter(placed => could_block(scene, line, placed)).map(placed => Obstacle {
    id: placed.id,
    outlines: outlines_across(scene, survey, line, things, placed),
  })

  verdict = judge(obstacles.map(obstacle => obstacle.outlines))
  (verdict, obstacles.filter(obstacle => obstacle.verdict() == verdict))
}

// Those that are under both ends have no say in the verdict, but a clear view may pass over them.
fn lower_obstacles(
  scene: Scene,
  survey: Survey,
  line: Sightline,
  things: [Placed],
) -> List<Obstacle> {
  lower = things.filter(placed => placed.can_block() and not could_block(scene, line, placed))
  lower.map(it => Obstacle {
    id: it.id,
    outlines: outlines_across(scene, survey, line, things, it),
  })
}

fn reason_for(verdict: Verdict, line: Sightline, deciding: [Obstacle], things: [Placed]) -> Reason {
  claim (verdict == :clear) == (result is :no_obstacles | :passes(_))
  claim (verdict == :blocked) == (result is :blocked_by(_))
  claim if result is :blocked_by(ids) { ids == deciding.map(obstacle => obstacle.id) }

  // No other doubt hides an obstacle's undrawn inside.
  claim (result is :undrawn_inside(_, _))
    == (verdict == :uncertain and deciding.any(it => it.has_view_indoors()))
  claim if result is :undrawn_inside(id, _) {
    deciding.any(it => it.id == id and it.has_view_indoors())
  }

  match verdict {
    :clear => if deciding.is_empty() { :no_obstacles } else { :passes(closest_graze(deciding)) }
    :blocked => :blocked_by(deciding.map(obstacle => obstacle.id))
    :uncertain => {
      around =
        deciding.first_where(it => it.has_view_indoors()) else return doubt(line, deciding, things)
      rest = deciding.filter(it => it.id != around.id)
      :undrawn_inside(around.id, if rest.is_empty() { none } else { doubt(line, rest, things) })
    }
  }
}

fn doubt(line: Sightline, doubtful: [Obstacle], things: [Placed]) -> Reason {
  // A mirror is blamed only for an obstacle that blocks the view in one position, and not in
  // another.
  claim if result is :mirrored(ids) {
    every id in ids {
      any it in doubtful {
        it.id == id and it.has_position(:blocked) and it.has_position(:clear)
      }
    }
  }

  approximate = things.filter(it => it.standing == :approximate).map(it => it.id)
  ids = doubtful.map(obstacle => obstacle.id)
  loose_ends = approximate.filter(id => line.ends_at(id))
  loose = if loose_ends.is_empty() { approximate.filter(id => ids.has(id)) } else { loose_ends }
  if not loose.is_empty() { return :unmeasured(loose) }

  close = doubtful.filter(it => it.has_position(:uncertain))
  if close.is_empty() {
    split = doubtful.filter(it => it.has_position(:blocked) and it.has_position(:clear))
    return if split.is_empty() { :too_loose(ids) } else { :mirrored(split.map(it => it.id)) }
  }

  edges = close.filter(it => it.outlines.any(outline => outline.passage() == :near_edge))
  if edges.is_empty() { return :maybe_over(close.map(obstacle => obstacle.id)) }

  graze = if closest_graze(edges) is some(found) and found.gap <= found.margin {
    some(found)
  } else {
    none
  }

  :too_close(edges.map(obstacle => obstacle.id), graze)
}

// Of the corners between the eye and the target, the one that could come nearest to the line. Those
// that it would pass above don't matter, nor do those of an obstacle that it gets safely out of.
fn closest_graze(obstacles: [Obstacle]) -> Graze? {
  var grazes = List<Graze>()
  for obstacle in obstacles {
    for outline in obstacle.outlines {
      passage = outline.passage()
      if passage is :over(_, _) or (passage == :beside and outline.profile.has_shelter()) {
        continue
      }

      for corner, zone in [outline.a, outline.b, outline.c, outline.d] {
        if zone.x.high < 0 or zone.x.low > outline.reach.high { continue }
        grazes.push(Graze {
          corner: Mark { thing: obstacle.id, corner },
          gap: (zone.y.high + zone.y.low).abs() * 1000 / 2,
          margin: (zone.y.high - zone.y.low) * 1000 / 2,
        })
      }
    }
  }

  grazes.min_by(graze => Int(graze.gap) - graze.margin)
}
