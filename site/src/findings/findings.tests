import random
import vectors { vec2 }
import ../rules/sight { Verdict }
import ../rules/support { Standing }
import ../rules/thing { Pose, Thing, middle_of }
import ../testing/scenes { look, sketched, tape, tape_from_posts, three_posts }
import ../testing/streets { Setting, spread, unclear_street }
import ./placed { poses_near }
import ./wording

// Ann is to look at R, at (0, 6), past a van that covers x from 2 to 6, and y from 2 to 4.
fn street() -> Scene {
  var scene = three_posts([("Ann", :witness, 9.0, 3.0), ("Van", :van, 4.0, 3.0)])
  tape_from_posts(edit scene, "Van (D)", vec2(2.0, 4.0))
  tape_from_posts(edit scene, "Van (C)", vec2(6.0, 4.0))
  tape(edit scene, [("Van (B)", "Van (C)", 2.0)])
  look(edit scene, "Ann", "R")
  scene
}

fn sighting(scene: Scene) -> Sighting { Findings.of(scene).sightings[0] }

fn ann(scene: Scene) -> Placed { Findings.of(scene).things[3] }

test "a view is clear or blocked unless it grazes the van" {
  // The line from (9, 3) goes right through corner C.
  (y, verdict) = each((3.5, Verdict.clear), (3.03, :uncertain), (2.97, :uncertain), (2.5, :blocked))
  var scene = street()
  tape_from_posts(edit scene, "Ann", vec2(9.0, y))
  expect sighting(scene).verdict == verdict
}

test "the same view is uncertain when its witness is less sure of her place" {
  var scene = street()
  tape_from_posts(edit scene, "Ann", vec2(9.0, each(3.5, 2.5)), error: 0.4)
  expect sighting(scene).verdict == :uncertain
  expect sighting(scene).reason is :too_close([5], some(_))
}

test "a spot that could be on either side of the van's near wall is neither seen nor hidden" {
  // From Ann, the van's near wall is at x = 6.
  (x, verdict) = each((6.7, Verdict.clear), (6.1, :uncertain), (5.9, :uncertain), (5.3, :blocked))
  var scene = street()
  tape_from_posts(edit scene, "Ann", vec2(12.0, 3.0))
  scene.place(Thing("Door", :spot, vec2(x, 3.0)))
  tape_from_posts(edit scene, "Door", vec2(x, 3.0), error: 0.2)
  look(edit scene, "Ann", "Door")
  expect Findings.of(scene).sightings[1].verdict == verdict
}

test "a view whose ends are too loose to give it a direction isn't blamed on a mirror" {
  var scene = street()
  scene.place(Thing("Door", :spot, vec2(9.0, 7.0)))
  tape_from_posts(edit scene, "Ann", vec2(9.0, 6.0), error: 0.5)
  tape_from_posts(edit scene, "Door", vec2(9.0, 7.0), error: 0.5)
  look(edit scene, "Ann", "Door")
  found = Findings.of(scene)
  expect found.things.all(it => it.standing == :fixed)
  expect wording.reason(scene, found, found.sightings[1])
    == "The measurements leave too much room to say whether it's blocked by Van."
}

test "a clear view says how near it passes" {
  var scene = street()
  tape_from_posts(edit scene, "Ann", vec2(9.0, 6.0))
  :passes(some(graze)) = sighting(scene).reason else panic("it isn't clear")
  expect (Int(graze.gap) - 2_000_000).abs() <= 1000
}

test "a view from a mirrored place is uncertain if the two places differ" {
  var scene = street()
  tape_from_posts(edit scene, "Ann", vec2(9.0, 4.0), posts: "PQ")
  expect ann(scene).standing == :mirrored
  expect ann(scene).at.ghosts.map(ghost => ghost[0].map(it => it.round_to(2))) == [vec2(9.0, -4.0)]
  expect (sighting(scene).verdict, sighting(scene).reason) == (:uncertain, :mirrored([5]))
}

test "a view from a mirrored place is decided if the two places agree" {
  var scene = street()
  tape_from_posts(edit scene, "Ann", vec2(9.0, 6.0), posts: "PR")
  expect (ann(scene).standing, sighting(scene).verdict) == (:mirrored, :clear)
}

test "a rough distance that fits both of a witness's places doesn't pick one" {
  // At (3, 0.6) she's 6.18 m from R and behind the van. At (3, -0.6) she's 7.25 m off, and isn't.
  var scene = street()
  tape_from_posts(edit scene, "Ann", vec2(3.0, 0.6), posts: "PQ")
  tape(edit scene, [("R", "Ann", 6.5)], error: 1.0)
  expect (ann(scene).standing, sighting(scene).verdict) == (:mirrored, :uncertain)
}

test "a rough distance doesn't hide a careful one between the same points" {
  var scene = street()
  tape(edit scene, [("P", "Ann", 3.5)], error: 1.0)
  tape_from_posts(edit scene, "Ann", vec2(4.0, 1.0), posts: "PQ")
  expect ann(scene).standing == :mirrored
}

test "a witness who's taped to two of three posts isn't fixed by a tape that only hangs on her" {
  var scene = three_posts([("Ann", :witness, 7.0, each(7.0, -7.0)), ("Bo", :witness, 12.0, 3.0)])
  tape_from_posts(edit scene, "Ann", vec2(7.0, 9.0), posts: "PQ")
  tape(edit scene, [("Ann", "Bo", 7.8)])
  expect Findings.of(scene).things.map(it => it.standing)
    == [Standing.fixed, :fixed, :fixed, :mirrored, :approximate]
}

test "where people are sketched changes no standing, if three landmarks are plainly sketched" {
  var rng = random.new(each(0..100))
  var scene = three_posts([])
  var places: List<Point> = [vec2(0.0, 0.0), vec2(8.0, 0.0), vec2(0.0, 6.0)]
  var names: List<Text> = ["P", "Q", "R"]
  for at in 0..3 {
    place = vec2(spread(edit rng, 15.0), spread(edit rng, 15.0))
    scene.place(Thing("W{at}", :witness, place))
    for other in rng.sample(List.filled_by(names.size, it => Int(it)), 2) {
      tape(edit scene, [(names[other], "W{at}", (place - places[other]).length())])
    }

    names.push("W{at}")
    places.push(place)
  }

  standings = Findings.of(scene).things.map(it => it.standing)
  expect standings[..3].all(it => it == :fixed)
  for id in 4..=6 {
    scene.move(id, Pose(vec2(0.0, spread(edit rng, 15.0)), 0.0, 0.0, 0.0))
  }

  expect Findings.of(scene).things.map(it => it.standing) == standings
}

test "an unmeasured witness or obstacle makes a view uncertain, unless the obstacle is low" {
  var scene = street()
  expect sighting(scene).reason == :unmeasured([4])
  tape_from_posts(edit scene, "Ann", vec2(9.0, 6.0))
  hedge = scene.place(Thing("Hedge", :hedge, vec2(40.0, 40.0)))
  expect (sighting(scene).verdict, sighting(scene).reason) == (:uncertain, :unmeasured([hedge]))
  scene.set_low(hedge, true)
  expect sighting(scene).verdict == :clear
}

test "a thing that rests on measurements in conflict is approximate" {
  var scene = street()
  tape_from_posts(edit scene, "Ann", vec2(9.0, 6.0), posts: "PQ")
  tape(edit scene, [("R", "Ann", 9.5)])
  expect (ann(scene).standing, sighting(scene).verdict) == (:approximate, :uncertain)

  scene.set_aside(13, true)
  expect ann(scene).standing == Standing.mirrored
  row = Findings.of(scene).rows[12]
  expect row.fit == :set_aside and (row.difference() + 500_000).abs() < 1000
}

// R is really at (13, -1), and the van covers x from 21.5 to 27.5 and y from 1.3 to 3.3. The same
// tapes fit R at (13, 1), with the van's y from -1.3 to 0.7.
fn curb() -> Scene {
  var scene = sketched([
    ("P", :lamppost, 1.5, 0.0), ("Q", :lamppost, 26.0, 0.0), ("R", :hydrant, 14.0, -1.3),
    ("Van", :van, 24.0, 0.5),
  ])
  tape(
    edit scene,
    [
      ("P", "Q", 27.0), ("P", "R", 13.04), ("Q", "R", 14.04),
      ("P", "Van (A)", 21.54), ("Q", "Van (A)", 5.65), ("R", "Van (A)", 8.81),
      ("P", "Van (B)", 27.53), ("Q", "Van (B)", 1.39), ("R", "Van (B)", 14.68),
      ("Van (A)", "Van (B)", 6.0), ("Van (B)", "Van (C)", 2.0),
    ],
    error: 0.025,
  )
  look(edit scene, "P", "Q")
  scene
}

test "a rough sketch of things along a curb doesn't fix which way round they are" {
  found = Findings.of(curb())
  expect found.things.map(it => it.standing) == [Standing.fixed, :fixed, :mirrored, :mirrored]
  expect not found.is_oriented
  expect (found.sightings[0].verdict, found.sightings[0].reason) == (:uncertain, :mirrored([4]))

  // They're drawn on the sides where they were sketched, and the other way round is shown too.
  (q, van) = (found.things[1].at.points[0], found.things[3].at)
  expect found.things[2].at.points[0].y < 0.0 < van.points[0].y
  expect (van.points[2] - q).length().is_near(3.34, 0.03)
  expect van.ghosts.size == 1 and (van.ghosts[0][2] - q).length().is_near(0.86, 0.03)
}

test "a tape to a third corner settles it, whichever way it was sketched" {
  (distance, verdict) = each((3.34, Verdict.clear), (0.86, :blocked))
  var scene = curb()
  tape(edit scene, [("Q", "Van (C)", distance)], error: 0.025)
  found = Findings.of(scene)
  expect found.things.all(it => it.standing == :fixed) and found.conflicts.is_empty()
  expect found.sightings[0].verdict == verdict
}

test "tapes that fit only the mirror image of a plain sketch conflict, and don't turn it over" {
  y = each(4.5, 6.0, 9.0)
  var scene = curb()
  scene.place(Thing("S", :sign, vec2(13.0, y)))
  tape(edit scene, [("P", "S", y.hypot(13.0)), ("Q", "S", y.hypot(14.0)), ("R", "S", y + 1.0)])
  tape(edit scene, [("Q", "Van (C)", 0.86)], error: 0.025)
  found = Findings.of(scene)
  expect found.conflicts.any(it => it.suspects.has(15))
  expect found.things[4].at.points[0].y > y - 1.0
}

test "a flip is drawn even if an approximate object has to be searched for to go with it" {
  (setting, seed, id) = each((Setting.corner, 197, 2), (:both_curbs, 22, 3))
  var rng = random.new(seed)
  var scene = unclear_street(edit rng, setting).scene
  goal =
    middle_of(Findings.of(scene).things[id - 1].at.next_ghost() else panic("it isn't mirrored"))
  for (other, pose) in poses_near(scene, id, goal) { scene.flip(other, pose) }
  found = Findings.of(scene)
  expect (middle_of(found.things[id - 1].at.points) - goal).length() < 0.5
  for row in found.rows {
    expect row.difference().abs() <= row.measurement.reading.error.microns + 100
  }
}
