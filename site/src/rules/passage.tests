import ../testing/outlines { outline_of, square }
import ./profile { End, Profile }

// A height in centimeters, give or take two.
fn about(centimeters: Int) -> Span {
  Span { low: (centimeters - 2) * 10_000, high: (centimeters + 2) * 10_000 }
}

// The top is at 1.40 m.
fn past(outline: Outline, eye: Int?, target: Int?) -> Passage {
  (from, to) =
    (End { height: eye.map(it => about(it)) }, End { height: target.map(it => about(it)) })
  Outline { ..outline, profile: Profile { eye: from, target: to, top: about(140) } }.passage()
}

test "the clearance is taken at whichever side the line is lower, with every error against it" {
  (eye, target) = each((180, 130), (130, 180))
  expect past(square(4000, -1000, slack: 0), eye, target) == :over(about(10).minus(about(0)), true)
}

test "a line that's over the near side may still hit the far one" {
  expect past(square(4000, -1000), 180, 90) == :through
  expect past(square(4000, -1000), 90, 180) == :through
  expect past(square(4000, -1000), 180, 115) == :near_top
}

test "a line that could just touch the top isn't clear, and one that's at most level is blocked" {
  for (height, verdict) in [
    (145, Verdict.clear),
    (144, :uncertain),
    (137, :uncertain),
    (136, :blocked),
  ] {
    expect verdict_on(past(square(4000, -1000), height, height)) == verdict
  }
}

test "a line along an edge is clear if it's high, and in doubt if it's low" {
  expect past(square(4000, 0), 180, 180) is :over(_, false)
  expect past(square(4000, 0), 100, 100) == :near_edge
}

test "only what's between the two ends counts" {
  expect past(square(each(-3000, 11_000), -1000), 100, 100) == :beside
  expect past(square(-1000, -1000), 150, 400) is :over(_, true)
  expect past(square(9000, -1000), 400, 150) is :over(_, true)
  expect past(square(9000, -1000), 400, 130) == :through
}

test "it's solid, so it blocks a view that never leaves it" {
  hall = outline_of([(-1000, -1000), (11_000, -1000), (11_000, 1000), (-1000, 1000)], 50)
  expect past(hall, 100, 100) == :through
}

test "without an end's height, a view is in doubt unless it surely misses" {
  expect past(square(4000, each(-1000, 0)), 10, none) == :unknown_height
  expect past(square(4000, -1000), none, 300) == :unknown_height
  expect past(square(4000, 500), none, none) == :beside
}

// The obstacle has no height.
fn sheltered(outline: Outline, eye: Int?, target: Int?) -> Passage {
  Outline {
    ..outline,
    profile: Profile { eye: End { shelter: eye }, target: End { shelter: target } },
  }.passage()
}

test "an obstacle blocks only what's past the shelter of an end that's in it" {
  (far_side, passage) =
    each((2949, Passage.beside), (2950, :near_edge), (3050, :near_edge), (3051, :through))
  expect sheltered(square(far_side - 2000, -1000), 3000, none) == passage
  expect sheltered(square(8000, -1000), 3000, none) == :through
  expect sheltered(square(8000, -1000), none, 3000) == :beside
}

test "between two ends that are both in it, whatever their shelters leave is in doubt" {
  hall = outline_of([(-1000, -1000), (11_000, -1000), (11_000, 1000), (-1000, 1000)], 50)
  expect sheltered(hall, 3000, 3000) == :indoors and verdict_on(:indoors) == :uncertain
  expect sheltered(hall, 3000, none) == :through and sheltered(hall, none, 3000) == :through
  expect sheltered(Outline { ..hall, reach: Span { low: 5800, high: 5900 } }, 3000, 3000) == :beside
}

test "a line that climbs out of a van only has to be over its top once it's past the shelter" {
  van = outline_of([(-1000, -1000), (5000, -1000), (5000, 1000), (-1000, 1000)], 0)
  profile = Profile {
    eye: End { height: about(100), shelter: 3000 },
    target: End { height: about(300) },
    top: about(140),
  }

  :over(clearance, true) = Outline { ..van, profile }.passage() else panic("it isn't over")
  expect clearance.low == 160_000
}
