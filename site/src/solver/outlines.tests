import ../rules/profile { End }
import ../testing/outlines { outline_of }

fn swaying(x: F64, y: F64, sideways: F64) -> Estimate {
  Estimate { at: vec2(x, y), sways: Frozen.of([vec2(0.0, sideways)]) }
}

fn gap(eye: Estimate, target: Estimate, corner: Estimate) -> Span? {
  (try zone(eye, target, Arm.between(eye, target), corner)).y
}

test "a witness who's out by 100 mm moves the line by a fifth of that, four fifths of the way along" {
  // The other 3 mm are for the arc and for safety.
  found = gap(swaying(0.0, 0.0, 0.1), swaying(10.0, 0.0, 0.0), swaying(8.0, 1.0, 0.0))
  expect found == Span { low: 977, high: 1023 }
}

test "a target that may be 100 mm nearer or farther has a reach to match" {
  target = Estimate { at: vec2(10.0, 0.0), sways: Frozen.of([vec2(0.1, 0.0)]) }
  found = outline(swaying(0.0, 0.0, 0.0), target, List.filled(4, swaying(8.0, 1.0, 0.0)))
  expect found?.reach == Span { low: 9895, high: 10_105 }
}

test "an error that moves everything alike doesn't affect the view" {
  found = gap(swaying(0.0, 0.0, 0.1), swaying(10.0, 0.0, 0.1), swaying(8.0, 1.0, 0.1))
  expect found == Span { low: 1000, high: 1000 }
}

test "a view is known to be indoors if that's sure from either end" {
  hall = [(-1000, -1000), (11_000, -1000), (11_000, 1000), (-1000, 1000)]
  profile = Profile { eye: End { shelter: 1000 }, target: End { shelter: 1000 } }
  (sure, loose) =
    (Outline { ..outline_of(hall, 50), profile }, Outline { ..outline_of(hall, 1000), profile })
  expect sure.passage() == :indoors and loose.passage() == :near_edge
  expect sharper(sure, loose) == sure and sharper(loose, sure) == sure
}
