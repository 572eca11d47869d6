import vectors { vec2 }

const layout: List<Point> = [vec2(0.0, 0.0), vec2(8.0, 0.0), vec2(0.0, 0.0)]

fn places(rules: [tie.Rule]) -> List<Point> {
  candidates(rules.map(rule => Tie { id: 0, rule, error: 0.1 }), 2, layout, 0.0)
}

test "two tapes meet in two mirrored places" {
  expect places([:tape(1, 0, 2, 5.0), :tape(2, 2, 1, 5.0)]) == [vec2(4.0, 3.0), vec2(4.0, -3.0)]
}

test "a square corner and a diagonal do too" {
  expect places([:square(0, 1, 2), :tape(1, 0, 2, 10.0)]) == [vec2(8.0, -6.0), vec2(8.0, 6.0)]
}
