import ../testing/outlines { outline_of, square }

fn bounds(outline: Outline) -> (Int, Int, Int, Int, Bool)? {
  chord = try Chord.of(outline)
  (chord.enters.low, chord.enters.high, chord.leaves.low, chord.leaves.high, chord.is_sure)
}

test "a line enters a square at its near side and leaves at its far one, even behind the eye" {
  expect bounds(square(4000, -1000)) == (3950, 4050, 5950, 6050, true)
  expect bounds(square(-1000, -1000)) == (-1050, -950, 950, 1050, true)
  expect bounds(square(4000, each(51, -2051))) is none
}

test "a line along a side may meet it anywhere, or not at all" {
  expect bounds(square(4000, 0)) == (3950, 6050, 3950, 6050, false)
}

test "a line through two corners is sure to cross, whichever way round they go" {
  corners = [(4000, 0), (5000, -1000), (6000, 0), (5000, 1000)]
  outline = outline_of(if each(true, false) { corners.reversed() } else { corners[..] }, 50)
  expect bounds(outline) == (3950, 4100, 5900, 6050, true)
}
