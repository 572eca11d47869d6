import ../testing/outlines { outline_of, square }

test "an obstacle blocks a view only if it's between the eye and the target" {
  expect square(4000, -1000).verdict() == :blocked
  expect square(each(-3000, 11_000), -1000).verdict() == :clear
  expect square(4000, each(-2500, 500)).verdict() == :clear
}

test "a near miss or a near hit is uncertain once the error could undo it" {
  expect square(4000, 100, slack: 99).verdict() == :clear
  expect square(4000, -100, slack: 99).verdict() == :blocked
  expect square(4000, each(100, -100), slack: 100).verdict() == :uncertain
  expect square(10_020, -1000).verdict() == :uncertain
}

test "a view straight through two corners is blocked" {
  expect outline_of([(4000, 0), (5000, -1000), (6000, 0), (5000, 1000)], 50).verdict() == :blocked
}

test "a slanted wall that passes behind the witness is no obstacle" {
  wall = [(-3000, -1000), (3000, 5000), (2500, 5500), (-3500, -500)]
  expect outline_of(wall, 50).verdict() == :clear
}

test "one sure obstacle blocks a view, and one doubtful one stops it from being clear" {
  (across, aside) = (square(4000, -1000), square(4000, 500))
  expect judge([]) == :clear
  expect judge([[aside], [aside, aside]]) == :clear
  expect judge([[aside], [aside, across]]) == :uncertain
  expect judge([[aside], []]) == :uncertain
  expect judge([[], [across, across]]) == :blocked
}
