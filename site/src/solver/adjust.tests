fn tape(from: Int, to: Int, length: F64, error: F64 = 0.1) -> Tie {
  Tie { id: 0, rule: :tape(0, from, to, length), error }
}

fn gap(layout: [Point], from: Int, to: Int) -> F64 { (layout[to] - layout[from]).length() }

const rough: List<Point> = [vec2(0.0, 0.0), vec2(9.0, 1.0), vec2(7.0, 8.0), vec2(-1.0, 3.0)]

test "a rough triangle is pulled to its tapes, and a point with none stays put" {
  layout = pulled_together([tape(0, 1, 3.0), tape(1, 2, 4.0), tape(0, 2, 5.0)], rough)
  expect (layout[1] - layout[0]).cross(layout[2] - layout[1]).is_near(12.0, 1e-4)
  expect layout[3] == rough[3]
}

test "a tape with half the error has four times the say" {
  layout = reconciled([tape(0, 1, 10.0, error: 0.1), tape(0, 1, 10.1, error: 0.2)], rough)
  expect gap(layout, 0, 1).is_near(10.02, 1e-4)
}

test "tapes that can all be met are, even if their average leaves one out" {
  ties = [tape(0, 1, 10.0), tape(0, 1, 10.0), tape(0, 1, each(10.19, 10.2))]
  expect not agrees(ties, adjusted(ties, rough))
  expect agrees(ties, reconciled(ties, rough))
}

test "tapes that are just too far apart can't be met" {
  ties = [tape(0, 1, 10.0), tape(0, 1, 10.201)]
  expect not agrees(ties, reconciled(ties, rough))
}

test "square corners make a rectangle" {
  corners = List.filled_by(4, at => Tie {
    id: 0,
    rule: :square(at, (at + 1) % 4, (at + 2) % 4),
    error: 0.003,
  })

  layout = pulled_together(corners + [tape(0, 1, 12.0), tape(1, 2, 5.0)], rough)
  expect gap(layout, 1, 3).is_near(13.0, 1e-4)
}

test "two points in one place are parted" {
  layout = reconciled([tape(0, 1, 2.0)], [vec2(1.0, 1.0), vec2(1.0, 1.0)])
  expect gap(layout, 0, 1).is_near(2.0, 1e-4)
}
