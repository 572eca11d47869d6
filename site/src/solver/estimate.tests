// Point 2 is taped to each end of an 8 m baseline that has next to no error.
fn apex(at: Point, error: F64) -> Estimate? {
  layout = [vec2(0.0, 0.0), vec2(8.0, 0.0), at]
  ties = [
    Tie { id: 0, rule: :tape(1, 0, 1, 8.0), error: 0.0001 },
    Tie { id: 1, rule: :tape(2, 0, 2, at.length()), error },
    Tie { id: 2, rule: :tape(3, 1, 2, (at - layout[1]).length()), error },
  ]
  (try estimates(ties, layout, Baseline { origin: 0, ahead: 1 }, 3)).get(2)
}

test "a margin covers the worst case, curve and all, with little to spare" {
  // With both tapes of 5 m short by 0.2, the height drops from 3 to the root of 4.8² − 4².
  worst = 3.0 - (4.8 * 4.8 - 16.0).sqrt()
  estimate = apex(vec2(4.0, 3.0), 0.2) else panic("not held")
  expect worst <= reach(estimate.sways, vec2(0.0, 1.0)) <= worst * 1.05
}

test "a triangle that could be flat doesn't hold its apex" {
  expect apex(vec2(4.0, each(0.0, 0.3)), 0.02) is none
  expect apex(vec2(4.0, 0.6), 0.02) is not none
}

test "however near to flat a triangle is, a margin that's given covers the worst case" {
  height = 0.39 + F64(each(0..60)) * 0.002
  worst = height - max((height.hypot(4.0) - 0.02).powi(2) - 16.0, 0.0).sqrt()
  estimate = apex(vec2(4.0, height), 0.02) else return
  expect worst <= reach(estimate.sways, vec2(0.0, 1.0))
}

test "a region reaches as far as the sways do" {
  estimate = Estimate { at: vec2(5.0, 5.0), sways: Frozen.of([vec2(1.0, 0.0), vec2(-1.0, 0.5)]) }
  expect (estimate.region().map(point => point.x).max() else 0.0).is_near(7.0, 1e-9)
  expect (estimate.region().map(point => point.y).min() else 0.0).is_near(4.5, 1e-9)
}

test "a solution accounts for the ground around it, but not for its mirror image's" {
  layout = [vec2(0.0, 0.0), vec2(8.0, 0.0), vec2(4.0, 3.0)]
  ties = [(0, 1, 8.0), (0, 2, 5.0), (1, 2, 5.0)].map(((from, to, length)) => Tie {
    id: from + to - 1,
    rule: :tape(0, from, to, length),
    error: 0.1,
  })

  solution = Solution.near(ties, layout, Baseline { origin: 0, ahead: 1 }, 3) else panic("not held")
  (size, is_accounted_for) = each((2.0, true), (6.0, false))
  var bounds = copy solution.estimates
  bounds[2].sways = Frozen.of([vec2(0.0, 0.0), vec2(1.0, 0.0), vec2(0.0, size)])
  expect solution.accounts_for(bounds) == is_accounted_for
}
