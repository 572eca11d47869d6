import ../rules/thing { toward }
import ./estimate { estimates }

// Points 0 and 1 are 8 m apart, give or take half a meter. Point 2 is 5 m from each, to 10 cm.
const ties: List<Tie> = [
  Tie { id: 0, rule: :tape(1, 0, 1, 8.0), error: 0.5 },
  Tie { id: 1, rule: :tape(2, 0, 2, 5.0), error: 0.1 },
  Tie { id: 2, rule: :tape(3, 1, 2, 5.0), error: 0.1 },
]

const baseline = Baseline { origin: 0, ahead: 1 }

fn patches_for(holds: [Tie]) -> List<Patch> {
  layout = [vec2(0.0, 0.0), vec2(8.0, 0.0), vec2(0.0, 0.0)]
  patches(holds, 2, estimates(ties[..1], layout, baseline, 3) else panic("not held"), layout)
}

test "the patches have every place that fits, wherever the other points sway to" {
  found = patches_for(ties[1..])
  expect found.size == 2
  (base, near, far) = (each(7.5, 8.0, 8.5), each(4.9, 5.1), each(4.9, 5.1))
  angle = ((near * near + base * base - far * far) / (2.0 * near * base)).acos() * each(1.0, -1.0)
  expect found.count(patch => patch.bounds[2].covers(toward(angle) * near)) == 1
}

test "tapes that can't meet have no patch" {
  expect patches_for([ties[1], Tie { ..ties[2], rule: :tape(3, 1, 2, 2.0) }]).is_empty()
}

test "a search finds layouts all over a patch, and not just the best one" {
  heights = patches_for(ties[1..])[0].search(ties, baseline, 3).map(layout => layout[2].y.abs())
  expect heights.any(height => height < 2.7) and heights.any(height => height > 3.25)
}
