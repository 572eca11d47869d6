import ./length { Length }
import ./scene { Corner, Reading }

fn tapes_between(ends: [(Mark, Mark)]) -> List<Measurement> {
  meter = Length.read("1 m") else panic("not a length")
  ends.map(((from, to)) => Measurement {
    number: 1,
    reading: Reading { from, to, distance: meter, error: meter },
  })
}

const a = Mark { thing: 1 }
const b = Mark { thing: 2 }
const c = Mark { thing: 3 }
const d = Mark { thing: 4 }

fn van(corner: Corner) -> Mark { Mark { thing: 5, corner } }

test "a chain starts with a whole triangle, which isn't all on one thing" {
  expect is_chain(tapes_between([(a, b), (c, b), (a, c)]), [a, b, c])
  expect not is_chain(tapes_between([(a, b), (c, b)]), [a, b, c])
  own = tapes_between([(van(0), van(1)), (van(1), van(2)), (van(0), van(2))])
  expect not is_chain(own, [van(0), van(1), van(2)])
}

test "the same distance taped twice doesn't hold a point" {
  expect is_chain(tapes_between([(a, b), (c, b), (a, c), (d, a), (b, d)]), [a, b, c, d])
  expect not is_chain(tapes_between([(a, b), (c, b), (a, c), (d, a), (a, d)]), [a, b, c, d])
}

test "a van needs its width as well as two corners" {
  side = tapes_between([(a, b), (a, van(0)), (b, van(0)), (b, van(1)), (van(0), van(1))])
  order = [a, b, van(0), van(1), van(2), van(3)]
  expect not is_chain(side, order)
  expect is_chain(side + tapes_between([(van(1), van(2))]), order)
  expect standing_of(5, :van, order[..5], 1) == :approximate
  expect standing_of(5, :van, order, 1) == :fixed
  expect standing_of(5, :van, order, 2) == :mirrored
}
