// What it takes for a thing to have enough measurements.
//
// A survey starts from a triangle whose three sides were all taped. Each further point has to be
// held by points that are already located. The solver proposes an order, and this file checks it.
import ./scene { Mark, Measurement }
import ./thing { Kind }

pub table Standing | label: Str {
  fixed            | "Fixed"
  mirrored         | "Mirrored"
  approximate      | "Approximate"
}

pub fn is_taped(tapes: [Measurement], a: Mark, b: Mark) -> Bool {
  tapes.any(tape => tape.reading.joins(a, b))
}

// Three corners of one van would say nothing about where the van is.
fn is_triangle(tapes: [Measurement], a: Mark, b: Mark, c: Mark) -> Bool {
  are_apart = a.thing != b.thing and c != a and c != b
  are_apart and is_taped(tapes, a, b) and is_taped(tapes, b, c) and is_taped(tapes, c, a)
}

// A point needs tapes to two different points. Since corners are square, a rectangle's third corner
// needs only one, and its fourth needs none.
pub fn is_held(tapes: [Measurement], mark: Mark, located: [Mark]) -> Bool {
  siblings = located.count(other => other.thing == mark.thing)
  anchor = located.first_where(other => is_taped(tapes, mark, other)) else return siblings >= 3
  siblings >= 2 or located.any(other => other != anchor and is_taped(tapes, mark, other))
}

pub fn is_chain(tapes: [Measurement], order: [Mark]) -> Bool {
  claim result
    == (order.size >= 3
      and is_triangle(tapes, order[0], order[1], order[2])
      and every at in 3..order.size {
        not order[..at].has(order[at]) and is_held(tapes, order[at], order[..at])
      })

  if order.size < 3 or not is_triangle(tapes, order[0], order[1], order[2]) { return false }
  for at in 3..order.size {
    if order[..at].has(order[at]) or not is_held(tapes, order[at], order[..at]) { return false }
  }

  true
}

// `located` is a chain, or else is empty. `place_count` is how many places the solver found.
pub fn standing_of(id: Int, kind: Kind, located: [Mark], place_count: Size) -> Standing {
  claim (result == :approximate) == not is_covered(id, kind, located)
  claim if place_count > 1 { result != :fixed }

  if not is_covered(id, kind, located) { return :approximate }
  if place_count > 1 { :mirrored } else { :fixed }
}

// Whether every point of the thing is located.
pub fn is_covered(id: Int, kind: Kind, located: [Mark]) -> Bool {
  has_others = located.has(Mark { thing: id, corner: 1 })
    and located.has(Mark { thing: id, corner: 2 })
    and located.has(Mark { thing: id, corner: 3 })
  located.has(Mark { thing: id }) and (has_others or not kind.has_corners())
}

spec fn leads_away(tape: Measurement, id: Int) -> Bool {
  (tape.reading.from.thing == id) != (tape.reading.to.thing == id)
}

// Whatever else is so, nothing is located unless two different measurements tie it to other things.
pub proof fn a_located_thing_has_two_tapes(
  tapes: [Measurement],
  order: [Mark],
  id: Int,
  kind: Kind,
) {
  require is_chain(tapes, order) and is_covered(id, kind, order)
  claim any a in tapes {
    any b in tapes { a != b and leads_away(a, id) and leads_away(b, id) }
  }

  // The first of its points to be located had no help from the others.
  if order.find_where(mark => mark.thing == id) is some(first) and first >= 3 {
    prove order[..first].count(other => other.thing == order[first].thing) == 0
    prove is_held(tapes, order[first], order[..first])
  }
}
