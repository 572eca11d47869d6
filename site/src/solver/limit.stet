// What a margin is worked out from: a tie, or an alignment that stands in for one.
import ../rules/thing { Point }
import ./alignment { Alignment }
import ./estimate { Arm, Estimates }
import ./tie { Constraint, Slope, Tie }

pub type Limit = tie(Tie) | alignment(Alignment)

pub fn Limit.id(self) -> Int {
  match self {
    :tie(it) => it.id
    :alignment(it) => it.id
  }
}

pub fn Limit.error(self) -> F64 {
  match self {
    :tie(it) => it.error
    :alignment(it) => it.error
  }
}

pub Limit is Constraint {
  fn points(self) -> List<Int> {
    match self {
      :tie(it) => it.points()
      :alignment(it) => it.points()
    }
  }

  fn strain(self, layout: [Point]) -> F64 {
    match self {
      :tie(it) => it.strain(layout)
      :alignment(it) => it.strain(layout)
    }
  }

  fn slopes(self, layout: [Point]) -> List<Slope> {
    match self {
      :tie(it) => it.slopes(layout)
      :alignment(it) => it.slopes(layout)
    }
  }
}

// The most by which what it measures can differ from a linear estimate of that.
pub fn Limit.curve(self, found: Estimates) -> F64? {
  match self {
    :tie(it) => curve_of(it, found)
    :alignment(it) => it.curve(found)
  }
}

fn curve_of(tie: Tie, found: Estimates) -> F64? {
  var total = 0.0
  for arm in arms_of(tie, found) {
    total += if tie.is_corner() {
      try arm.unseen_turn()
    } else {
      (try arm.turn()) * arm.across / 2.0
    }
  }

  total
}

pub fn Limit.is_swinging_tape(self, found: Estimates) -> Bool {
  self is :tie(tie)
    and not tie.is_corner()
    and arms_of(tie, found).any(arm => arm.along + arm.across > 0.4 * arm.length)
}

fn arms_of(tie: Tie, found: Estimates) -> List<Arm> {
  tie.arms().filter_map(((from, to)) => Arm.between(try found.get(from), try found.get(to)))
}
