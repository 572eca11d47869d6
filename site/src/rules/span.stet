// Arithmetic on numbers that are only known to lie in a range.

// In millimeters, this is 100 km. Products of such lengths fit easily in an Int.
pub const limit = 100_000_000

pub type Millimeters = Int where -limit <= it <= limit

pub data Span { low: Int, high: Int }

// The lengths that something could have.
pub type Extent = Span where -limit <= it.low <= limit and -limit <= it.high <= limit

pub fn Span.has(self, value: Int) -> Bool { @low <= value <= @high }

pub fn Span.minus(self, other: Span) -> Span {
  Span { low: @low - other.high, high: @high - other.low }
}

pub fn Span.times(self, other: Span) -> Span {
  (a, b, c, d) = (@low * other.low, @low * other.high, @high * other.low, @high * other.high)
  Span { low: min(min(a, b), min(c, d)), high: max(max(a, b), max(c, d)) }
}

pub proof fn product_is_in_span(xs: Span, ys: Span, x: Int, y: Int) {
  require xs.has(x) and ys.has(y)
  claim xs.times(ys).low <= x * y <= xs.times(ys).high
}

pub fn Span.joined(self, other: Span) -> Span {
  Span { low: min(@low, other.low), high: max(@high, other.high) }
}

// What a straight run from `start` to `end` could be at a point along it, which is `done` from the
// start and has `left` to go. Neither of those is really negative, whatever its span allows.
pub fn Span.between(start: Span, end: Span, done: Span, left: Span) -> Span {
  Span {
    low: least_between(start.low, end.low, done, left),
    high: -least_between(-start.high, -end.high, done, left),
  }
}

fn least_between(start: Int, end: Int, done: Span, left: Span) -> Int {
  if start <= end {
    start + share_of(end - start, done.low, left.high)
  } else {
    end + share_of(start - end, left.low, done.high)
  }
}

// It's rounded down.
fn share_of(whole: Int, part: Int, rest: Int) -> Int {
  if part <= 0 { 0 } else { whole * part / (part + max(rest, 0)) }
}

// The number `amount` / `per`, which needn't be whole.
pub spec data Ratio { amount: Int, per: Int }

pub spec fn Ratio.is_at_most(self, other: Ratio) -> Bool {
  @amount * other.per <= other.amount * @per
}

pub spec fn Span.holds(self, it: Ratio) -> Bool {
  it.per > 0 and @low * it.per <= it.amount <= @high * it.per
}

pub proof fn wider_span_holds(narrow: Span, wide: Span, it: Ratio) {
  claim if narrow.holds(it) and wide.low <= narrow.low and narrow.high <= wide.high {
    wide.holds(it)
  }
}

pub proof fn keeps_order(a: Ratio, b: Ratio, c: Ratio) {
  claim if a.per > 0 and b.per > 0 and c.per > 0 and a.is_at_most(b) and b.is_at_most(c) {
    a.is_at_most(c)
  }
}

// The run really goes from `first` to `last`, and the point is `gone` from one and `rest` from the
// other.
pub proof fn point_is_between(
  start: Span,
  end: Span,
  done: Span,
  left: Span,
  first: Int,
  last: Int,
  gone: Ratio,
  rest: Ratio,
) {
  require start.has(first) and end.has(last) and done.holds(gone) and left.holds(rest)
  require gone.per == rest.per
    and gone.amount >= 0
    and rest.amount >= 0
    and gone.amount + rest.amount > 0
  claim if Span.between(start, end, done, left) returns found {
    found.holds(Ratio {
      amount: first * rest.amount + last * gone.amount,
      per: gone.amount + rest.amount,
    })
  }

  if Span.between(start, end, done, left) returns _ {
    least_is_least(start.low, end.low, done, left, gone, rest)
    least_is_least(-start.high, -end.high, done, left, gone, rest)
  }
}

proof fn least_is_least(start: Int, end: Int, done: Span, left: Span, gone: Ratio, rest: Ratio) {
  require done.holds(gone) and left.holds(rest)
  require gone.per == rest.per and gone.amount >= 0 and rest.amount >= 0
  claim if least_between(start, end, done, left) returns least {
    least * (gone.amount + rest.amount) <= start * rest.amount + end * gone.amount
  }

  if least_between(start, end, done, left) returns _ {
    if start <= end {
      share_is_least(end - start, done, left, gone, rest)
    } else {
      share_is_least(start - end, left, done, rest, gone)
    }
  }
}

proof fn share_is_least(whole: Int, done: Span, left: Span, gone: Ratio, rest: Ratio) {
  require whole >= 0 and done.holds(gone) and left.holds(rest)
  require gone.per == rest.per and gone.amount >= 0 and rest.amount >= 0
  claim share_of(whole, done.low, left.high) * (gone.amount + rest.amount) <= whole * gone.amount

  if done.low > 0 {
    (share, total) = (share_of(whole, done.low, left.high), gone.amount + rest.amount)
    prove done.low * rest.amount <= done.low * left.high * rest.per
    prove done.low * total <= gone.amount * (done.low + left.high)
  }
}

// The whole millimeters that cover `meters` and `margin` to either side of it.
pub fn Span.around(meters: F64, margin: F64) -> Extent? {
  Span {
    low: try ((meters - margin) * 1000.0).floor().to_int(-limit, limit),
    high: try ((meters + margin) * 1000.0).ceil().to_int(-limit, limit),
  }
}

test "a span is rounded outward, and there's none for what isn't a number" {
  expect Span.around(1.0, 0.0012) == Span { low: 998, high: 1002 }
  expect Span.around(1.0, each(F64.nan(), F64.infinity())) is none
}

fn span(low: Int, high: Int) -> Span { Span { low, high } }

test "a point along a run is bounded whichever way the run slopes, and never past its ends" {
  (low, high) = (span(0, 10), span(100, 110))
  expect Span.between(low, high, span(2, 3), span(7, 8)) == span(20, 40)
  expect Span.between(high, low, span(2, 3), span(7, 8)) == span(70, 90)
  expect Span.between(low, high, span(1, 1), span(2, 2)) == span(33, 44)
  expect Span.between(low, high, span(-5, 5), span(-5, 5)) == span(0, 110)
}
