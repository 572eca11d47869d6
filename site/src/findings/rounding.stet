// Writes a distance beside its margin, so that what's surely apart never reads as if it might
// touch.
import ../rules/length { Units, microns_per_inch }

// A distance and its margin, as they're written. All three are in nanometers, and the distance is a
// whole number of steps.
data Rounded { distance: Int, margin: Int, step: Int }

const millimeter = 1_000_000
const centimeter = 10 * millimeter
const inch = 1000 * microns_per_inch

// The coarsest rounding that keeps a margin less than its distance. Those two are in microns.
fn Rounded.of(units: Units, distance: Size, margin: Size) -> Rounded {
  claim result.margin >= margin * 1000
  claim if margin < distance { result.margin < result.distance }
  claim (result.distance - distance * 1000).abs() * 2 <= result.step <= inch / 8

  usual = Rounded {
    distance: units.round(distance) * 1000,
    margin: units.round_margin(margin) * 1000,
    step: units.step * 1000,
  }

  if usual.margin < usual.distance or margin >= distance { return usual }
  finer: List<Int> = if units == :feet {
    [usual.step, inch / 100, inch / 1000, inch / 10_000]
  } else {
    [usual.step, millimeter / 10, millimeter / 100]
  }

  for step in finer {
    rounded = Rounded.in_steps(step, distance, margin)
    if rounded.margin < rounded.distance { return rounded }
  }

  Rounded.in_steps(
    if units == :feet { inch / 100_000 } else { millimeter / 1000 },
    distance,
    margin,
  )
}

// So little is left to spare that the margin has to cover the rounding of the distance too.
fn Rounded.in_steps(step: Int, distance: Size, margin: Size) -> Rounded {
  nearest = (distance * 1000 + step / 2) / step * step
  covering = margin * 1000 + (nearest - distance * 1000).abs()
  Rounded { distance: nearest, margin: covering.ceil_div(step) * step, step }
}

// Returns the distance and the margin in words.
pub fn write_with_margin(units: Units, distance: Size, margin: Size) -> (Text, Text) {
  rounded = Rounded.of(units, distance, margin)
  if units == :feet {
    return (in_feet(rounded.distance, rounded.step), in_feet(rounded.margin, rounded.step))
  }

  margin_step = if rounded.margin % centimeter == 0 { centimeter } else { rounded.step }
  (
    "{in_decimals(rounded.distance, 1000 * millimeter, rounded.step)} m",
    "{in_decimals(rounded.margin, centimeter, margin_step)} cm",
  )
}

fn in_feet(amount: Int, step: Int) -> Text {
  if step == Units.feet.step * 1000 { return Units.feet.write(amount / 1000) }
  (feet, inches) = (amount / (12 * inch), "{in_decimals(amount % (12 * inch), inch, step)}\"")
  if feet > 0 { "{feet}' {inches}" } else { inches }
}

// `unit` is `step` times a power of ten.
fn in_decimals(amount: Int, unit: Int, step: Int) -> Text {
  (F64(amount) / F64(unit)).to_fixed("{unit / step}".size - 1)
}
