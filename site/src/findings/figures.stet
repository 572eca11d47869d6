// Writes a distance beside its margin, so that what's surely apart never reads as if it might
// touch.
import ../rules/length { Units, microns_per_inch }

// Both are in nanometers, and the distance is a whole number of steps.
data Figures { distance: Int, margin: Int, step: Int }

const millimeter = 1_000_000
const centimeter = 10 * millimeter
const inch = 1000 * microns_per_inch

// The coarsest figures that keep a margin less than its distance. Those two are in microns.
fn Figures.of(units: Units, distance: Size, margin: Size) -> Figures {
  claim result.margin >= margin * 1000
  claim if margin < distance { result.margin < result.distance }
  claim (result.distance - distance * 1000).abs() * 2 <= result.step <= inch / 8

  usual = Figures {
    distance: units.round(distance) * 1000,
    margin: units.round_margin(margin) * 1000,
    step: units.step * 1000,
  }

  if usual.margin < usual.distance or margin >= distance { return usual }
  finer: List<Int> = if units == :feet {
    [usual.step, inch / 100, inch / 1000, inch / 10_000]
  } else {
    [usual.step, millimeter / 10, millimeter / 100]
  }

  for step in finer {
    figures = Figures.in_steps(step, distance, margin)
    if figures.margin < figures.distance { return figures }
  }

  Figures.in_steps(
    if units == :feet { inch / 100_000 } else { millimeter / 1000 },
    distance,
    margin,
  )
}

// So little is left to spare that the margin has to cover the rounding of the distance too.
fn Figures.in_steps(step: Int, distance: Size, margin: Size) -> Figures {
  rounded = (distance * 1000 + step / 2) / step * step
  covering = margin * 1000 + (rounded - distance * 1000).abs()
  Figures { distance: rounded, margin: covering.ceil_div(step) * step, step }
}

// Returns the distance and the margin in words.
pub fn write_with_margin(units: Units, distance: Size, margin: Size) -> (Text, Text) {
  figures = Figures.of(units, distance, margin)
  if units == :feet {
    return (in_feet(figures.distance, figures.step), in_feet(figures.margin, figures.step))
  }

  margin_step = if figures.margin % centimeter == 0 { centimeter } else { figures.step }
  (
    "{in_decimals(figures.distance, 1000 * millimeter, figures.step)} m",
    "{in_decimals(figures.margin, centimeter, margin_step)} cm",
  )
}

fn in_feet(amount: Int, step: Int) -> Text {
  if step == Units.feet.step * 1000 { return Units.feet.write(amount / 1000) }
  (feet, inches) = (amount / (12 * inch), "{in_decimals(amount % (12 * inch), inch, step)}\"")
  if feet > 0 { "{feet}' {inches}" } else { inches }
}

// `unit` is `step` times a power of ten.
fn in_decimals(amount: Int, unit: Int, step: Int) -> Text {
  (F64(amount) / F64(unit)).to_fixed("{unit / step}".size - 1)
}
