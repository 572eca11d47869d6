// Lengths as an investigator writes them, such as 24' 6 1/2" or 7.48 m.

pub const microns_per_meter = 1_000_000
pub const microns_per_inch = 25_400
pub const microns_per_foot = 12 * microns_per_inch

// From a millimeter to ten kilometers.
pub type Microns = Int where 1_000 <= it <= 10_000_000_000

const microns_per_eighth = microns_per_inch / 8

// A distance that has no unit is taken to be in `large`, and an error in `small`. The page usually
// writes a length in whole `step`s, and a margin in whole `margin_step`s, which are in microns.
pub table Units | label: Str        | large: Str | small: Str | step: Int          | margin_step: Int {
  feet          | "Feet and inches" | "ft"       | "in"       | microns_per_eighth | microns_per_inch
  meters        | "Meters"          | "m"        | "cm"       | 1000               | 10_000
}

// A length keeps the words that it was entered in, so it's never shown rounded or converted.
pub type Length { pub readonly text: Text, pub readonly microns: Microns }

// Only the words are saved, so a file can't show one length and work with another.
pub Length is StandIn {
  fn stand_in(self) -> Text { @text }
  fn from_stand_in(take text: Text) -> Length? { Length.read(text) }
}

// Reads a length that names its unit.
pub fn Length.read(text: Str) -> Length? {
  claim if result is some(length) { length.text == text }

  Length { text, microns: try Microns.of(try whole_microns(text)) }
}

// Reads what was typed in a field. A bare number gets `unit` written after it.
pub fn Length.typed(entry: Str, unit: Str) -> Length? {
  claim if result is some(length) {
    length.text == entry.trim() or length.text == "{entry.trim()} {unit}"
  }

  Length.read(try words_to_keep(entry.trim(), unit))
}

fn words_to_keep(text: Str, unit: Str) -> Text? {
  if has_stray_period(text) { return none }
  if amount(text) is none { text } else { "{text} {unit}" }
}

// A period has to be in a number, or be the last thing in "24 ft.". In "24 ft.6 in" it could be
// either. This is asked only of what's typed, since a saved scene may already have such a length.
fn has_stray_period(written: Str) -> Bool {
  text = respelled(written)
  rest = text.strip_suffix("ft.") else text
  numbers = rest.replace("ft", " ").replace("in", " ").replace("-", " ")
  rest.contains("ft.") or numbers.words().list().has(".")
}

pub type MicronsUp = Int where 0 <= it <= 10_000_000_000

// How far something is above the ground. It's written and kept as a length is, but may be 0.
pub type Elevation { pub readonly text: Text, pub readonly microns: MicronsUp }

pub Elevation is StandIn {
  fn stand_in(self) -> Text { @text }
  fn from_stand_in(take text: Text) -> Elevation? { Elevation.read(text) }
}

pub fn Elevation.read(text: Str) -> Elevation? {
  claim if result is some(elevation) { elevation.text == text }

  // A stray "." would be read as 0.
  if not text.bytes.any(byte => byte.is_digit()) { return none }
  Elevation { text, microns: try MicronsUp.of(try whole_microns(text)) }
}

pub fn Elevation.typed(entry: Str, unit: Str) -> Elevation? {
  claim if result is some(elevation) {
    elevation.text == entry.trim() or elevation.text == "{entry.trim()} {unit}"
  }

  Elevation.read(try words_to_keep(entry.trim(), unit))
}

pub fn Length.meters(self) -> F64 { to_meters(@microns) }

pub fn to_meters(microns: Int) -> F64 { F64(microns) / F64(microns_per_meter) }

pub fn to_microns(meters: F64) -> Size {
  (meters * F64(microns_per_meter)).round().to_int_clamped(0, 1 << 50)
}

// Phones turn straight quotes into curly ones as they're typed.
const spellings: List<(Text, Text)> = [
  ("’", "'"), ("‘", "'"), ("′", "'"), ("''", "in"), ("”", "in"), ("“", "in"), ("\u{2033}", "in"),
  ("\"", "in"), ("'", "ft"), ("feet", "ft"), ("foot", "ft"), ("inches", "in"), ("inch", "in"),
  ("meters", "m"), ("metres", "m"),
]

// The same length in lower case, with each unit spelled in one way.
fn respelled(written: Str) -> Text {
  var text = written.lower_ascii()
  for (spelling, unit) in spellings { text = text.replace(spelling, unit) }
  text
}

fn whole_microns(written: Str) -> Int? { (try total_microns(respelled(written))).round().to_int() }

const metric_units: List<(Text, F64)> = [("mm", 1e3), ("cm", 1e4), ("m", 1e6)]

fn total_microns(text: Str) -> F64? {
  for (unit, microns) in metric_units {
    if text.strip_suffix(unit) is some(number) { return (try amount(number)) * microns }
  }

  (before, after) = text.cut_text("ft")
  rest = after else return (try amount(try text.strip_suffix("in"))) * F64(microns_per_inch)

  // Builders write 24'-6", and the mark for inches is often left off.
  unmarked = rest.strip_suffix("in") else rest
  inches = if rest.is_empty() { 0.0 } else { try amount(unmarked.strip_prefix("-") else unmarked) }
  ((try amount(before)) * 12.0 + inches) * F64(microns_per_inch)
}

// Reads "6", "6.5", "1/2" or "6 1/2".
fn amount(text: Str) -> F64? {
  match text.words().list() {
    [word] => if word.has('/') { fraction(word) } else { decimal(word) }
    [whole, part] => F64(try whole.parse_digits(10)) + try fraction(part)
    else => none
  }
}

fn decimal(word: Str) -> F64? {
  if word.bytes.all(byte => byte.is_digit() or byte == '.') { "0{word}".to_float() } else { none }
}

// A fraction such as 61/2 is refused, since it's more likely a slip for 6 1/2.
fn fraction(word: Str) -> F64? {
  (top, some(bottom)) = word.cut('/') else return none
  (parts, whole) = (try top.parse_digits(10), try bottom.parse_digits(10))
  if parts < whole { F64(parts) / F64(whole) } else { none }
}

// A length, to the nearest eighth of an inch or millimeter.
pub fn Units.round(self, microns: Size) -> Int { (microns + @step / 2) / @step * @step }

// A margin of error is rounded up, to an inch or a centimeter, so it never looks smaller.
pub fn Units.round_margin(self, microns: Size) -> Int {
  microns.ceil_div(@margin_step) * @margin_step
}

// Writes a length that the page has worked out.
pub fn Units.write(self, microns: Size) -> Text {
  rounded = @round(microns)
  match self {
    :feet => write_feet(rounded)
    :meters => "{rounded / microns_per_meter}.{(rounded / 1000 % 1000).zero_pad(3)} m"
  }
}

// Writes a difference with its sign, unless it's too small to show.
pub fn Units.write_difference(self, microns: Int) -> Text {
  size = @write(microns.abs())
  if size == @write(0) { size } else if microns < 0 { "−{size}" } else { "+{size}" }
}

pub fn Units.write_margin(self, microns: Size) -> Text {
  rounded = @round_margin(microns)
  match self {
    :feet => write_feet(rounded)
    :meters => "{rounded / 10_000} cm"
  }
}

const eighth_signs: List<Text> = ["", "⅛", "¼", "⅜", "½", "⅝", "¾", "⅞"]

fn write_feet(microns: Int) -> Text {
  eighths = microns / microns_per_eighth
  (feet, inches, part) = (eighths / 96, eighths % 96 / 8, eighth_signs[eighths % 8])
  if feet > 0 { return "{feet}' {inches}{part}\"" }
  if inches == 0 and not part.is_empty() { "{part}\"" } else { "{inches}{part}\"" }
}
