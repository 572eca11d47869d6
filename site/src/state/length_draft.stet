// A distance or a height that's being typed, with its likely error.
import ../rules/length { Length, Units }

// `typed_error` is none until that field is typed in, so that it follows the scene's units.
pub data LengthDraft { amount: Text = "", typed_error: Text? = none }

pub fn LengthDraft.error_text(self, units: Units) -> Text {
  if @typed_error is some(text) { return text }
  if units == :feet { "1 in" } else { "2 cm" }
}

pub fn LengthDraft.error(self, units: Units) -> Length? {
  Length.typed(@error_text(units), units.small)
}

// Why a draft wasn't added.
pub table Problem | message: Str {
  no_ends         | "Choose the two points that the tape ran between."
  same_point      | "A tape needs two different points."
  bad_distance    | `Write the distance like 24' 6", 24.5 ft or 7.47 m.`
  bad_height      | `Write the height like 5' 6", 5.5 ft or 1.68 m. It can be 0, but no less.`
  bad_error       | "Write the likely error like 1 in or 2 cm. It can't be less than a millimeter."
}
