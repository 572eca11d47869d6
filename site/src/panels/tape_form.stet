// The form for a new measurement.
import ../rules/length { Length }
import ../rules/names
import ../rules/scene { Mark }
import ../state/document
import ../state/length_draft { LengthDraft }
import ../state/taping
import ./length_form { LengthForm }

// This outlasts the form, so a look at another panel doesn't lose it.
var draft = LengthDraft {}

live units = document.scene.units
live distance = Length.typed(@draft.amount, @units.large)

pub view TapeForm() {
  <LengthForm
    noun="measurement"
    label="Distance"
    id="distance"
    placeholder={if @units == :feet { `24' 6"` } else { "7.47" }}
    draft={edit @draft}
    microns={@distance?.microns}
    add={error => taping.record(@distance, error)}
  >
    <MarkField label="From" mark={taping.from} on.pick={taping.set_ends(value, taping.to)}/>
    <MarkField label="To" mark={taping.to} on.pick={taping.set_ends(taping.from, value)}/>
  </LengthForm>
}

fn key_of(mark: Mark) -> Text { "{mark.thing}.{mark.corner}" }

view MarkField(label: Str, mark: Mark?, on.pick: Mark?) {
  live marks = document.scene.marks()
  live chosen = if mark is some(it) and @marks.has(it) { key_of(it) } else { "" }

  <label>
    {label}
    <select value={@chosen} on.change={on.pick(@marks.first_where(it => key_of(it) == value))}>
      <option value="">"Choose…"</option>
      for choice in @marks key key_of(choice) {
        <option value={key_of(choice)}>{names.of_mark(document.scene, choice)}</option>
      }
    </select>
  </label>
}
