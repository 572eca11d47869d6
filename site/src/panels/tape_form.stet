// The form for a new measurement.
import ../rules/length { Length }
import ../rules/names
import ../rules/scene { Mark }
import ../state/document
import ../state/taping { Problem, usual_error }

// These outlast the form, so a look at another panel doesn't lose them.
var distance = ""
var typed_error: Text? = none

live units = document.scene.units
live error = @typed_error else usual_error(@units)
live read_distance = Length.typed(@distance, @units.large)
live read_error = Length.typed(@error, @units.small)

pub view TapeForm() {
  var problem: Problem? = none

  fn submit() {
    taping.record(@read_distance, @read_error) catch refusal {
      @problem = refusal
      return
    }

    (@distance, @problem) = ("", none)
  }

  <form class="pairs" aria-label="New measurement" on.submit={submit()} on.input={@problem = none}>
    <MarkField label="From" mark={taping.from} on.pick={taping.set_ends(value, taping.to)}/>
    <MarkField label="To" mark={taping.to} on.pick={taping.set_ends(taping.from, value)}/>
    <label>
      "Distance"
      <input
        id="distance"
        autocomplete="off"
        placeholder={if @units == :feet { `24' 6"` } else { "7.47" }}
        value={edit @distance}
      />
    </label>
    <label>
      "Likely error (±)"
      <input autocomplete="off" value={@error} on.input={@typed_error = value}/>
    </label>
    <button>"Add measurement"</button>
    if @read_distance is some(length) and @read_error is some(margin) {
      <small class="muted">
        "Read as {@units.write(length.microns)} ± {@units.write(margin.microns)}"
      </small>
    }
    if @problem is some(refusal) { <p class="danger" role="alert">{refusal.message}</p> }
  </form>
}

fn key_of(mark: Mark) -> Text { "{mark.thing}.{mark.corner}" }

view MarkField(label: Str, mark: Mark?, on.pick: Mark?) {
  live marks = document.scene.marks()
  live chosen = if mark is some(it) and @marks.has(it) { key_of(it) } else { "" }

  <label>
    {label}
    <select value={@chosen} on.change={on.pick(@marks.first_where(it => key_of(it) == value))}>
      <option value="">"Choose…"</option>
      for choice in @marks key key_of(choice) {
        <option value={key_of(choice)}>{names.of_mark(document.scene, choice)}</option>
      }
    </select>
  </label>
}
