// A form that adds a distance or a height, with its likely error.
import ../rules/length { Length }
import ../state/document
import ../state/length_draft { LengthDraft, Problem }

live units = document.scene.units

// `microns` is what the draft's amount is read as, and `add` is given its error. The children go
// above the fields, and any other attributes on the amount's.
pub view LengthForm(
  noun: Str,
  label: Str,
  edit draft: LengthDraft,
  microns: Size?,
  add: later nonblocking fn(Length?) fails Problem,
  children: view(),
  ...input,
) {
  var problem: Problem? = none

  live error = @draft.error(@units)

  fn submit() {
    add(@error) catch refusal {
      @problem = refusal
      return
    }

    (@draft.amount, @problem) = ("", none)
  }

  <form class="pairs" aria-label="New {noun}" on.submit={submit()} on.input={@problem = none}>
    children()
    <label>{label} <input autocomplete="off" value={edit @draft.amount} .../></label>
    <label>
      "Likely error (±)"
      <input
        autocomplete="off"
        value={@draft.error_text(@units)}
        on.input={@draft.typed_error = value}
      />
    </label>
    <button>"Add {noun}"</button>
    if microns is some(amount) and @error is some(margin) {
      <small class="muted">"Read as {@units.write(amount)} ± {@units.write(margin.microns)}"</small>
    }
    if @problem is some(refusal) { <p class="danger" role="alert">{refusal.message}</p> }
  </form>
}
