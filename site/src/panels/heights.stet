// Entering an object's height, and the heights so far.
import icons { Icon }
import extra/data_table { actions_column, column }
import widgets/menus
import ../findings/wording
import ../rules/length { Elevation, Length }
import ../rules/thing { Kind }
import ../state/document
import ../state/length_draft { LengthDraft, Problem }
import ./length_form { LengthForm }

live units = document.scene.units

fn what_is_measured(kind: Kind) -> Str {
  if kind.role == :obstacle { return "its top" }
  if kind == :witness { "the witness's eye" } else { "the point that's looked at" }
}

pub view HeightForm(id: Int, kind: Kind) {
  var draft = LengthDraft {}

  live height = Elevation.typed(@draft.amount, @units.large)

  <LengthForm
    noun="height"
    label="Height"
    placeholder={if @units == :feet { `5' 6"` } else { "1.68" }}
    draft={edit @draft}
    microns={@height?.microns}
    add={error => record(id, @height, error)}
  >
    <p class="muted">"Measure from the ground to {what_is_measured(kind)}."</p>
  </LengthForm>
}

fn record(id: Int, typed_height: Elevation?, typed_error: Length?) {
  height = typed_height else fail Problem.bad_height
  error = typed_error else fail Problem.bad_error
  document.change(scene => scene.add_height(id, height, error))
}

// It lists one thing's heights, or everything's if `of` is none.
pub view Heights(of: Int?) {
  live columns = [
    column("number", "#", width: 48),
    column("object", "Object", width: 76, cell_class: "wrap"),
    column("height", "Height", sortable: false, width: 80, numeric: true, cell_class: "wrap"),
    column("status", "Status", sortable: false, width: 72),
    actions_column("Actions", width: 48),
  ]
  live entries = wording.height_entries(document.scene).filter(it => of is none or it.thing == of)
  live table = data_table.table(
    @entries,
    entry => "{entry.number}",
    @columns,
    default_sort: "-number",
    is_paged: false,
  )

  if not @entries.is_empty() {
    <data_table.Table table={@table} label="Heights" cards={false} class="tapes">
      view cell(entry, field) {
        match field {
          "number" => "H{entry.number}"
          "object" => "{entry.object}"
          "height" => <div>{entry.height}<small>" ± {entry.error}"</small></div>
          "status" => "{entry.status.label}"
          else => <Actions number={entry.number} is_set_aside={entry.status == :set_aside}/>
        }
      }
    </data_table.Table>
  }
}

// Like a tape, a height can't be edited.
view Actions(number: Int, is_set_aside: Bool) {
  <menus.Menu class="ghost icon small" aria-label="Actions for H{number}">
    view label() { <Icon name={icons.ellipsis}/> }
    <menus.MenuItem
      on.click={document.change(scene => scene.set_height_aside(number, not is_set_aside))}
    >
      if is_set_aside { "Use it again" } else { "Set aside, but keep on record" }
    </menus.MenuItem>
    <menus.MenuItem on.click={document.change(scene => scene.remove_height(number))}>
      "Delete"
    </menus.MenuItem>
  </menus.Menu>
}
