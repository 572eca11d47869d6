// The measurements so far, and any conflicts among them.
import icons { Icon }
import extra/data_table { actions_column, column }
import widgets/menus
import ../findings/wording { Entry }
import ../state/document
import ../state/session
import ../state/taping
import ./heights { Heights }
import ./tape_form { TapeForm }

pub view Measurements() {
  live columns = [
    column("number", "#", width: 48),
    column("from", "Between", width: 104, cell_class: "wrap"),
    column("measured", "Measured", sortable: false, width: 80, numeric: true, cell_class: "wrap"),
    column("drawn", "Drawn", sortable: false, width: 76, numeric: true, cell_class: "wrap"),
    actions_column("Actions", width: 48),
  ]
  live entries = wording.entries(document.scene, document.found)
  live table = data_table.table(
    @entries,
    entry => "{entry.number}",
    @columns,
    default_sort: "-number",
    is_paged: false,
  )

  <TapeForm/>
  <data_table.Table
    table={@table}
    label="Measurements"
    empty="No measurements yet."
    cards={false}
    class="tapes"
  >
    view cell(entry, field) {
      match field {
        "number" => <button
          class="link fit-{entry.fit.name}"
          on.click={session.show_measurement(entry.number)}
        >
          "M{entry.number}"
        </button>
        "from" => <div>{entry.from}<small>" to {entry.to}"</small></div>
        "measured" => <div>{entry.measured}<small>" ± {entry.error}"</small></div>
        "drawn" => <div>
          {entry.drawn}<small class="fit-{entry.fit.name}">" {entry.fit.label}"</small>
        </div>
        else => <Actions entry={entry}/>
      }
    }
  </data_table.Table>
  <Heights of={none}/>
}

// There's no way to edit a measurement. A wrong one is set aside or deleted, and taken again.
view Actions(entry: Entry) {
  live is_set_aside = entry.fit == :set_aside

  <menus.Menu class="ghost icon small" aria-label="Actions for M{entry.number}">
    view label() { <Icon name={icons.ellipsis}/> }
    <menus.MenuItem on.click={measure_again(entry.number)}>"Measure again"</menus.MenuItem>
    <menus.MenuItem on.click={set_aside(entry.number, not @is_set_aside)}>
      if @is_set_aside { "Use it again" } else { "Set aside, but keep on record" }
    </menus.MenuItem>
    <menus.MenuItem on.click={document.change(scene => scene.remove_measurement(entry.number))}>
      "Delete"
    </menus.MenuItem>
  </menus.Menu>
}

fn set_aside(number: Int, is_set_aside: Bool) {
  document.change(scene => scene.set_aside(number, is_set_aside))
}

fn measure_again(number: Int) {
  earlier = document.scene.measurements.first_where(it => it.number == number) else return
  taping.begin(earlier.reading.from, earlier.reading.to)
}

pub view Conflicts() {
  for at, conflict in document.found.conflicts key at {
    <section class="conflict" role="status">
      <h2><Icon name={icons.triangle_alert}/>{wording.conflict_title(conflict)}</h2>
      <p>{wording.conflict_detail(document.scene, document.found, conflict)}</p>
      <div class="row">
        for number in conflict.suspects {
          <button class="small" on.click={set_aside(number, true)}>"Set M{number} aside"</button>
        }
      </div>
    </section>
  }
}
