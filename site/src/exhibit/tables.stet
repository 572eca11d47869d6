// The exhibit's tables. They can't be sorted, filtered or paged, so every row is always there.
import fields
import extra/data_table { Column, column }
import ../findings/advice
import ../findings/wording
import ../rules/names
import ../state/document

fn words(field: Str, label: Str, width: data_table.Width) -> Column {
  column(field, label, sortable: false, width: width, cell_class: "wrap")
}

fn numbers(field: Str, label: Str) -> Column { Column { ..words(field, label, 80), numeric: true } }

view Printed<T: fields.Fields + Owned + Copy>(
  table: data_table.table<T>,
  label: Str,
  cell: view(T, Text),
) {
  <section>
    <h2>{label}</h2>
    <data_table.Table table={table} label={label} empty="None." cards={false}>
      view body() {
        for index, row in table.positions.filter_map(at => table.row_at(at)) key row.id {
          <data_table.TableRow table={table} index={index} row={row} cell={cell}/>
        }
      }
    </data_table.Table>
  </section>
}

pub view MeasurementTable() {
  live columns = [
    words("number", "No.", 48),
    words("from", "From", 118),
    words("to", "To", 118),
    numbers("measured", "Measured"),
    numbers("error", "Likely error"),
    numbers("drawn", "Drawn"),
    numbers("difference", "Difference"),
    words("fit", "Status", 74),
  ]
  live entries = wording.entries(document.scene, document.found)
  live table = data_table.table(@entries, entry => "{entry.number}", @columns, is_paged: false)

  <Printed table={@table} label="Measurements">
    view cell(entry, field) {
      match field {
        "number" => "M{entry.number}"
        "error" => "± {entry.error}"
        "fit" => <span class="fit-{entry.fit.name}">{entry.fit.label}</span>
        else => "{@table.cell_text(entry, field)}"
      }
    }
  </Printed>
}

pub view HeightTable() {
  live columns = [
    words("number", "No.", 48),
    words("object", "Object", 396),
    numbers("height", "Height"),
    numbers("error", "Likely error"),
    words("status", "Status", 74),
  ]
  live entries = wording.height_entries(document.scene)
  live table = data_table.table(@entries, entry => "{entry.number}", @columns, is_paged: false)

  if not @entries.is_empty() {
    <Printed table={@table} label="Heights">
      view cell(entry, field) {
        match field {
          "number" => "H{entry.number}"
          "error" => "± {entry.error}"
          "status" => "{entry.status.label}"
          else => "{@table.cell_text(entry, field)}"
        }
      }
    </Printed>
  }
}

// A row about a view or an object.
data Statement { id: Int, subject: Text, finding: Text, basis: Text }
pub Statement is fields.Fields

view Statements(label: Str, subject: Str, rows: List<Statement>) {
  live columns = [
    words("subject", subject, 200),
    words("finding", "Finding", 100),
    words("basis", "Basis", 378),
  ]
  live table = data_table.table(rows, row => "{row.id}", @columns, is_paged: false)

  <Printed table={@table} label={label}>
    view cell(row, field) {
      if field == "finding" {
        <strong>{row.finding}</strong>
      } else {
        {@table.cell_text(row, field)}
      }
    }
  </Printed>
}

pub view ViewTable() {
  live sightings = document.found.sightings
  live rows = List.filled_by(@sightings.size, at => Statement {
    id: at,
    subject: "V{at + 1} · {names.of_sightline(document.scene, @sightings[at].line)}",
    finding: @sightings[at].verdict.label,
    basis: wording.reason(document.scene, document.found, @sightings[at]),
  })

  if not @rows.is_empty() {
    <Statements label="Lines of sight" subject="View" rows={@rows}/>
  }
}

pub view PositionTable() {
  live rows = document.found.things.map(placed => Statement {
    id: placed.id,
    subject: placed.thing.name,
    finding: placed.standing.label,
    basis: advice.explanation(document.scene, document.found, placed),
  })

  <Statements label="Positions" subject="Object" rows={@rows}/>
}
