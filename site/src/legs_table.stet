// A year's legs, with how much is known about each.
import fields
import extra/data_table { column }
import ../../share/road { Km, km }
import ../../src/overview { LegSummary }

data LegRow { number: Int, route: Text, runner: Text?, length: Km, notes: Int, undescribed: Km }

LegRow is fields.Fields

fn LegRow.new(summary: LegSummary) -> LegRow {
  LegSummary { outline, runner } = summary
  LegRow {
    number: outline.leg.number,
    route: outline.leg.ends(),
    runner: runner?.name,
    length: outline.leg.length(),
    notes: outline.note_count,
    undescribed: outline.undescribed(),
  }
}

pub view LegsTable(year: Int, legs: [LegSummary]) {
  live rows = legs.map(summary => LegRow(summary))
  live columns = [
    column("route", "Leg", sortable: false, cell_class: "wrap"),
    column("runner", "Runner", width: 180),
    column("length", "Length", width: 120),
    column("notes", "Notes", width: 100),
    column("undescribed", "Undescribed", width: 140),
  ]
  live table = data_table.table(@rows, row => "{row.number}", @columns, is_paged: false)

  <data_table.Table table={@table} label="Legs">
    view cell(row, field) {
      match field {
        "route" => <a class="row-link" href="/course/{year}/legs/{row.number}">
          "Leg {row.number}: {row.route}"
        </a>
        "runner" => <span class.muted={row.runner is none}>{row.runner else "Nobody yet"}</span>
        "length" => "{km(row.length)}"
        "undescribed" => "{km(row.undescribed)}"
        else => "{row.notes}"
      }
    }
  </data_table.Table>
}
