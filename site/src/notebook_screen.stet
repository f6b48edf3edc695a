// Every note that the team has written, to search and filter.
import fields
import extra/data_table { DataTable, column }
import ../../share/note { Kind, Note }
import ../../share/road { Km }
import ../../src/notes
import ./kinds { KindLabel }
import ./layout { Shell }

data NoteRow {
  id: Text,
  text: Text,
  kind: Kind,
  from: Km,
  place: Text,
  author: Text,
  year: Text,
  status: Text,
}

NoteRow is fields.Fields

fn NoteRow.new(note: Note) -> NoteRow {
  Note { id, text, kind, place, author, year, is_retired, .. } = note
  status = if is_retired { "Retired" } else { "In use" }
  NoteRow {
    id,
    text,
    kind,
    from: place.on_road().from,
    place: place.in_words(),
    author,
    year: "{year}",
    status,
  }
}

view NotebookScreen() at "/notes" in Shell {
  live all_notes = await Server.notes.list()
  live rows = @all_notes.map(note => NoteRow(note))
  live kinds = Kind.all.map(kind => data_table.FilterOption { value: kind.name, label: kind.label })
  live columns = [
    column("text", "Note", sortable: false, cell_class: "wrap"),
    column("kind", "Kind", options: @kinds),
    column("from", "On the road", cell_class: "wrap"),
    column("author", "Writer", filter: true),
    column("year", "Year", filter: true),
    column("status", "Status", filter: true),
  ]
  live table = data_table.table(@rows, row => row.id, @columns, default_sort: "from")

  <title>"The notebook"</title>
  <hgroup>
    <h1>"The notebook"</h1>
    <p>"Everything that the team has written about the road."</p>
  </hgroup>
  <DataTable
    table={@table}
    label="Notes"
    empty="There are no notes yet. Open a leg that you ran to add the first."
  >
    view cell(row, field) {
      match field {
        "text" => <a class="row-link" href="/notes/{row.id}">{row.text}</a>
        "kind" => <KindLabel kind={row.kind}/>
        "from" => "{row.place}"
        else => "{@table.cell_text(row, field)}"
      }
    }
  </DataTable>
}
