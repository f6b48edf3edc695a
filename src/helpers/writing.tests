// Writes notes and changes them, as someone who has just looked at them.
import calls { Edit, Seen }
import server/scenarios { TestClient }
import ../../share/note { Kind, NoteText, Rewriting, Writing }
import ../../share/road { Km }
import ../briefings
import ../corrections { Offer }
import ../notes
import ../saved_notes { Revision }
import ./courses { edition_of }
import ./reading { detail_of }

// Writes a note from the year's current legs, and returns its id.
pub fn write(
  author: TestClient,
  year: Int,
  leg: Int,
  from: Km,
  to: Km?,
  text: NoteText,
  kind: Kind = :climb,
) -> Text {
  version_id = edition_of(author, year).version_id
  author.send(Server.notes.add(version_id, leg, Writing { kind, from, to, text }))
}

pub fn as_seen(reader: TestClient, id: Str) -> Seen<Revision> {
  Seen.of(reader.send(Server.notes.one(id)).revision)
}

// Edits a note from a form that shows the leg that it counts as written from.
pub fn rewrite(writer: TestClient, id: Str, was: Writing, now: Writing) -> Writing {
  version_id = writer.send(Server.notes.one(id)).version_id
  change = Edit.of(Rewriting { writing: was }, Rewriting { writing: now })
  writer.send(Server.notes.update(id, version_id, change)).writing
}

// Tries a note from that version's screen, which has to have said whether it would be taken.
pub fn can_write(writer: TestClient, version_id: Str, leg: Int) -> Bool {
  is_offered = writer.send(Server.briefings.for_writing(version_id, leg)).may_write
  hill = Writing { kind: :climb, from: 1, to: 2.5, text: "Hill" }
  status = writer.post_call(Server.notes.add(version_id, leg, hill)).status()
  expect status == if is_offered { 200 } else { 403 }
  is_offered
}

pub fn offer_as_seen(writer: TestClient, id: Str) -> Seen<Offer> {
  detail = detail_of(writer, id)
  leg = detail.correction?.leg else panic("there's no offer")
  Seen.of(Offer { revision: detail.revision, route: leg.route() })
}

pub fn measure_again(writer: TestClient, id: Str) {
  writer.send(Server.notes.measure_again(offer_as_seen(writer, id)))
}
