// Reads back what the server says of the notes.
import server/scenarios { TestClient }
import ../../share/road { span }
import ../briefings
import ../notes { NoteDetail }
import ../overview

pub fn briefed(reader: TestClient, year: Int, leg: Int) -> List<Text> {
  entries = reader.send(Server.briefings.for_leg(year, leg)).briefing.entries
  entries.map(entry => "{entry.note.text} {entry.parts.map(span).join(", ")}")
}

pub fn gaps(reader: TestClient, year: Int, leg: Int) -> Text {
  reader.send(Server.briefings.for_leg(year, leg)).briefing.gaps.map(span).join(", ")
}

pub fn off_course(reader: TestClient, year: Int) -> List<Text> {
  (reader.send(Server.overview.of_year(year)) else panic("no course")).off_course.map(
    it => it.excerpt
  )
}

pub fn places(reader: TestClient) -> List<Text> {
  reader.send(Server.notes.list()).map(note => {
    at = note.place.on_road()
    "{note.text} {at.from} {at.to}"
  })
}

pub fn detail_of(reader: TestClient, id: Str) -> NoteDetail { reader.send(Server.notes.one(id)) }

pub fn has_offer(reader: TestClient, id: Str) -> Bool {
  detail_of(reader, id).correction is not none
}
