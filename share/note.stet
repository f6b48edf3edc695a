// What a note says.
import ./place { Place }
import ./road { Km, Stretch }

pub table Kind | label: Str {
  climb        | "Climb"
  descent      | "Descent"
  wind         | "Wind"
  corner       | "Corner"
  landmark     | "Landmark"
  surface      | "Surface"
  tactics      | "Tactics"
}

pub type NoteText = Text
  where not it.is_blank() and it.char_count() <= 1_000, "Write a note of up to 1,000 characters."

// A note as its writer gives it, measured from the start of their own leg. A spot has no `to`.
pub data Writing { kind: Kind, from: Km, to: Km?, text: NoteText }

// A note as its form for editing holds it. The page keeps the id of the version that it showed at
// the first change in `typed_on`, so that it comes back with the typing after a reload.
pub data Rewriting { writing: Writing, typed_on: Text? = none }

// A note as the team reads it. `year` and `leg` say what its writer ran.
pub data Note {
  key id: Text,
  kind: Kind,
  text: Text,
  place: Place,
  author: Text,
  year: Int,
  leg: Int,
  is_retired: Bool,
}

// As much of a note as a chart shows.
pub data Pin { key id: Text, kind: Kind, excerpt: Text, parts: List<Stretch> }

pub fn Note.pin(self, take parts: List<Stretch>) -> Pin {
  Pin { id: @id, kind: @kind, excerpt: excerpt_of(@text), parts }
}

pub fn excerpt_of(text: Str) -> Text {
  start = text.first_bytes(90)
  if start.size == text.size { text } else { "{start.trim()}…" }
}

expect excerpt_of("風".repeat(30)) == "風".repeat(30)
expect excerpt_of("a" + "風".repeat(30)) == "a" + "風".repeat(29) + "…"
