// Converts between a note as it's saved, as its writer gives it, and as the team reads it.
import calls
import ../share/course { Leg, max_detours }
import ../share/note { Note, Writing }
import ../share/road { Stretch, km }
import ./account
import ./editions
import ./meaning { is_as_saved, is_place_of }
import ./state { SavedNote, State, shifted }

// Which note someone decided about, and how many changes it had had when they saw it.
pub data Revision { note_id: Text, number: Int }

// In the order that they come along the road.
pub fn all(db: State) -> List<Note> {
  claim every note in result { is_as_saved(db, note) }
  claim every id: Text {
    result.count(note => note.id == id) == if db.notes.row(id) is none { 0 } else { 1 }
  }

  var found = List<Note>()
  ids = db.notes.all().keys()
  for done, id in ids {
    invariant every note in found { is_as_saved(db, note) }
    invariant found.map(note => note.id) == ids[..done]

    found.push(shown(db, id, db.notes.get(id) else panic("its key was just listed")))
  }

  found.sort_by(note => note.place.order())
  found
}

// Its detours are named as its own year now names them, or else as its writer saw them.
pub fn shown(db: State, id: Str, take saved: SavedNote) -> Note {
  claim result.id == id and is_place_of(db, saved, result.place)
  claim (result.kind, result.text, result.is_retired) == (saved.kind, saved.text, saved.is_retired)

  (year, leg) = db.versions.read(saved.version_id, it => (it.year, it.course.leg(saved.leg)))
    else panic("versions are kept")
  seen = leg else panic("a note's leg is part of its version")
  var place = seen.ruler().place_at(saved.distances(seen))
  if db.years.get(year) is some(current) and current != saved.version_id {
    place = db.versions.read(current, it => it.course.with_own_names(place))
      else panic("each year has a course")
  }

  Note {
    id,
    kind: saved.kind,
    text: saved.text,
    place,
    author: account.name_of(db, saved.author_id),
    year,
    leg: saved.leg,
    is_retired: saved.is_retired,
  }
}

// The leg that the note counts as written from.
pub fn writers_leg(db: State, saved: SavedNote) -> Leg {
  editions.leg(editions.of_version(db, saved.version_id), saved.leg)
}

// Gives the writing's `shifted_distances`, or fails if it doesn't fit the leg. `path` is what leads
// to its fields in the form.
pub fn checked_and_shifted(leg: Leg, writing: Writing, path: Str = "") -> Stretch {
  proved require -2_000 <= leg.road.from
    and leg.road.to <= 2_000
    and leg.detours.size <= max_detours
  claim never panics

  (from, to, length) = (writing.from, writing.to else writing.from, leg.length())
  outside: Text = "Leg {leg.number} runs from 0 to {km(length)}."
  if not 0 <= from <= length { fail calls.invalid(outside, field: "{path}from") }
  if to > length { fail calls.invalid(outside, field: "{path}to") }
  if to < from {
    fail calls.invalid("A note can't end before it begins.", field: "{path}to")
  }

  shifted(Stretch { from, to }, leg)
}

pub fn as_written(saved: SavedNote, leg: Leg) -> Writing {
  at = saved.distances(leg)
  to = if at.is_spot() { none } else { some(at.to) }
  Writing { kind: saved.kind, from: at.from, to, text: saved.text }
}
