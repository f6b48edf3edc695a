// Writing notes, and looking after them.
import calls { Edit, Seen }
import server/backend { Tx, User }
import ../share/course { Leg }
import ../share/note { Note, Writing }
import ../share/road { Stretch, km }
import ./access
import ./account
import ./state { SavedNote, State }

// Which note someone decided about, and how many changes it had had when they saw it.
pub data Revision { note_id: Text, number: Int }

// `version_id` and `leg` are the ones that the note was written from.
pub data NoteDetail {
  note: Note,
  revision: Revision,
  writing: Writing,
  version_id: Text,
  leg: Leg,
  written_at: Moment,
  may_edit: Bool,
  may_remove: Bool,
}

pub fn shown(db: State, id: Str, saved: SavedNote) -> Note {
  Note {
    id,
    kind: saved.kind,
    text: saved.text,
    place: saved.place,
    author: account.name_of(db, saved.author_id),
    year: db.versions.read(saved.version_id, it => it.year) else panic("versions are kept"),
    leg: saved.leg,
    is_retired: saved.is_retired,
  }
}

export query list(_: User, db: State) -> List<Note> { access.all_notes(db) }

export query one(user: User, db: State, id: Text) -> NoteDetail {
  saved = access.note(db, user, id, :read)
  leg = writers_leg(db, saved)
  NoteDetail {
    note: shown(db, id, saved),
    revision: Revision { note_id: id, number: saved.revision },
    writing: as_written(saved, leg),
    version_id: saved.version_id,
    leg,
    written_at: saved.written_at,
    may_edit: access.note_refusal(user, saved, :update) is none,
    may_remove: access.note_refusal(user, saved, :remove) is none,
  }
}

// `version_id` names the legs that the writer was looking at, which may have been replaced since.
export mutation add(
  user: User,
  edit db: State,
  edit tx: Tx,
  version_id: Text,
  leg: Int,
  writing: Writing,
) -> Text {
  claim if succeeds {
    db.notes.row(result) is some(saved)
      and db.versions.row(version_id) is some(seen)
      and 1 <= leg < seen.course.points.size
      and saved.place.from == seen.course.points[leg - 1].km + writing.from
      and saved.place.to == seen.course.points[leg - 1].km + (writing.to else writing.from)
  }

  place = checked_place(access.leg_to_write_on(db, user, version_id, leg), writing)
  Writing { kind, text, .. } = writing
  id = tx.new_id()
  db.notes.insert(id, SavedNote {
    author_id: user.id,
    version_id,
    leg,
    place,
    kind,
    text,
    written_at: tx.now,
  })

  id
}

// The distances are still measured in the leg that the note was first written from.
export mutation update(user: User, edit db: State, id: Text, change: Edit<Writing>) -> Writing {
  saved = access.note(db, user, id, :update)
  leg = writers_leg(db, saved)
  writing = change.over(as_written(saved, leg))
  edited = SavedNote {
    ..saved,
    place: checked_place(leg, writing),
    kind: writing.kind,
    text: writing.text,
  }

  if edited != saved {
    db.notes.put(id, SavedNote { ..edited, revision: saved.revision + 1 })
  }

  as_written(edited, leg)
}

// A retired note stays in the notebook, and is left out of the briefings.
export mutation set_retired(user: User, edit db: State, seen: Seen<Revision>, is_retired: Bool) {
  saved = note_as_seen(db, user, seen, :remove)
  db.notes.put(seen.value.note_id, SavedNote { ..saved, is_retired, revision: saved.revision + 1 })
}

export mutation delete(user: User, edit db: State, seen: Seen<Revision>) {
  _ = note_as_seen(db, user, seen, :remove)
  db.notes.remove(seen.value.note_id)
}

fn note_as_seen(
  db: State,
  user: User,
  seen: Seen<Revision>,
  action: access.NoteAction,
) -> SavedNote {
  saved = access.note(db, user, seen.value.note_id, action)
  seen.check_unchanged(Revision { note_id: seen.value.note_id, number: saved.revision })
  saved
}

fn writers_leg(db: State, saved: SavedNote) -> Leg {
  access.leg(access.version(db, saved.version_id), saved.leg)
}

fn checked_place(leg: Leg, writing: Writing) -> Stretch {
  (from, to, length) = (writing.from, writing.to else writing.from, leg.road.length())
  outside: Text = "Leg {leg.number} runs from 0 to {km(length)}."
  if not 0 <= from <= length { fail calls.invalid(outside, field: "from") }
  if to > length { fail calls.invalid(outside, field: "to") }
  if to < from {
    fail calls.invalid("A note can't end before it begins.", field: "to")
  }

  leg.on_road(Stretch { from, to })
}

fn as_written(saved: SavedNote, leg: Leg) -> Writing {
  at = saved.place.measured_from(leg.road.from)
  to = if at.is_spot() { none } else { some(at.to) }
  Writing { kind: saved.kind, from: at.from, to, text: saved.text }
}
