// Writing notes, and looking after them.
import calls { Edit, Seen }
import server/backend { Tx, User }
import ../share/course { Leg }
import ../share/note { Note, Rewriting, Writing }
import ./access
import ./corrections {
  Correction, Offer, correction_for, is_measured_as_offered, keeps_what_was_written, may_take,
}
import ./meaning { corrected_route, fits, is_other_road, ran, records, route_of }
import ./roles { Role }
import ./saved_notes { Revision, as_written, checked_and_shifted, writers_leg }
import ./state { SavedNote, State }

// `version_id` and `leg` are the ones that the note was written from. Only its writer is sent the
// `correction`, or is told that there's none because the leg `is_other_road` now.
pub data NoteDetail {
  note: Note,
  revision: Revision,
  writing: Writing,
  version_id: Text,
  leg: Leg,
  written_at: Moment,
  may_edit: Bool,
  may_remove: Bool,
  correction: Correction?,
  is_other_road: Bool,
}

export query list(_: User, db: State) -> List<Note> { saved_notes.all(db) }

export query one(user: User, db: State, id: Text) -> NoteDetail {
  // The form for editing starts from the same leg that `update` will measure in.
  claim if succeeds {
    db.notes.row(id) is some(it)
      and route_of(db, it.version_id, it.leg) == result.leg.route()
      and (result.version_id, result.leg.number) == (it.version_id, it.leg)
      and records(it, result.writing, result.leg.route())
  }

  // Its writer, and nobody else, is shown the leg that `measure_again` would measure along.
  claim if succeeds and db.notes.row(id) is some(it) {
    result.correction?.leg.route()
        == if it.author_id == user.id { corrected_route(db, it) } else { none }
      and result.is_other_road == (it.author_id == user.id and is_other_road(db, it))
  }

  saved = access.note(db, user, id, :read)
  leg = writers_leg(db, saved)
  may_edit = access.note_refusal(user, saved, :update) is none
  now = if may_edit { some(corrections.leg_now(db, saved)) } else { none }
  NoteDetail {
    note: saved_notes.shown(db, id, saved),
    revision: Revision { note_id: id, number: saved.revision },
    writing: as_written(saved, leg),
    version_id: saved.version_id,
    leg,
    written_at: saved.written_at,
    may_edit,
    may_remove: access.note_refusal(user, saved, :remove) is none,
    correction: if now is some(it) { correction_for(db, user, saved, it) } else { none },
    is_other_road: now is some(:other_road),
  }
}

// `version_id` names the legs that the writer was looking at, which may have been replaced since.
export mutation add(
  user: User,
  edit db: State,
  edit tx: Tx,
  version_id: Text,
  leg: Int,
  writing: Writing,
) -> Text {
  spec seen = route_of(old db, version_id, leg)
  spec may_write = user.role >= Role.coach.rank() or ran(old db, user.id, version_id, leg)

  // A valid note is accepted however old its screen is, and no other is.
  claim succeeds == (may_write and seen is some(route) and fits(writing, route))
  claim if succeeds {
    db.notes.row(result) is some(saved)
      and seen is some(route)
      and records(saved, writing, route)
      and (saved.author_id, saved.version_id, saved.leg) == (user.id, version_id, leg)
      and not saved.is_retired
      and (old db).notes.row(result) is none
      and db.notes.differs_only_at(old db.notes, result)
  }

  shifted_distances =
    checked_and_shifted(access.leg_to_write_on(db, user, version_id, leg), writing)
  Writing { kind, text, .. } = writing
  id = tx.new_id()
  db.notes.insert(id, SavedNote {
    author_id: user.id,
    version_id,
    leg,
    shifted_distances,
    kind,
    text,
    written_at: tx.now,
  })

  id
}

// The distances are still measured in the leg that the note counts as written from. `version_id`
// names the one that the form showed.
export mutation update(
  user: User,
  edit db: State,
  id: Text,
  version_id: Text,
  change: Edit<Rewriting>,
) -> Rewriting {
  // Distances that were typed before the note was measured again never go on the corrected leg.
  claim if succeeds { db.notes.row(id)?.version_id == version_id }

  // What was typed replaces just what was seen, and both are measured from the same start. So an
  // edit that leaves the distances alone leaves the note where it was.
  claim if succeeds {
    (old db).notes.row(id) is some(was)
      and db.notes.row(id) is some(now)
      and route_of(old db, was.version_id, was.leg) is some(route)
      and now.is_retired == was.is_retired
      and db.notes.differs_only_at(old db.notes, id)
      and records(now, result.writing, route)
      and any seen: Rewriting {
        records(was, seen.writing, route)
          and change.over(seen) returns typed
          and records(now, typed.writing, route)
      }
  }

  saved = access.note(db, user, id, :update)
  if version_id != saved.version_id {
    fail calls.invalid(
      "You've measured this note again since you began this edit. Check its distances on the corrected leg above, and save again."
    ).with_code("measured_again")
  }

  leg = writers_leg(db, saved)
  writing = change.over(Rewriting { writing: as_written(saved, leg) }).writing
  edited = SavedNote {
    ..saved,
    shifted_distances: checked_and_shifted(leg, writing, path: "writing."),
    kind: writing.kind,
    text: writing.text,
  }

  if edited != saved {
    db.notes.put(id, SavedNote { ..edited, revision: saved.revision + 1 })
  }

  Rewriting { writing: as_written(edited, leg) }
}

// Keeps the writer's distances, and measures them along the leg as the coach has since corrected
// it. src/corrections.stet has the work, and says what these claims mean.
export mutation measure_again(user: User, edit db: State, seen: Seen<Offer>) {
  claim db.notes.differs_only_at(old db.notes, seen.value.revision.note_id)
  claim identical(db, State { ..old db, notes: db.notes })
  claim succeeds == may_take(old db, user, seen.value)
  claim if succeeds { is_measured_as_offered(old db, db, seen.value) }
  claim keeps_what_was_written(old db, db, user)

  db.notes.put(seen.value.revision.note_id, corrections.measured_again(db, user, seen))
}

// A retired note stays in the notebook, and is left out of the briefings.
export mutation set_retired(user: User, edit db: State, seen: Seen<Revision>, is_retired: Bool) {
  spec id = seen.value.note_id
  claim db.notes.differs_only_at(old db.notes, id)
  claim if succeeds {
    (old db).notes.row(id) is some(was)
      and was.revision == seen.value.number
      and db.notes.row(id) is some(now)
      and now == SavedNote { ..was, is_retired, revision: now.revision }
  }

  saved = note_as_seen(db, user, seen, :remove)
  db.notes.put(seen.value.note_id, SavedNote { ..saved, is_retired, revision: saved.revision + 1 })
}

export mutation delete(user: User, edit db: State, seen: Seen<Revision>) {
  spec id = seen.value.note_id
  claim db.notes.differs_only_at(old db.notes, id)
  claim if succeeds {
    (old db).notes.row(id)?.revision == seen.value.number and db.notes.row(id) is none
  }

  _ = note_as_seen(db, user, seen, :remove)
  db.notes.remove(seen.value.note_id)
}

fn note_as_seen(
  db: State,
  user: User,
  seen: Seen<Revision>,
  action: access.NoteAction,
) -> SavedNote {
  saved = access.note(db, user, seen.value.note_id, action)
  seen.check_unchanged(Revision { note_id: seen.value.note_id, number: saved.revision })
  saved
}
