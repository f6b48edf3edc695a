// Measuring a note again, once the coach has corrected the leg that it was written from.
import calls { Seen }
import server/backend { User }
import ../share/course { Leg }
import ../share/edition { Edition }
import ../share/leg_now { LegNow }
import ../share/position { length_of }
import ../share/road { km }
import ../share/route { Route }
import ./access
import ./editions
import ./meaning {
  corrected_route, current_version, distances_given, has_leg_now, is_other_road, route_of,
}
import ./saved_notes { Revision, as_written, checked_and_shifted, writers_leg }
import ./state { SavedNote, State }

// What a note's leg has since become, in its year's current course. `obstacle` says why the note
// can't be measured along it.
pub data Correction { edition: Edition, leg: Leg, obstacle: Text? }

// The note and the corrected route, as its writer saw them when they chose to measure it again.
pub data Offer { revision: Revision, route: Route }

pub fn leg_now(db: State, saved: SavedNote) -> LegNow {
  claim if succeeds { (result is :other_road) == is_other_road(db, saved) }
  claim if succeeds {
    (result is :corrected(_, _)) == (corrected_route(db, saved) is not none)
  }

  claim if succeeds and result is :corrected(_, leg) { corrected_route(db, saved) == leg.route() }
  claim if fails { corrected_route(db, saved) is none }

  LegNow(writers_leg(db, saved), editions.current(db, saved.version_id))
}

// This is none unless the note's leg has been corrected.
pub fn correction_for(db: State, user: User, saved: SavedNote, now: LegNow) -> Correction? {
  :corrected(edition, leg) = now else return none
  end = saved.distances(writers_leg(db, saved)).to
  obstacle: Text? = if not access.may_write_on(db, user, edition.version_id, leg.number) {
    "You aren't down for leg {leg.number} in {edition.year}, so you can't measure a note along it."
  } else if end > leg.length() {
    "Leg {leg.number} is now {km(leg.length())} long, and this note reaches {km(end)}. To measure it again, first edit its distances to fit."
  } else {
    none
  }

  Correction { edition, leg, obstacle }
}

// The note as it's to be saved, if its writer can take the offer that they saw.
pub fn measured_again(db: State, user: User, seen: Seen<Offer>) -> SavedNote {
  id = seen.value.revision.note_id
  saved = access.note(db, user, id, :update)
  now = leg_now(db, saved)
  if now is :other_road {
    fail calls.invalid("Leg {saved.leg} is now other road, so this note stays where it is.")
  }

  Correction { edition, leg, obstacle } = correction_for(db, user, saved, now)
    else fail calls.invalid("This note has no corrected leg to be measured along.")
  revision = Revision { note_id: id, number: saved.revision }
  seen.check_unchanged(Offer { revision, route: leg.route() })
  if obstacle is some(reason) { fail calls.invalid(reason) }
  SavedNote {
    ..saved,
    version_id: edition.version_id,
    shifted_distances: checked_and_shifted(leg, as_written(saved, writers_leg(db, saved))),
    revision: saved.revision + 1,
  }
}

// ## What the claims of `notes.measure_again` mean

// It's their note, it and its corrected leg are as they saw them, and it could be written there.
pub spec fn may_take(db: State, user: User, offer: Offer) -> Bool {
  saved = db.notes.row(offer.revision.note_id) else return false
  (from, to) = distances_given(db, saved) else return false
  saved.author_id == user.id
    and saved.revision == offer.revision.number
    and corrected_route(db, saved) == offer.route
    and has_leg_now(db, user, saved)
    and 0 <= from
    and to <= length_of(offer.route)
}

// The note counts as written from the leg that its writer was shown, and is otherwise as it was.
pub spec fn is_measured_as_offered(before: State, after: State, offer: Offer) -> Bool {
  was = before.notes.row(offer.revision.note_id) else return false
  now = after.notes.row(offer.revision.note_id) else return false
  SavedNote { version_id, shifted_distances, revision, .. } = now
  current_version(before, was) == version_id
    and route_of(after, version_id, now.leg) == offer.route
    and now == SavedNote { ..was, version_id, shifted_distances, revision }
}

// Whatever has become of the course, no note is lost or left saying what its writer didn't.
pub spec fn keeps_what_was_written(before: State, after: State, user: User) -> Bool {
  every id: Text {
    if before.notes.row(id) is some(was) {
      after.notes.row(id) is some(now)
        and now.text == was.text
        and distances_given(after, now) == distances_given(before, was)
        and (now == was or was.author_id == user.id)
    }
  }
}
