// One leg's briefing, for its own screen and for the forms that write notes on it.
import server/backend { User }
import ../share/briefing { Briefing, brief }
import ../share/course { Leg }
import ../share/edition { Edition }
import ../share/leg_now { LegNow }
import ../share/road { Stretch }
import ./access
import ./editions
import ./lineups { Run, Teammate }
import ./meaning {
  are_where_described, corrected_route, current_version, has_each_once, has_leg_now, has_notes_on,
  has_right_gaps, is_briefing_for, route_of,
}
import ./saved_notes
import ./state { SavedNote, State }

// `parts` are those of a briefing's leg that were in this run too.
pub data SharedRun { run: Run, parts: List<Stretch> }

// `runs` has everyone who has had any of this road in their leg, in any year.
pub data LegPage {
  edition: Edition,
  briefing: Briefing,
  runner: Teammate?,
  runs: List<SharedRun>,
  may_write: Bool,
  may_add_self: Bool,
  may_remove_self: Bool,
}

export query for_leg(user: User, db: State, year: Int, number: Int) -> LegPage {
  claim if db.is_valid() {
    succeeds == (db.years.row(year) is some(id) and route_of(db, id, number) is not none)
  }

  claim if succeeds {
    db.years.row(year) == result.edition.version_id
      and is_briefing_for(db, result.edition.version_id, number, result.briefing)
  }

  edition = editions.of_year(db, year)
  leg = editions.leg(edition, number)
  LegPage {
    edition,
    briefing: from_all_notes(db, leg),
    runner: lineups.runner_of(db, edition, number),
    runs: runs_over(leg, lineups.all_runs(db, user)),
    may_write: access.may_write_on(db, user, edition.version_id, number),
    may_add_self: access.may_add_self(db, user, edition, number),
    may_remove_self: access.may_remove_self(db, user, edition, number),
  }
}

fn runs_over(leg: Leg, runs: [Run]) -> List<SharedRun> {
  ruler = leg.ruler()
  runs.filter_map(run => {
    parts = ruler.shared_with(run.leg.route())
    if parts.is_empty() { none } else { some(SharedRun { run, parts }) }
  })
}

// `edition` and `briefing` are for the version that the writer has open. `edition_now` is what
// that has since become. `may_measure_again` says whether a note that's saved from it, and that
// fits, could be measured again along that one.
pub data WritingPage {
  edition: Edition,
  briefing: Briefing,
  edition_now: Edition?,
  this_year: Edition?,
  may_write: Bool,
  may_measure_again: Bool,
}

export query for_writing(user: User, db: State, version_id: Text, number: Int) -> WritingPage {
  claim if succeeds { is_briefing_for(db, version_id, number, result.briefing) }

  // The form only points to measuring again if a note from it would have an offer that they may
  // take.
  claim if succeeds {
    every saved: SavedNote {
      if (saved.version_id, saved.leg) == (version_id, number) {
        result.edition_now?.version_id == current_version(db, saved)
          and result.may_measure_again
            == (corrected_route(db, saved) is not none and has_leg_now(db, user, saved))
      }
    }
  }

  writing_page(user, db, version_id, number)
}

// The same, for the leg that a note counts as written from.
export query for_editing(user: User, db: State, id: Text) -> WritingPage {
  claim if succeeds {
    db.notes.row(id) is some(it)
      and result.edition.version_id == it.version_id
      and is_briefing_for(db, it.version_id, it.leg, result.briefing)
  }

  saved = access.note(db, user, id, :read)
  writing_page(user, db, saved.version_id, saved.leg)
}

fn writing_page(user: User, db: State, version_id: Text, number: Int) -> WritingPage {
  (edition, edition_now) = (editions.of_version(db, version_id), editions.current(db, version_id))
  leg = editions.leg(edition, number)
  may_measure_again = LegNow(leg, edition_now) is :corrected(now, _)
    and access.may_write_on(db, user, now.version_id, number)
  WritingPage {
    edition,
    briefing: from_all_notes(db, leg),
    edition_now,
    this_year: editions.all(db).first(),
    may_write: access.may_write_on(db, user, version_id, number),
    may_measure_again,
  }
}

fn from_all_notes(db: State, leg: Leg) -> Briefing {
  claim result.leg == leg and has_right_gaps(result)
  claim has_notes_on(db, leg.route(), result.entries)

  notes = saved_notes.all(db)
  briefing = brief(leg, notes)
  proof are_where_described(db, notes, leg.route())
  prove has_each_once(db, leg.route(), briefing.entries)
  briefing
}
