// One year's whole course.
import server/backend { User }
import ../share/briefing { Briefing, Entry, brief }
import ../share/note { Note }
import ./access
import ./lineups { Teammate }
import ./state { State }
import ./years { Edition }

pub data LegSummary { briefing: Briefing, runner: Teammate? }

// `on_course` is measured along the road. `off_course` has the notes that are wholly before this
// year's start or after its finish.
pub data Overview {
  edition: Edition,
  legs: List<LegSummary>,
  on_course: List<Entry>,
  off_course: List<Note>,
  own_leg: Int?,
}

// Without a `year` it's for the newest one, and is none if there's no course yet.
export query of_year(user: User, db: State, year: Int?) -> Overview? {
  edition = access.edition(db, year else (try access.editions(db).first()).year)
  in_use = access.all_notes(db).filter(note => not note.is_retired)
  road = edition.course.road()
  legs = edition.course.legs().map(leg => {
    LegSummary { briefing: brief(leg, in_use), runner: lineups.runner_of(db, edition, leg.number) }
  })

  Overview {
    edition,
    legs,
    on_course: in_use.filter_map(note => note.place.clipped_to(road).map(at => Entry { note, at })),
    off_course: in_use.filter(note => note.place.clipped_to(road) is none),
    own_leg: db.leg_run_by(edition.version_id, user.id),
  }
}
