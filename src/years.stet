// Each year's handover points and detours, which the coach enters.
import calls { Edit, Seen }
import time
import server/backend { Now, Tx, User }
import ../share/course { Course, DetourRow, Point, Year }
import ../share/edition { Edition }
import ../share/lineup { Slot }
import ../share/typed_course { TypedCourse }
import ./access
import ./editions
import ./lineups
import ./meaning { changes_only_year, is_in_lineup, is_lineup_of, ran, ran_in }
import ./state { State, Version }

// All that goes when a year is removed.
pub data Season { edition: Edition, lineup: List<Slot> }

fn season(db: State, edition: Edition) -> Season {
  Season { edition, lineup: lineups.slots(db, edition) }
}

// The newest year comes first.
export query list(_: User, db: State) -> List<Edition> { editions.all(db) }

export query seasons(_: User, db: State) -> List<Season> {
  editions.all(db).map(edition => season(db, edition))
}

export query one(_: User, db: State, year: Int) -> Edition { editions.of_year(db, year) }

export mutation add(
  user: User,
  now: Now,
  edit db: State,
  edit tx: Tx,
  year: Year,
  points: List<Point>,
  detours: List<DetourRow> = [],
) {
  claim if succeeds {
    (old db).years.row(year) is none and is_saved_as(db, year, TypedCourse { points, detours })
  }

  claim if succeeds { changes_only_year(old db, db, year) }

  access.check_is_coach(user)
  if db.years.has(year) {
    fail calls.invalid("{year} already has a course.", field: "year")
  }

  // The newest year is the one that everyone is briefed on, so a slip such as 2072 would hide it.
  if year > time.date(now).year + 1 {
    fail calls.invalid("You can only plan as far ahead as next year.", field: "year")
  }

  save_version(edit db, edit tx, year, checked_course(TypedCourse { points, detours }))
}

export mutation move_handovers(
  user: User,
  edit db: State,
  edit tx: Tx,
  year: Year,
  lineup: Seen<List<Slot>>,
  change: Edit<TypedCourse>,
) -> TypedCourse {
  claim if succeeds { changes_only_year(old db, db, year) }

  // What was typed is saved, and only over the points and detours that were seen.
  claim if succeeds {
    course_now(old db, year) is some(seen)
      and change.over(TypedCourse { points: seen.points, detours: seen.detours }) returns typed
      and is_saved_as(db, year, typed)
  }

  // Nobody leaves the lineup unless the coach saw them on a leg that's being cut.
  claim if succeeds and (old db).is_valid() {
    every key: (Text, Int) {
      (id, leg) = key
      if is_in_lineup(old db, id, year, leg) and not is_in_lineup(db, id, year, leg) {
        leg >= result.points.size and lineup.value.get(leg - 1)?.runner_id == id
      }
    }
  }

  // Everyone who stays keeps their leg's number, and the coach saw them on it. So the form had
  // what it needed to name those whose road changes.
  claim if succeeds and (old db).is_valid() {
    every key: (Text, Int) {
      (id, leg) = key
      if is_in_lineup(db, id, year, leg) {
        is_in_lineup(old db, id, year, leg) and lineup.value.get(leg - 1)?.runner_id == id
      }
    }
  }

  // A move never stops a note from an old screen, and never lets anyone new write from one.
  claim if succeeds and (old db).is_valid() {
    every key: (Text, Text, Int) {
      (runner_id, version_id, leg) = key
      if (old db).versions.row(version_id) is not none {
        ran(db, runner_id, version_id, leg) == ran(old db, runner_id, version_id, leg)
      }
    }
  }

  access.check_is_coach(user)
  saved = editions.of_year(db, year)
  course = checked_course(change.over(TypedCourse(saved.course)))
  lineup.check_unchanged(lineups.slots(db, saved))
  if course != saved.course {
    save_version(edit db, edit tx, year, course)
    lineups.carry_over(edit db, saved, editions.of_year(db, year))
  }

  TypedCourse(course)
}

// The year's versions stay, since notes were written from them.
export mutation remove(user: User, edit db: State, seen: Seen<Season>) {
  spec edition = seen.value.edition
  claim if succeeds { changes_only_year(old db, db, edition.year) }
  claim if succeeds {
    (old db).years.row(edition.year) == edition.version_id
      and is_lineup_of(old db, edition.year, seen.value.lineup)
  }

  claim if succeeds {
    every id: Text {
      every leg: Int { not ran_in(db, id, edition.year, leg) }
    }
  }

  access.check_is_coach(user)
  year = seen.value.edition.year
  seen.check_unchanged(season(db, editions.of_year(db, year)))
  db.years.remove(year)
  _ = db.cut_legs.remove_range(:under(year))
}

spec fn course_now(db: State, year: Int) -> Course? {
  db.versions.row(try db.years.row(year))?.course
}

spec fn is_saved_as(db: State, year: Int, typed: TypedCourse) -> Bool {
  course_now(db, year) is some(saved)
    and saved.points == typed.points
    and is_permutation(saved.detours, typed.detours)
}

fn save_version(edit db: State, edit tx: Tx, year: Year, course: Course) {
  id = tx.new_id()
  db.versions.insert(id, Version { year, course })
  db.years.put(year, id)
}

fn checked_course(typed: TypedCourse) -> Course {
  if typed.first_fault() is some(fault) { fail calls.invalid(fault.reason, field: fault.field) }
  typed.course()
}
