// Who runs each leg.
import calls { Edit, Seen }
import server/backend { Staff, User }
import ../share/course { Leg }
import ../share/edition { Edition }
import ../share/lineup { Picks, Slot }
import ./access
import ./account
import ./editions
import ./meaning { are_legs_of, are_picks_of, changes_only_year, is_in_lineup, ran_in }
import ./state { State }

pub data Teammate { key id: Text, name: Text }

pub data Run {
  version_id: Text,
  year: Int,
  leg: Leg,
  runner: Teammate,
  is_own: Bool,
  is_this_year: Bool,
}

// The year and number of each leg that someone has in the lineups as they stand.
pub data Placings { runner_id: Text, legs: List<(Int, Int)> }

pub fn placings(db: State, runner_id: Text) -> Placings {
  claim every key: (Int, Int) {
    result.legs.has(key) == is_in_lineup(db, runner_id, key.0, key.1)
  }

  Placings { runner_id, legs: db.years.all().keys().flat_map(year => legs_in(db, runner_id, year)) }
}

fn legs_in(db: State, runner_id: Text, year: Int) -> List<(Int, Int)> {
  claim every key: (Int, Int) {
    result.has(key) == (key.0 == year and is_in_lineup(db, runner_id, year, key.1))
  }

  current = db.years.get(year) else return []
  db.runners.all_with_key(it => it.entry, (current, runner_id)).keys().map(key => (year, key.1))
}

pub fn runner_of(db: State, edition: Edition, leg: Int) -> Teammate? {
  id = try db.runners.get((edition.version_id, leg))
  Teammate { id, name: account.name_of(db, id) }
}

// Every leg that has a runner, with the newest year first.
pub fn all_runs(db: State, user: User) -> List<Run> {
  editions.all(db).flat_map(edition => {
    Edition { version_id, year, course } = edition
    is_this_year = not editions.is_earlier_year(db, year)
    course.legs().filter_map(leg => {
      runner = try runner_of(db, edition, leg.number)
      some(Run { version_id, year, leg, is_own: runner.id == user.id, runner, is_this_year })
    })
  })
}

pub fn slots(db: State, edition: Edition) -> List<Slot> {
  edition.course.legs().map(leg => {
    Slot { leg: leg.number, runner_id: db.runners.get((edition.version_id, leg.number)) }
  })
}

export query of_year(_: Staff, db: State, year: Int) -> List<Slot> {
  slots(db, editions.of_year(db, year))
}

// The whole lineup is saved at once, so that two runners can swap legs.
export mutation save(
  _: Staff,
  edit db: State,
  year: Int,
  legs: Seen<List<Leg>>,
  picks: Edit<Picks>,
) -> Picks {
  claim if succeeds and (old db).is_valid() { changes_only_year(old db, db, year) }

  // Nobody is put on road that the sender didn't see as that leg.
  claim if succeeds { are_legs_of(db, year, legs.value) }

  // What was chosen is saved, and only over the lineup that was seen.
  claim if succeeds { are_picks_of(db, year, result) }
  claim if succeeds {
    any seen: Picks {
      are_picks_of(old db, year, seen)
        and picks.over(seen) returns typed
        and typed.slots == result.slots
    }
  }

  // Nobody else is left with a way to write on any version of this year's legs.
  claim if succeeds {
    every id: Text {
      every leg: Int {
        if ran_in(db, id, year, leg) { is_in_lineup(db, id, year, leg) }
      }
    }
  }

  edition = editions.of_year(db, year)
  legs.check_unchanged(edition.course.legs())
  saved = slots(db, edition)
  typed = picks.over(Picks(saved)).slots
  chosen = typed[..min(typed.size, saved.size)]
  if Picks(chosen).slots != typed {
    fail calls.invalid("A lineup has to list each leg once, in order.")
  }

  _ = db.cut_legs.remove_range(:under(year))
  set_runners(edit db, edition.version_id, chosen)
  Picks(chosen)
}

fn set_runners(edit db: State, version_id: Text, chosen: [Slot]) {
  proved require every i, slot in chosen { slot.leg == i + 1 }
  claim if succeeds {
    every slot in chosen { db.runners.row((version_id, slot.leg)) == slot.runner_id }
  }

  for done, slot in chosen {
    invariant every leg in 1..=done { db.runners.row((version_id, leg)) is none }

    db.runners.remove((version_id, slot.leg))
  }

  for i, slot in chosen {
    invariant every at, it in chosen {
      db.runners.row((version_id, it.leg)) == if at < i { it.runner_id } else { none }
    }

    id = slot.runner_id else continue
    field: Text = "slots[{i}].runner_id"
    name = db.names.get(id) else fail calls.invalid("They aren't on the team.", field: field)
    if db.leg_run_by(version_id, id) is some(leg) {
      fail calls.invalid("{name} already has leg {leg}.", field: field)
    }

    db.runners.put((version_id, slot.leg), id)
  }
}

// Alumni fill in the old teams themselves.
export mutation add_self(user: User, edit db: State, version_id: Text, leg: Int) {
  claim db.runners.differs_only_at(old db.runners, (version_id, leg))
  claim if succeeds {
    (old db).runners.row((version_id, leg)) is none and db.runners.row((version_id, leg)) == user.id
  }

  edition = access.earlier_edition(db, version_id)
  _ = editions.leg(edition, leg)
  if runner_of(db, edition, leg) is some(runner) {
    fail calls.invalid("{runner.name} is already down for that leg. A manager can correct it.")
  }

  if db.leg_run_by(version_id, user.id) is some(other) {
    fail calls.invalid("You're already down for leg {other} in {edition.year}.")
  }

  _ = db.cut_legs.remove_range(:under((edition.year, user.id)))
  db.runners.put((version_id, leg), user.id)
}

export mutation remove_self(user: User, edit db: State, version_id: Text, leg: Int) {
  claim db.runners.differs_only_at(old db.runners, (version_id, leg))
  claim if succeeds { (old db).runners.row((version_id, leg)) == user.id }
  claim if succeeds {
    db.versions.row(version_id) is some(seen) and not ran_in(db, user.id, seen.year, leg)
  }

  edition = access.earlier_edition(db, version_id)
  access.check_is_down_for(db, user, version_id, leg)
  db.runners.remove((version_id, leg))
  db.cut_legs.remove((edition.year, user.id, leg))
}

// A runner is entered for a leg by its number, so they keep that when its handovers move. The old
// version keeps its lineup too, which lets a runner finish a note on an old screen.
pub fn carry_over(edit db: State, from: Edition, to: Edition) {
  claim if from.version_id != to.version_id {
    is_carried_over(old db, db, from, to, from.course.points.size - 1)
  }

  for leg in 1..from.course.points.size {
    invariant if from.version_id != to.version_id { is_carried_over(old db, db, from, to, leg - 1) }

    id = db.runners.get((from.version_id, leg)) else continue
    if leg <= to.course.leg_count() {
      db.runners.put((to.version_id, leg), id)
    } else {
      db.cut_legs.put((to.year, id, leg), ())
    }
  }
}

// The runners of the first so many legs have been carried over, and no others have changed.
spec fn is_carried_over(
  before: State,
  after: State,
  from: Edition,
  to: Edition,
  legs: Int,
) -> Bool {
  kept = to.course.points.size - 1
  keeps_runners = every key: (Text, Int) {
    runner = before.runners.row((from.version_id, key.1))
    is_kept = key.0 == to.version_id and 1 <= key.1 <= min(legs, kept) and runner is not none
    after.runners.row(key) == if is_kept { runner } else { before.runners.row(key) }
  }

  keeps_runners and every key: (Int, Text, Int) {
    (year, id, leg) = key
    is_cut =
      year == to.year and kept < leg <= legs and before.runners.row((from.version_id, leg)) == id
    (after.cut_legs.row(key) is not none) == (is_cut or before.cut_legs.row(key) is not none)
  }
}

pub fn remove_everywhere(edit db: State, runner_id: Str) {
  claim keeps_others(old db, db, runner_id)

  for key in db.runners.all().keys() {
    invariant keeps_others(old db, db, runner_id)

    if db.runners.get(key) == runner_id { db.runners.remove(key) }
  }

  for key in db.cut_legs.all().keys() {
    if key.1 == runner_id { db.cut_legs.remove(key) }
  }
}

spec fn keeps_others(before: State, after: State, runner_id: Str) -> Bool {
  every key: (Text, Int) {
    before.runners.row(key) == runner_id or after.runners.row(key) == before.runners.row(key)
  }
}
