// Who runs each leg.
import calls { Edit }
import server/backend { Staff, User }
import ../share/course { Leg }
import ./access
import ./account
import ./state { State }
import ./years { Edition }

pub data Teammate { key id: Text, name: Text }
pub data Slot { key leg: Int, runner_id: Text? }
pub data Run { version_id: Text, year: Int, leg: Leg, runner: Teammate, is_own: Bool }

pub fn runner_of(db: State, edition: Edition, leg: Int) -> Teammate? {
  id = try db.runners.get((edition.version_id, leg))
  Teammate { id, name: account.name_of(db, id) }
}

// Every leg that has a runner, with the newest year first.
pub fn all_runs(db: State, user: User) -> List<Run> {
  access.editions(db).flat_map(edition => {
    Edition { version_id, year, course } = edition
    course.legs().filter_map(leg => {
      runner = try runner_of(db, edition, leg.number)
      some(Run { version_id, year, leg, is_own: runner.id == user.id, runner })
    })
  })
}

pub fn slots(db: State, edition: Edition) -> List<Slot> {
  edition.course.legs().map(leg => {
    Slot { leg: leg.number, runner_id: db.runners.get((edition.version_id, leg.number)) }
  })
}

export query of_year(_: Staff, db: State, year: Int) -> List<Slot> {
  slots(db, access.edition(db, year))
}

// The whole lineup is saved at once, so that two runners can swap legs.
export mutation save(_: Staff, edit db: State, year: Int, lineup: Edit<List<Slot>>) -> List<Slot> {
  edition = access.edition(db, year)
  saved = slots(db, edition)
  chosen = lineup.over(saved)
  if chosen.map(slot => slot.leg) != saved.map(slot => slot.leg) {
    fail calls.invalid("A lineup has to list each leg once, in order.")
  }

  _ = db.cut_legs.remove_range(:under(year))
  for slot in saved { db.runners.remove((edition.version_id, slot.leg)) }
  for i, slot in chosen {
    id = slot.runner_id else continue
    field: Text = "lineup[{i}].runner_id"
    name = db.names.get(id) else fail calls.invalid("They aren't on the team.", field: field)
    if db.leg_run_by(edition.version_id, id) is some(leg) {
      fail calls.invalid("{name} already has leg {leg}.", field: field)
    }

    db.runners.put((edition.version_id, slot.leg), id)
  }

  chosen
}

// Alumni fill in the old teams themselves.
export mutation add_self(user: User, edit db: State, version_id: Text, leg: Int) {
  edition = access.earlier_edition(db, version_id)
  _ = access.leg(edition, leg)
  if runner_of(db, edition, leg) is some(runner) {
    fail calls.invalid("{runner.name} is already down for that leg. A manager can correct it.")
  }

  if db.leg_run_by(version_id, user.id) is some(other) {
    fail calls.invalid("You're already down for leg {other} in {edition.year}.")
  }

  _ = db.cut_legs.remove_range(:under((edition.year, user.id)))
  db.runners.put((version_id, leg), user.id)
}

export mutation remove_self(user: User, edit db: State, version_id: Text, leg: Int) {
  _ = access.earlier_edition(db, version_id)
  if db.runners.get((version_id, leg)) != user.id {
    fail calls.forbidden("You aren't down for that leg.")
  }

  db.runners.remove((version_id, leg))
}

// A runner is entered for a leg by its number, so they keep that when its handovers move. The old
// version keeps its lineup too, which lets a runner finish a note on an old screen.
pub fn carry_over(edit db: State, from: Edition, to: Edition) {
  for slot in slots(db, from) {
    id = slot.runner_id else continue
    if slot.leg <= to.course.leg_count() {
      db.runners.put((to.version_id, slot.leg), id)
    } else {
      db.cut_legs.put((to.year, id, slot.leg), ())
    }
  }
}

pub fn remove_everywhere(edit db: State, runner_id: Str) {
  for key in db.runners.all().keys() {
    if db.runners.get(key) == runner_id { db.runners.remove(key) }
  }

  for key in db.cut_legs.all().keys() {
    if key.1 == runner_id { db.cut_legs.remove(key) }
  }
}
