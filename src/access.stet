// Who may do what. Queries and mutations ask these functions, and don't test the user themselves.
// Everyone who can sign in was invited to the team, and may read the whole notebook.
import calls
import server/backend { User }
import ../share/course { Leg }
import ./roles { Role }
import ./state { State }
import ./years { Edition }

pub fn is_coach(user: User) -> Bool { user.role >= Role.coach.rank() }
pub fn is_staff(user: User) -> Bool { user.role >= Role.manager.rank() }

pub fn check_is_coach(user: User) {
  if not is_coach(user) { fail calls.forbidden("Only a coach can change the course.") }
}

// ## Courses

// Each year's course as it stands, with the newest year first.
pub fn editions(db: State) -> List<Edition> {
  db.years.all().reversed().values().map(id => version(db, id))
}

// A year's course as it stands.
pub fn edition(db: State, year: Int) -> Edition {
  version(db, db.years.get(year) else fail calls.not_found("There's no course for {year}."))
}

// A course as someone saw it, even if the coach has changed or removed it since.
pub fn version(db: State, version_id: Str) -> Edition {
  saved = db.versions.get(version_id) else fail calls.not_found("There's no such course.")
  Edition { version_id, year: saved.year, course: saved.course }
}

pub fn leg(edition: Edition, number: Int) -> Leg {
  edition.course.leg(number) else fail calls.not_found("There's no leg {number} in {edition.year}.")
}

pub fn is_earlier_year(db: State, year: Int) -> Bool { db.years.all().after(year).count() > 0 }

// A course whose lineup members may add themselves to.
pub fn earlier_edition(db: State, version_id: Str) -> Edition {
  seen = version(db, version_id)
  if db.years.get(seen.year) != version_id {
    fail calls.invalid("The {seen.year} legs have changed since you saw them. Have another look.")
  }

  if not is_earlier_year(db, seen.year) {
    fail calls.forbidden("A coach or a manager picks this year's lineup.")
  }

  seen
}
