// Looks up each year's course, and its earlier versions.
import calls
import ../share/course { Leg }
import ../share/edition { Edition }
import ./state { State }

// Each year's course as it stands, with the newest year first.
pub fn all(db: State) -> List<Edition> {
  claim if succeeds and db.is_valid() and result.first() is some(first) {
    every year: Int { db.years.row(year) is none or year <= first.year }
  }

  newest_first(db).map(year => of_year(db, year))
}

fn newest_first(db: State) -> List<Int> {
  claim every year: Int { result.has(year) == (db.years.row(year) is not none) }
  claim every year in result { year <= result[0] }

  db.years.all().keys().reversed()
}

// A year's course as it stands.
pub fn of_year(db: State, year: Int) -> Edition {
  of_version(db, db.years.get(year) else fail calls.not_found("There's no course for {year}."))
}

// A course as someone saw it, even if the coach has changed or removed it since.
pub fn of_version(db: State, version_id: Str) -> Edition {
  saved = db.versions.get(version_id) else fail calls.not_found("There's no such course.")
  Edition { version_id, year: saved.year, course: saved.course }
}

// What that course has since become. It's none if its year has been removed.
pub fn current(db: State, version_id: Str) -> Edition? {
  of_version(db, try db.years.get(of_version(db, version_id).year))
}

pub fn leg(edition: Edition, number: Int) -> Leg {
  edition.course.leg(number) else fail calls.not_found("There's no leg {number} in {edition.year}.")
}

pub fn is_earlier_year(db: State, year: Int) -> Bool { db.years.all().after(year).count() > 0 }
