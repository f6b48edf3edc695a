// What the rules' words mean, for claims to use. These go by the saved rows alone, and call none of
// the code that they judge.
import ../share/note { Writing }
import ../share/road { Stretch }
import ./state { SavedNote, State }

// The road that a leg covered in one version of a course.
pub spec fn road_of(db: State, version_id: Text, leg: Int) -> Stretch? {
  points = (try db.versions.row(version_id)).course.points
  if not 1 <= leg < points.size { return none }
  Stretch { from: points[leg - 1].km, to: points[leg].km }
}

// They had the leg in that version, and either still have it or lost it only because it was cut.
pub spec fn ran(db: State, user_id: Text, version_id: Text, leg: Int) -> Bool {
  db.versions.row(version_id) is some(seen)
    and db.runners.row((version_id, leg)) == user_id
    and (is_in_lineup(db, user_id, seen.year, leg)
      or db.cut_legs.row((seen.year, user_id, leg)) is not none)
}

pub spec fn is_in_lineup(db: State, user_id: Text, year: Int, leg: Int) -> Bool {
  db.years.row(year) is some(current) and db.runners.row((current, leg)) == user_id
}

pub spec fn fits(writing: Writing, road: Stretch) -> Bool {
  0 <= writing.from <= (writing.to else writing.from) <= road.to - road.from
}

// The note says what was written, at the distances given from the start of this road.
pub spec fn records(saved: SavedNote, writing: Writing, road: Stretch) -> Bool {
  saved.kind == writing.kind
    and saved.text == writing.text
    and saved.place.from == road.from + writing.from
    and saved.place.to == road.from + (writing.to else writing.from)
}
