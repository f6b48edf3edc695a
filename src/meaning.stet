// What the rules' words mean, for claims to use. These go by the saved rows alone, and call none of
// the code that they judge.
import server/backend { User }
import ../share/briefing { Briefing, Entry }
import ../share/course { Leg }
import ../share/lineup { Picks, Slot }
import ../share/note { Note, Writing }
import ../share/place { Place }
import ../share/position {
  are_parts_of, is_at, is_on, is_place_between, is_within, length_of, passes, position, road_of,
  route_between,
}
import ../share/road { Km, Stretch }
import ../share/route { Route }
import ./roles { Role }
import ./state { SavedNote, State, name_key }

pub spec fn is_called(db: State, user_id: Text, name: Text) -> Bool {
  db.names.row(user_id) is some(own) and name_key(own) == name_key(name)
}

spec fn share_a_name(db: State, one: Text, other: Text) -> Bool {
  one != other and db.names.row(one) is some(name) and is_called(db, other, name)
}

pub spec fn shares_no_new_name(before: State, after: State) -> Bool {
  every pair: (Text, Text) {
    if share_a_name(after, pair.0, pair.1) { share_a_name(before, pair.0, pair.1) }
  }
}

// The way that a leg went in one version of a course.
pub spec fn route_of(db: State, version_id: Text, leg: Int) -> Route? {
  course = (try db.versions.row(version_id)).course
  if not 1 <= leg < course.points.size { return none }
  route_between(course, leg - 1, leg)
}

// They had the leg in that version, and either still have it or lost it only because it was cut.
pub spec fn ran(db: State, user_id: Text, version_id: Text, leg: Int) -> Bool {
  db.versions.row(version_id) is some(seen)
    and db.runners.row((version_id, leg)) == user_id
    and (is_in_lineup(db, user_id, seen.year, leg)
      or db.cut_legs.row((seen.year, user_id, leg)) is not none)
}

pub spec fn ran_in(db: State, user_id: Text, year: Int, leg: Int) -> Bool {
  any id: Text {
    db.versions.row(id) is some(it) and it.year == year and ran(db, user_id, id, leg)
  }
}

pub spec fn is_in_lineup(db: State, user_id: Text, year: Int, leg: Int) -> Bool {
  db.years.row(year) is some(current) and db.runners.row((current, leg)) == user_id
}

// Every other year has the course and the lineup that it had.
pub spec fn changes_only_year(before: State, after: State, year: Int) -> Bool {
  after.years.differs_only_at(before.years, year) and every key: (Text, Int) {
    if before.versions.row(key.0) is some(version) and version.year != year {
      after.runners.row(key) == before.runners.row(key)
    }
  }
}

// The slots are the year's lineup as it stands, with one for each leg.
pub spec fn is_lineup_of(db: State, year: Int, slots: [Slot]) -> Bool {
  current = db.years.row(year) else return false
  db.versions.row(current) is some(version)
    and slots.size == version.course.points.size - 1
    and every i, slot in slots {
      slot.leg == i + 1 and slot.runner_id == db.runners.row((current, i + 1))
    }
}

// The same, followed by empty slots.
pub spec fn are_picks_of(db: State, year: Int, picks: Picks) -> Bool {
  current = db.years.row(year) else return false
  points = db.versions.row(current)?.course.points else return false
  picks.slots.size >= points.size - 1 and every i, slot in picks.slots {
    slot.leg == i + 1
      and slot.runner_id
        == if i + 1 < points.size { db.runners.row((current, i + 1)) } else { none }
  }
}

// These are all of the year's legs as they stand.
pub spec fn are_legs_of(db: State, year: Int, legs: [Leg]) -> Bool {
  current = db.years.row(year) else return false
  points = db.versions.row(current)?.course.points else return false
  legs.size == points.size - 1 and every i, leg in legs {
    leg.number == i + 1
      and (leg.start_name, leg.finish_name) == (points[i].name, points[i + 1].name)
      and route_of(db, current, i + 1) == Route { road: leg.road, detours: leg.detours }
  }
}

pub spec fn fits(writing: Writing, route: Route) -> Bool {
  0 <= writing.from <= (writing.to else writing.from) <= length_of(route)
}

// The note says what was written, at the distances given from the start of this route.
pub spec fn records(saved: SavedNote, writing: Writing, route: Route) -> Bool {
  saved.kind == writing.kind
    and saved.text == writing.text
    and saved.shifted_distances.from == route.road.from + writing.from
    and saved.shifted_distances.to == route.road.from + (writing.to else writing.from)
}

// The id of the current version of the year that the note was written in.
pub spec fn current_version(db: State, saved: SavedNote) -> Text? {
  db.years.row((try db.versions.row(saved.version_id)).year)
}

// They may write on the note's leg as it now stands.
pub spec fn has_leg_now(db: State, user: User, saved: SavedNote) -> Bool {
  current = current_version(db, saved) else return false
  user.role >= Role.coach.rank() or ran(db, user.id, current, saved.leg)
}

// The note's year still has a leg of its number, but not a metre of road km is in both.
pub spec fn is_other_road(db: State, saved: SavedNote) -> Bool {
  was = route_of(db, saved.version_id, saved.leg) else return false
  current = current_version(db, saved) else return false
  now = route_of(db, current, saved.leg) else return false
  now.road.to <= was.road.from or was.road.to <= now.road.from
}

// The way that the note's leg now goes, if it has other ends or detours than it was written from,
// and isn't other road.
pub spec fn corrected_route(db: State, saved: SavedNote) -> Route? {
  if is_other_road(db, saved) { return none }
  was = try route_of(db, saved.version_id, saved.leg)
  now = try route_of(db, try current_version(db, saved), saved.leg)
  has_same_detours = now.detours.size == was.detours.size
    and every i, detour in now.detours { road_of(detour) == road_of(was.detours[i]) }
  if now.road == was.road and has_same_detours { none } else { some(now) }
}

// Where a note begins and ends, from the start of the leg that it counts as written from.
pub spec fn distances_given(db: State, saved: SavedNote) -> (Km, Km)? {
  start = (try route_of(db, saved.version_id, saved.leg)).road.from
  (saved.shifted_distances.from - start, saved.shifted_distances.to - start)
}

// ## What's sent to a reader

// The place is the road that the writer's distances cover, on the route that they were looking at.
pub spec fn is_place_of(db: State, saved: SavedNote, place: Place) -> Bool {
  opaque

  seen = route_of(db, saved.version_id, saved.leg) else return false
  is_place_between(
    seen,
    saved.shifted_distances.from - seen.road.from,
    saved.shifted_distances.to - seen.road.from,
    place,
  )
}

// Whether a runner who has come this far along a route is on road that the note's writer described.
pub spec fn describes(db: State, saved: SavedNote, route: Route, run: Km) -> Bool {
  seen = route_of(db, saved.version_id, saved.leg) else return false
  (from, to) =
    (saved.shifted_distances.from - seen.road.from, saved.shifted_distances.to - seen.road.from)
  is_within(route, run, from == to)
    and passes(seen, from, to, position(route.road.from, route.detours, run, from == to))
}

pub spec fn is_on_route(db: State, saved: SavedNote, route: Route) -> Bool {
  opaque

  any run: Km { describes(db, saved, route, run) }
}

// So a place's parts on any route are just where its writer described the road.
pub proof fn is_where_described(db: State, saved: SavedNote, place: Place, route: Route) {
  require is_place_of(db, saved, place)
  claim every run: Km { is_at(route, run, place) == describes(db, saved, route, run) }
  claim is_on(route, place) == is_on_route(db, saved, route)
}

pub proof fn are_where_described(db: State, notes: [Note], route: Route) {
  require every note in notes { is_as_saved(db, note) }
  claim every note in notes {
    db.notes.row(note.id) is some(saved)
      and is_on(route, note.place) == is_on_route(db, saved, route)
  } by {
    if db.notes.row(note.id) is some(saved) { is_where_described(db, saved, note.place, route) }
  }
}

pub spec fn is_as_saved(db: State, note: Note) -> Bool {
  db.notes.row(note.id) is some(saved)
    and note.kind == saved.kind
    and note.text == saved.text
    and is_place_of(db, saved, note.place)
    and note.is_retired == saved.is_retired
}

// The entries are the notes in use on this route, once each, in the parts that it runs.
pub spec fn has_notes_on(db: State, route: Route, entries: [Entry]) -> Bool {
  has_each_once(db, route, entries) and every entry in entries {
    is_as_saved(db, entry.note) and are_parts_of(route, entry.note.place, entry.parts)
  }
}

pub spec fn has_each_once(db: State, route: Route, entries: [Entry]) -> Bool {
  every id: Text {
    is_due = db.notes.row(id) is some(it) and not it.is_retired and is_on_route(db, it, route)
    entries.count(entry => entry.note.id == id) == if is_due { 1 } else { 0 }
  }
}

// The gaps are the rest of the leg, with no metre twice.
pub spec fn has_right_gaps(briefing: Briefing) -> Bool {
  Briefing { leg, entries, gaps } = briefing
  length = length_of(Route { road: leg.road, detours: leg.detours })
  are_within = every gap in gaps { 0 <= gap.from < gap.to <= length }
  are_in_order = every i in 1..gaps.size { gaps[i - 1].to <= gaps[i].from }
  are_within and are_in_order and every metre: Km {
    if 0 <= metre < length {
      gaps.any(gap => gap.covers(metre))
        != entries.any(entry => entry.parts.any(part => part.covers(metre)))
    }
  }
}

pub spec fn is_briefing_for(db: State, version_id: Text, leg: Int, briefing: Briefing) -> Bool {
  route = Route { road: briefing.leg.road, detours: briefing.leg.detours }
  briefing.leg.number == leg
    and route_of(db, version_id, leg) == route
    and has_notes_on(db, route, briefing.entries)
    and has_right_gaps(briefing)
}
