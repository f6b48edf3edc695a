// One year's whole course.
import server/backend { User }
import ../share/briefing { Briefing, Outline, brief }
import ../share/edition { Edition }
import ../share/note { Kind, Note, Pin, excerpt_of }
import ../share/place { Place }
import ../share/position { are_parts_of, is_on, route_between }
import ../share/route { Route, Ruler }
import ./editions
import ./lineups { Teammate }
import ./meaning {
  are_where_described, has_each_once, has_notes_on, is_as_saved, is_briefing_for, is_on_route,
  is_place_of,
}
import ./saved_notes
import ./state { SavedNote, State }

pub data LegSummary { outline: Outline, runner: Teammate? }

// A note that has no part on this year's route.
pub data Stray { key id: Text, kind: Kind, excerpt: Text, place: Place }

// `on_course` is measured along the year's route, from its start.
pub data Overview {
  edition: Edition,
  legs: List<LegSummary>,
  on_course: List<Pin>,
  off_course: List<Stray>,
  own_leg: Int?,
}

// Without a `year` it's for the newest one, and is none if there's no course yet.
export query of_year(user: User, db: State, year: Int?) -> Overview? {
  claim if db.is_valid() {
    fails == (year is some(asked) and db.years.row(asked) is none)
  }

  claim if succeeds and result is none {
    every any_year: Int { db.years.row(any_year) is none }
  }

  claim if succeeds and result is some(page) and db.is_valid() { is_for(db, year, page.edition) }
  claim if succeeds and result is some(page) { has_every_leg(db, page) }
  claim if succeeds and result is some(page) { has_every_note(db, page) }

  edition = editions.of_year(db, year else (try editions.all(db).first()).year)
  in_use = notes_in_use(db)
  ruler = Ruler(edition.course.route())
  proof are_where_described(db, in_use, ruler.route)
  on_course = pins_on(ruler, in_use)
  prove has_pins_on(db, ruler.route, on_course)

  off_course = strays_from(ruler, in_use)
  prove has_strays(db, ruler.route, off_course)

  Overview {
    edition,
    legs: summaries(db, edition, in_use),
    on_course,
    off_course,
    own_leg: db.leg_run_by(edition.version_id, user.id),
  }
}

fn notes_in_use(db: State) -> List<Note> {
  claim are_all_in_use(db, result)

  var notes = saved_notes.all(db)
  notes.retain(note => not note.is_retired)
  notes
}

fn summaries(db: State, edition: Edition, notes: [Note]) -> List<LegSummary> {
  proved require are_all_in_use(db, notes)
  proved require db.versions.row(edition.version_id)?.course == edition.course
  claim result.size == edition.course.points.size - 1
  claim every i, leg in result { is_outline_for(db, edition.version_id, i + 1, leg.outline) }

  var found = List<LegSummary>()
  for done, leg in edition.course.legs() {
    invariant found.size == done
    invariant every i, it in found { is_outline_for(db, edition.version_id, i + 1, it.outline) }

    briefing = brief(leg, notes)
    proof are_where_described(db, notes, leg.route())
    prove has_each_once(db, leg.route(), briefing.entries)
    prove has_notes_on(db, leg.route(), briefing.entries)
    prove is_briefing_for(db, edition.version_id, done + 1, briefing)
    outline = briefing.outline()
    found.push(LegSummary { outline, runner: lineups.runner_of(db, edition, leg.number) })
  }

  found
}

fn pins_on(ruler: Ruler, notes: [Note]) -> List<Pin> {
  claim every id: Text {
    result.count(pin => pin.id == id)
      == notes.count(note => note.id == id and is_on(ruler.route, note.place))
  }

  claim every pin in result {
    notes.any(
      note => pin == note.pin(pin.parts) and are_parts_of(ruler.route, note.place, pin.parts)
    )
  }

  notes.filter_map(note => pin_on(ruler, note))
}

fn pin_on(ruler: Ruler, note: Note) -> Pin? {
  claim (result is none) != is_on(ruler.route, note.place)
  claim if result is some(pin) {
    pin == note.pin(pin.parts) and are_parts_of(ruler.route, note.place, pin.parts)
  }

  parts = ruler.parts_of(note.place)
  if parts.is_empty() { none } else { note.pin(parts) }
}

fn strays_from(ruler: Ruler, notes: [Note]) -> List<Stray> {
  claim every id: Text {
    result.count(stray => stray.id == id)
      == notes.count(note => note.id == id and not is_on(ruler.route, note.place))
  }

  claim every stray in result { notes.any(note => stray == Stray(note)) }

  notes.filter(note => ruler.parts_of(note.place).is_empty()).map(note => Stray(note))
}

fn Stray.new(note: Note) -> Stray {
  Stray { id: note.id, kind: note.kind, excerpt: excerpt_of(note.text), place: note.place }
}

// ## What the claims mean

spec fn are_all_in_use(db: State, notes: [Note]) -> Bool {
  is_complete = every id: Text {
    notes.count(note => note.id == id) == if db.notes.row(id)?.is_retired == false { 1 } else { 0 }
  }

  is_complete and every note in notes { is_as_saved(db, note) }
}

spec fn is_for(db: State, year: Int?, edition: Edition) -> Bool {
  is_newest = every other: Int { db.years.row(other) is none or other <= edition.year }
  db.years.row(edition.year) == edition.version_id
    and if year is some(asked) { edition.year == asked } else { is_newest }
}

spec fn has_every_leg(db: State, page: Overview) -> Bool {
  Edition { version_id, course, .. } = page.edition
  db.versions.row(version_id)?.course == course
    and page.legs.size == course.points.size - 1
    and every i, leg in page.legs { is_outline_for(db, version_id, i + 1, leg.outline) }
}

spec fn is_outline_for(db: State, version_id: Text, leg: Int, outline: Outline) -> Bool {
  any briefing: Briefing {
    is_briefing_for(db, version_id, leg, briefing)
      and outline.leg == briefing.leg
      and outline.note_count == briefing.entries.size
      and outline.gaps == briefing.gaps
  }
}

// Each note that's in use is listed once, as on the course or as off it.
spec fn has_every_note(db: State, page: Overview) -> Bool {
  course = page.edition.course
  whole = route_between(course, 0, course.points.size - 1)
  has_pins_on(db, whole, page.on_course) and has_strays(db, whole, page.off_course)
}

spec fn has_pins_on(db: State, route: Route, pins: [Pin]) -> Bool {
  is_complete = every id: Text {
    is_due = db.notes.row(id) is some(it) and not it.is_retired and is_on_route(db, it, route)
    pins.count(pin => pin.id == id) == if is_due { 1 } else { 0 }
  }

  is_complete and every pin in pins {
    db.notes.row(pin.id) is some(saved)
      and quotes(pin.kind, pin.excerpt, saved)
      and any place: Place {
        is_place_of(db, saved, place) and are_parts_of(route, place, pin.parts)
      }
  }
}

spec fn has_strays(db: State, route: Route, strays: [Stray]) -> Bool {
  is_complete = every id: Text {
    is_off = db.notes.row(id) is some(it) and not it.is_retired and not is_on_route(db, it, route)
    strays.count(stray => stray.id == id) == if is_off { 1 } else { 0 }
  }

  is_complete and every stray in strays {
    db.notes.row(stray.id) is some(saved)
      and quotes(stray.kind, stray.excerpt, saved)
      and is_place_of(db, saved, stray.place)
  }
}

spec fn quotes(kind: Kind, excerpt: Text, saved: SavedNote) -> Bool {
  kind == saved.kind and excerpt == excerpt_of(saved.text)
}
