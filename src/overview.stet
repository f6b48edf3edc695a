// One year's whole course.
import server/backend { User }
import ../share/briefing { Briefing, Outline, brief }
import ../share/note { Note, Pin, excerpt_of }
import ../share/road { Stretch, is_on }
import ./access
import ./lineups { Teammate }
import ./meaning { has_each_once, has_notes_on, is_as_saved, is_briefing_for }
import ./state { SavedNote, State }
import ./years { Edition }

pub data LegSummary { outline: Outline, runner: Teammate? }

// `on_course` is measured along the road. `off_course` has the notes that are wholly before this
// year's start or after its finish.
pub data Overview {
  edition: Edition,
  legs: List<LegSummary>,
  on_course: List<Pin>,
  off_course: List<Pin>,
  own_leg: Int?,
}

// Without a `year` it's for the newest one, and is none if there's no course yet.
export query of_year(user: User, db: State, year: Int?) -> Overview? {
  claim if db.is_valid() {
    fails == (year is some(asked) and db.years.row(asked) is none)
  }

  claim if succeeds and result is none {
    every any_year: Int { db.years.row(any_year) is none }
  }

  claim if succeeds and result is some(page) and db.is_valid() { is_for(db, year, page.edition) }
  claim if succeeds and result is some(page) { has_every_leg(db, page) }
  claim if succeeds and result is some(page) { has_every_note(db, page) }

  edition = access.edition(db, year else (try access.editions(db).first()).year)
  in_use = notes_in_use(db)
  road = edition.course.road()
  on_course = pins_on(road, in_use)
  prove has_pins_on(db, road, on_course)

  off_course = pins_off(road, in_use)
  prove has_pins_off(db, road, off_course)

  Overview {
    edition,
    legs: summaries(db, edition, in_use),
    on_course,
    off_course,
    own_leg: db.leg_run_by(edition.version_id, user.id),
  }
}

fn notes_in_use(db: State) -> List<Note> {
  claim are_all_in_use(db, result)

  access.all_notes(db).filter(note => not note.is_retired)
}

fn summaries(db: State, edition: Edition, notes: [Note]) -> List<LegSummary> {
  proved require are_all_in_use(db, notes)
  proved require db.versions.row(edition.version_id)?.course == edition.course
  claim result.size == edition.course.points.size - 1
  claim every i, leg in result { is_outline_for(db, edition.version_id, i + 1, leg.outline) }

  var found = List<LegSummary>()
  for done, leg in edition.course.legs() {
    invariant found.size == done
    invariant every i, it in found { is_outline_for(db, edition.version_id, i + 1, it.outline) }

    briefing = brief(leg, notes)
    prove has_each_once(db, leg.road, briefing.entries)
    prove has_notes_on(db, leg.road, briefing.entries)
    prove is_briefing_for(db, edition.version_id, done + 1, briefing)
    outline = briefing.outline()
    found.push(LegSummary { outline, runner: lineups.runner_of(db, edition, leg.number) })
  }

  found
}

fn pins_on(road: Stretch, notes: [Note]) -> List<Pin> {
  claim every id: Text {
    result.count(pin => pin.id == id)
      == notes.count(note => note.id == id and is_on(road, note.place))
  }

  notes.filter_map(note => note.place.clipped_to(road).map(at => note.pin(at)))
}

fn pins_off(road: Stretch, notes: [Note]) -> List<Pin> {
  claim every id: Text {
    result.count(pin => pin.id == id)
      == notes.count(note => note.id == id and not is_on(road, note.place))
  }

  claim every pin in result { notes.any(note => pin == note.pin(note.place)) }

  notes.filter(note => note.place.clipped_to(road) is none).map(note => note.pin(note.place))
}

// ## What the claims mean

spec fn are_all_in_use(db: State, notes: [Note]) -> Bool {
  is_complete = every id: Text {
    notes.count(note => note.id == id) == if db.notes.row(id)?.is_retired == false { 1 } else { 0 }
  }

  is_complete and every note in notes { is_as_saved(db, note) }
}

spec fn is_for(db: State, year: Int?, edition: Edition) -> Bool {
  is_newest = every other: Int { db.years.row(other) is none or other <= edition.year }
  db.years.row(edition.year) == edition.version_id
    and if year is some(asked) { edition.year == asked } else { is_newest }
}

spec fn has_every_leg(db: State, page: Overview) -> Bool {
  Edition { version_id, course, .. } = page.edition
  db.versions.row(version_id)?.course == course
    and page.legs.size == course.points.size - 1
    and every i, leg in page.legs { is_outline_for(db, version_id, i + 1, leg.outline) }
}

spec fn is_outline_for(db: State, version_id: Text, leg: Int, outline: Outline) -> Bool {
  any briefing: Briefing {
    is_briefing_for(db, version_id, leg, briefing)
      and outline.leg == briefing.leg
      and outline.note_count == briefing.entries.size
      and outline.gaps == briefing.gaps
  }
}

// Each note that's in use is listed once, as on the course or as off it.
spec fn has_every_note(db: State, page: Overview) -> Bool {
  points = page.edition.course.points
  whole = Stretch { from: points[0].km, to: points[points.size - 1].km }
  has_pins_on(db, whole, page.on_course) and has_pins_off(db, whole, page.off_course)
}

spec fn has_pins_on(db: State, road: Stretch, pins: [Pin]) -> Bool {
  is_complete = every id: Text {
    is_due = db.notes.row(id) is some(it) and not it.is_retired and is_on(road, it.place)
    pins.count(pin => pin.id == id) == if is_due { 1 } else { 0 }
  }

  is_complete and every pin in pins {
    db.notes.row(pin.id) is some(saved)
      and quotes(pin, saved)
      and pin.at.from == max(road.from, saved.place.from)
      and pin.at.to == min(road.to, saved.place.to)
  }
}

spec fn has_pins_off(db: State, road: Stretch, pins: [Pin]) -> Bool {
  is_complete = every id: Text {
    is_off = db.notes.row(id) is some(it) and not it.is_retired and not is_on(road, it.place)
    pins.count(pin => pin.id == id) == if is_off { 1 } else { 0 }
  }

  is_complete and every pin in pins {
    db.notes.row(pin.id) is some(saved) and quotes(pin, saved) and pin.at == saved.place
  }
}

spec fn quotes(pin: Pin, saved: SavedNote) -> Bool {
  pin.kind == saved.kind and pin.excerpt == excerpt_of(saved.text)
}
