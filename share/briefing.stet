// Turns notes on the road into one leg's briefing.
import ./course { Course, Leg }
import ./gaps { gaps_between }
import ./note { Note, Pin }
import ./position { are_parts_of, is_on, length_of }
import ./road { Km, Stretch }
import ./route { Ruler }

// `parts` has each unbroken part of the note that the leg runs.
pub data Entry { note: Note, parts: List<Stretch> } where not parts.is_empty()

// The entries and the gaps are measured from the leg's start, and come in the order they're run.
pub data Briefing { leg: Leg, entries: List<Entry>, gaps: List<Stretch> }

pub fn Briefing.undescribed(self) -> Km { @outline().undescribed() }
pub fn Briefing.pins(self) -> List<Pin> { @entries.map(entry => entry.note.pin(entry.parts)) }

// A briefing without its notes, for a screen that shows every leg.
pub data Outline { leg: Leg, note_count: Int, gaps: List<Stretch> }

pub fn Briefing.outline(self) -> Outline {
  Outline { leg: @leg, note_count: @entries.size, gaps: @gaps }
}

pub fn Outline.undescribed(self) -> Km { @gaps.sum(gap => gap.length()) }

pub fn brief(leg: Leg, notes: [Note]) -> Briefing {
  claim result.leg == leg
  claim every id: Text {
    result.entries.count(entry => entry.note.id == id) == notes.count(
      note => note.id == id and not note.is_retired and is_on(leg.route(), note.place)
    )
  }

  claim every entry in result.entries {
    notes.has(entry.note)
      and not entry.note.is_retired
      and are_parts_of(leg.route(), entry.note.place, entry.parts)
  }

  claim every i in 1..result.entries.size {
    result.entries[i - 1].parts[0].from <= result.entries[i].parts[0].from
  }

  claim every gap in result.gaps { 0 <= gap.from < gap.to <= length_of(leg.route()) }
  claim every i in 1..result.gaps.size { result.gaps[i - 1].to <= result.gaps[i].from }

  // A runner is never left with a metre that has neither a note nor a warning that there's none.
  claim every metre: Km {
    if 0 <= metre < length_of(leg.route()) {
      result.gaps.any(gap => gap.covers(metre))
        != result.entries.any(entry => entry.parts.any(part => part.covers(metre)))
    }
  }

  ruler = leg.ruler()
  entries = notes.filter_map(note => entry_for(ruler, note)).sorted_by(entry => entry.parts[0].from)
  described = entries.flat_map(entry => entry.parts).sorted_by(part => part.from)
  Briefing { leg, entries, gaps: gaps_between(described, leg.length()) }
}

fn entry_for(ruler: Ruler, note: Note) -> Entry? {
  claim (result is none) == (note.is_retired or not is_on(ruler.route, note.place))
  claim if result is some(entry) {
    entry.note == note and are_parts_of(ruler.route, note.place, entry.parts)
  }

  if note.is_retired { return none }
  parts = ruler.parts_of(note.place)
  if parts.is_empty() { none } else { Entry { note, parts } }
}

// Returns the part of `place` that's on `leg`, measured from the leg's start. A spot at a handover
// is on both legs, since both runners see it. A stretch that only ends there is on one.
pub fn part_on(leg: Stretch, place: Stretch) -> Stretch? {
  claim if place.is_spot() { (result is not none) == (leg.from <= place.from <= leg.to) }
  claim if result is some(part) {
    0 <= part.from
      and leg.from + part.to <= leg.to
      and place.from <= leg.from + part.from
      and leg.from + part.to <= place.to
      and part.is_spot() == place.is_spot()
  }

  // Each metre of a note is shown on the leg that has it.
  claim every metre: Km {
    if leg.covers(metre) and place.covers(metre) {
      result is some(part) and part.from <= metre - leg.from < part.to
    }
  }

  (try place.clipped_to(leg)).measured_from(leg.from)
}

// ## No distance is lost at a handover

// However the course is divided, a note's parts add up to all of it that's on the course.
pub proof fn parts_add_up(course: Course, place: Stretch) {
  claim shown_in_first(course.points.size - 1, course, place)
    == shared_length(course.points[0].km, course.points[course.points.size - 1].km, place)

  parts_add_up_in_first(course.points.size - 1, course, place)
}

proof fn parts_add_up_in_first(legs: Int, course: Course, place: Stretch) {
  require 0 <= legs < course.points.size
  claim shown_in_first(legs, course, place)
    == shared_length(course.points[0].km, course.points[legs].km, place)
  claim course.points[0].km <= course.points[legs].km

  if legs > 0 { parts_add_up_in_first(legs - 1, course, place) }
}

// How many metres of `place` are shown in the course's first so many legs.
spec fn shown_in_first(legs: Int, course: Course, place: Stretch) -> Int {
  if legs <= 0 { return 0 }
  leg = course.leg(legs) else return 0
  shown = if part_on(leg.road, place) is some(part) { part.to.units - part.from.units } else { 0 }
  shown_in_first(legs - 1, course, place) + shown
}

spec fn shared_length(start: Km, finish: Km, place: Stretch) -> Int {
  max(0, min(finish.units, place.to.units) - max(start.units, place.from.units))
}
