// Turns notes on the road into one leg's briefing.
import ./course { Course, Leg }
import ./gaps { gaps_between }
import ./note { Note, Pin }
import ./road { Km, Stretch, is_on }

// `at` is the part of the note that's on the leg.
pub data Entry { note: Note, at: Stretch }

// The entries and the gaps are measured from the leg's start, and come in the order they're run.
pub data Briefing { leg: Leg, entries: List<Entry>, gaps: List<Stretch> }

pub fn Briefing.undescribed(self) -> Km { @outline().undescribed() }
pub fn Briefing.pins(self) -> List<Pin> { @entries.map(entry => entry.note.pin(entry.at)) }

// A briefing without its notes, for a screen that shows every leg.
pub data Outline { leg: Leg, note_count: Int, gaps: List<Stretch> }

pub fn Briefing.outline(self) -> Outline {
  Outline { leg: @leg, note_count: @entries.size, gaps: @gaps }
}

pub fn Outline.undescribed(self) -> Km { @gaps.sum(gap => gap.length()) }

pub fn brief(leg: Leg, notes: [Note]) -> Briefing {
  claim result.leg == leg
  claim is_permutation(result.entries, notes.filter_map(note => entry_for(leg, note)))
  claim every id: Text {
    result.entries.count(entry => entry.note.id == id)
      == notes.count(note => note.id == id and not note.is_retired and is_on(leg.road, note.place))
  }

  claim every entry in result.entries {
    notes.has(entry.note)
      and leg.road.from + entry.at.from == max(leg.road.from, entry.note.place.from)
      and leg.road.from + entry.at.to == min(leg.road.to, entry.note.place.to)
  }

  claim every i in 1..result.entries.size {
    result.entries[i - 1].at.from <= result.entries[i].at.from
  }

  claim every gap in result.gaps { 0 <= gap.from < gap.to <= leg.road.to - leg.road.from }
  claim every i in 1..result.gaps.size { result.gaps[i - 1].to <= result.gaps[i].from }

  // A runner is never left with a metre that has neither a note nor a warning that there's none.
  claim every metre: Km {
    if 0 <= metre < leg.road.to - leg.road.from {
      result.gaps.any(gap => gap.covers(metre)) != result.entries.any(it => it.at.covers(metre))
    }
  }

  entries = notes.filter_map(note => entry_for(leg, note)).sorted_by(entry => entry.at.from)
  gaps = gaps_between(entries.map(entry => entry.at), leg.road.length())
  Briefing { leg, entries, gaps }
}

fn entry_for(leg: Leg, note: Note) -> Entry? {
  claim (result is none) == (note.is_retired or part_on(leg.road, note.place) is none)
  claim if result is some(entry) {
    entry.note == note and part_on(leg.road, note.place) == entry.at
  }

  if note.is_retired { return none }
  Entry { note, at: try part_on(leg.road, note.place) }
}

// Returns the part of `place` that's on `leg`, measured from the leg's start. A spot at a handover
// is on both legs, since both runners see it. A stretch that only ends there is on one.
pub fn part_on(leg: Stretch, place: Stretch) -> Stretch? {
  claim if place.is_spot() { (result is not none) == (leg.from <= place.from <= leg.to) }
  claim if result is some(part) {
    0 <= part.from
      and leg.from + part.to <= leg.to
      and place.from <= leg.from + part.from
      and leg.from + part.to <= place.to
      and part.is_spot() == place.is_spot()
  }

  // Each metre of a note is shown on the leg that has it.
  claim every metre: Km {
    if leg.covers(metre) and place.covers(metre) {
      result is some(part) and part.from <= metre - leg.from < part.to
    }
  }

  (try place.clipped_to(leg)).measured_from(leg.from)
}

// ## No distance is lost at a handover

// However the course is divided, a note's parts add up to all of it that's on the course.
pub proof fn parts_add_up(course: Course, place: Stretch) {
  claim shown_in_first(course.points.size - 1, course, place)
    == shared_length(course.points[0].km, course.points[course.points.size - 1].km, place)

  parts_add_up_in_first(course.points.size - 1, course, place)
}

proof fn parts_add_up_in_first(legs: Int, course: Course, place: Stretch) {
  require 0 <= legs < course.points.size
  claim shown_in_first(legs, course, place)
    == shared_length(course.points[0].km, course.points[legs].km, place)
  claim course.points[0].km <= course.points[legs].km

  if legs > 0 { parts_add_up_in_first(legs - 1, course, place) }
}

// How many metres of `place` are shown in the course's first so many legs.
spec fn shown_in_first(legs: Int, course: Course, place: Stretch) -> Int {
  if legs <= 0 { return 0 }
  leg = course.leg(legs) else return 0
  shown = if part_on(leg.road, place) is some(part) { part.to.units - part.from.units } else { 0 }
  shown_in_first(legs - 1, course, place) + shown
}

spec fn shared_length(start: Km, finish: Km, place: Stretch) -> Int {
  max(0, min(finish.units, place.to.units) - max(start.units, place.from.units))
}
