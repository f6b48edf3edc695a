// Turns notes on the road into one leg's briefing.
import ./course { Leg }
import ./gaps { gaps_between }
import ./leg_proofs  // so that its proofs are checked
import ./note { Note, Pin }
import ./position { are_parts_of, is_on, length_of }
import ./road { Km, Stretch }
import ./route { Ruler }

// `parts` has each unbroken part of the note that the leg runs.
pub data Entry { note: Note, parts: List<Stretch> } where not parts.is_empty()

// The entries and the gaps are measured from the leg's start, and come in the order they're run.
pub data Briefing { leg: Leg, entries: List<Entry>, gaps: List<Stretch> }

pub fn Briefing.undescribed(self) -> Km { @outline().undescribed() }
pub fn Briefing.pins(self) -> List<Pin> { @entries.map(entry => entry.note.pin(entry.parts)) }

// A briefing without its notes, for a screen that shows every leg.
pub data Outline { leg: Leg, note_count: Int, gaps: List<Stretch> }

pub fn Briefing.outline(self) -> Outline {
  Outline { leg: @leg, note_count: @entries.size, gaps: @gaps }
}

pub fn Outline.undescribed(self) -> Km { @gaps.sum(gap => gap.length()) }

pub fn brief(leg: Leg, notes: [Note]) -> Briefing {
  claim result.leg == leg
  claim every id: Text {
    result.entries.count(entry => entry.note.id == id) == notes.count(
      note => note.id == id and not note.is_retired and is_on(leg.route(), note.place)
    )
  }

  claim every entry in result.entries {
    notes.has(entry.note)
      and not entry.note.is_retired
      and are_parts_of(leg.route(), entry.note.place, entry.parts)
  }

  claim every i in 1..result.entries.size {
    result.entries[i - 1].parts[0].from <= result.entries[i].parts[0].from
  }

  claim every gap in result.gaps { 0 <= gap.from < gap.to <= length_of(leg.route()) }
  claim every i in 1..result.gaps.size { result.gaps[i - 1].to <= result.gaps[i].from }

  // A runner is never left with a metre that has neither a note nor a warning that there's none.
  claim every metre: Km {
    if 0 <= metre < length_of(leg.route()) {
      result.gaps.any(gap => gap.covers(metre))
        != result.entries.any(entry => entry.parts.any(part => part.covers(metre)))
    }
  }

  ruler = leg.ruler()
  entries = notes.filter_map(note => entry_for(ruler, note)).sorted_by(entry => entry.parts[0].from)

  Briefing { leg, entries, gaps: gaps_around(entries, leg.length()) }
}

fn gaps_around(entries: [Entry], length: Km) -> List<Stretch> {
  proved require every entry in entries {
    every part in entry.parts { part.to <= length }
  }

  claim every gap in result { 0 <= gap.from < gap.to <= length }
  claim every i in 1..result.size { result[i - 1].to <= result[i].from }
  claim every metre: Km {
    if 0 <= metre < length {
      result.any(gap => gap.covers(metre))
        != entries.any(entry => entry.parts.any(part => part.covers(metre)))
    }
  }

  gaps_between(entries.flat_map(entry => entry.parts).sorted_by(part => part.from), length)
}

fn entry_for(ruler: Ruler, note: Note) -> Entry? {
  claim (result is none) == (note.is_retired or not is_on(ruler.route, note.place))
  claim if result is some(entry) {
    entry.note == note and are_parts_of(ruler.route, note.place, entry.parts)
  }

  if note.is_retired { return none }
  parts = ruler.parts_of(note.place)
  if parts.is_empty() { none } else { Entry { note, parts } }
}
