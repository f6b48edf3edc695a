import ./course { course_at, whole_road }
import ./road { span }
import ./route { Route, Sketch, parts_walked, walk }

fn note_at(from: Km, to: Km, is_retired: Bool = false) -> Note {
  place = Ruler(Route { road: whole_road, detours: [] })
    .place_at(Stretch { from, to }.measured_from(whole_road.from))
  Note { id: "", kind: :climb, text: "", place, author: "", year: 2026, leg: 1, is_retired }
}

// The briefings for two legs, from road km 1 to 5 and from 5 to 12.
fn briefings(notes: [Note]) -> List<Briefing> {
  course_at([1, 5, 12]).legs().map(leg => brief(leg, notes))
}

fn entries(notes: [Note]) -> List<Text> {
  briefings(notes).map(it => it.entries.flat_map(entry => entry.parts).map(span).join(", "))
}

fn gaps_in(notes: [Note]) -> List<Text> { briefings(notes).map(it => it.gaps.map(span).join(", ")) }

test "a note that spans a handover is in both legs" {
  expect entries([note_at(4.2, 5.001)]) == ["3.2–4.0 km", "0.0–0.001 km"]
  expect entries([note_at(0, 13)]) == ["0.0–4.0 km", "0.0–7.0 km"]
}

test "a spot at a handover is in both legs, and a stretch that ends there is in one" {
  expect entries([note_at(5, 5)]) == ["4.0 km", "0.0 km"]
  expect entries([note_at(5, 6), note_at(4, 5)]) == ["3.0–4.0 km", "0.0–1.0 km"]
  expect entries([note_at(0, 1), note_at(12, 13)]) == ["", ""]
}

test "gaps are what's left by notes that overlap, nest or touch" {
  expect gaps_in([]) == ["0.0–4.0 km", "0.0–7.0 km"]
  notes = [
    note_at(9, 10),
    note_at(6, 9),
    note_at(7, 8),
    note_at(2, 2),
    note_at(1, 12, is_retired: true),
  ]
  expect gaps_in(notes) == ["0.0–1.0 km, 1.0–4.0 km", "0.0–1.0 km, 5.0–7.0 km"]
}

type Metre = Int where -20 <= it <= 20

test "briefings agree with walking the road a metre at a time" (
  handovers: List<Metre>,
  ends: List<(Metre, Metre, Bool)>,
) {
  inner = Set.of(handovers.filter(it => -15 < it < 15))
  var points: List<Int> = [-15, 15]
  for metre in inner { points.push(metre) }
  notes = ends.map(((a, b, is_retired)) => {
    note_at(Km.units(min(a, b)), Km.units(max(a, b)), is_retired: is_retired)
  })

  var on_road = -15
  for leg in course_at(points.sorted().map(it => Km.units(it))).legs() {
    briefing = brief(leg, notes)
    parts = briefing.entries.flat_map(entry => entry.parts)
    for step in 0..leg.length().units {
      expected =
        ends.count(((a, b, is_retired)) => not is_retired and (a <= on_road) != (b <= on_road))
      expect parts.count(it => it.from.units <= step < it.to.units) == expected
      expect briefing.gaps.count(it => it.from.units <= step < it.to.units) == max(0, 1 - expected)
      on_road += 1
    }
  }

  expect on_road == 15
}

test "a briefing agrees with walking its route and each writer's" (
  own: Sketch,
  written: List<(Sketch?, u8, u8)>,
) {
  (route, steps) = (own.route(), walk(own.route()))
  var notes = List<Note>(), expected = List<Entry>()
  for i, (sketch, a, b) in written {
    seen = sketch?.route() else route
    ends = [Int(a), b].map(it => it % (seen.length().units + 1)).sorted()
    place = Ruler(seen).place_at(Stretch { from: Km.units(ends[0]), to: Km.units(ends[1]) })
    notes.push(Note { ..note_at(0, 0), id: "{i}", place })
    parts = parts_walked(steps, walk(seen), ends[0], ends[1])
    if not parts.is_empty() { expected.push(Entry { note: notes[i], parts }) }
  }

  // Only a note ends a gap, so one goes on through a junction.
  parts = expected.flat_map(entry => entry.parts)
  var gaps = List<Stretch>()
  for metre in 0..steps.size / 2 {
    var gap = Stretch { from: Km.units(metre), to: Km.units(metre + 1) }
    if parts.any(part => part.from <= gap.from < part.to) { continue }
    if gaps.last()?.to == gap.from and not parts.any(part => part.from == gap.from) {
      gap = Stretch { ..gaps.pop() else never, to: gap.to }
    }

    gaps.push(gap)
  }

  leg = Leg {
    number: 1,
    start_name: "A",
    finish_name: "B",
    road: route.road,
    detours: route.detours,
  }

  entries_in_order = expected.sorted_by(entry => entry.parts[0].from)
  expect brief(leg, notes) == Briefing { leg, entries: entries_in_order, gaps }
}
