import ./road { span }

pub const bypass = Detour { name: "Bypass", leaves: 4, rejoins: 6, length: 3.2 }

fn ruler(from: Km, to: Km, detours: [Detour]) -> Ruler {
  Ruler(Route { road: Stretch { from, to }, detours })
}

// Where something that was measured on one route falls on another.
fn seen_on(reader: Ruler, writer: Ruler, from: Km, to: Km) -> Text {
  reader.parts_of(writer.place_at(Stretch { from, to })).map(span).join(", ")
}

test "a stretch is broken where the routes differ, and not by a junction" {
  (plain, around) = (ruler(0, 10, []), ruler(0, 9, [bypass]))
  expect around.route.length() == 10.2
  expect around.detours() == [(bypass, Stretch { from: 4, to: 7.2 })]
  expect seen_on(around, plain, 3, 7) == "3.0–4.0 km, 7.2–8.2 km"
  expect seen_on(plain, around, 3, 8) == "3.0–4.0 km, 6.0–6.8 km"
  expect seen_on(around, around, 3, 8) == "3.0–8.0 km"
}

test "a spot at a junction is on both routes, and a stretch that only touches one isn't" {
  (plain, around) = (ruler(0, 10, []), ruler(0, 9, [bypass]))
  expect seen_on(plain, around, 7.2, 7.2) == "6.0 km" and seen_on(around, plain, 4, 4) == "4.0 km"
  expect seen_on(plain, around, 4, 7.2) == "" and seen_on(around, plain, 4, 6) == ""

  two = ruler(4, 9, [bypass, Detour { name: "Cut", leaves: 6, rejoins: 9, length: 1.5 }])
  expect [Km(4), 6, 9].map(km => seen_on(two, plain, km, km)) == ["0.0 km", "3.2 km", "4.7 km"]
}

test "detours are the same road if their distances match, whatever their names" {
  around = ruler(0, 9, [bypass])
  expect seen_on(ruler(1, 9, [Detour { ..bypass, name: "New road" }]), around, 5, 5) == "4.0 km"
  other = each(
    Detour { ..bypass, leaves: 3.999 },
    Detour { ..bypass, rejoins: 6.001 },
    Detour { ..bypass, length: 3.201 },
  )
  expect seen_on(ruler(0, 9, [other]), around, 4, 7.2) == ""
}

// ## A plain model

type Few = Int where 0 <= it <= 2

// Each turn is some metres of main road, and then a detour. They're few, so that routes often share
// a detour, or meet at a junction.
pub data Sketch { start: Few, turns: List<(Few, Few, Few)>, rest: Few } where turns.size <= 3

pub fn Sketch.route(self) -> Route {
  var detours = List<Detour>(), metre = Int(@start)
  for (before, skipped, length) in @turns {
    (leaves, rejoins) = (Km.units(metre + before), Km.units(metre + before + skipped + 1))
    detours.push(Detour { name: "From {@start}", leaves, rejoins, length: Km.units(length + 1) })
    metre = rejoins.units
  }

  to = Km.units(max(metre + @rest, @start + 1))
  Route { road: Stretch { from: Km.units(@start), to }, detours }
}

// Names the ground at each half metre. So the even steps are spots, and the odd ones are metres.
pub fn walk(route: Route) -> List<Text> {
  var steps = List<Text>(), half = 2 * route.road.from.units
  while half <= 2 * route.road.to.units {
    steps.push("main {half}")
    if route.detours.first_where(it => 2 * it.leaves.units == half) is some(it) {
      for step in 1..2 * it.length.units {
        steps.push("{it.leaves} {it.rejoins} {it.length} {step}")
      }

      half = 2 * it.rejoins.units
    } else {
      half += 1
    }
  }

  steps
}

// The parts of a walk that are on the ground that another walk has between two of its metres.
pub fn parts_walked(reader: [Text], writer: [Text], from: Int, to: Int) -> List<Stretch> {
  var found = List<Stretch>()
  for step, ground in reader {
    if not writer[2 * from..2 * to + 1].has(ground) or (step % 2 == 0) != (from == to) { continue }
    var part = Stretch { from: Km.units(step / 2), to: Km.units((step + 1) / 2) }
    if found.last()?.to == part.from { part = Stretch { ..found.pop() else never, to: part.to } }
    found.push(part)
  }

  found
}

test "every stretch of one route falls on another where walking both would put it" (
  one: Sketch,
  other: Sketch,
) {
  (writer, written_on) = (Ruler(one.route()), walk(one.route()))
  length = written_on.size / 2
  expect one.route().length().units == length

  // The second shares the first's detours, apart from its last.
  for route in [
    other.route(),
    Sketch { ..one, turns: one.turns[..max(0, one.turns.size - 1)], rest: other.rest }.route(),
  ] {
    (reader, read_on) = (Ruler(route), walk(route))
    expect reader.shared_with(one.route()) == parts_walked(read_on, written_on, 0, length)
    for to in 0..=length {
      for from in 0..=to {
        place = writer.place_at(Stretch { from: Km.units(from), to: Km.units(to) })
        expect reader.parts_of(place) == parts_walked(read_on, written_on, from, to)
      }
    }
  }
}
