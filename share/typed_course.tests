import ./course { as_rows, course_at }

type Metre = Int where 0 <= it <= 8

test "detours are accepted, in any order, just if each has road of its own within one leg" (
  ends: [(Metre, Metre); 3],
) {
  points = course_at([0.001, 0.004, 0.007]).points
  for count in 1..=ends.size {
    var detours = List<Detour>(), bypassed = List<Int>(), is_valid = true
    for (from, to) in ends[..count] {
      detours.push(Detour { name: "X", leaves: Km.units(from), rejoins: Km.units(to), length: 1 })
      is_valid = is_valid and (1 <= from < to <= 4 or 4 <= from < to <= 7)
      for metre in from..to { bypassed.push(metre) }
    }

    typed = TypedCourse { points, detours: as_rows(detours) }
    if not is_valid or Set.of(bypassed).size < bypassed.size {
      expect typed.first_fault()?.field is some(field)
        and field.starts_with("detours[{count - 1}].")
      return
    }

    expect typed.first_fault() is none and typed.course().detours.size == count
  }
}

test "a leg has a length just if the detours that it meets have road of their own within it" (
  ends: [(Metre, Metre); 3],
) {
  var detours = List<Detour>(), bypassed = List<Int>(), length = 4
  for (from, to) in ends {
    if to <= from { continue }
    detours.push(Detour { name: "X", leaves: Km.units(from), rejoins: Km.units(to), length: 0.01 })
    if to <= 2 or 6 <= from { continue }
    for metre in from..to { bypassed.push(metre) }
    length += 10 - (to - from)
  }

  fits = bypassed.all(metre => 2 <= metre < 6) and Set.of(bypassed).size == bypassed.size
  expect leg_length(0.002, 0.006, detours) == if fits { some(Km.units(length)) } else { none }
  expect leg_length(0.006, each(0.002, 0.006), detours) is none
}
