// Proofs about a course's legs. The two that are public are for a reader, and the rest are steps.
import ./course { Course, DetourRow }
import ./detour { Detour }
import ./place { Place }
import ./position {
  Position, detours_between, is_at, is_within, length_of, position, road_of, route_between,
  run_between,
}
import ./road { Km }

// However the course is divided, each metre of it is in one leg, since their lengths add up to its
// own. That leg shows a note there exactly if the undivided course would.
pub proof fn parts_add_up(course: Course, number: Int, place: Place, metre: Km) {
  require 1 <= number < course.points.size

  spec whole = route_between(course, 0, course.points.size - 1)
  spec leg = route_between(course, number - 1, number)
  claim run_in_first(course.points.size - 1, course) == length_of(whole)
  claim if not place.is_spot and 0 <= metre < length_of(leg) {
    is_at(leg, metre, place) == is_at(whole, run_in_first(number - 1, course) + metre, place)
  }

  last = course.points.size - 1
  (before, onward) = (route_between(course, 0, number - 1), route_between(course, number - 1, last))
  after = route_between(course, number, last)
  lengths_add_up(course, last)
  divides_at(course, 0, number - 1, last)
  divides_at(course, number - 1, number, last)
  if 0 <= metre < length_of(leg) {
    passes_first(before.road.from, before.detours, before.road.to, onward.detours, metre)
    stays_in_first(leg.road.from, leg.detours, leg.road.to, after.detours, metre)
  }
}

// A runner is never taken to be on road that their year bypasses, or on another year's detour. So
// nobody is briefed on a bridge that they won't cross.
pub proof fn stays_on_own_route(course: Course, number: Int, run: Km, is_spot: Bool) {
  require 1 <= number < course.points.size

  spec leg = route_between(course, number - 1, number)
  claim if is_within(leg, run, is_spot) {
    is_run(
      leg.road.from,
      leg.detours,
      leg.road.to,
      position(leg.road.from, leg.detours, run, is_spot),
      is_spot,
    )
  }

  divides_at(course, number - 1, number, number)
  if is_within(leg, run, is_spot) {
    keeps_to(leg.road.from, leg.detours, leg.road.to, run, is_spot)
  }
}

spec fn is_run(from: Km, detours: [Detour], to: Km, at: Position, is_spot: Bool) -> Bool {
  if at.detour is not none {
    return detours.any(it => road_of(it) == at.detour and 0 <= at.km < it.length)
  }

  from <= at.km <= to and every it in detours {
    at.km < it.leaves or it.rejoins <= at.km or (is_spot and at.km == it.leaves)
  }
}

proof fn keeps_to(from: Km, detours: [Detour], to: Km, run: Km, is_spot: Bool) {
  require are_in_order(from, detours, to) and 0 <= run <= run_between(from, detours, to)
  claim is_run(from, detours, to, position(from, detours, run, is_spot), is_spot)

  if detours.first() is some(next) and run >= next.leaves - from + next.length {
    keeps_to(next.rejoins, detours[1..], to, run - (next.leaves - from) - next.length, is_spot)
  }
}

// The total length of the course's first so many legs.
spec fn run_in_first(legs: Int, course: Course) -> Km {
  if not 1 <= legs < course.points.size { return 0 }
  run_in_first(legs - 1, course) + length_of(route_between(course, legs - 1, legs))
}

proof fn lengths_add_up(course: Course, legs: Int) {
  require 0 <= legs < course.points.size
  claim run_in_first(legs, course) == length_of(route_between(course, 0, legs))

  if legs > 0 { lengths_add_up(course, legs - 1) }
  divides_at(course, 0, max(0, legs - 1), legs)
}

// No detour passes a point, so each is on one side of it.
proof fn divides_at(course: Course, first: Int, middle: Int, last: Int) {
  require 0 <= first <= middle <= last < course.points.size

  spec whole = route_between(course, first, last)
  spec one = route_between(course, first, middle)
  spec other = route_between(course, middle, last)
  claim whole.detours == one.detours + other.detours
  claim length_of(whole) == length_of(one) + length_of(other)
  claim length_of(one) >= 0 and length_of(other) >= 0
  claim are_in_order(one.road.from, one.detours, one.road.to)
  claim are_in_order(other.road.from, other.detours, other.road.to)

  rows_divide(course.detours, one.road.from, one.road.to, other.road.to)
  has_length(one.road.from, one.detours, one.road.to)
  has_length(other.road.from, other.detours, other.road.to)
}

proof fn rows_divide(rows: [DetourRow], from: Km, middle: Km, to: Km) {
  require from <= middle <= to
  require every row in rows {
    row.detour.leaves < row.detour.rejoins and not row.detour.leaves < middle < row.detour.rejoins
  }

  require every i in 0..rows.size {
    every earlier in 0..i { rows[earlier].detour.rejoins <= rows[i].detour.leaves }
  }

  claim detours_between(rows, from, to)
    == detours_between(rows, from, middle) + detours_between(rows, middle, to)
  claim are_in_order(from, detours_between(rows, from, middle), middle)
  claim are_in_order(middle, detours_between(rows, middle, to), to)

  if rows.size > 0 { rows_divide(rows[..rows.size - 1], from, middle, to) }
}

spec fn are_in_order(from: Km, detours: [Detour], to: Km) -> Bool {
  are_within = every it in detours { from <= it.leaves < it.rejoins <= to }
  from <= to and are_within and every i in 0..detours.size {
    every earlier in 0..i { detours[earlier].rejoins <= detours[i].leaves }
  }
}

proof fn has_length(from: Km, detours: [Detour], to: Km) {
  require are_in_order(from, detours, to)
  claim run_between(from, detours, to) >= 0

  if detours.first() is some(next) { has_length(next.rejoins, detours[1..], to) }
}

// Once a runner has reached `middle`, it makes no difference how they came there.
proof fn passes_first(from: Km, first: [Detour], middle: Km, rest: [Detour], run: Km) {
  require are_in_order(from, first, middle) and run >= 0
  claim position(from, first + rest, run_between(from, first, middle) + run, false)
    == position(middle, rest, run, false)

  if first.first() is some(next) {
    has_length(next.rejoins, first[1..], middle)
    passes_first(next.rejoins, first[1..], middle, rest, run)
  }
}

// Until then, it makes no difference how they'll go on.
proof fn stays_in_first(from: Km, first: [Detour], middle: Km, rest: [Detour], run: Km) {
  require run < run_between(from, first, middle) and every it in rest { middle <= it.leaves }
  claim position(from, first + rest, run, false) == position(from, first, run, false)

  if first.first() is some(next) {
    stays_in_first(next.rejoins, first[1..], middle, rest, run - (next.leaves - from) - next.length)
  }
}
