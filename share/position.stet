// What it means to be somewhere on a route, for claims to use. This follows a runner from the
// start, and calls none of the code that it judges.
//
// A distance stands for the spot that's there, or else for the metre that begins there.
import ./course { Course, DetourRow }
import ./detour { Detour }
import ./place { Piece, Place }
import ./road { Km, Stretch }
import ./route { Route }

// `km` is along the main road, or else along the detour that has these three distances.
pub spec data Position { detour: (Km, Km, Km)?, km: Km }

// Where someone who set out from road km `start` is, once they've run this far.
pub spec fn position(start: Km, detours: [Detour], run: Km, is_spot: Bool) -> Position {
  next = detours.first() else return Position { detour: none, km: start + run }
  into = run - (next.leaves - start)
  if into < 0 or (into == 0 and is_spot) { return Position { detour: none, km: start + run } }
  if into < next.length { return Position { detour: road_of(next), km: into } }
  position(next.rejoins, detours[1..], into - next.length, is_spot)
}

pub spec fn road_of(detour: Detour?) -> (Km, Km, Km)? {
  it = try detour
  (it.leaves, it.rejoins, it.length)
}

// The way from one of a course's points to a later one.
pub spec fn route_between(course: Course, first: Int, last: Int) -> Route {
  require 0 <= first <= last < course.points.size

  road = Stretch { from: course.points[first].km, to: course.points[last].km }
  Route { road, detours: detours_between(course.detours, road.from, road.to) }
}

pub spec fn detours_between(rows: [DetourRow], from: Km, to: Km) -> List<Detour> {
  rows.filter(row => from <= row.detour.leaves and row.detour.rejoins <= to).map(row => row.detour)
}

pub spec fn length_of(route: Route) -> Km {
  run_between(route.road.from, route.detours, route.road.to)
}

pub spec fn run_between(from: Km, detours: [Detour], to: Km) -> Km {
  to - from + detours.sum(it => it.length - (it.rejoins - it.leaves))
}

// Whether this is the spot from `from` to `to`, or one of the stretch's metres.
pub spec fn is_between(from: Km, to: Km, km: Km) -> Bool { km == from or from < km < to }

// A spot at the very end is on the route, and a metre that begins there isn't.
pub spec fn is_within(route: Route, run: Km, is_spot: Bool) -> Bool {
  0 <= run < length_of(route) or (is_spot and run == length_of(route))
}

pub spec fn is_in_piece(piece: Piece, at: Position) -> Bool {
  road_of(piece.detour) == at.detour and is_between(piece.along.from, piece.along.to, at.km)
}

pub spec fn is_in_place(place: Place, at: Position) -> Bool {
  place.pieces.any(piece => is_in_piece(piece, at))
}

// Whether a runner passes this position between two distances from the route's start.
pub spec fn passes(route: Route, from: Km, to: Km, at: Position) -> Bool {
  any run: Km {
    is_between(from, to, run)
      and is_within(route, run, from == to)
      and position(route.road.from, route.detours, run, from == to) == at
  }
}

// The place has all that's passed between those distances, and nothing else.
pub spec fn is_place_between(route: Route, from: Km, to: Km, place: Place) -> Bool {
  place.is_spot == (from == to)
    and every at: Position { is_in_place(place, at) == passes(route, from, to, at) }
}

// Whether a runner is at this place once they've run this far.
pub spec fn is_at(route: Route, run: Km, place: Place) -> Bool {
  is_within(route, run, place.is_spot)
    and is_in_place(place, position(route.road.from, route.detours, run, place.is_spot))
}

pub spec fn is_on(route: Route, place: Place) -> Bool {
  opaque

  any run: Km { is_at(route, run, place) }
}

// The parts are just where a runner is at this place. They're in order, and no two of them meet.
pub spec fn are_parts_of(route: Route, place: Place, parts: [Stretch]) -> Bool {
  are_within = every part in parts {
    0 <= part.from and part.to <= length_of(route) and (part.from == part.to) == place.is_spot
  }

  are_apart = every i in 1..parts.size { parts[i - 1].to < parts[i].from }
  are_within and are_apart and every run: Km {
    parts.any(part => is_between(part.from, part.to, run)) == is_at(route, run, place)
  }
}
