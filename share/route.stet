// Converts between places and the distances that a runner's watch shows on one route.
import ./detour { Detour }
import ./place { Piece, Place }
import ./position {
  Position, are_parts_of, is_at, is_between, is_in_piece, is_on, is_place_between, is_within,
  length_of, passes, position, road_of,
}
import ./road { Km, Stretch, joined }

// The way from one end of `road` to the other. The detours are within it, and in order.
pub data Route { road: Stretch, detours: List<Detour> }

pub fn Route.length(self) -> Km {
  claim result == length_of(self)

  @road.length() + @detours.sum(detour => detour.extra())
}

pub fn Route.takes(self, detour: Detour) -> Bool {
  @detours.any(it => it.distances() == detour.distances())
}

// The detours' names make no difference.
pub fn Route.is_same_way(self, other: Route) -> Bool {
  @road == other.road
    and @detours.map(it => it.distances()) == other.detours.map(it => it.distances())
}

// Whether some of the place is on road that this bypasses, or on a detour that it doesn't take.
pub fn Route.avoids_some_of(self, place: Place) -> Bool {
  place.pieces.any(piece => match piece.detour {
    some(detour) => not @takes(detour)
    none => @detours.any(it => it.bypassed().overlaps(piece.along))
  })
}

// One piece of a route. `at` is measured from the route's start.
type Section { piece: Piece, at: Stretch }
  claim @at.to - @at.from == @piece.along.to - @piece.along.from

fn Section.new(detour: Detour?, from: Km, to: Km, start: Km) -> Section {
  Section {
    piece: Piece { detour, along: Stretch { from, to } },
    at: Stretch { from: start, to: start + (to - from) },
  }
}

// A spot at a junction belongs to the main road, so that it's on both routes.
fn Section.clip(self, along: Stretch) -> Stretch? {
  bounds = @piece.along
  is_junction = @piece.detour is not none
    and along.is_spot()
    and (along.from == bounds.from or along.to == bounds.to)
  if is_junction { none } else { along.clipped_to(bounds) }
}

fn Section.piece_at(self, at: Stretch) -> Piece? {
  claim if result is some(piece) { piece.along.is_spot() == at.is_spot() }
  claim every run: Km {
    (result is some(piece) and is_in_piece(piece, @position_at(run)))
      == (is_between(at.from, at.to, run) and @has(run, at.is_spot()))
  }

  if at.to < @at.from or @at.to < at.from { return none }
  along = try @clip(at.measured_from(@at.from - @piece.along.from))
  Piece { detour: @piece.detour, along }
}

fn Section.part_of(self, piece: Piece) -> Stretch? {
  claim if result is some(part) {
    @at.from <= part.from and part.to <= @at.to and part.is_spot() == piece.along.is_spot()
  }

  claim every run: Km {
    (result is some(part) and is_between(part.from, part.to, run))
      == (@has(run, piece.along.is_spot()) and is_in_piece(piece, @position_at(run)))
  }

  if piece.along.to < @piece.along.from or @piece.along.to < piece.along.from { return none }
  if not piece.is_on_same_road(@piece) { return none }
  (try @clip(piece.along)).measured_from(@piece.along.from - @at.from)
}

// A route that's been laid out for measuring. Main road and detours take turns, so where two
// detours meet, there's a section of main road with no length.
pub type Ruler { pub readonly route: Route, sections: List<Section> }
  claim every section in @sections { 0 <= section.at.from and section.at.to <= length_of(@route) }
  claim every section in @sections { section.follows(@route) }
  claim every run: Km {
    every is_spot: Bool {
      if is_within(@route, run, is_spot) { @sections.any(section => section.has(run, is_spot)) }
    }
  }

pub fn Ruler.new(route: Route) -> Ruler {
  claim result.route == route

  var sections = List<Section>(), km = route.road.from, run: Km = 0
  for done, detour in route.detours {
    invariant run
      == km
        - route.road.from
        + route.detours[..done].sum(it => it.length - (it.rejoins - it.leaves))
    invariant run >= 0
      and every section in sections { 0 <= section.at.from and section.at.to <= run }
    invariant every section in sections { section.follows(route) }
    invariant every earlier: Km {
      every is_spot: Bool {
        if 0 <= earlier < run { sections.any(section => section.has(earlier, is_spot)) }
      }
    }

    invariant every later: Km {
      every is_spot: Bool {
        if later >= run {
          position(route.road.from, route.detours, later, is_spot)
            == position(km, route.detours[done..], later - run, is_spot)
        }
      }
    }

    sections.push(Section(none, km, detour.leaves, run))
    run += detour.leaves - km
    sections.push(Section(detour, 0, detour.length, run))
    run += detour.length
    km = detour.rejoins
  }

  sections.push(Section(none, km, route.road.to, run))
  Ruler { route, sections }
}

// The road that's covered between two distances from the route's start.
pub fn Ruler.place_at(self, at: Stretch) -> Place {
  claim is_place_between(@route, at.from, at.to, result)

  prove every section in @sections {
    every it: Position {
      if section.piece_at(at) is some(piece) and is_in_piece(piece, it) {
        passes(@route, at.from, at.to, it)
      }
    }
  } by {
    run = it.km - section.piece.along.from + section.at.from
    prove section.position_at(run) == it
  }

  Place { is_spot: at.is_spot(), pieces: @sections.filter_map(section => section.piece_at(at)) }
}

// Returns each unbroken part of `place` that's on the route, measured from its start. A spot at
// either end is on it, so both runners see one at a handover. A stretch that only touches it isn't.
pub fn Ruler.parts_of(self, place: Place) -> List<Stretch> {
  claim are_parts_of(@route, place, result)
  claim result.is_empty() != is_on(@route, place) by {
    if result.first() is some(part) { prove is_at(@route, part.from, place) }
  }

  var parts = List<Stretch>()
  for done, section in @sections {
    invariant every run: Km {
      if @sections[..done].any(it => it.has(run, place.is_spot)) and is_at(@route, run, place) {
        parts.any(part => is_between(part.from, part.to, run))
      }
    }

    spec before = parts
    for tried, piece in place.pieces {
      invariant every part in parts { fits(@route, place, part) }
      invariant every part in before { parts.has(part) }
      invariant every run: Km {
        if section.has(run, place.is_spot)
            and place.pieces[..tried].any(it => is_in_piece(it, section.position_at(run))) {
          parts.any(part => is_between(part.from, part.to, run))
        }
      }

      if section.part_of(piece) is some(part) { parts.push(part) }
    }
  }

  prove every run: Km {
    parts.any(part => is_between(part.from, part.to, run)) == is_at(@route, run, place)
  }

  if parts.size < 2 { parts } else { unbroken(parts, place.is_spot) }
}

// Passing a junction doesn't break a part.
fn unbroken(parts: [Stretch], are_spots: Bool) -> List<Stretch> {
  proved require every part in parts { (part.from == part.to) == are_spots }
  claim every it in result {
    (it.from == it.to) == are_spots
      and parts.any(part => part.from == it.from)
      and parts.any(part => part.to == it.to)
  }

  claim every i in 1..result.size { result[i - 1].to < result[i].from }
  claim every run: Km {
    result.any(it => is_between(it.from, it.to, run))
      == parts.any(it => is_between(it.from, it.to, run))
  }

  joined(parts.sorted_by(part => part.from))
}

// The parts of this route that the other one runs too.
pub fn Ruler.shared_with(self, other: Route) -> List<Stretch> {
  if not other.road.overlaps(@route.road) { return [] }
  @parts_of(Ruler(other).place_at(Stretch { from: 0, to: other.length() }))
}

// Each detour, with where it begins and ends as measured from the route's start.
pub fn Ruler.detours(self) -> List<(Detour, Stretch)> {
  @sections.filter_map(section => section.piece.detour.map(detour => (detour, section.at)))
}

// ## What the proofs' steps mean

spec fn Section.has(self, run: Km, is_spot: Bool) -> Bool {
  if not is_spot { return @at.from <= run < @at.to }
  if @piece.detour is none { @at.from <= run <= @at.to } else { @at.from < run < @at.to }
}

spec fn Section.position_at(self, run: Km) -> Position {
  Position { detour: road_of(@piece.detour), km: @piece.along.from + run - @at.from }
}

// All along the section, it has the runner where they really are.
spec fn Section.follows(self, route: Route) -> Bool {
  every run: Km {
    every is_spot: Bool {
      if @has(run, is_spot) {
        position(route.road.from, route.detours, run, is_spot) == @position_at(run)
      }
    }
  }
}

// A runner is at the place all through this part of the route.
spec fn fits(route: Route, place: Place, part: Stretch) -> Bool {
  0 <= part.from
    and part.to <= length_of(route)
    and (part.from == part.to) == place.is_spot
    and every run: Km {
      if is_between(part.from, part.to, run) { is_at(route, run, place) }
    }
}
