// Converts between places and the distances that a runner's watch shows on one route.
import ./detour { Detour }
import ./place { Piece, Place }
import ./position { are_parts_of, is_place_between, length_of }
import ./road { Km, Stretch, joined }

// The way from one end of `road` to the other. The detours are within it, and in order.
pub data Route { road: Stretch, detours: List<Detour> }

pub fn Route.length(self) -> Km {
  claim result == length_of(self)

  @road.length() + @detours.sum(detour => detour.extra())
}

pub fn Route.takes(self, detour: Detour) -> Bool {
  @detours.any(it => it.distances() == detour.distances())
}

// Whether some of the place is on road that this bypasses, or on a detour that it doesn't take.
pub fn Route.avoids_some_of(self, place: Place) -> Bool {
  place.pieces.any(piece => match piece.detour {
    some(detour) => not @takes(detour)
    none => @detours.any(it => it.bypassed().overlaps(piece.along))
  })
}

// One piece of a route. `at` is measured from the route's start.
data Section { piece: Piece, at: Stretch }

fn Section.new(detour: Detour?, from: Km, to: Km, start: Km) -> Section {
  Section {
    piece: Piece { detour, along: Stretch { from, to } },
    at: Stretch { from: start, to: start + (to - from) },
  }
}

// A spot at a junction belongs to the main road, so that it's on both routes.
fn Section.clip(self, along: Stretch) -> Stretch? {
  bounds = @piece.along
  is_junction = @piece.detour is not none
    and along.is_spot()
    and (along.from == bounds.from or along.to == bounds.to)
  if is_junction { none } else { along.clipped_to(bounds) }
}

fn Section.piece_at(self, at: Stretch) -> Piece? {
  if at.to < @at.from or @at.to < at.from { return none }
  along = try @clip(at.measured_from(@at.from - @piece.along.from))
  Piece { detour: @piece.detour, along }
}

fn Section.part_of(self, piece: Piece) -> Stretch? {
  if piece.along.to < @piece.along.from or @piece.along.to < piece.along.from { return none }
  if not piece.is_on_same_road(@piece) { return none }
  (try @clip(piece.along)).measured_from(@piece.along.from - @at.from)
}

// A route that's been laid out for measuring. Main road and detours take turns, so where two
// detours meet, there's a section of main road with no length.
pub type Ruler { pub readonly route: Route, sections: List<Section> }

pub fn Ruler.new(route: Route) -> Ruler {
  var sections = List<Section>(), km = route.road.from, run: Km = 0
  for detour in route.detours {
    sections.push(Section(none, km, detour.leaves, run))
    run += detour.leaves - km
    sections.push(Section(detour, 0, detour.length, run))
    run += detour.length
    km = detour.rejoins
  }

  sections.push(Section(none, km, route.road.to, run))
  Ruler { route, sections }
}

// The road that's covered between two distances from the route's start.
pub fn Ruler.place_at(self, at: Stretch) -> Place {
  claim is_place_between(@route, at.from, at.to, result)

  Place { is_spot: at.is_spot(), pieces: @sections.filter_map(section => section.piece_at(at)) }
}

// Returns each unbroken part of `place` that's on the route, measured from its start. A spot at
// either end is on it, so both runners see one at a handover. A stretch that only touches it isn't.
pub fn Ruler.parts_of(self, place: Place) -> List<Stretch> {
  claim are_parts_of(@route, place, result)

  var parts = List<Stretch>()
  for section in @sections {
    for piece in place.pieces {
      if section.part_of(piece) is some(part) { parts.push(part) }
    }
  }

  if parts.size < 2 { parts } else { joined(parts.sorted_by(part => part.from)) }
}

// The parts of this route that the other one runs too.
pub fn Ruler.shared_with(self, other: Route) -> List<Stretch> {
  if not other.road.overlaps(@route.road) { return [] }
  @parts_of(Ruler(other).place_at(Stretch { from: 0, to: other.length() }))
}

// Each detour, with where it begins and ends as measured from the route's start.
pub fn Ruler.detours(self) -> List<(Detour, Stretch)> {
  @sections.filter_map(section => section.piece.detour.map(detour => (detour, section.at)))
}
