// A course is the points at which one year's race starts, hands over and finishes, and the detours
// that it takes.
import ./detour { Detour }
import ./place { Piece, Place }
import ./position { Position, is_in_place }
import ./road { Km, Stretch }
import ./route { Route, Ruler }

// The longest ekiden that has been run had 72 legs over 1,064 km.
pub const max_legs = 100
pub const max_detours = 100

pub type Year = Int where 1900 <= it <= 9999, "Enter a year, such as 2027."

// All the main road that a course could use.
pub const whole_road = Stretch { from: -2_000, to: 2_000 }

// The road's km 0 never moves, so a start that's moved back past it is below zero.
pub type RoadKm = Km where -2_000 <= it <= 2_000, "Enter a distance of up to 2,000 km."

pub type PlaceName = Text
  where not it.is_blank() and it.char_count() <= 60, "Name the place, in up to 60 characters."

// The id lets two coaches' edits of one list be matched up.
pub data Point { key id: Int, name: PlaceName, km: RoadKm }

pub data DetourRow { key id: Int, detour: Detour }

pub data Course { points: List<Point>, detours: List<DetourRow> = [] }
  where 2 <= points.size <= max_legs + 1
    and first_out_of_order(points) is none
    and detours_fit(points, detours)

// Each lies within one leg, and rejoins the main road by the time that the next leaves it.
fn detours_fit(points: [Point], rows: [DetourRow]) -> Bool {
  if rows.size > max_detours { return false }
  for i, row in rows {
    if i > 0 and row.detour.leaves < rows[i - 1].detour.rejoins { return false }
    if not is_within_a_leg(points, row.detour) { return false }
  }

  true
}

fn is_within_a_leg(points: [Point], detour: Detour) -> Bool {
  next = points.partition_point(point => point.km <= detour.leaves)
  0 < next < points.size and detour.leaves < detour.rejoins <= points[next].km
}

// Returns the position of the first point that isn't further along than the one before it.
pub fn first_out_of_order(points: [Point]) -> Int? {
  claim (result is none) == every i in 1..points.size { points[i - 1].km < points[i].km }

  for i in 1..points.size {
    if points[i].km <= points[i - 1].km { return i }
  }

  none
}

// Legs are numbered from 1.
pub data Leg {
  key number: Int,
  start_name: Text,
  finish_name: Text,
  road: Stretch,
  detours: List<Detour> = [],
}

pub fn Leg.ends(self) -> Text { "{@start_name} to {@finish_name}" }
pub fn Leg.route(self) -> Route { Route { road: @road, detours: @detours } }
pub fn Leg.ruler(self) -> Ruler { Ruler(@route()) }
pub fn Leg.length(self) -> Km { @route().length() }

pub fn Course.leg_count(self) -> Int { @points.size - 1 }

pub fn Course.leg(self, number: Int) -> Leg? {
  claim (result is none) == (number < 1 or number >= @points.size)
  claim if result is some(leg) {
    leg.number == number
      and leg.road.from == @points[number - 1].km
      and leg.road.to == @points[number].km
      and leg.road.from < leg.road.to
  }

  if not 1 <= number <= @leg_count() { return none }
  (start, finish) = (@points[number - 1], @points[number])
  Route { road, detours } = take @route_along(Stretch { from: start.km, to: finish.km })
  Leg { number, start_name: start.name, finish_name: finish.name, road, detours }
}

// The way that this year goes along some of the main road.
pub fn Course.route_along(self, road: Stretch) -> Route {
  within = @detours.filter(row => road.from <= row.detour.leaves and row.detour.rejoins <= road.to)
  Route { road, detours: within.map(row => row.detour) }
}

// The same place, in which each detour that this year takes goes by this year's name for it.
pub fn Course.with_own_names(self, place: Place) -> Place {
  claim result.is_spot == place.is_spot
  claim every at: Position { is_in_place(result, at) == is_in_place(place, at) }

  pieces = place.pieces.map(piece => {
    Piece { detour: piece.detour.map(it => @with_own_name(it)), along: piece.along }
  })

  Place { is_spot: place.is_spot, pieces }
}

fn Course.with_own_name(self, detour: Detour) -> Detour {
  row = @detours.get(@detours.partition_point(it => it.detour.leaves < detour.leaves))
  if row is some(own) and own.detour.distances() == detour.distances() {
    own.detour
  } else {
    detour
  }
}

pub fn Course.legs(self) -> List<Leg> { List.filled_by(@leg_count(), i => @leg(i + 1) else never) }

// From the start to the finish.
pub fn Course.road(self) -> Stretch {
  Stretch { from: @points[0].km, to: @points[@leg_count()].km }
}

pub fn Course.route(self) -> Route { @route_along(@road()) }

pub fn Course.ends(self) -> Text { "{@points[0].name} to {@points[@leg_count()].name}" }
