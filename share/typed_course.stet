// A course as the coach's form holds it, and what makes one valid. The server and the form both go
// by this.
import ./course { Course, DetourRow, Point, RoadKm, first_out_of_order, max_detours, max_legs }
import ./detour { Detour }
import ./road { Km, Stretch, km, span }
import ./route { Route }

pub data TypedCourse { points: List<Point>, detours: List<DetourRow> }

pub fn TypedCourse.new(course: Course) -> TypedCourse {
  TypedCourse { points: course.points, detours: course.detours }
}

// It has to have no fault. The detours are put in the order that they're run.
pub fn TypedCourse.course(self) -> Course {
  Course { points: @points, detours: @detours.sorted_by(row => row.detour.leaves) }
}

// `field` is the one to correct, if the fault has one.
pub data Fault { reason: Text, field: Text? = none }

// Points that are out of order aren't sorted, since one of them has most likely been mistyped.
pub fn TypedCourse.first_fault(self) -> Fault? {
  if not 2 <= @points.size <= max_legs + 1 {
    return Fault { reason: "A course needs a start, a finish, and at most {max_legs} legs." }
  }

  if Set.of(@points.map(point => point.id)).size != @points.size {
    return Fault { reason: "A point is listed twice." }
  }

  if first_out_of_order(@points) is some(i) {
    previous = @points[i - 1]
    return Fault {
      reason: "This has to be further along than {previous.name}, at {km(previous.km)}.",
      field: "points[{i}].km",
    }
  }

  if @detours.size > max_detours {
    return Fault {
      reason: "A year can have at most {max_detours} detours.",
      field: "detours[{max_detours}].detour.name",
    }
  }

  if Set.of(@detours.map(row => row.id)).size != @detours.size {
    return Fault { reason: "A detour is listed twice." }
  }

  Misplaced { position, field, reason } = try first_misplaced(@points, @detours)
  Fault { reason, field: "detours[{position}].detour.{field}" }
}

// The length of one leg, whatever is wrong with the rest of its course. It's none unless its ends
// are in order, and the detours that it meets would fit a course of just that leg.
pub fn leg_length(from: RoadKm, to: RoadKm, all_detours: [Detour]) -> Km? {
  points = [Point { id: 0, name: "Start", km: from }, Point { id: 1, name: "Finish", km: to }]
  if first_out_of_order(points) is not none { return none }
  road = Stretch { from, to }
  detours = all_detours.filter(it => it.bypassed().overlaps(road))
  rows = List.filled_by(detours.size, i => DetourRow { id: i, detour: detours[i] })
  if first_misplaced(points, rows) is none { Route { road, detours }.length() } else { none }
}

// `field` is the one to correct, in the detour at that position.
data Misplaced { position: Int, field: Text, reason: Text }

// The points have to be in order. Of two detours that overlap, this blames the one listed later.
fn first_misplaced(points: [Point], rows: [DetourRow]) -> Misplaced? {
  for position, row in rows {
    (field, reason) = fault_in(row.detour, points, rows[..position]) else continue
    return Misplaced { position, field, reason }
  }

  none
}

fn fault_in(detour: Detour, points: [Point], earlier: [DetourRow]) -> (Text, Text)? {
  Detour { leaves, rejoins, .. } = detour
  (start, finish) = (points[0], points[points.size - 1])
  if rejoins <= leaves {
    return ("rejoins", "It has to rejoin further along than it leaves.")
  }

  if leaves < start.km {
    return ("leaves", "This is before the start, at {km(start.km)}.")
  }

  if rejoins > finish.km {
    return ("rejoins", "This is past the finish, at {km(finish.km)}.")
  }

  if points.first_where(point => leaves < point.km < rejoins) is some(point) {
    return (
      "leaves",
      "A detour has to lie within one leg, and this one passes {point.name}, at {km(point.km)}.",
    )
  }

  other = (try earlier.first_where(row => row.detour.bypassed().overlaps(detour.bypassed()))).detour
  ("leaves", "This overlaps {other.name}, at {span(other.bypassed())}.")
}
