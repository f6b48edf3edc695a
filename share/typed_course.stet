// A course as the coach's form holds it, before it's been checked.
import ./course { Course, DetourRow, Point }
import ./detour { Detour }
import ./road { km, span }

pub data TypedCourse { points: List<Point>, detours: List<DetourRow> }

pub fn TypedCourse.new(course: Course) -> TypedCourse {
  TypedCourse { points: course.points, detours: course.detours }
}

// It has to have been checked. The detours are put in the order that they're run.
pub fn TypedCourse.course(self) -> Course {
  Course { points: @points, detours: @detours.sorted_by(row => row.detour.leaves) }
}

// `field` is the one to correct, in the detour at that position.
pub data Misplaced { position: Int, field: Text, reason: Text }

// The points have to be in order. Of two detours that overlap, this blames the one listed later.
pub fn TypedCourse.first_misplaced(self) -> Misplaced? {
  for position, row in @detours {
    (field, reason) = fault_in(row.detour, @points, @detours[..position]) else continue
    return Misplaced { position, field, reason }
  }

  none
}

fn fault_in(detour: Detour, points: [Point], earlier: [DetourRow]) -> (Text, Text)? {
  Detour { leaves, rejoins, .. } = detour
  (start, finish) = (points[0], points[points.size - 1])
  if rejoins <= leaves {
    return ("rejoins", "It has to rejoin further along than it leaves.")
  }

  if leaves < start.km {
    return ("leaves", "This is before the start, at {km(start.km)}.")
  }

  if rejoins > finish.km {
    return ("rejoins", "This is past the finish, at {km(finish.km)}.")
  }

  if points.first_where(point => leaves < point.km < rejoins) is some(point) {
    return (
      "leaves",
      "A detour has to lie within one leg, and this one passes {point.name}, at {km(point.km)}.",
    )
  }

  other = (try earlier.first_where(row => row.detour.bypassed().overlaps(detour.bypassed()))).detour
  ("leaves", "This overlaps {other.name}, at {span(other.bypassed())}.")
}
