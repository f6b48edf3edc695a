import ./route { bypass }

// A course with these points, which are named A, B, C and so on.
pub fn course_at(distances: [Km], detours: [Detour] = []) -> Course {
  var points = List<Point>()
  for i, km in distances { points.push(Point { id: i, name: "{Char(u8(65 + i))}", km }) }
  Course { points, detours: as_rows(detours) }
}

pub fn as_rows(detours: [Detour]) -> List<DetourRow> {
  List.filled_by(detours.size, i => DetourRow { id: i, detour: detours[i] })
}

test "each leg runs from one point to the next" {
  course = course_at([-0.5, 5, 12.195])
  expect course.leg(2)
    == Leg { number: 2, start_name: "B", finish_name: "C", road: Stretch { from: 5, to: 12.195 } }
  expect course.leg(each(-1, 0, 3)) is none
  expect course.road().length() == 12.695
}

test "a point has to be further along than the one before it" {
  var points = course_at([0, 5, 12]).points
  expect first_out_of_order(points) is none
  points[2].km = each(5, 4.999)
  expect first_out_of_order(points) == 2
}

test "a leg has the detours within it, and goes by their lengths" {
  (cut, loop_road) = (
    Detour { name: "Cut", leaves: 6, rejoins: 9, length: 1.5 },
    Detour { name: "Loop", leaves: 9, rejoins: 20, length: 100 },
  )
  course = course_at([0, 9, 20, 30], detours: [bypass, cut, loop_road])
  expect course.legs().map(leg => leg.detours.size) == [2, 1, 0]
  expect course.legs().map(leg => leg.length()) == [8.7, 100, 10]
  expect course.route().length() == 118.7 and course.road().length() == 30
}

test "a course can't have a detour that's outside its legs, or that overlaps another" {
  points = course_at([0, 9, 20]).points
  (leaves, rejoins): (RoadKm, RoadKm) = each((5.999, 7), (8, 9.001), (19, 20.001), (7, 7), (8, 7))
  expect detours_fit(points, as_rows([bypass]))
  expect not detours_fit(points, as_rows([bypass, Detour { ..bypass, leaves, rejoins }]))
  expect not detours_fit(points, as_rows([Detour { ..bypass, leaves: -0.001 }]))
}
