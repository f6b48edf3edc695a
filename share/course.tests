// A course with these points, which are named A, B, C and so on.
pub fn course_at(distances: [Km]) -> Course {
  var points = List<Point>()
  for i, km in distances { points.push(Point { id: i, name: "{Char(u8(65 + i))}", km }) }
  Course { points }
}

test "each leg runs from one point to the next" {
  course = course_at([-0.5, 5, 12.195])
  expect course.leg(2)
    == Leg { number: 2, start_name: "B", finish_name: "C", road: Stretch { from: 5, to: 12.195 } }
  expect course.leg(each(-1, 0, 3)) is none
  expect course.road().length() == 12.695
}

test "a point has to be further along than the one before it" {
  var points = course_at([0, 5, 12]).points
  expect first_out_of_order(points) is none
  points[2].km = each(5, 4.999)
  expect first_out_of_order(points) == 2
}
