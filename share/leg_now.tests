import ./course { course_at }
import ./detour { Detour }
import ./road { Km }
import ./route { bypass }

// What has become of leg 2, which ran from road km 3 to 9 by the bypass.
fn second_leg_on(distances: [Km], detours: [Detour] = []) -> LegNow {
  was = course_at([0, 3, 9, 20], detours: [bypass]).leg(2) else never
  LegNow(was, Edition {
    version_id: "v2",
    year: 2026,
    course: course_at(distances, detours: detours),
  })
}

test "a leg is unchanged by a new name, or by a move of another leg" {
  expect second_leg_on([1, 3, 9], detours: [Detour { ..bypass, name: "Ring" }]) is :unchanged
}

test "a leg is corrected if it goes another way and shares a metre of road km" {
  expect second_leg_on([0, 3, 9]) is :corrected(_, leg) and leg.length() == 6
  expect second_leg_on([0, 8.999, 20]) is :corrected(_, _)
  expect second_leg_on([0, 1, 3.001]) is :corrected(_, _)
}

test "a leg that only meets its old one is other road" {
  expect second_leg_on([0, 9, 20]) is :other_road and second_leg_on([0, 1, 3]) is :other_road
}

test "a leg goes with its number, or with its year" {
  expect second_leg_on([0, 20]) is :gone
  expect LegNow(course_at([0, 20]).leg(1) else never, none) is :gone
}
