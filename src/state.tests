// These tests break each rule in `State.rules` on purpose. The mutations never do, so nothing else
// would notice if a rule were weakened or removed.
import ../share/course { course_at }
import ../share/detour { Detour, DetourKm }
import ../share/road { Km }
import ../share/route { bypass }

const hill = SavedNote {
  author_id: "ann",
  version_id: "v1",
  leg: 2,
  shifted_distances: Stretch { from: 6, to: 7 },
  kind: :climb,
  text: "Hill",
  written_at: Moment.epoch(),
}

// Ann ran leg 2, from road km 5 to 12, and has written about its hill. Dai was down for it in an
// earlier version. Two others have been called Aiko since before names had to differ.
fn sample_state() -> State {
  var sample = State {}
  sample.versions.insert("v1", Version { year: 2026, course: course_at([0, 5, 12]) })
  sample.versions.insert("v0", Version { year: 2026, course: course_at([0, 4, 12]) })
  sample.runners.insert(("v0", 2), "dai")
  sample.years.insert(2026, "v1")
  sample.runners.insert(("v1", 2), "ann")
  sample.notes.insert("hill", hill)
  for id in ["aiko-1", "aiko-2"] { sample.names.insert(id, "Aiko") }
  sample.names.insert("dai", "Dai")
  sample
}

// Returns the name of the first rule that this edit breaks, or "" if it breaks none.
fn broken_rule(user_id: Str, role: Role, make_edit: fn(edit State)) -> Text {
  broken_from(sample_state(), user_id, role, make_edit)
}

fn broken_from(before: State, user_id: Str, role: Role, make_edit: fn(edit State)) -> Text {
  var after = copy before, tx = saved_state.fake_tx(user_id, Moment.epoch(), role.rank())
  make_edit(edit after)
  saved_state.run_rules(before, after, edit tx)
  if tx.broken_rule is some(rule) { "{rule.text()}" } else { "" }
}

test "only staff can set someone else's name" {
  expect broken_rule("ann", :member, db => db.names.put("ann", "Ann")) == ""
  expect broken_rule("bo", :manager, db => db.names.put("ann", "Ann")) == ""
  expect broken_rule("bo", :member, db => db.names.put("ann", "Ann"))
    == "only staff can set someone else's name"
}

test "nobody is renamed by someone else" {
  role = each(Role.manager, Role.coach)
  expect broken_rule("bo", role, db => db.names.put("dai", "Eri"))
    == "nobody is renamed by someone else"
  expect broken_rule("bo", role, db => db.names.put("dai", "D ai")) == ""
  expect broken_rule("bo", role, db => db.names.remove("dai")) == ""
  expect broken_rule("dai", :member, db => db.names.put("dai", "Eri")) == ""
}

test "nobody takes a name that someone else has" {
  rule = "nobody takes a name that someone else has"
  expect broken_rule("dai", each(Role.all), db => db.names.put("dai", "ai ko")) == rule
  expect broken_rule("dai", :coach, db => db.names.put("new", "Dai")) == rule
  expect broken_rule("new", :member, db => db.names.put("new", "Dai")) == rule
  expect broken_rule("dai", :coach, db => {
    for id in ["a", "b"] { db.names.put(id, "Eri") }
  }) == rule

  expect broken_rule("aiko-1", :member, db => db.names.put("aiko-1", "AIKO")) == ""
  expect broken_rule("new", :coach, db => db.names.put("new", "Dai")) == ""
}

test "names are compared without their case or their spaces" {
  space = each(" ", "\t", "\n", "\u{a0}", "\u{2009}", "\u{200b}", "\u{3000}", "\u{feff}")
  expect name_key("{space}佐藤{space}{space}健{space}") == name_key("佐藤健")
  expect name_key("ŌNO") == name_key(each("ōno", "o\u{304}no"))
  expect name_key("Ōno") != name_key(each("Ono", "Ōno (2019)", "Ōno S"))
  expect name_key("佐藤健") != name_key("佐藤建")
}

test "legs that someone may have seen are kept" {
  rule = "legs that someone may have seen are kept"
  moved = Version { year: 2026, course: course_at([0, 6, 12]) }
  expect broken_rule("coach", :coach, db => db.versions.put("v2", moved)) == ""
  expect broken_rule("coach", :coach, db => db.versions.put("v1", moved)) == rule
  expect broken_rule("coach", :coach, db => db.versions.remove("v1")) == rule
}

test "only a coach changes the course" {
  (rule, role) = ("only a coach changes the course", each(Role.member, Role.manager))
  moved = Version { year: 2026, course: course_at([0, 6, 12]) }
  expect broken_rule("ann", role, db => db.versions.put("v2", moved)) == rule
  expect broken_rule("ann", role, db => db.years.remove(2026)) == rule
  expect broken_rule("coach", :coach, db => db.years.remove(2026)) == ""
}

test "each year has a course of its own" {
  expect broken_rule("coach", :coach, db => db.years.put(2027, each("v1", "missing")))
    == "each year has a course of its own"
}

test "a runner's leg is part of the course" {
  key: (Text, Int) = each(("v1", 0), ("v1", 3), ("missing", 1))
  expect broken_rule("coach", :coach, db => db.runners.put(key, "bo"))
    == "a runner's leg is part of the course"
}

test "the store won't give anyone a second leg of one course" {
  runners = sample_state().runners
  expect runners.has_conflict(("v1", 1), "ann") and not runners.has_conflict(("v1", 1), "dai")
}

test "only staff say which leg someone else runs" {
  rule = "only staff say which leg someone else runs"
  expect broken_rule("bo", :member, db => db.runners.put(("v1", 1), "bo")) == ""
  expect broken_rule("bo", :member, db => db.runners.put(("v1", 1), "cy")) == rule
  expect broken_rule("bo", :member, db => db.runners.put(("v1", 2), "bo")) == rule
  expect broken_rule("bo", :member, db => db.runners.remove(("v1", 2))) == rule
  expect broken_rule("bo", :member, db => db.cut_legs.put((2026, "ann", 2), ())) == rule
  expect broken_rule("bo", :manager, db => db.runners.put(("v1", 2), "cy")) == ""
}

test "a cut leg stays open only to its last runner" {
  rule = "a cut leg stays open only to its last runner"
  expect broken_rule("coach", :coach, db => db.cut_legs.put((2026, "ann", 2), ())) == ""
  expect broken_rule("coach", :coach, db => db.cut_legs.put((2026, "ann", 1), ())) == rule
  expect broken_rule("dai", :member, db => db.cut_legs.put((2026, "dai", 2), ())) == rule
}

test "changing the course never touches a note" {
  broken = broken_rule("ann", :coach, db => {
    db.years.remove(2026)
    db.notes.remove("hill")
  })

  expect broken == "changing the course never touches a note"
}

test "people write in their own name, on their own leg" {
  (rule, bos) =
    ("people write in their own name, on their own leg", SavedNote { ..hill, author_id: "bo" })
  expect broken_rule("ann", :member, db => db.notes.put("new", hill)) == ""
  expect broken_rule("bo", :coach, db => db.notes.put("new", hill)) == rule
  expect broken_rule("bo", :manager, db => db.notes.put("new", bos)) == rule
  expect broken_rule("bo", :coach, db => db.notes.put("new", bos)) == ""

  dais = SavedNote { ..hill, author_id: "dai", version_id: "v0" }
  expect broken_rule("dai", :member, db => db.notes.put("new", dais)) == rule
}

test "only its writer rewords or moves a note" {
  rule = "only its writer rewords or moves a note"
  edited = each(
    SavedNote { ..hill, text: "Flat", revision: 1 },
    SavedNote { ..hill, shifted_distances: Stretch { from: 6, to: 8 }, revision: 1 },
  )
  retired = SavedNote { ..hill, is_retired: true, revision: 1 }
  expect broken_rule("ann", :member, db => db.notes.put("hill", edited)) == ""
  expect broken_rule("bo", :coach, db => db.notes.put("hill", edited)) == rule
  expect broken_rule("bo", :coach, db => db.notes.put("hill", retired)) == ""
  expect broken_rule("bo", :manager, db => db.notes.put("hill", retired)) == rule
  expect broken_rule("bo", :manager, db => db.notes.remove("hill")) == rule
}

// The rule that Ann would break by saving this over her note, even as a coach.
fn broken_by_own_edit(edited: SavedNote) -> Text {
  broken_rule("ann", :coach, db => db.notes.put("hill", edited))
}

const stays_with_leg =
  "a note stays with its leg, unless it's only measured again along one that overlaps it"

test "a note stays with the leg that it was written from" {
  next = SavedNote { ..hill, revision: 1 }
  moved = each(SavedNote { ..next, version_id: "v0" }, SavedNote { ..next, leg: 1 })
  expect broken_by_own_edit(moved) == stays_with_leg
}

// The hill is still 1 to 2 km into leg 2, which starts at road km 8 in "v2".
const measured_hill = SavedNote {
  ..hill,
  version_id: "v2",
  shifted_distances: Stretch { from: 9, to: 10 },
  revision: 1,
}

// The rule that saving this would break, once "v2" is 2026's course. 2027's has the same points.
fn broken_after_correction(user_id: Str, role: Role, runner_id: Str, edited: SavedNote) -> Text {
  var before = sample_state()
  courses: List<(Text, Year)> = [("v2", 2026), ("v3", 2027)]
  for (id, year) in courses {
    before.versions.put(id, Version { year, course: course_at([0, 8, 12]) })
    before.years.put(year, id)
    before.runners.put((id, 2), runner_id)
  }

  broken_from(before, user_id, role, db => db.notes.put("hill", edited))
}

test "measuring a note again only takes it to its year's current leg, at the same distances" {
  expect broken_after_correction("ann", :member, "ann", measured_hill) == ""
  wrong = each(
    SavedNote { ..measured_hill, shifted_distances: Stretch { from: 8.999, to: 10 } },
    SavedNote { ..measured_hill, shifted_distances: Stretch { from: 9, to: 10.001 } },
    SavedNote { ..measured_hill, text: "Flat" },
    SavedNote { ..measured_hill, kind: :wind },
    SavedNote { ..measured_hill, written_at: Moment.epoch() + 1s },
    SavedNote { ..measured_hill, is_retired: true },
    SavedNote { ..measured_hill, version_id: "v3" },
    SavedNote { ..measured_hill, version_id: "v0", shifted_distances: Stretch { from: 5, to: 6 } },
    SavedNote { ..measured_hill, leg: 1, shifted_distances: Stretch { from: 1, to: 2 } },
  )
  expect broken_after_correction("ann", :coach, "ann", wrong) == stays_with_leg
}

test "a note is never measured again along other road" {
  cases: List<(Km, Km, Text)> = [
    (1, 4, stays_with_leg),
    (1, 5, stays_with_leg),
    (1, 5.001, ""),
    (1, 20, ""),
    (11.999, 20, ""),
    (12, 20, stays_with_leg),
  ]
  for (from, to, broken) in cases {
    var before = sample_state()
    before.versions.put("v2", Version { year: 2026, course: course_at([0, from, to]) })
    before.years.put(2026, "v2")
    measured = SavedNote {
      ..measured_hill,
      shifted_distances: Stretch { from: from + 1, to: from + 2 },
    }

    expect broken_from(before, "ann", :coach, db => db.notes.put("hill", measured)) == broken
  }
}

test "only its writer measures a note again, and only along their own leg" {
  rule = "people write in their own name, on their own leg"
  expect broken_after_correction("bo", each(Role.all), each("ann", "bo"), measured_hill) == rule
  expect broken_after_correction("ann", :member, "bo", measured_hill) == rule
}

test "retiring a note or bringing it back does no more" {
  retired = SavedNote { ..hill, is_retired: true, revision: 1 }
  changed = each(
    SavedNote { ..retired, text: "Flat" },
    SavedNote { ..retired, shifted_distances: Stretch { from: 6, to: 8 } },
  )
  expect broken_by_own_edit(retired) == ""
  expect broken_by_own_edit(changed) == "retiring a note or bringing it back does no more"
}

test "each change to a note is a new revision" {
  expect broken_by_own_edit(SavedNote { ..hill, text: "Flat" })
    == "each change to a note is a new revision"
}

test "a note lies within its writer's leg" {
  shifted_distances = each(Stretch { from: 4.999, to: 7 }, Stretch { from: 6, to: 12.001 })
  expect broken_rule("ann", :member, db => db.notes.put("hill", SavedNote {
    ..hill,
    shifted_distances,
    revision: 1,
  })) == "a note lies within its writer's leg"
}

test "a note's leg is as long as the route that its writer ran" {
  (length, end): (DetourKm, Km) = each((3.2, 13.2), (0.5, 10.5))
  course = course_at([0, 12], detours: [Detour { ..bypass, length }])
  for (to, rule) in [(end, ""), (end + 0.001, "a note lies within its writer's leg")] {
    var before = sample_state()
    before.versions.put("v2", Version { year: 2027, course })
    note = SavedNote {
      ..hill,
      version_id: "v2",
      leg: 1,
      shifted_distances: Stretch { from: 6, to },
    }

    expect broken_from(before, "ann", :coach, db => db.notes.put("new", note)) == rule
  }
}
