// The rules that the store holds every change to. They do their own arithmetic, and call none of
// the mutations' code. Each is proved for every mutation, and is also checked at each save.
part of state

pub State is saved_state.Stored {
  keeps_members = true
  keeps_jobs = true
  staff_role = Role.manager.rank()  // The lowest rank for an export that takes `Staff`.

  // This runs after every change, whichever mutation, job or sign-up made it. If a rule is broken,
  // nothing is saved.
  fn rules(before: State, after: State, edit tx: saved_state.Tx) {
    // A new table won't compile until it's listed here, so that it's given its rules.
    State { names: _, versions: _, years: _, runners: _, cut_legs: _, notes } = after
    check_names(before, after, edit tx)
    check_courses(before, after, edit tx)
    check_lineups(before, after, edit tx)

    // This rule is about two subjects. The prover also needs one here, to take the others' `proved
    // require` lines on to each mutation.
    untouched_by_course =
      is_same_course(before, after) or notes.all_changes(before.notes, (_, _, _) => false)
    kept_untouched_by_course =
      tx.keeps_rule("changing the course never touches a note", untouched_by_course)
    proved require kept_untouched_by_course

    check_notes(before, after, edit tx)
  }

  // These are also tested on the saved rows whenever a new release starts.
  fn invariants(before: State, after: State, edit checks: saved_state.Checks) {
    has_course = after.years.all_changes(before.years, (year, _, current) => {
      id = current else return true
      after.versions.get(id) is some(version) and version.year == year
    })

    kept_has_course = checks.keeps_rule("each year has a course of its own", has_course)
    proved require kept_has_course

    leg_exists = after.runners.all_changes(before.runners, ((id, leg), _, runner) => {
      runner is none
        or (after.versions.read(id, it => 1 <= leg <= it.course.leg_count()) else false)
    })

    kept_leg_exists = checks.keeps_rule("a runner's leg is part of the course", leg_exists)
    proved require kept_leg_exists

    within_leg = after.notes.all_new_values(
      before.notes,
      note => (note.version_id, note.leg, note.shifted_distances),
      ((version_id, number, shifted_distances)) => after.versions.get(version_id) is some(version)
        and version.course.leg(number) is some(leg)
        and leg.road.from <= shifted_distances.from
        and shifted_distances.to <= leg.road.from + leg.length(),
    )
    kept_within_leg = checks.keeps_rule("a note lies within its writer's leg", within_leg)
    proved require kept_within_leg

    proved require if before.is_valid() and checks.have_passed() { after.is_valid() }
  }
}

fn is_staff(tx: saved_state.Tx) -> Bool { tx.role >= Role.manager.rank() }
fn is_coach(tx: saved_state.Tx) -> Bool { tx.role >= Role.coach.rank() }

// ## Names

fn check_names(before: State, after: State, edit tx: saved_state.Tx) {
  State { names, .. } = after

  only_own_name = names.all_changes(before.names, (member_id, _, _) => member_id == tx.user_id)
  kept_only_own_name =
    tx.keeps_rule("only staff can set someone else's name", only_own_name or is_staff(tx))
  proved require kept_only_own_name

  // Staff name someone once, by inviting them. Sending that again may only respell the name.
  not_renamed = names.all_changes(before.names, (id, old_name, new_name) => {
    (some(_), some(name)) = (old_name, new_name) else return true
    id == tx.user_id or before.has_name(id, name)
  })

  kept_not_renamed = tx.keeps_rule("nobody is renamed by someone else", not_renamed)
  proved require kept_not_renamed

  // This isn't an invariant, since older notebooks may have shared names. Only the server's
  // settings add someone as a coach by a change of their own, and that always has to work.
  name_is_unshared = names.all_changes(before.names, (id, old_name, new_name) => {
    name = new_name else return true
    is_from_settings = old_name is none and id == tx.user_id and is_coach(tx)
    is_from_settings or before.has_name(id, name) or not after.is_anothers_name(id, name)
  })

  kept_name_is_unshared =
    tx.keeps_rule("nobody takes a name that someone else has", name_is_unshared)
  proved require kept_name_is_unshared
}

// ## Courses

fn check_courses(before: State, after: State, edit tx: saved_state.Tx) {
  versions_are_fixed = after.versions.all_old_rows(before.versions, _ => false)
  kept_versions_are_fixed =
    tx.keeps_rule("legs that someone may have seen are kept", versions_are_fixed)
  proved require kept_versions_are_fixed

  only_by_coach = is_same_course(before, after) or is_coach(tx)
  kept_only_by_coach = tx.keeps_rule("only a coach changes the course", only_by_coach)
  proved require kept_only_by_coach
}

fn is_same_course(before: State, after: State) -> Bool {
  after.versions.all_changes(before.versions, (_, _, _) => false)
    and after.years.all_changes(before.years, (_, _, _) => false)
}

// ## Lineups

fn check_lineups(before: State, after: State, edit tx: saved_state.Tx) {
  State { runners, cut_legs, .. } = after

  only_own_leg = runners.all_old_rows(before.runners, id => id == tx.user_id)
    and runners.all_new_values(before.runners, id => id, id => id == tx.user_id)
    and cut_legs.all_changes(before.cut_legs, ((_, id, _), _, _) => id == tx.user_id)
  kept_only_own_leg =
    tx.keeps_rule("only staff say which leg someone else runs", only_own_leg or is_staff(tx))
  proved require kept_only_own_leg

  open_to_last_runner = cut_legs.all_changes(before.cut_legs, ((year, id, leg), _, added) => {
    added is none or before.runner_now(year, leg) == id
  })

  kept_open_to_last_runner =
    tx.keeps_rule("a cut leg stays open only to its last runner", open_to_last_runner)
  proved require kept_open_to_last_runner
}

// ## Notes

fn check_notes(before: State, after: State, edit tx: saved_state.Tx) {
  State { notes, .. } = after

  from_own_leg = notes.all_new_values(
    before.notes,
    note => (note.author_id, note.version_id, note.leg),
    ((author_id, version_id, leg)) => author_id == tx.user_id
      and (is_coach(tx) or before.has_leg(author_id, version_id, leg)),
  )
  kept_from_own_leg =
    tx.keeps_rule("people write in their own name, on their own leg", from_own_leg)
  proved require kept_from_own_leg

  only_own_words = notes.all_changes(before.notes, (_, old_note, new_note) => {
    was = old_note else return true
    was.author_id == tx.user_id or (is_coach(tx) and says_nothing_new(was, new_note))
  })

  kept_only_own_words = tx.keeps_rule("only its writer rewords or moves a note", only_own_words)
  proved require kept_only_own_words

  stays_with_leg = notes.all_changes(before.notes, (_, old_note, new_note) => {
    (some(was), some(now)) = (old_note, new_note) else return true
    now.leg == was.leg and (now.version_id == was.version_id or is_measured_again(before, was, now))
  })

  kept_stays_with_leg = tx.keeps_rule(
    "a note stays with its leg, unless it's only measured again along one that overlaps it",
    stays_with_leg,
  )
  proved require kept_stays_with_leg

  only_retires = notes.all_changes(before.notes, (_, old_note, new_note) => {
    was = old_note else return true
    new_note?.is_retired == was.is_retired or says_nothing_new(was, new_note)
  })

  kept_only_retires =
    tx.keeps_rule("retiring a note or bringing it back does no more", only_retires)
  proved require kept_only_retires

  // Otherwise someone could delete a note over a change that they hadn't seen.
  has_new_revision = notes.all_changes(before.notes, (_, old_note, new_note) => {
    (some(was), some(now)) = (old_note, new_note) else return true
    now.revision > was.revision
  })

  kept_has_new_revision = tx.keeps_rule("each change to a note is a new revision", has_new_revision)
  proved require kept_has_new_revision
}

// Whether the note says nothing new, and has the same distances on its year's current course, along
// a leg that has some metre of road km in common with its old one.
fn is_measured_again(db: State, was: SavedNote, now: SavedNote) -> Bool {
  (year, old_road) = year_and_road(db, was) else return false
  (_, new_road) = year_and_road(db, now) else return false
  SavedNote { version_id, shifted_distances, revision, .. } = now
  db.years.get(year) == version_id
    and max(old_road.from, new_road.from) < min(old_road.to, new_road.to)
    and shifted_distances.measured_from(new_road.from)
      == was.shifted_distances.measured_from(old_road.from)
    and now == SavedNote { ..was, version_id, shifted_distances, revision }
}

fn year_and_road(db: State, note: SavedNote) -> (Year, Stretch)? {
  version = try db.versions.get(note.version_id)
  (version.year, (try version.course.leg(note.leg)).road)
}

// Whether the note was only retired, brought back or deleted.
fn says_nothing_new(was: SavedNote, changed: SavedNote?) -> Bool {
  now = changed else return true
  now == SavedNote { ..was, is_retired: now.is_retired, revision: now.revision }
}
