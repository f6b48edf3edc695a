// What the server saves, and the rules that it follows. Rows are held in memory, and each change is
// synced to a log on disk before the reply is sent.
import unicode
import server/members
import server/saved_state
import server/store
import ../share/course { Course, Leg, Year }
import ../share/note { Kind, NoteText }
import ../share/road { Stretch }
import ./roles { Role }

// A form shows the message that follows each `where`.
pub type UserName = Text
  where not it.is_blank() and it.char_count() <= 100, "Enter a name of up to 100 characters."

// Two names are the same if their keys are. Unicode doesn't count a zero-width space as a space.
pub fn name_key(name: Str) -> Text {
  unicode.name_key(unicode.words(name.replace("\u{200b}", "")).join(""))
}

// One year's course, as the coach saved it at one time. Moving a handover adds a version and keeps
// the old one, since someone may still be looking at it.
pub data Version { year: Year, course: Course }

// `version_id` and `leg` give the route that the writer was looking at when they wrote the note or
// last measured it again, and a version never changes.
pub data SavedNote {
  author_id: Text,
  version_id: Text,
  leg: Int,

  // The writer's distances, each plus the road km of that leg's start. These were road km until
  // there were detours, and past a detour they aren't. So only use them through `distances`.
  shifted_distances: Stretch,
  kind: Kind,
  text: NoteText,
  written_at: Moment,
  is_retired: Bool = false,
  revision: Int = 0,
}

pub SavedNote is store.Row { shifted_distances as "place" }

// As its writer gave them, from the start of the leg that it counts as written from.
pub fn SavedNote.distances(self, leg: Leg) -> Stretch {
  @shifted_distances.measured_from(leg.road.from)
}

// The reverse of that, for saving distances that were measured along this leg.
pub fn shifted(distances: Stretch, leg: Leg) -> Stretch {
  Stretch { from: leg.road.from + distances.from, to: leg.road.from + distances.to }
}

pub data RunnerIndexes { entry: store.Index<(Text, Text)> }

// This is unique, so nobody runs two legs in one year.
pub RunnerIndexes is store.Indexes<(Text, Int), Text> {
  fn add_keys(edit self, key: (Text, Int), user_id: Text) { @entry.add_unique((key.0, user_id)) }
}

// The whole team may read all of these rows.
pub type State {
  // By user id. Show these to others, and not email addresses.
  pub names: store.Table<Text, UserName> = store.Table(),
  pub versions: store.Table<Text, Version> = store.Table(),  // by id
  pub years: store.Table<Int, Text> = store.Table(),  // the id of each year's current version

  // The user id of each leg's runner, by the version's id and the leg's number.
  pub runners: store.Table<(Text, Int), Text, store.InMemory, RunnerIndexes> = store.Table(),
  pub notes: store.Table<Text, SavedNote> = store.Table(),  // by id

  // The year, user id and leg of each runner who left the lineup because a move cut their leg from
  // the course. They can still finish a note on it, until that lineup is next saved.
  pub cut_legs: store.Table<(Int, Text, Int), ()> = store.Table(),
}

pub fn State.has_name(self, user_id: Str, name: Str) -> Bool {
  @names.get(user_id) is some(own) and name_key(own) == name_key(name)
}

pub fn State.is_anothers_name(self, user_id: Str, name: Str) -> Bool {
  @names.all().keys().any(id => id != user_id and @has_name(id, name))
}

// Who is down for this leg in the year's lineup as it stands.
pub fn State.runner_now(self, year: Int, leg: Int) -> Text? {
  @runners.get((try @years.get(year), leg))
}

// A runner has a leg of some version if they were down for it then, and haven't been taken off it.
pub fn State.has_leg(self, user_id: Str, version_id: Str, leg: Int) -> Bool {
  year = @versions.read(version_id, it => it.year) else return false
  @runners.get((version_id, leg)) == user_id
    and (@runner_now(year, leg) == user_id or @cut_legs.has((year, user_id, leg)))
}

pub fn State.leg_run_by(self, version_id: Str, user_id: Str) -> Int? {
  ((_, leg), _) = try @runners.find(it => it.entry, (version_id, user_id))
  leg
}

pub spec fn State.is_valid(self) -> Bool {
  has_courses = every year: Int {
    if @years.row(year) is some(id) { @versions.row(id) is some(version) and version.year == year }
  }

  has_courses and every key: (Text, Int) {
    if @runners.row(key) is not none {
      @versions.row(key.0) is some(version) and 1 <= key.1 < version.course.points.size
    }
  }
}

pub proof fn new_state_is_valid() { claim State {}.is_valid() }

pub State is store.Tables

pub const database = saved_state.Database<State>.new()

// Users sign in with an email address that they've shown is theirs. Their session is in a cookie.
pub const store_options: saved_state.Options = saved_state.Options {
  members: members.Options {
    token_transport: :cookie,
    names: :confirmed_emails,
    // This lets one coach remove another who has left.
    top_role: Role.coach.rank(),
  },
}

pub State is saved_state.Stored {
  keeps_members = true
  keeps_jobs = true
  staff_role = Role.manager.rank()  // The lowest rank for an export that takes `Staff`.

  // This runs after every change, whichever mutation, job or sign-up made it. If a rule is broken,
  // nothing is saved.
  fn rules(before: State, after: State, edit tx: saved_state.Tx) {
    State { names, versions, years, runners, notes, cut_legs } = after
    (is_staff, is_coach) = (tx.role >= Role.manager.rank(), tx.role >= Role.coach.rank())

    only_own_name = names.all_changes(before.names, (member_id, _, _) => member_id == tx.user_id)
    kept_names = tx.keeps_rule("only staff can set someone else's name", only_own_name or is_staff)
    proved require kept_names

    // Staff name someone once, by inviting them. Sending that again may only respell the name.
    is_same_person = names.all_changes(before.names, (id, old_name, new_name) => {
      (some(_), some(name)) = (old_name, new_name) else return true
      id == tx.user_id or before.has_name(id, name)
    })

    kept_people = tx.keeps_rule("nobody is renamed by someone else", is_same_person)
    proved require kept_people

    // This isn't an invariant, since older notebooks may have shared names. Only the server's
    // settings add someone as a coach by a change of their own, and that always has to work.
    is_unshared = names.all_changes(before.names, (id, old_name, new_name) => {
      name = new_name else return true
      is_from_settings = old_name is none and id == tx.user_id and is_coach
      is_from_settings or before.has_name(id, name) or not after.is_anothers_name(id, name)
    })

    kept_apart = tx.keeps_rule("nobody takes a name that someone else has", is_unshared)
    proved require kept_apart

    versions_are_fixed = versions.all_old_rows(before.versions, _ => false)
    kept_versions = tx.keeps_rule("legs that someone may have seen are kept", versions_are_fixed)
    proved require kept_versions

    is_same_course = versions.all_changes(before.versions, (_, _, _) => false)
      and years.all_changes(before.years, (_, _, _) => false)
    kept_course = tx.keeps_rule("only a coach changes the course", is_same_course or is_coach)
    proved require kept_course

    only_own_leg = runners.all_old_rows(before.runners, id => id == tx.user_id)
      and runners.all_new_values(before.runners, id => id, id => id == tx.user_id)
      and cut_legs.all_changes(before.cut_legs, ((_, id, _), _, _) => id == tx.user_id)
    kept_lineups =
      tx.keeps_rule("only staff say which leg someone else runs", only_own_leg or is_staff)
    proved require kept_lineups

    was_theirs = cut_legs.all_changes(before.cut_legs, ((year, id, leg), _, added) => {
      added is none or before.runner_now(year, leg) == id
    })

    kept_cut_legs = tx.keeps_rule("a cut leg stays open only to its last runner", was_theirs)
    proved require kept_cut_legs

    is_same_notes = notes.all_changes(before.notes, (_, _, _) => false)
    kept_places =
      tx.keeps_rule("changing the course never touches a note", is_same_course or is_same_notes)
    proved require kept_places

    from_own_leg = notes.all_new_values(
      before.notes,
      note => (note.author_id, note.version_id, note.leg),
      ((author_id, version_id, leg)) => author_id == tx.user_id
        and (is_coach or before.has_leg(author_id, version_id, leg)),
    )
    kept_writers = tx.keeps_rule("people write in their own name, on their own leg", from_own_leg)
    proved require kept_writers

    only_own_words = notes.all_changes(before.notes, (_, old_note, new_note) => {
      was = old_note else return true
      was.author_id == tx.user_id or (is_coach and says_nothing_new(was, new_note))
    })

    kept_words = tx.keeps_rule("only its writer rewords or moves a note", only_own_words)
    proved require kept_words

    has_same_leg = notes.all_changes(before.notes, (_, old_note, new_note) => {
      (some(was), some(now)) = (old_note, new_note) else return true
      now.leg == was.leg
        and (now.version_id == was.version_id or is_measured_again(before, was, now))
    })

    kept_legs =
      tx.keeps_rule("a note stays with its leg, unless it's only measured again", has_same_leg)
    proved require kept_legs

    overlaps_old_leg = notes.all_changes(before.notes, (_, old_note, new_note) => {
      (some(was), some(now)) = (old_note, new_note) else return true
      now.version_id == was.version_id or have_overlapping_legs(before, was, now)
    })

    kept_near = tx.keeps_rule("a note is never measured again along other road", overlaps_old_leg)
    proved require kept_near

    only_retires = notes.all_changes(before.notes, (_, old_note, new_note) => {
      was = old_note else return true
      new_note?.is_retired == was.is_retired or says_nothing_new(was, new_note)
    })

    kept_retired = tx.keeps_rule("retiring a note or bringing it back does no more", only_retires)
    proved require kept_retired

    // Otherwise someone could delete a note over a change that they hadn't seen.
    is_counted = notes.all_changes(before.notes, (_, old_note, new_note) => {
      (some(was), some(now)) = (old_note, new_note) else return true
      now.revision > was.revision
    })

    kept_revisions = tx.keeps_rule("each change to a note is a new revision", is_counted)
    proved require kept_revisions
  }

  // These are also tested on the saved rows whenever a new release starts.
  fn invariants(before: State, after: State, edit checks: saved_state.Checks) {
    has_course = after.years.all_changes(before.years, (year, _, current) => {
      id = current else return true
      after.versions.get(id) is some(version) and version.year == year
    })

    kept_years = checks.keeps_rule("each year has a course of its own", has_course)
    proved require kept_years

    has_legs = after.runners.all_changes(before.runners, ((id, leg), _, runner) => {
      runner is none
        or (after.versions.read(id, it => 1 <= leg <= it.course.leg_count()) else false)
    })

    kept_runners = checks.keeps_rule("a runner's leg is part of the course", has_legs)
    proved require kept_runners

    within_leg = after.notes.all_new_values(
      before.notes,
      note => (note.version_id, note.leg, note.shifted_distances),
      ((version_id, number, shifted_distances)) => after.versions.get(version_id) is some(version)
        and version.course.leg(number) is some(leg)
        and leg.road.from <= shifted_distances.from
        and shifted_distances.to <= leg.road.from + leg.length(),
    )
    kept_within_leg = checks.keeps_rule("a note lies within its writer's leg", within_leg)
    proved require kept_within_leg

    proved require if before.is_valid() and checks.have_passed() { after.is_valid() }
  }
}

// Whether the note has the same distances on its year's current course, and says nothing new.
fn is_measured_again(db: State, was: SavedNote, now: SavedNote) -> Bool {
  (year, old_road) = year_and_road(db, was) else return false
  (_, new_road) = year_and_road(db, now) else return false
  db.years.get(year) == now.version_id
    and now.shifted_distances.measured_from(new_road.from)
      == was.shifted_distances.measured_from(old_road.from)
    and now == SavedNote {
      ..was,
      version_id: now.version_id,
      shifted_distances: now.shifted_distances,
      revision: now.revision,
    }
}

// Whether some metre of main road lies between the ends of both notes' legs.
fn have_overlapping_legs(db: State, was: SavedNote, now: SavedNote) -> Bool {
  (_, old_road) = year_and_road(db, was) else return false
  (_, new_road) = year_and_road(db, now) else return false
  max(old_road.from, new_road.from) < min(old_road.to, new_road.to)
}

fn year_and_road(db: State, note: SavedNote) -> (Year, Stretch)? {
  version = try db.versions.get(note.version_id)
  (version.year, (try version.course.leg(note.leg)).road)
}

// Whether the note was only retired, brought back or deleted.
fn says_nothing_new(was: SavedNote, changed: SavedNote?) -> Bool {
  now = changed else return true
  now == SavedNote { ..was, is_retired: now.is_retired, revision: now.revision }
}
