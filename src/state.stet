// What the server saves. Rows are held in memory, and each change is synced to a log on disk before
// the reply is sent.
part rules

import unicode
import server/members
import server/saved_state
import server/store
import ../share/course { Course, Leg, Year }
import ../share/note { Kind, NoteText }
import ../share/road { Stretch }
import ./roles { Role }

// A form shows the message that follows each `where`.
pub type UserName = Text
  where not it.is_blank() and it.char_count() <= 100, "Enter a name of up to 100 characters."

// Two names are the same if their keys are. Unicode doesn't count a zero-width space as a space.
pub fn name_key(name: Str) -> Text {
  unicode.name_key(unicode.words(name.replace("\u{200b}", "")).join(""))
}

// One year's course, as the coach saved it at one time. Moving a handover adds a version and keeps
// the old one, since someone may still be looking at it.
pub data Version { year: Year, course: Course }

// `version_id` and `leg` give the route that the writer was looking at when they wrote the note or
// last measured it again, and a version never changes.
pub data SavedNote {
  author_id: Text,
  version_id: Text,
  leg: Int,

  // The writer's distances, each plus the road km of that leg's start. These were road km until
  // there were detours, and past a detour they aren't. So only use them through `distances`.
  shifted_distances: Stretch,
  kind: Kind,
  text: NoteText,
  written_at: Moment,
  is_retired: Bool = false,
  revision: Int = 0,
}

pub SavedNote is store.Row { shifted_distances as "place" }

// As its writer gave them, from the start of the leg that it counts as written from.
pub fn SavedNote.distances(self, leg: Leg) -> Stretch {
  @shifted_distances.measured_from(leg.road.from)
}

// The reverse of that, for saving distances that were measured along this leg.
pub fn shifted(distances: Stretch, leg: Leg) -> Stretch {
  Stretch { from: leg.road.from + distances.from, to: leg.road.from + distances.to }
}

pub data RunnerIndexes { entry: store.Index<(Text, Text)> }

// This is unique, so nobody runs two legs in one year.
pub RunnerIndexes is store.Indexes<(Text, Int), Text> {
  fn add_keys(edit self, key: (Text, Int), user_id: Text) { @entry.add_unique((key.0, user_id)) }
}

// The whole team may read all of these rows.
pub type State {
  // By user id. Show these to others, and not email addresses.
  pub names: store.Table<Text, UserName> = store.Table(),
  pub versions: store.Table<Text, Version> = store.Table(),  // by id
  pub years: store.Table<Int, Text> = store.Table(),  // the id of each year's current version

  // The user id of each leg's runner, by the version's id and the leg's number.
  pub runners: store.Table<(Text, Int), Text, store.InMemory, RunnerIndexes> = store.Table(),
  pub notes: store.Table<Text, SavedNote> = store.Table(),  // by id

  // The year, user id and leg of each runner who left the lineup because a move cut their leg from
  // the course. They can still finish a note on it, until that lineup is next saved.
  pub cut_legs: store.Table<(Int, Text, Int), ()> = store.Table(),
}

pub fn State.has_name(self, user_id: Str, name: Str) -> Bool {
  @names.get(user_id) is some(own) and name_key(own) == name_key(name)
}

pub fn State.is_anothers_name(self, user_id: Str, name: Str) -> Bool {
  @names.all().keys().any(id => id != user_id and @has_name(id, name))
}

// Who is down for this leg in the year's lineup as it stands.
pub fn State.runner_now(self, year: Int, leg: Int) -> Text? {
  @runners.get((try @years.get(year), leg))
}

// A runner has a leg of some version if they were down for it then, and haven't been taken off it.
pub fn State.has_leg(self, user_id: Str, version_id: Str, leg: Int) -> Bool {
  year = @versions.read(version_id, it => it.year) else return false
  @runners.get((version_id, leg)) == user_id
    and (@runner_now(year, leg) == user_id or @cut_legs.has((year, user_id, leg)))
}

pub fn State.leg_run_by(self, version_id: Str, user_id: Str) -> Int? {
  ((_, leg), _) = try @runners.find(it => it.entry, (version_id, user_id))
  leg
}

pub spec fn State.is_valid(self) -> Bool {
  has_courses = every year: Int {
    if @years.row(year) is some(id) { @versions.row(id) is some(version) and version.year == year }
  }

  has_courses and every key: (Text, Int) {
    if @runners.row(key) is not none {
      @versions.row(key.0) is some(version) and 1 <= key.1 < version.course.points.size
    }
  }
}

pub proof fn new_state_is_valid() { claim State {}.is_valid() }

pub State is store.Tables

pub const database = saved_state.Database<State>.new()

// Users sign in with an email address that they've shown is theirs. Their session is in a cookie.
pub const store_options: saved_state.Options = saved_state.Options {
  members: members.Options {
    token_transport: :cookie,
    names: :confirmed_emails,
    // This lets one coach remove another who has left.
    top_role: Role.coach.rank(),
  },
}
