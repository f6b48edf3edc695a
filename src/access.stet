// Who may do what. Everyone who can sign in was invited to the team, and may read the whole
// notebook. An export that takes `Staff` is only for managers and coaches. For anything finer than
// that, queries and mutations ask these functions, and don't test the user themselves.
import calls
import server/backend { Staff, User }
import server/members { Member }
import ../share/course { Leg }
import ../share/edition { Edition }
import ./editions
import ./roles { Role }
import ./state { SavedNote, State }

pub fn is_coach(user: User) -> Bool { user.role >= Role.coach.rank() }
pub fn is_staff(user: User) -> Bool { user.role >= Role.manager.rank() }

pub fn check_is_coach(user: User) {
  if not is_coach(user) { fail calls.forbidden("Only a coach can change the course.") }
}

// ## People

// Staff can change those of a lower rank, and coaches can also demote or disable each other. Nobody
// can change their own account, so a coach is always left. Stet's `members` enforces that, and this
// tells the page.
pub fn may_change(staff: Staff, member: Member) -> Bool {
  member.role < staff.role
    or (member.role == staff.role and staff.role >= Role.coach.rank() and member.id != staff.id)
}

pub fn check_may_give_roles(staff: Staff) {
  if staff.role < Role.coach.rank() { fail calls.forbidden("You aren't allowed to do that.") }
}

pub fn check_may_invite_as(staff: Staff, role: Role) {
  if role is not :member { check_may_give_roles(staff) }
}

// ## Lineups

pub fn may_add_self(db: State, user: User, edition: Edition, leg: Int) -> Bool {
  editions.is_earlier_year(db, edition.year)
    and not db.runners.has((edition.version_id, leg))
    and db.leg_run_by(edition.version_id, user.id) is none
}

pub fn may_remove_self(db: State, user: User, edition: Edition, leg: Int) -> Bool {
  db.leg_run_by(edition.version_id, user.id) == leg and editions.is_earlier_year(db, edition.year)
}

pub fn check_is_down_for(db: State, user: User, version_id: Text, leg: Int) {
  if db.runners.get((version_id, leg)) != user.id {
    fail calls.forbidden("You aren't down for that leg.")
  }
}

// A course whose lineup members may add themselves to, or take themselves off.
pub fn earlier_edition(db: State, version_id: Str) -> Edition {
  seen = editions.of_version(db, version_id)
  if db.years.get(seen.year) != version_id {
    fail calls.invalid("The {seen.year} legs have changed since you saw them. Have another look.")
  }

  if not editions.is_earlier_year(db, seen.year) {
    fail calls.forbidden("A coach or a manager picks this year's lineup.")
  }

  seen
}

// ## Notes

pub fn may_write_on(db: State, user: User, version_id: Str, number: Int) -> Bool {
  is_coach(user) or db.has_leg(user.id, version_id, number)
}

pub fn leg_to_write_on(db: State, user: User, version_id: Str, number: Int) -> Leg {
  claim never panics

  seen = editions.of_version(db, version_id)
  if not may_write_on(db, user, version_id, number) {
    fail calls.forbidden(
      "You aren't down for leg {number} in {seen.year}, so you can't write on it."
    )
  }

  editions.leg(seen, number)
}

// To remove a note is to retire it or delete it.
pub type NoteAction = read | update | remove

// Returns why `user` may not do `action` to this note, or none if they may.
pub fn note_refusal(user: User, saved: SavedNote, action: NoteAction) -> Str? {
  note_rules(action, is_author: saved.author_id == user.id, by_coach: is_coach(user))
}

table note_rules(action: NoteAction, is_author: Bool, by_coach: Bool) -> Str? {
  :read   | _     | _     => none
  _       | true  | _     => none
  :update | false | _     => "Only its writer can change a note."
  :remove | false | true  => none
  :remove | false | false => "Only its writer or a coach can retire or delete a note."
}

pub fn note(db: State, user: User, id: Str, action: NoteAction) -> SavedNote {
  saved = db.notes.get(id) else fail calls.not_found("That note has been deleted.")
  if note_refusal(user, saved, action) is some(reason) { fail calls.forbidden(reason) }
  saved
}
