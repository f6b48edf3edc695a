// Signing in, and a user's own account.
import calls { Edit }
import server/backend { Password, Session, User }
import ./access
import ./meaning { is_called, shares_no_new_name }
import ./state { State, database }

pub type UserName = state.UserName

pub fn name_of(db: State, user_id: Str) -> Text { db.names.get(user_id) else "" }

pub data Me { id: Text, name: UserName, is_staff: Bool, is_coach: Bool }

export query me(user: User, db: State) -> Me {
  Me {
    id: user.id,
    name: own_name(db, user),
    is_staff: access.is_staff(user),
    is_coach: access.is_coach(user),
  }
}

// A form can only show a refusal at its field if that's part of a record.
pub data Profile { name: UserName }

export mutation rename(user: User, edit db: State, change: Edit<Profile>) -> Profile {
  claim shares_no_new_name(old db, db)

  profile = change.over(Profile { name: own_name(db, user) })
  set_name(edit db, user.id, profile.name)
  profile
}

pub const name_is_taken = "Someone else has that name. Add something to it, such as a class year."

pub fn set_name(edit db: State, user_id: Text, name: UserName) {
  // People can respell their own name, even if they already share it.
  spec is_in_use = any id: Text { is_called(old db, id, name) }
  claim fails == (is_in_use and not is_called(old db, user_id, name))
  claim if succeeds { db.names.row(user_id) == name }

  if db.is_anothers_name(user_id, name) and not db.has_name(user_id, name) {
    fail calls.invalid(name_is_taken, field: "name")
  }

  db.names.put(user_id, name)
}

fn own_name(db: State, user: User) -> UserName {
  db.names.get(user.id) else panic("every account is saved with a name")
}

// The notes are the team's edge over its rivals, so a coach or a manager invites each person. The
// page never calls this, and it tells anyone who does why they can't join.
// allow(unread): the parameters' names are part of the call, so they stay as its callers send them.
export mutation join(
  edit session: Session,
  name: UserName,
  email: Text,
  password: Password,
  code: Text?,
) by anyone {
  safe to repeat

  fail calls.forbidden("You need an invitation to join.")
}

export mutation sign_in(edit session: Session, email: Text, password: Password) by anyone {
  safe to repeat

  backend.sign_in(edit session, email, password, database)
}

export mutation change_password(
  edit session: Session,
  user: User,
  old_password: Password,
  new_password: Password,
) {
  backend.change_password(edit session, user, old_password, new_password, database, (_, _) => {})
}
