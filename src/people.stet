// What managers and coaches do to other people's accounts.
//
// Nothing here sets a password or an address, since whoever can do that can sign in as anyone, and
// read what's private to them. People choose their own passwords, by a link that's mailed to them.
import calls { Seen }
import fields
import server/backend { After, Staff, Tx }
import server/members
import server/password_reset
import ./access
import ./account { UserName }
import ./account_mail
import ./lineups { Placings }
import ./meaning { is_in_lineup, shares_no_new_name }
import ./roles { Role }
import ./state { State, database }

// If the role went to whoever joined first, a stranger could take over a new server. If no coach
// can sign in, a new ADMIN_EMAIL adds another, who can then disable the old ones.
pub fn add_first_coach() {
  members.add_admin_from_env_with(
    "ADMIN_EMAIL",
    "ADMIN_PASSWORD",
    database,
    Role.coach.rank(),
    (draft, coach) => {
      // The rule about shared names only lets this through as a coach's own change.
      if draft.tx.role < Role.coach.rank() { panic("the change is made with the role given above") }
      draft.state.names.insert(coach.id, "Coach")
    },
  )
}

pub data Person {
  key id: Text,
  name: Text,
  email: Text,
  role: Role,
  is_invited: Bool,
  is_disabled: Bool,
  may_change: Bool,
  placings: Placings,
}

pub Person is fields.Fields

export query list(staff: Staff) -> List<Person> {
  database.members().list().items.map(member => Person {
    id: member.id,
    name: account.name_of(database.state(), member.id),
    email: member.name,
    role: roles.with_rank(member.role),
    is_invited: member.invited,
    is_disabled: member.disabled,
    may_change: access.may_change(staff, member),
    placings: lineups.placings(database.state(), member.id),
  })
}

// Adds a member, and mails them a link. Until they've used it, inviting them again by the same name
// and role sends a new one.
//
// Checking the mail settings needs a port, which a transaction can't use. So this returns `After`,
// and Invitation's `save` is the transaction.
export mutation invite(_: Staff, name: UserName, email: Text, role: Role) -> After<Invitation, ()> {
  account_mail.check_can_send()
  After(Invitation { name, email, role })
}

data Invitation { name: UserName, email: Text, role: Role }

Invitation is backend.Change {
  fn save(self, staff: Staff, edit db: State, edit tx: Tx) {
    claim shares_no_new_name(old db, db)

    // An invitation only gives a role to someone who is new.
    claim before members.set_role(id: given_to) { (old db).names.row(given_to) is none }

    access.check_may_invite_as(staff, @role)

    // This comes before `invite`, which would only tell a manager that someone outranks them.
    if tx.members.by_name(@email) is some(holder) and holder.invited { @check_is_for(db, holder) }
    member = password_reset.invite(edit tx, @email, members.as_staff(staff), database)
    if not db.names.has(member.id) {
      members.set_role(edit tx, member.id, @role.rank(), members.as_staff(staff), database)
    } else if not db.has_name(member.id, @name) {
      // No request gets here, but the proof that nobody is renamed can't see inside `invite`.
      panic("`invite` either adds someone, or returns the holder who was just checked")
    }

    account.set_name(edit db, member.id, @name)
  }
}

fn Invitation.check_is_for(self, db: State, invited: members.Member) {
  if db.has_name(invited.id, @name) and invited.role == @role.rank() { return }
  (name, role) = (account.name_of(db, invited.id), roles.with_rank(invited.role))
  fail calls.invalid("{name} is already invited at this address, as a {role.name}.", field: "email")
}

// Removes someone who hasn't accepted, which ends their link and frees their address.
export mutation withdraw(staff: Staff, edit db: State, edit tx: Tx, seen: Seen<Placings>) {
  // Nobody else leaves a lineup, and they only lose the legs that they were seen to have.
  claim if succeeds {
    every key: (Text, Int, Int) {
      (runner_id, year, leg) = key
      if is_in_lineup(old db, runner_id, year, leg) and not is_in_lineup(db, runner_id, year, leg) {
        runner_id == seen.value.runner_id and seen.value.legs.has((year, leg))
      }
    }
  }

  id = seen.value.runner_id
  members.withdraw_invitation(edit tx, id, members.as_staff(staff), database)
  seen.check_unchanged(lineups.placings(db, id))
  db.names.remove(id)
  lineups.remove_everywhere(edit db, id)
}

export mutation set_role(staff: Staff, edit _db: State, edit tx: Tx, id: Text, role: Role) {
  access.check_may_give_roles(staff)
  members.set_role(edit tx, id, role.rank(), members.as_staff(staff), database)
}

// For someone who has left. They're signed out and can't sign in, and their rows stay.
export mutation set_disabled(
  staff: Staff,
  edit _db: State,
  edit tx: Tx,
  id: Text,
  is_disabled: Bool,
) {
  if is_disabled {
    members.disable(edit tx, id, members.as_staff(staff), database)
  } else {
    members.enable(edit tx, id, members.as_staff(staff), database)
  }
}
