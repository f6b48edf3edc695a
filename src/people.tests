import tasks
import test_tabs { BrowserTab, css, open_tab, wait }
import server/scenarios { TestClient, anonymous, checkpoint }
import ./account { name_is_taken }
import ./briefings
import ./helpers/accounts { accept, id_of, invited, mailed_code, signed_in }
import ./helpers/courses { add_year, set_lineup }
import ./lineups
import ./main { play }
import ./people
import ./roles { Role }
import ./state { name_key }

test "a coach invites someone as a manager, demotes them, and disables them"
    with scenarios, test_tabs {
  play(() => {
    (office, since) = (signed_in("coach").open_tab("/account"), checkpoint())
    office.click("People")
    office.type("Their name", "ann")
    office.type("Their email", "ann@example.com")
    office.type("Their role", "manager")
    office.click("Invite")
    accept(mailed_code("ann", since))

    ann = signed_in("ann")
    expect ann.send(Server.people.list()).size == 2
    office.click("Change ann@example.com")
    office.click("Make member")
    expect ann.send(Server.people.list()) fails e and e.kind is :forbidden
    office.click("Change ann@example.com")
    office.click("Disable")
    expect ann.send(Server.people.list()) fails e and e.kind is :signed_out
  })
}

test "a manager can't give a role, or change their equals or a coach" with scenarios {
  play(() => {
    ((ann, _), _) = (invited("ann", :manager), invited("bo", :manager))
    inviting = Server.people.invite("cy", "cy@example.com", :manager)
    expect ann.send(inviting) fails e and e.kind is :forbidden
    for person in ann.send(Server.people.list()) {
      expect ann.send(Server.people.set_disabled(person.id, true)) fails e and e.kind is :forbidden
    }
  })
}

test "a coach can disable another, even the first, but not themselves" with scenarios {
  play(() => {
    ((ann, ann_id), first) = (invited("ann", :coach), signed_in("coach"))
    ann.send(Server.people.set_disabled(id_of(ann, "coach"), true))
    expect first.send(Server.people.list()) fails e and e.kind is :signed_out
    expect ann.send(Server.people.set_disabled(ann_id, true)) fails e and e.kind is :forbidden
  })
}

test "withdrawing an invitation is stopped if its person has just been given a leg"
    with scenarios, test_tabs {
  set_time_limit(2m)
  play(() => {
    (coach, (mio, _)) = (signed_in("coach"), invited("Mio", :manager))
    add_year(coach, 2027, [0, 4, 20])
    coach.send(Server.people.invite("Ann", "ann@example.com", :member))
    (tab, ann_id) = (coach.open_tab("/people"), id_of(coach, "ann"))
    tab.click("Change ann@example.com")
    set_lineup(mio, 2027, ["", ann_id])
    wait(each(0s, 5s))
    tab.click("Withdraw invitation")
    expect coach.send(Server.lineups.of_year(2027))[1].runner_id == ann_id
    tab.click("Withdraw")
    expect coach.send(Server.lineups.of_year(2027))[1].runner_id == ann_id

    tab.click("Change ann@example.com")
    tab.click("Withdraw invitation")
    expect tab.screen().contains("They'll be taken off leg 2 in 2027.")
    tab.click("Withdraw")
    expect coach.send(Server.lineups.of_year(2027))[1].runner_id is none
  })
}

test "nobody is invited under a teammate's name" with scenarios, test_tabs {
  play(() => {
    (_, (mio, _)) = (invited("Aiko"), invited("Mio", :manager))
    (tab, since) = (mio.open_tab("/people"), checkpoint())
    tab.type("Their name", "aiko")
    tab.type("Their email", "new@example.com")
    tab.click("Invite")
    wait(1m)
    expect mio.send(Server.people.list()).size == 3 and since.outgoing_calls("MAIL").is_empty()
    expect tab.texts(css(".field-error")) == [name_is_taken] and tab.is_focused("Their name")
  })
}

test "an invitation can be sent again, and holds its name until it's withdrawn" with scenarios {
  play(() => {
    (mio, _) = invited("Mio", :manager)
    for _ in 0..2 {
      since = checkpoint()
      mio.send(Server.people.invite("Chie", "chie@example.com", :member))
      _ = mailed_code("Chie", since)
    }

    another = Server.people.invite("Chie", "other@example.com", :member)
    expect mio.send(another) fails e and e.message == name_is_taken
    mio.send(Server.people.withdraw(Seen.of(Placings { runner_id: id_of(mio, "Chie"), legs: [] })))
    mio.send(another)
  })
}

// ## An address that's already invited

fn invite_by_form(tab: BrowserTab, name: Str, email: Str) {
  tab.type("Their name", name)
  tab.type("Their email", email)
  tab.click("Invite")
}

test "inviting someone else at an invited person's address is refused, and changes nothing"
    with scenarios, test_tabs {
  play(() => {
    (coach, (mio, _), first) = (signed_in("coach"), invited("Mio", :manager), checkpoint())
    coach.send(Server.people.invite("Dai", "dai@example.com", :member))
    code = mailed_code("Dai", first)
    add_year(coach, 2027, [0, 4, 20])
    set_lineup(coach, 2027, ["", id_of(coach, "Dai")])

    (tab, since) = (mio.open_tab("/people"), checkpoint())
    invite_by_form(tab, "Eri", "DAI@example.com")
    wait(1m)
    expect coach.send(Server.briefings.for_leg(2027, 2)).runner?.name == "Dai"
    expect tab.texts(css(".field-error"))
      == ["Dai is already invited at this address, as a member."]
    expect tab.is_focused("Their email") and since.outgoing_calls("MAIL").is_empty()
    if each(false, true) { return accept(code) }

    invite_by_form(tab, "dai", "DAI@example.com")
    accept(mailed_code("Dai", since))
  })
}

test "an invitation that has expired, or whose person is disabled, still holds its address"
    with scenarios, test_tabs {
  play(() => {
    coach = signed_in("coach")
    coach.send(Server.people.invite("Dai", "dai@example.com", :member))
    if each(false, true) {
      wait(200h)
    } else {
      coach.send(Server.people.set_disabled(id_of(coach, "Dai"), true))
    }

    expect coach.send(Server.people.invite("Eri", "dai@example.com", :member)) fails e
      and e.message == "Dai is already invited at this address, as a member."
  })
}

test "an invitation that's sent again has to have the same role" with scenarios, test_tabs {
  play(() => {
    (coach, (mio, _), first) = (signed_in("coach"), invited("Mio", :manager), checkpoint())
    coach.send(Server.people.invite("Gen", "gen@example.com", :manager))
    _ = mailed_code("Gen", first)

    (tab, since) = (each(copy coach, copy mio).open_tab("/people"), checkpoint())
    invite_by_form(tab, "Gen", "gen@example.com")
    expect coach.send(Server.people.list()).first_where(it => it.name == "Gen")?.role
      == Role.manager
    expect tab.texts(css(".field-error"))
      == ["Gen is already invited at this address, as a manager."]
    coach.send(Server.people.invite("Gen", "gen@example.com", :manager))
    accept(mailed_code("Gen", since))
  })
}

test "nobody is invited at an account's address, and a manager can't invite a manager again"
    with test_tabs, scenarios {
  play(() => {
    (coach, _, (mio, _)) = (signed_in("coach"), invited("Aiko"), invited("Mio", :manager))
    (first, inviting_gen) = (checkpoint(), Server.people.invite("Gen", "gen@example.com", :manager))
    coach.send(inviting_gen)
    _ = mailed_code("Gen", first)

    (was, since) = (coach.send(Server.people.list()), checkpoint())
    expect coach.send(Server.people.invite("Eri", "aiko@example.com", :manager)) fails e
      and e.message == "That name or email address already has an account."
    expect mio.send(inviting_gen) fails e and e.message == "You aren't allowed to do that."
    wait(1m)
    expect coach.send(Server.people.list()) == was and since.outgoing_calls("MAIL").is_empty()
  })
}

table Spelling | text: Str | person: Str {
  dai          | "Dai"     | "Dai"
  spaced_dai   | " d AI"   | "Dai"
  eri          | "Eri"     | "Eri"
}

// One that's padded isn't an address at all, so it's always refused.
table Address | text: Str           | mailbox: Str {
  plain       | "one@example.com"   | "one"
  capitals    | "ONE@Example.com"   | "one"
  padded      | " one@example.com " | "one"
  other       | "two@example.com"   | "two"
}

data Attempt { by_coach: Bool, name: Spelling, address: Address, role: Role }
type Attempts = List<Attempt> where 4 <= it.size <= 10

// `first` has the person and the role of the first invitation that went to each mailbox.
test "through any invitations, each address keeps the person and the role that it was first given" (
  attempts: Attempts,
) with test_tabs, scenarios {
  set_time_limit(2m)
  play(() => {
    (coach, (mio, _)) = (signed_in("coach"), invited("Mio", :manager))
    var first = Map<Text, (Text, Role)>()
    for Attempt { by_coach, name, address, role } in attempts {
      (was, since) = (coach.send(Server.people.list()), checkpoint())
      inviting = Server.people.invite(Text(name.text), Text(address.text), role)
      reply = if by_coach { coach.post_call(inviting) } else { mio.post_call(inviting) }
      wait(1m)

      wanted = (Text(name.person), role)
      is_free = not first.any((_, it) => it.0 == name.person)
      fits = if first.get(address.mailbox) is some(held) { held == wanted } else { is_free }
      is_sent = fits and (by_coach or role is :member) and address is not :padded
      expect (reply.status() == 200) == is_sent
      expect since.outgoing_calls("MAIL").size == if is_sent { 1 } else { 0 }
      if is_sent { first[address.mailbox] = wanted }

      everyone = coach.send(Server.people.list())
      expect everyone.size == first.size + 2 and (is_sent or everyone == was)
      for mailbox, (person, given) in first {
        now = everyone.first_where(it => it.email.lower_ascii() == "{mailbox}@example.com")
          else never
        expect (name_key(now.name), now.role) == (name_key(person), given)
      }
    }
  })
}

test "of three people who are invited at one address at once, one is" with scenarios {
  play(() => {
    coach = signed_in("coach")
    wanted: List<(UserName, Role)> = [("Dai", :member), ("Eri", :member), ("Dai", :manager)]
    statuses = simulate(only: [], () => tasks.map_index(3, i => {
      coach.post_call(Server.people.invite(wanted[i].0, "one@example.com", wanted[i].1)).status()
    }))

    saved = coach.send(Server.people.list()).first_where(it => it.is_invited) else never
    expect statuses == wanted.map(it => if it == (saved.name, saved.role) { 200 } else { 400 })
  })
}
