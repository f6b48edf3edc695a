import tasks
import test_tabs { BrowserTab, css, open_tab, wait }
import server/scenarios {
  Checkpoint, TestClient, anonymous, as_user, becomes_true, checkpoint, kill, last_as_reply, start,
}
import ./helpers/accounts { id_of, invited, sign_in_by_form, signed_in }
import ./helpers/courses { add_year, set_lineup }
import ./helpers/writing { write }
import ./main { play }
import ./notes
import ./people

test "signing in takes the right password, which its owner can change" with scenarios, test_tabs {
  play(() => {
    (_, tab) = (invited("ann").0, open_tab("/"))
    sign_in_by_form(tab, "ann", "a-wrong-one")
    expect tab.is_visible("Those details don't match an account.")
    sign_in_by_form(tab, "ann", "a-password")
    tab.visit("/account")
    tab.type("Current password", "a-password")
    tab.type("New password", "another-password")
    tab.click("Change password")
    expect tab.is_visible("Your password has been changed.")
  })
}

test "a visitor is told to ask for an invitation, and can only sign in" with scenarios, test_tabs {
  play(() => {
    tab = open_tab("/")
    expect tab.is_visible("New here? Ask your coach or manager for an invitation.")
    expect tab.texts(css("button, a")) == ["Sign in", "Forgot your password?"]
  })
}

test "nobody joins without an invitation, or is mailed a code to join" with scenarios, test_tabs {
  play(() => {
    since = checkpoint()
    joining = Server.account.join("bo", "bo@example.com", "a-password", each(none, some("")))
    expect anonymous().send(joining) fails e
      and e.kind is :forbidden
      and e.message == "You need an invitation to join."
    wait(1m)
    expect since.outgoing_calls("MAIL").is_empty()
    expect anonymous().send(Server.account.sign_in("bo@example.com", "a-password")) fails _
  })
}

test "a member changes the name that signs their notes" with scenarios, test_tabs {
  play(() => {
    ann = invited("ann").0
    tab = ann.open_tab("/account")
    tab.type("Your name", "Ann Sato")
    tab.click("Save name")
    expect ann.send(Server.account.me()).name == "Ann Sato"
  })
}

// ## Names

fn name_now(person: TestClient) -> UserName { person.send(Server.account.me()).name }

fn renaming(from: UserName, to: UserName) -> Edit<Profile> {
  Edit.of(Profile { name: from }, Profile { name: to })
}

fn rename_to(person: TestClient, name: UserName) {
  _ = person.send(Server.account.rename(renaming(name_now(person), name)))
}

test "a member can respell their name, but can't take a teammate's" with scenarios, test_tabs {
  play(() => {
    (coach, _, ben) = (signed_in("coach"), invited("Aiko").0, invited("Ben").0)
    (ken, ken_id) = invited("Ken")
    rename_to(ken, "佐藤 健")
    coach.send(Server.people.set_disabled(ken_id, true))

    tab = ben.open_tab("/account")
    for name in ["Aiko", " AIKO", "coach", "佐藤健", "佐藤\u{3000}健"] {
      tab.type("Your name", name)
      tab.click("Save name")
      expect name_now(ben) == "Ben"
      expect tab.texts(css("label + .field-error"))
        == ["Someone else has that name. Add something to it, such as a class year."]
    }

    for name in ["BEN", "Aiko (2019)"] {
      tab.type("Your name", name)
      tab.click("Save name")
      expect name_now(ben) == name
    }
  })
}

test "of three people who take one name at once, one gets it" with scenarios {
  play(() => {
    (coach, members) = (signed_in("coach"), ["Aiko", "Ben"].map(name => (invited(name).0, name)))
    replies = simulate(only: [], () => tasks.map_index(3, i => {
      if members.get(i) is some((member, name)) {
        member.post_call(Server.account.rename(renaming(name, "Chie")))
      } else {
        coach.post_call(Server.people.invite("chie", "chie@example.com", :member))
      }
    }))

    expect replies.count(reply => reply.status() == 200) == 1
    expect replies.count(reply => reply.contains(name_is_taken)) == 2
  })
}

// The settings call every coach whom they add "Coach". That saves the same rows as an older
// notebook has for two members who chose one name.
test "a notebook with a shared name opens and works, and the settings can always add a coach"
    with scenarios {
  play(() => {
    for name in ["one", "two"] {
      kill()
      start(["ADMIN_EMAIL={name}@example.com"])
    }

    (coach, ben, namesakes) = (signed_in("coach"), invited("Ben").0, ["one", "two"].map(signed_in))
    ids = ["one", "two"].map(name => id_of(coach, name))
    for id in ids { coach.send(Server.people.set_role(id, :member)) }
    rename_to(coach, "Oda")
    kill()
    start([])

    add_year(coach, 2027, [0, 5, 10])
    set_lineup(coach, 2027, [ids[0], ids[1]])
    for i, name in ["one", "two"] { _ = write(signed_in(name), 2027, i + 1, 1, 2, "Hill") }
    expect ben.send(Server.notes.list()).map(note => note.author) == ["Coach", "Coach"]
    expect rename_to(ben, "Coach") fails e and e.message == name_is_taken

    rename_to(namesakes[0], "COACH")
    rename_to(namesakes[0], "Coach S")
    expect rename_to(namesakes[0], "Coach") fails e and e.message == name_is_taken
  })
}
