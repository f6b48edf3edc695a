import tasks
import test_tabs { BrowserTab, css, wait }
import server/scenarios { TestClient, kill, start }
import ../share/road { Km }
import ./helpers/accounts { id_of, invited, signed_in }
import ./helpers/courses { add_year, edition_of, legs_now, move_to, remove_year, set_lineup }
import ./helpers/writing { can_write }
import ./main { play }
import ./people

fn lineup_of(staff: TestClient, year: Int) -> List<Text> {
  staff.send(Server.lineups.of_year(year)).map(slot => slot.runner_id else "")
}

fn coach_with_two_years() -> TestClient {
  coach = signed_in("coach")
  for year in [2026, 2027] { add_year(coach, year, [0, 5, 12, 20]) }
  coach
}

test "runners swap legs, and keep their numbers when the handovers move" with scenarios {
  play(() => {
    (coach, (_, aiko), (mio, mio_id)) =
      (coach_with_two_years(), invited("Aiko"), invited("Mio", :manager))
    set_lineup(mio, 2027, [aiko, "", mio_id])
    set_lineup(mio, 2027, [mio_id, "", aiko])
    move_to(coach, 2027, [0, 6, 11, 20])
    expect lineup_of(coach, 2027) == [mio_id, "", aiko]

    move_to(coach, 2027, [0, 6, 20])
    move_to(coach, 2027, [0, 6, 11, 20])
    expect lineup_of(coach, 2027) == [mio_id, "", ""] and lineup_of(coach, 2026) == ["", "", ""]
  })
}

test "a lineup that's wrong, out of date or sent by a member changes nothing" with scenarios {
  play(() => {
    (coach, (aiko, id)) = (coach_with_two_years(), invited("Aiko"))
    empty = Picks(coach.send(Server.lineups.of_year(2027)))
    set_lineup(coach, 2027, ["", id, ""])
    expect set_lineup(coach, 2027, [id, id, ""]) fails e and e.message == "Aiko already has leg 1."
    expect set_lineup(coach, 2027, ["who", "", ""]) fails e
      and e.message == "They aren't on the team."
    expect set_lineup(coach, 2027, ["", "", "", id]) fails e and e.message.contains("each leg once")
    expect set_lineup(aiko, 2027, [id, "", ""]) fails e and e.kind is :forbidden
    expect coach.send(
      Server.lineups.save(2027, legs_now(coach, 2027), Edit.of(empty, empty))
    ) fails e and e.code == "changed_elsewhere"
    expect lineup_of(coach, 2027) == ["", id, ""]
  })
}

test "a member can put their name on one empty leg of an earlier year" with scenarios {
  play(() => {
    (coach, (aiko, id), (ben, _)) = (coach_with_two_years(), invited("Aiko"), invited("Ben"))
    (earlier, newest) = (edition_of(aiko, 2026).version_id, edition_of(aiko, 2027).version_id)
    expect aiko.send(Server.lineups.add_self(newest, 1)) fails e and e.kind is :forbidden
    expect aiko.send(Server.lineups.add_self(earlier, 4)) fails e and e.kind is :not_found
    aiko.send(Server.lineups.add_self(earlier, 2))
    expect aiko.send(Server.lineups.add_self(earlier, 3)) fails e
      and e.message == "You're already down for leg 2 in 2026."
    expect ben.send(Server.lineups.remove_self(earlier, 2)) fails e and e.kind is :forbidden
    expect lineup_of(coach, 2026) == ["", id, ""]

    aiko.send(Server.lineups.remove_self(earlier, 2))
    move_to(coach, 2026, [0, 6, 12, 20])
    expect aiko.send(Server.lineups.add_self(earlier, 2)) fails e and e.message.contains("changed")
    expect lineup_of(coach, 2026) == ["", "", ""]
  })
}

test "of three people who say at once that they ran a leg, one gets it" with scenarios {
  play(() => {
    simulate(only: [], () => {
      id = edition_of(coach_with_two_years(), 2026).version_id
      alumni = ["Aiko", "Ben", "Chie"].map(name => invited(name).0)
      replies = tasks.map_index(3, i => alumni[i].post_call(Server.lineups.add_self(id, 1)))
      expect replies.count(reply => reply.status() == 200) == 1
      expect replies.count(reply => reply.contains("is already down for that leg")) == 2
    })
  })
}

test "withdrawing an invitation frees that person's leg" with scenarios {
  play(() => {
    coach = coach_with_two_years()
    coach.send(Server.people.invite("Aiko", "aiko@example.com", :member))
    id = id_of(coach, "Aiko")
    set_lineup(coach, 2027, [id, "", ""])
    coach.send(Server.people.withdraw(calls.Seen.of(Placings { runner_id: id, legs: [(2027, 1)] })))
    expect lineup_of(coach, 2027) == ["", "", ""]
  })
}

type LegNumber = Int where 1 <= it <= 2
type Event = set_legs(LegNumber) | pick(LegNumber?) | own_name | enter_again | crash
type Events = List<Event> where 4 <= it.size <= 10

// Aiko starts on leg 2. `own` is her leg now, `cut` is the one that a move took from her, and
// `earlier` has her leg in each version that has been replaced.
test "through any history of a year, a runner can write just where a plain model says" (
  events: Events,
) with scenarios {
  set_time_limit(2m)
  play(() => {
    (coach, (aiko, id)) = (signed_in("coach"), invited("Aiko"))
    for year in [2026, 2027] { add_year(coach, year, [0, 5, 10]) }
    set_lineup(coach, 2026, ["", id])
    var legs = 2, own: Int? = 2, cut: Int? = none, earlier = Map<Text, Int?>()
    for turn, event in events {
      was = edition_of(coach, 2026).version_id
      match event {
        :set_legs(count) => {
          move_to(coach, 2026, List.filled_by(count + 1, i => Km.units(i * (6_000 + turn))))
          earlier[was] = own
          legs = count
          if (own else 0) > legs { cut = own.take() }
        }
        :pick(leg) => {
          (own, cut) = (leg.map(it => min(Int(it), legs)), none)
          set_lineup(coach, 2026, List.filled_by(legs, i => if own == i + 1 { id[..] } else { "" }))
        }
        :own_name => if own.take() is some(leg) {
          aiko.send(Server.lineups.remove_self(was, leg))
        } else {
          aiko.send(Server.lineups.add_self(was, legs))
          (own, cut) = (some(legs), none)
        }
        :enter_again => {
          remove_year(coach, 2026)
          add_year(coach, 2026, [0, 5, 10])
          earlier[was] = own
          (legs, own, cut) = (2, none, none)
        }
        :crash => {
          kill()
          start([])
        }
      }

      expect can_write(aiko, edition_of(coach, 2026).version_id, legs) == (own == legs)
      for version_id, had in earlier {
        expect can_write(aiko, version_id, had else 1)
          == (had is not none and (had == own or had == cut))
      }
    }
  })
}

test "a manager picks the lineup, and is told if someone has two legs" with scenarios, test_tabs {
  play(() => {
    (coach, (_, aiko), (mio, mio_id)) =
      (coach_with_two_years(), invited("Aiko"), invited("Mio", :manager))
    tab = mio.open_tab("/course/2027/lineup")
    tab.type("Leg 1", "Aiko")
    tab.type("Leg 3", "Aiko")
    tab.click("Save lineup")
    expect tab.is_visible("Aiko already has leg 1.")
    tab.type("Leg 3", "Mio")
    tab.click("Save lineup")
    expect lineup_of(coach, 2027) == [aiko, "", mio_id]

    tab.visit("/course/2027/lineup")
    expect tab.value("Leg 1") == "Aiko"
    tab.type("Leg 1", "")
    tab.click("Save lineup")
    expect lineup_of(coach, 2027) == ["", "", mio_id]
  })
}

// ## Legs that change while a lineup is being picked

// Mio has chosen Aiko for leg 1 of 2027 and Ben for leg 2, and hasn't saved. If there's a leg 3,
// she's already down for that.
data Picking { coach: TestClient, tab: BrowserTab, aiko: Text, ben: Text }

fn picking(distances: [Km]) -> Picking {
  (coach, (mio, mio_id)) = (signed_in("coach"), invited("Mio", :manager))
  ((_, aiko), (_, ben)) = (invited("Aiko"), invited("Ben"))
  for year in [2026, 2027] { add_year(coach, year, distances) }
  if distances.size > 3 { set_lineup(coach, 2027, ["", "", mio_id]) }
  tab = mio.open_tab("/course/2027/lineup")
  tab.type("Leg 1", "Aiko")
  tab.type("Leg 2", "Ben")
  wait(2s)
  Picking { coach, tab, aiko, ben }
}

fn enter_again(coach: TestClient, distances: [Km]) {
  remove_year(coach, 2027)
  add_year(coach, 2027, distances)
}

type Timing = during_save | before_save | before_reload

fn save_around(tab: BrowserTab, timing: Timing, change: fn()) {
  if timing is :during_save {
    tab.set_network(:late_request(3s))
    tab.click("Save lineup")
    tab.set_network(:ok)
  }

  change()
  if timing is :before_reload { tab.reload() } else { wait(10s) }
  if timing is not :during_save { tab.click("Save lineup") }
}

fn legs_shown(tab: BrowserTab) -> List<Text> { tab.texts(css(".tiles small.muted")) }
fn says_legs_changed(tab: BrowserTab) -> Bool { tab.screen().contains("legs have changed") }

test "a lineup is stopped once if its legs have changed, and keeps its choices"
    with scenarios, test_tabs {
  set_time_limit(5m)
  play(() => {
    Picking { coach, tab, aiko, ben } = picking([0, 10, 20])
    save_around(tab, each(Timing.all), () => {
      if each(true, false) {
        enter_again(coach, [0, 3, 40])
      } else {
        move_to(coach, 2027, [0, 3, 40])
      }
    })

    expect lineup_of(coach, 2027) == ["", ""] and says_legs_changed(tab)
    expect legs_shown(tab) == ["A to B · 3.0 km", "B to C · 37.0 km"]
    expect (tab.value("Leg 1"), tab.value("Leg 2")) == ("Aiko", "Ben")
    tab.click("Save lineup")
    expect lineup_of(coach, 2027) == [aiko, ben]
  })
}

test "a lineup is stopped just once if legs are added or cut, even legs that have runners"
    with scenarios, test_tabs {
  set_time_limit(5m)
  play(() => {
    Picking { coach, tab, aiko, ben } = picking([0, 10, 20, 30])
    (before, count) = (lineup_of(coach, 2027), each(1, 2, 4))
    distances = List.filled_by(count + 1, i => Km.units(i * 10_000))
    save_around(tab, each(Timing.all), () => move_to(coach, 2027, distances))
    expect lineup_of(coach, 2027)[0] == "" and says_legs_changed(tab)
    expect legs_shown(tab).size == count
    tab.click("Save lineup")
    chosen: List<Text> = [aiko, ben, before[2], ""]
    expect lineup_of(coach, 2027) == chosen[..count]
  })
}

test "a lineup isn't stopped if its year's points are as they were" with scenarios, test_tabs {
  set_time_limit(5m)
  play(() => {
    Picking { coach, tab, aiko, ben } = picking([0, 10, 20])
    save_around(tab, each(Timing.before_save, Timing.before_reload), () => {
      if each(true, false) {
        move_to(coach, 2026, [0, 3, 40])
      } else {
        enter_again(coach, [0, 10, 20])
      }
    })

    expect lineup_of(coach, 2027) == [aiko, ben]
  })
}

test "neither a later choice nor a double click gets a lineup past a change of legs"
    with scenarios, test_tabs {
  set_time_limit(2m)
  play(() => {
    Picking { coach, tab, aiko, .. } = picking([0, 10, 20])
    for finish in [Km(30), 40] {
      move_to(coach, 2027, [0, 3, finish])
      wait(5s)
      tab.type("Leg 2", "")
      tab.press("escape")
      tab.double_click("Save lineup")
      expect lineup_of(coach, 2027) == ["", ""]
    }

    tab.click("Save lineup")
    expect lineup_of(coach, 2027) == [aiko, ""]
  })
}

test "choices that are taken back don't stop those that are made for the new legs"
    with scenarios, test_tabs {
  set_time_limit(2m)
  play(() => {
    Picking { coach, tab, ben, .. } = picking([0, 10, 20])
    for leg in ["Leg 2", "Leg 1"] { tab.type(leg, "") }
    move_to(coach, 2027, [0, 3, 40])
    wait(5s)
    tab.type("Leg 1", "Ben")
    tab.click("Save lineup")
    expect lineup_of(coach, 2027) == [ben, ""]
  })
}

test "discarding a stopped lineup takes its warning away" with scenarios, test_tabs {
  set_time_limit(2m)
  play(() => {
    Picking { coach, tab, .. } = picking([0, 10, 20])
    save_around(tab, :before_reload, () => move_to(coach, 2027, [0, 3, 40]))
    tab.click("Discard")
    tab.click("Discard them all")
    expect tab.value("Leg 1") == "" and not says_legs_changed(tab)
  })
}

// ## A leg that two people fill at once

fn theirs(tab: BrowserTab) -> List<Text> {
  tab.screen().lines().filter(line => line.starts_with("Someone else")).map(line => Text(line))
}

test "a lineup that's stopped by someone else's choice names their runner"
    with scenarios, test_tabs {
  play(() => {
    (coach, (_, aiko), (mio, mio_id)) =
      (coach_with_two_years(), invited("Aiko"), invited("Mio", :manager))
    tab = coach.open_tab("/course/2027/lineup")
    tab.type("Leg 3", "Aiko")
    expect theirs(tab).is_empty()
    set_lineup(mio, 2027, ["", "", mio_id])
    wait(5s)
    tab.click("Save lineup")
    expect lineup_of(coach, 2027) == ["", "", mio_id] and not tab.screen().contains(mio_id)
    expect theirs(tab) == ["Someone else has put Mio on this leg."] and tab.is_focused("Leg 3")

    (answer, kept) = each(("Keep mine", aiko), ("Use theirs", mio_id))
    tab.click(answer)
    expect theirs(tab).is_empty()
    tab.click("Save lineup")
    expect lineup_of(coach, 2027) == ["", "", kept] and tab.address() == "/course/2027"
  })
}

// Whether any account's id is on the screen.
fn shows_an_id(tab: BrowserTab, staff: TestClient) -> Bool {
  screen = tab.screen()
  staff.send(Server.people.list()).any(person => screen.contains(person.id))
}

// The runner that leg 3 had, the one that the coach picks, and the one that Mio saves meanwhile.
// Two people are called Coach, so the list of runners gives their addresses.
test "whoever two people pick for a leg, and whenever, the form says who's there in words"
    with scenarios, test_tabs {
  set_time_limit(5m)
  play(() => {
    kill()
    start(["ADMIN_EMAIL=oda@example.com"])
    (coach, (mio, _), _, _) =
      (coach_with_two_years(), invited("Mio", :manager), invited("Aiko"), invited("Ben"))
    ids = Map.of(["ben", "mio", "oda"], name => (Text(name), id_of(coach, name)))
    (was, mine, saved, said): (Text, Text, Text, Text) = each(
      ("ben", "Aiko", "mio", "Someone else has put Mio on this leg."),
      ("ben", "", "mio", "Someone else has put Mio on this leg."),
      ("", "Aiko", "oda", "Someone else has put Coach (oda@example.com) on this leg."),
      ("ben", "Aiko", "", "Someone else has changed this leg, which is now empty."),
    )

    set_lineup(mio, 2027, ["", "", ids.get(was) else ""])
    (tab, saved_id) = (coach.open_tab("/course/2027/lineup"), ids.get(saved) else "")
    tab.type("Leg 3", mine)
    tab.press("tab")
    wait(2s)
    save_around(tab, each(Timing.all), () => set_lineup(mio, 2027, ["", "", saved_id]))
    expect not shows_an_id(tab, coach) and theirs(tab) == [said]
    tab.click("Use theirs")
    expect not shows_an_id(tab, coach) and theirs(tab).is_empty()
    tab.click("Save lineup")
    expect lineup_of(coach, 2027) == ["", "", saved_id] and tab.address() == "/course/2027"
  })
}

test "an unsaved choice isn't shown as an id once its runner or its year has gone"
    with scenarios, test_tabs {
  set_time_limit(2m)
  play(() => {
    coach = coach_with_two_years()
    coach.send(Server.people.invite("Aiko", "aiko@example.com", :member))
    id = id_of(coach, "Aiko")
    tab = coach.open_tab("/course/2027/lineup")
    tab.type("Leg 3", "Aiko")
    wait(2s)
    if each(false, true) {
      remove_year(coach, 2027)
    } else {
      coach.send(Server.people.withdraw(Seen.of(Placings { runner_id: id, legs: [] })))
    }

    if each(false, true) { tab.reload() } else { wait(10s) }
    expect not tab.screen().contains(id)
  })
}
