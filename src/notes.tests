import tasks
import test_tabs { BrowserTab, becomes_true, css, wait }
import server/scenarios { TestClient, anonymous, kill, start }
import ../share/course { Year }
import ../share/road { Km }
import ../share/route { Route, Sketch }
import ./briefings
import ./helpers/accounts { signed_in }
import ./helpers/courses { add_year, edition_of, move_to, remove_year, set_lineup }
import ./helpers/reading { places }
import ./helpers/screens { fill_in, open_form, words_field }
import ./helpers/teams { Team, small_team }
import ./helpers/writing { as_seen, can_write, rewrite, write }
import ./lineups
import ./main { play }
import ./years

const hill = Writing { kind: :climb, from: 1, to: 2.5, text: "Hill" }

test "a note keeps its place when its handovers move, its year goes or it's reworded"
    with scenarios {
  play(() => {
    Team { coach, ben, .. } = small_team()
    id = write(ben, 2026, 2, 1, 2.5, "Hill")
    move_to(coach, 2026, [-1, 7, 12, 20])
    expect places(ben) == ["Hill 6.000 7.500"]
    remove_year(coach, 2026)
    _ = rewrite(ben, id, hill, Writing { ..hill, text: "Wall" })
    kill()
    start([])
    expect places(ben) == ["Wall 6.000 7.500"]
  })
}

test "a note from an old screen goes by the old legs, even if its leg has gone" with scenarios {
  play(() => {
    Team { coach, chie, .. } = small_team()
    seen = edition_of(chie, 2027).version_id
    move_to(coach, 2027, [0, 20])
    _ = chie.send(Server.notes.add(seen, 2, hill))
    expect places(chie) == ["Hill 5.000 6.500"]
  })
}

test "a note that's saved while the handovers move lands in one place" with scenarios {
  play(() => {
    Team { coach, chie, .. } = small_team()
    seen = edition_of(chie, 2027).version_id
    simulate(only: [], () => {
      _ = tasks.map_index(2, i => {
        if i == 0 {
          move_to(coach, 2027, [0, 9, 14, 20])
        } else {
          _ = chie.send(Server.notes.add(seen, 2, hill))
        }
      })
    })

    expect places(chie) == ["Hill 5.000 6.500"]
  })
}

test "a note is saved once, even if the server crashes or its disk fails" with scenarios {
  set_time_limit(2m)
  play(() => {
    chie = small_team().chie
    adding = Server.notes.add(edition_of(chie, 2027).version_id, 2, hill)
    same_call = chie.with_header("idempotency-key", "first-note")
    _ = simulate(() => same_call.post_call(adding))
    _ = same_call.send(adding)
    expect places(chie) == ["Hill 5.000 6.500"]
  })
}

test "a note has to lie within its leg, ends included" with scenarios {
  play(() => {
    ben = small_team().ben
    outside: List<(Km, Km?)> = [(-0.001, 1), (7.001, none), (6, 7.001), (1, 9_000_000_000_000_000)]
    for (from, to) in outside {
      expect write(ben, 2026, 2, from, to, "No") fails e
        and e.message == "Leg 2 runs from 0 to 7.0 km."
    }

    expect write(ben, 2026, 2, 3, 2, "No") fails e and e.message.contains("end before it begins")
    _ = write(ben, 2026, 2, 7, none, "Line")
    id = write(ben, 2026, 2, 1, 2.5, "Hill")
    expect rewrite(ben, id, hill, Writing { ..hill, to: 8 }) fails e and e.field == "writing.to"
    _ = rewrite(ben, id, hill, Writing { ..hill, from: 0, to: 7 })
    expect places(ben) == ["Hill 5.000 12.000", "Line 12.000 12.000"]
  })
}

test "only a leg's runner or a coach can write on it" with scenarios {
  play(() => {
    Team { coach, aiko, chie, .. } = small_team()
    expect write(aiko, 2026, 2, 1, 2, "No") fails e and e.kind is :forbidden
    expect write(aiko, 2027, 1, 1, 2, "No") fails e and e.kind is :forbidden
    set_lineup(coach, 2027, ["", "", ""])
    expect write(chie, 2027, 2, 1, 2, "No") fails e and e.kind is :forbidden
    expect write(coach, 2027, 4, 1, 2, "No") fails e and e.kind is :not_found
    _ = write(coach, 2027, 3, 1, 2, "Yes")
    expect places(aiko) == ["Yes 15.000 16.000"]
    expect places(anonymous()) fails e and e.kind is :signed_out
  })
}

test "a coach can retire or delete a note, but only its writer can reword it" with scenarios {
  play(() => {
    Team { coach, aiko, ben, .. } = small_team()
    id = write(ben, 2026, 2, 1, 2.5, "Hill")
    seen = as_seen(aiko, id)
    for other in [copy coach, copy aiko] {
      expect rewrite(other, id, hill, hill) fails e and e.kind is :forbidden
    }

    expect aiko.send(Server.notes.set_retired(seen, true)) fails e and e.kind is :forbidden
    expect aiko.send(Server.notes.delete(seen)) fails e and e.kind is :forbidden
    coach.send(Server.notes.set_retired(seen, true))
    ben.send(Server.notes.set_retired(as_seen(ben, id), false))
    expect coach.send(Server.notes.delete(seen)) fails e and e.code == "changed_elsewhere"
    coach.send(Server.notes.delete(as_seen(coach, id)))
    expect as_seen(ben, id) fails e and e.message == "That note has been deleted."
  })
}

test "a late edit can't undo another, and doesn't bring back a retired note" with scenarios {
  play(() => {
    Team { coach, ben, .. } = small_team()
    id = write(ben, 2026, 2, 1, 2.5, "Hill")
    coach.send(Server.notes.set_retired(as_seen(coach, id), true))
    (seen, gust) = (as_seen(coach, id), Writing { kind: :wind, from: 3, to: none, text: "Gust" })
    expect rewrite(ben, id, hill, gust) == gust
    expect rewrite(ben, id, hill, Writing { ..hill, to: 4 }) fails e
      and e.code == "changed_elsewhere"
    expect coach.send(Server.notes.delete(seen)) fails e and e.code == "changed_elsewhere"
    expect places(ben) == ["Gust 8.000 8.000"] and ben.send(Server.notes.one(id)).note.is_retired
  })
}

// ## Losing a leg after its handovers have moved

test "a runner who is taken off a leg can't write on any version of it, until they're put back"
    with scenarios {
  play(() => {
    Team { coach, ben, chie, ben_id, chie_id, .. } = small_team()
    seen = edition_of(chie, 2027).version_id
    for handover in [Km(5), 6] { move_to(coach, 2027, [0, handover, 14, 20]) }
    set_lineup(coach, 2027, [ben_id, "", chie_id])
    expect not can_write(chie, seen, 2) and can_write(ben, seen, 1)
    expect not can_write(chie, seen, 3)
    set_lineup(coach, 2027, [ben_id, chie_id, ""])
    expect can_write(chie, seen, 2)
  })
}

test "a member who takes their name off a leg can't write on any version of it" with scenarios {
  play(() => {
    Team { coach, ben, .. } = small_team()
    seen = edition_of(ben, 2026).version_id
    move_to(coach, 2026, [0, 6, 12, 20])
    ben.send(Server.lineups.remove_self(edition_of(ben, 2026).version_id, 2))
    expect not can_write(ben, seen, 2)
    move_to(coach, 2026, [0, 20])
    expect not can_write(ben, seen, 2)
  })
}

test "a runner whose leg was cut can write on it until that year's lineup is saved" with scenarios {
  play(() => {
    Team { coach, ben, chie, ben_id, .. } = small_team()
    seen = edition_of(chie, 2027).version_id
    move_to(coach, 2027, [0, 20])
    move_to(coach, 2027, [0, 9, 20])
    set_lineup(coach, 2026, ["", "", ""])
    expect can_write(chie, seen, 2)
    set_lineup(coach, 2027, [ben_id, ""])
    expect not can_write(chie, seen, 2) and can_write(ben, seen, 1)
  })
}

test "a member whose leg was cut gives it up by putting their name on another" with scenarios {
  play(() => {
    Team { coach, ben, ben_id, .. } = small_team()
    set_lineup(coach, 2026, ["", ben_id, ""])
    seen = edition_of(ben, 2026).version_id
    move_to(coach, 2026, [0, 20])
    ben.send(Server.lineups.add_self(edition_of(ben, 2026).version_id, 1))
    expect not can_write(ben, seen, 2)
  })
}

test "a removed year's runners can't write on it, even once it's entered again" with scenarios {
  play(() => {
    Team { coach, aiko, ben, .. } = small_team()
    seen = edition_of(ben, 2026).version_id
    move_to(coach, 2026, [0, 20])
    remove_year(coach, 2026)
    if each(false, true) { add_year(coach, 2026, [0, 5, 12, 20]) }
    expect not can_write(aiko, seen, 1) and not can_write(ben, seen, 2)
    expect can_write(coach, seen, 1)
  })
}

test "someone who is taken off a leg still looks after their notes on it" with scenarios {
  play(() => {
    Team { coach, ben, .. } = small_team()
    id = write(ben, 2026, 2, 1, 2.5, "Hill")
    move_to(coach, 2026, [0, 7, 12, 20])
    set_lineup(coach, 2026, ["", "", ""])
    _ = rewrite(ben, id, hill, Writing { ..hill, to: 3 })
    for is_retired in [true, false] {
      ben.send(Server.notes.set_retired(as_seen(ben, id), is_retired))
      expect places(ben) == ["Hill 6.000 8.000"]
    }

    ben.send(Server.notes.delete(as_seen(ben, id)))
    expect places(ben).is_empty()
  })
}

// ## Through the page

test "a writer sees where their note falls this year, and is told of a slip"
    with scenarios, test_tabs {
  play(() => {
    aiko = small_team().aiko
    tab = open_form(aiko, 2026, 1)
    fill_in(tab, "3", "45")
    tab.click("Save note")
    expect tab.texts(css(".field-error")) == ["Leg 1 runs from 0 to 5.0 km."]
    tab.type("Until km", "4.5")
    expect tab.is_visible("In 2027: leg 1 at 3.0–4.0 km, then leg 2 at 0.0–0.5 km")
    tab.click("Save note")
    fill_in(tab, "0.25", "")
    tab.click("Save note")
    expect places(aiko) == ["Hill 0.250 0.250", "Hill 3.000 4.500"]

    tab.click("Describe 0.25–3.0 km")
    expect (tab.value("At km"), tab.value("Until km")) == ("0.250", "3.000")
    tab.type("Metres to its end", "1500")
    expect (tab.value("At km"), tab.value("Until km")) == ("0.250", "1.500")
  })
}

test "sliding a note's end leaves its start as it was typed" with scenarios, test_tabs {
  play(() => {
    tab = open_form(small_team().aiko, 2026, 1)
    fill_in(tab, "1.02", "2.5")
    tab.press_in("Metres to its end", "right")
    expect (tab.value("At km"), tab.value("Until km")) == ("1.020", "2.550")
  })
}

type Metres = Int where 100 <= it <= 1_000

table Press  | thumb: Str            | end: Int | arrow: Str | direction: Int {
  start_back | "Metres to its start" | 0        | "left"     | -1
  start_on   | "Metres to its start" | 0        | "right"    | 1
  end_back   | "Metres to its end"   | 1        | "left"     | -1
  end_on     | "Metres to its end"   | 1        | "right"    | 1
}

test "a thumb moves its own end of a note the way that it's pressed, and never the other" (
  before: Metres,
  length: Metres,
  after: Metres,
  press: Press,
) with scenarios, test_tabs {
  set_time_limit(5m)
  play(() => {
    (coach, from, to) = (signed_in("coach"), Km.units(before), Km.units(before + length))
    add_year(coach, 2027, [0, to + Km.units(after)])
    tab = coach.open_tab("/write/{edition_of(coach, 2027).version_id}/1")
    tab.type("At km", "{from}")
    tab.type("Until km", "{to}")
    tab.press_in(press.thumb, press.arrow)
    moves = [km_in(tab, "At km") - from, km_in(tab, "Until km") - to]
    expect moves[1 - press.end] == 0 and 25 <= moves[press.end].units * press.direction <= 75
  })
}

fn km_in(tab: BrowserTab, field: Str) -> Km { Km.read(tab.value(field)) else panic("no distance") }

test "an open form keeps its legs when the handovers move, even through a reload"
    with scenarios, test_tabs {
  play(() => {
    Team { coach, chie, .. } = small_team()
    tab = open_form(chie, 2027, 2)
    fill_in(tab, "1.02", "9.5")
    move_to(coach, 2027, [0, 8, 14, 20])
    expect becomes_true(5s, () => tab.has_text(css("main"), "The coach has changed this leg."))
    wait(2s)
    if each(false, true) { tab.reload() }
    expect tab.is_visible("In 2027: leg 1 at 5.02–8.0 km, then leg 2 at 0.0–5.5 km")
    tab.click("Save note")
    expect places(chie) == ["Hill 5.020 13.500"]
  })
}

test "a half-written note can be found again after the handovers move" with scenarios, test_tabs {
  play(() => {
    Team { coach, chie, .. } = small_team()
    first = open_form(chie, 2027, 2)
    fill_in(first, "1", "2.5")
    wait(2s)
    first.close()
    move_to(coach, 2027, [0, 8, 14, 20])

    tab = open_form(chie, 2027, 2)
    expect tab.value("At km") == ""
    tab.click("Finish your note")
    tab.click("Save note")
    expect places(chie) == ["Hill 5.000 6.500"]
  })
}

test "a note that's delayed past a move is saved once, by the old legs" with scenarios, test_tabs {
  play(() => {
    Team { coach, chie, .. } = small_team()
    tab = open_form(chie, 2027, 2)
    fill_in(tab, "1", "2.5")
    tab.set_network(each(:late_request(5s), :lost_request(1), :lost_reply(1)))
    tab.click("Save note")
    move_to(coach, 2027, [0, 8, 14, 20])
    wait(45s)
    expect places(chie) == ["Hill 5.000 6.500"] and tab.value("At km") == ""
  })
}

test "the notebook lists notes along the road, and finds one" with scenarios, test_tabs {
  play(() => {
    Team { aiko, ben, chie, .. } = small_team()
    tab = chie.open_tab("/notes")
    expect tab.has_text(css("main"), "There are no notes yet.")
    ben.send(
      Server.notes.set_retired(
        as_seen(ben, write(ben, 2026, 2, 5, none, "Shrine", kind: :landmark)),
        true,
      )
    )
    _ = write(aiko, 2026, 1, 3, 4.5, "Hill")
    tab.reload()
    expect tab.texts(css("tbody tr"))
      == ["Hill Climb 3.0–4.5 km Aiko 2026 In use", "Shrine Landmark 10.0 km Ben 2026 Retired"]

    tab.type("Search", "aiko")
    expect becomes_true(2s, () => tab.count(css("tbody tr")) == 1)
    tab.click("Hill")
    expect tab.texts(css(".list li"))
      == ["In 2027: leg 1 at 3.0–4.0 km, then leg 2 at 0.0–0.5 km", "In 2026: leg 1 at 3.0–4.5 km"]
    for button in ["Edit", "Retire", "Delete"] { expect not tab.is_visible(button) }
  })
}

test "a writer corrects a note in its own leg's distances, retires it and deletes it"
    with scenarios, test_tabs {
  play(() => {
    Team { coach, ben, .. } = small_team()
    _ = write(ben, 2026, 2, 1, 2.5, "Hill")
    move_to(coach, 2026, [0, 3, 12, 20])
    tab = ben.open_tab("/course/2027/legs/2")
    tab.click("Ben · 2026, leg 2")
    tab.click("Edit")
    expect tab.value("At km") == "1.000"
    tab.type("Until km", "8")
    tab.click("Save note")
    expect tab.texts(css(".distances .field-error")) == ["Leg 2 runs from 0 to 7.0 km."]
    tab.type("Until km", "3")
    tab.click("Save note")
    expect tab.is_visible("Leg 2 in 2026, 1.0–3.0 km from B")
      and places(ben) == ["Hill 6.000 8.000"]

    tab.click("Retire")
    expect ben.send(Server.briefings.for_leg(2027, 2)).briefing.undescribed() == 10
    tab.click("Bring back")
    expect ben.send(Server.briefings.for_leg(2027, 2)).briefing.undescribed() == 8
    tab.click("Delete")
    tab.click("Delete it")
    expect tab.address() == "/notes" and places(ben).is_empty()
  })
}

test "a runner who is taken off the leg is told, and keeps what they typed"
    with scenarios, test_tabs {
  play(() => {
    Team { coach, chie, .. } = small_team()
    tab = open_form(chie, 2027, 2)
    fill_in(tab, "1", "2.5")
    if each(false, true) { move_to(coach, 2027, [0, 8, 14, 20]) }
    set_lineup(coach, 2027, ["", "", ""])
    expect becomes_true(5s, () => tab.is_disabled("Save note"))
    expect tab.is_visible("You aren't down for this leg, so you can't write on it.")
    expect tab.value(words_field) == "Hill"
  })
}

test "saving the lineup as it stands is enough to close a leg that was cut"
    with scenarios, test_tabs {
  play(() => {
    Team { coach, chie, .. } = small_team()
    seen = edition_of(chie, 2027).version_id
    move_to(coach, 2027, [0, 20])
    coach.open_tab("/course/2027/lineup").click("Save lineup")
    expect not can_write(chie, seen, 2)
  })
}

// ## A note whose course has gone

test "a spot's screen opens when there are no years, and it can be edited and retired"
    with scenarios, test_tabs {
  play(() => {
    Team { coach, ben, .. } = small_team()
    remove_year(coach, 2027)
    move_to(coach, 2026, [0, 12.3, 42, 60])
    id = write(ben, 2026, 2, 3, none, "Gate")
    remove_year(coach, 2026)
    tab = ben.open_tab("/notes/{id}")
    expect tab.is_visible("Leg 2 in 2026, 3.0 km from B") and tab.is_visible("Climb, 15.3 km: Gate")
    tab.click("Edit")
    tab.type("At km", "4")
    tab.click("Save note")
    tab.click("Retire")
    expect tab.is_visible("Climb, 16.3 km: Gate") and tab.is_visible("Bring back")
  })
}

type Mark = Int where 0 <= it <= 20

// The note's year becomes one of these courses, or goes if there's none. So does the year after it.
test "every saved note's screen opens, whatever has become of the course" (
  written_on: Sketch,
  ends: (Mark, Mark?),
  later: (Sketch?, Sketch?),
) with scenarios, test_tabs {
  set_time_limit(5m)
  play(() => {
    (coach, route) = (signed_in("coach"), written_on.route())
    add_year(coach, 2026, [route.road.from, route.road.to], detours: route.detours)
    from = min(Km.units(ends.0), route.length())
    to = ends.1.map(more => min(from + Km.units(more), route.length()))
    id = write(coach, 2026, 1, from, to, "Hill")
    remove_year(coach, 2026)
    for (year, sketch) in [(Year(2026), later.0), (Year(2027), later.1)] {
      Route { road, detours } = sketch?.route() else continue
      add_year(coach, year, [road.from, road.to], detours: detours)
    }

    // A panic in the page fails the test.
    tab = coach.open_tab("/notes")
    tab.click("Hill")
    expect tab.address() == "/notes/{id}" and tab.texts(css(".note-text")) == ["Hill"]
    expect tab.count(css(".chart .mark.kind-climb")) == 1 and tab.is_visible("Edit")
    expect tab.count(css("main > .list li")) == coach.send(Server.years.list()).size
  })
}
