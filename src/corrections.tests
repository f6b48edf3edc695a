// Measuring a note again, by calls to the server.
import calls { Edit, Seen }
import tasks
import test_tabs { BrowserTab, becomes_true, css, wait }
import server/scenarios { TestClient, kill, start }
import ../share/course { course_at }
import ../share/detour { Detour }
import ../share/note { Rewriting, Writing }
import ../share/road { Km, span }
import ../share/route { Route, bypass }
import ../share/typed_course { TypedCourse }
import ./helpers/accounts { invited }
import ./helpers/courses { add_year, edition_of, move_to, remove_year, set_lineup }
import ./helpers/reading { briefed, detail_of, gaps, has_offer, off_course, places }
import ./helpers/screens { fill_in, open_form }
import ./helpers/teams {
  Notes, Team, corrected_notebook, corrected_points, later_year_points, mistyped_points,
  notebook_missing_a_handover, small_team,
}
import ./helpers/writing { as_seen, measure_again, offer_as_seen, rewrite, write }
import ./lineups
import ./main { play }
import ./notes { NoteDetail }
import ./years

fn edit_end(writer: TestClient, id: Str, to: Km) {
  was = detail_of(writer, id).writing
  _ = rewrite(writer, id, was, Writing { ..was, to })
}

test "a note that's measured again has its distances on the corrected leg, and nothing else changes"
    with scenarios {
  play(() => {
    (Team { coach, ben, .. }, Notes { hill, gate, .. }) = corrected_notebook()
    (was, other) = (detail_of(ben, hill), detail_of(ben, gate))
    seasons = coach.send(Server.years.seasons())
    expect briefed(ben, 2026, 2) == ["Hill 4.0–6.0 km"]
    expect briefed(ben, 2027, 2) == ["Hill 5.3–7.3 km"]
    measure_again(ben, hill)
    if each(false, true) {
      kill()
      start([])
    }

    expect briefed(ben, 2026, 2) == ["Hill 13.0–15.0 km"]
    expect gaps(ben, 2026, 2) == "0.0–13.0 km, 15.0–20.7 km"
    expect briefed(ben, 2027, 2) == ["Hill 14.3–16.3 km"]
    expect briefed(ben, each(2026, 2027), 1) == ["Bridge 5.0 km", "Gate 15.3 km"]
    now = detail_of(ben, hill)
    expect now.correction is none and ben.send(Server.notes.list()).size == 3
    expect (now.writing, now.written_at, now.note.author) == (was.writing, was.written_at, "Ben")
    expect detail_of(ben, gate) == other and coach.send(Server.years.seasons()) == seasons
  })
}

test "a note is edited along its corrected leg, and measured again after another correction"
    with scenarios {
  play(() => {
    (Team { coach, ben, .. }, Notes { hill, .. }) = corrected_notebook()
    measure_again(ben, hill)
    expect edit_end(ben, hill, 20.701) fails e and e.message == "Leg 2 runs from 0 to 20.7 km."
    edit_end(ben, hill, 16)
    expect briefed(ben, 2027, 2) == ["Hill 14.3–17.3 km"]
    move_to(coach, 2026, [0, 21, 42, 60])
    expect briefed(ben, 2026, 2) == ["Hill 13.3–16.3 km"]
    measure_again(ben, hill)
    expect briefed(ben, 2026, 2) == ["Hill 13.0–16.0 km"]
    expect briefed(ben, 2027, 2) == ["Hill 14.0–17.0 km"]
  })
}

test "a retired note stays retired when it's measured again" with scenarios {
  play(() => {
    (Team { ben, .. }, Notes { gate, .. }) = corrected_notebook()
    ben.send(Server.notes.set_retired(as_seen(ben, gate), true))
    measure_again(ben, gate)
    expect detail_of(ben, gate).note.is_retired
    for year in [2026, 2027] {
      expect briefed(ben, year, 1) == ["Bridge 5.0 km"] and briefed(ben, year, 2).size == 1
    }

    ben.send(Server.notes.set_retired(as_seen(ben, gate), false))
    expect briefed(ben, 2026, 2) == ["Gate 3.0 km", "Hill 4.0–6.0 km"]
    expect briefed(ben, 2027, 2) == ["Gate 4.3 km", "Hill 5.3–7.3 km"]
  })
}

test "only its writer can measure a note again, whatever anyone's role" with scenarios {
  play(() => {
    (Team { coach, aiko, ben, .. }, Notes { bridge, hill, .. }) = corrected_notebook()
    (was, seen) = (detail_of(ben, hill), offer_as_seen(ben, hill))
    for other in [copy aiko, invited("Mai", :manager).0, copy coach] {
      expect not has_offer(other, hill)
      expect other.send(Server.notes.measure_again(seen)) fails e and e.kind is :forbidden
    }

    expect detail_of(ben, hill) == was
    measure_again(aiko, bridge)
    expect not has_offer(aiko, bridge)
    for year in [2026, 2027] {
      expect briefed(aiko, year, 1) == ["Bridge 5.0 km", "Gate 15.3 km"]
    }
  })
}

test "notes are measured again along a detour whose length was corrected" with scenarios {
  play(() => {
    (Team { coach, chie, .. }, _) = corrected_notebook()
    move_to(coach, 2027, later_year_points, detours: [bypass])
    (tunnel, sign) =
      (write(chie, 2027, 1, 5, none, "Tunnel"), write(chie, 2027, 1, 9, none, "Sign"))
    move_to(coach, 2027, later_year_points, detours: [Detour { ..bypass, length: 3.5 }])
    expect off_course(chie, 2027) == ["Tunnel", "Bridge"]
    expect briefed(chie, 2027, 1) == ["Sign 9.3 km", "Gate 16.8 km"]
    expect briefed(chie, 2026, 1) == ["Bridge 5.0 km", "Sign 7.8 km", "Gate 15.3 km"]
    for id in [copy tunnel, copy sign] { measure_again(chie, id) }
    expect briefed(chie, 2027, 1) == ["Tunnel 5.0 km", "Sign 9.0 km", "Gate 16.8 km"]
    expect detail_of(chie, tunnel).note.place.on_detours() == ", on Bypass"
    expect briefed(chie, 2026, 1) == ["Bridge 5.0 km", "Sign 7.5 km", "Gate 15.3 km"]

    move_to(coach, 2027, later_year_points, detours: [
      Detour { ..bypass, name: "Ring", length: 3.5 },
    ])
    expect not has_offer(chie, tunnel)
  })
}

test "a note is measured again onto a detour that had been left out" with scenarios {
  play(() => {
    (Team { coach, aiko, .. }, Notes { bridge, .. }) = corrected_notebook()
    move_to(coach, 2026, corrected_points, detours: [bypass])
    expect off_course(aiko, 2026) == ["Bridge"]
    measure_again(aiko, bridge)
    expect briefed(aiko, 2026, 1) == ["Bridge 5.0 km", "Gate 16.5 km"]
    expect detail_of(aiko, bridge).note.place.on_detours() == ", on Bypass"
    expect off_course(aiko, 2026).is_empty() and off_course(aiko, 2027) == ["Bridge"]
  })
}

test "there's no offer on a leg that goes the way that it did, or whose year has gone"
    with scenarios {
  play(() => {
    (Team { coach, aiko, ben, .. }, Notes { bridge, hill, gate }) = corrected_notebook()
    seen = offer_as_seen(ben, hill)
    if each(false, true) {
      remove_year(coach, 2026)
    } else {
      var typed = TypedCourse(course_at([0, 12.3, 42, 61]))
      typed.points[1].name = "Station"
      change = Edit.of(TypedCourse(edition_of(coach, 2026).course), typed)
      lineup = Seen.of(coach.send(Server.lineups.of_year(2026)))
      _ = coach.send(Server.years.move_handovers(2026, lineup, change))
    }

    expect not has_offer(aiko, bridge) and not has_offer(ben, hill) and not has_offer(ben, gate)
    expect ben.send(Server.notes.measure_again(seen)) fails e and e.kind is :invalid
    expect briefed(ben, 2027, 2) == ["Hill 5.3–7.3 km"]
  })
}

test "there's no offer on a leg that has gone" with scenarios {
  play(() => {
    (Team { coach, aiko, ben, .. }, Notes { bridge, hill, .. }) = corrected_notebook()
    seen = offer_as_seen(ben, hill)
    move_to(coach, 2026, [0, 60])
    expect has_offer(aiko, bridge) and not has_offer(ben, hill)
    expect ben.send(Server.notes.measure_again(seen)) fails e and e.kind is :invalid
  })
}

test "a note is only measured again if it fits the corrected leg, ends included" with scenarios {
  play(() => {
    (Team { coach, ben, .. }, Notes { hill, .. }) = corrected_notebook()
    move_to(coach, 2026, [0, 27.001, 42, 60])
    expect measure_again(ben, hill) fails e
      and e.message.starts_with("Leg 2 is now 14.999 km long, and this note reaches 15.0 km.")
    expect briefed(ben, 2027, 2) == ["Hill 5.3–7.3 km"]

    // A detour makes the leg a metre longer than its road.
    longer = Detour { ..bypass, leaves: 30, rejoins: 31, length: 1.001 }
    move_to(coach, 2026, [0, 27.001, 42, 60], detours: [longer])
    measure_again(ben, hill)
    expect briefed(ben, 2026, 2) == ["Hill 13.0–15.0 km"]
    expect briefed(ben, 2027, 2) == ["Hill 20.0–22.0 km"]
  })
}

test "a writer has to be down for the corrected leg, unless they're a coach" with scenarios {
  play(() => {
    (Team { coach, ben, .. }, Notes { hill, .. }) = corrected_notebook()
    flag = write(coach, 2026, 3, 1, none, "Flag")
    if each(false, true) {
      set_lineup(coach, 2026, ["", "", ""])
      move_to(coach, 2026, [0, 21.3, 43, 60])
    } else {
      remove_year(coach, 2026)
      add_year(coach, 2026, [0, 21.3, 43, 60])
    }

    expect measure_again(ben, hill) fails e and e.message.starts_with("You aren't down for leg 2")
    measure_again(coach, flag)
    expect briefed(ben, 2027, 2) == ["Hill 5.3–7.3 km"] and briefed(ben, 2027, 3) == ["Flag 2.0 km"]
    ben.send(Server.lineups.add_self(edition_of(ben, 2026).version_id, 2))
    measure_again(ben, hill)
    expect briefed(ben, 2027, 2) == ["Hill 14.3–16.3 km"]
  })
}

test "an offer is stopped by a change to its note or its leg, and not by one to another leg"
    with scenarios {
  play(() => {
    (Team { coach, ben, .. }, Notes { hill, .. }) = corrected_notebook()
    stale = offer_as_seen(ben, hill)
    if each(false, true) { edit_end(ben, hill, 16) } else { move_to(coach, 2026, [0, 21, 42, 60]) }
    was = detail_of(ben, hill)
    expect ben.send(Server.notes.measure_again(stale)) fails e and e.code == "changed_elsewhere"
    expect detail_of(ben, hill) == was

    move_to(coach, 2026, corrected_points)
    (seen, by_coach) = (offer_as_seen(ben, hill), as_seen(coach, hill))
    move_to(coach, 2026, [0, 21.3, 42, 61])
    ben.send(Server.notes.measure_again(seen))
    expect coach.send(Server.notes.delete(by_coach)) fails e and e.code == "changed_elsewhere"
  })
}

test "a note that's measured again during another correction never lands on a leg that wasn't seen"
    with scenarios {
  set_time_limit(2m)
  play(() => {
    (Team { coach, ben, .. }, Notes { hill, .. }) = corrected_notebook()
    measuring = Server.notes.measure_again(offer_as_seen(ben, hill))
    taken = simulate(only: [], () => {
      tasks.map_index(3, i => {
        if i > 0 { return ben.post_call(measuring).status() < 300 }
        move_to(coach, 2026, [0, 25, 42, 60])
        false
      })
    })

    times = taken.count(it => it)
    expect times <= 1
    expect briefed(ben, 2027, 2)
      == [if times == 1 { "Hill 14.3–16.3 km" } else { "Hill 5.3–7.3 km" }]
  })
}

// ## Editing

test "an edit that races with measuring again never goes on a leg that its form didn't show"
    with scenarios {
  set_time_limit(2m)
  play(() => {
    (Team { ben, .. }, Notes { hill, .. }) = corrected_notebook()
    NoteDetail { writing, version_id, .. } = detail_of(ben, hill)
    change = Edit.of(Rewriting { writing }, Rewriting { writing: Writing { ..writing, to: 16 } })
    editing = Server.notes.update(hill, version_id, change)
    measuring = Server.notes.measure_again(offer_as_seen(ben, hill))
    taken = simulate(only: [], () => {
      tasks.map_index(2, i => {
        if i == 0 {
          ben.post_call(editing).status() < 300
        } else {
          ben.post_call(measuring).status() < 300
        }
      })
    })

    expect taken[0] != taken[1]
    expect briefed(ben, 2027, 2) == [if taken[0] { "Hill 5.3–8.3 km" } else { "Hill 14.3–16.3 km" }]
  })
}

fn shows_leg_of(tab: BrowserTab, length: Str) -> Bool {
  tab.count(css("[aria-label='The leg, which is {length} km long']")) == 1
}

type Meanwhile = left_open | reloaded | closed | unheard

test "an edit from before its note was measured again is stopped once, and keeps its typing"
    with scenarios, test_tabs {
  set_time_limit(2m)
  play(() => {
    (Team { ben, .. }, Notes { hill, .. }) = corrected_notebook()
    var tab = ben.open_tab("/notes/{hill}/edit")
    expect shows_leg_of(tab, "29.7")
    tab.type("Until km", "16")
    wait(2s)
    meanwhile = each(Meanwhile.all)
    if meanwhile is :closed { tab.close() }
    if meanwhile is :unheard {
      tab.set_network(:late_request(5s))
      tab.click("Save note")
    }

    measure_again(ben, hill)
    wait(20s)
    if meanwhile is :reloaded { tab.reload() }
    if meanwhile is :closed {
      tab = ben.open_tab("/")
      tab.click("Finish your note")
    }

    if meanwhile is :unheard { tab.set_network(:ok) } else { tab.click("Save note") }
    expect tab.screen().contains("You've measured this note again since you began this edit.")
    expect briefed(ben, 2027, 2) == ["Hill 14.3–16.3 km"]
    expect shows_leg_of(tab, "20.7") and tab.value("Until km") == "16"
    tab.click("Save note")
    expect briefed(ben, 2027, 2) == ["Hill 14.3–17.3 km"] and tab.address() == "/notes/{hill}"
    expect not tab.is_visible("Finish your note")
  })
}

test "an edit that's begun after its note was measured again goes by the corrected leg"
    with scenarios, test_tabs {
  play(() => {
    (Team { ben, .. }, Notes { hill, .. }) = corrected_notebook()
    tab = ben.open_tab("/notes/{hill}/edit")
    measure_again(ben, hill)
    if each(false, true) { tab.reload() }
    expect becomes_true(5s, () => shows_leg_of(tab, "20.7"))
    expect (tab.value("At km"), tab.value("Until km")) == ("13.000", "15.000")
    tab.type("Until km", "16")
    expect tab.is_visible("In 2027: leg 2 at 14.3–17.3 km")
    tab.click("Save note")
    expect briefed(ben, 2027, 2) == ["Hill 14.3–17.3 km"]
  })
}

// ## The offer on a note's screen

const button = "Measure it again"

fn offered_places(tab: BrowserTab) -> List<Text> { tab.texts(css(".correction li")) }

test "a note's screen shows its writer where it is and would be, and one press takes the offer"
    with scenarios, test_tabs {
  play(() => {
    (Team { coach, ben, .. }, Notes { hill, .. }) = corrected_notebook()
    tab = ben.open_tab("/notes/{hill}")
    expect tab.is_visible("Leg 2 of 2026 has changed")
    expect tab.has_text(css(".correction"), "If the course had been entered wrongly")
    expect offered_places(tab)
      == ["In 2026 it's now: leg 2 at 4.0–6.0 km", "It would be: leg 2 at 13.0–15.0 km"]
    tab.click(button)
    expect not tab.is_visible(button) and tab.address() == "/notes/{hill}"
    expect tab.is_visible("Leg 2 in 2026, 13.0–15.0 km from B")
    expect tab.texts(css(".list li"))
      == ["In 2027: leg 2 at 14.3–16.3 km", "In 2026: leg 2 at 13.0–15.0 km"]

    tab.click("Edit")
    tab.type("Until km", "16")
    tab.click("Save note")
    move_to(coach, 2026, [0, 21, 42, 60])
    expect becomes_true(5s, () => tab.is_visible(button))
    expect offered_places(tab)
      == ["In 2026 it's now: leg 2 at 13.3–16.3 km", "It would be: leg 2 at 13.0–16.0 km"]
    wait(1s)
    tab.click(button)
    expect briefed(ben, 2027, 2) == ["Hill 14.0–17.0 km"]
  })
}

test "a writer retires a note, measures it again and brings it back, with one press each"
    with scenarios, test_tabs {
  play(() => {
    (Team { ben, .. }, Notes { gate, .. }) = corrected_notebook()
    tab = ben.open_tab("/notes/{gate}")
    tab.click("Retire")
    expect offered_places(tab)
      == ["In 2026 it's now: leg 1 at 15.3 km", "It would be: leg 2 at 3.0 km"]
    tab.click(button)
    tab.click("Bring back")
    expect briefed(ben, 2027, 2) == ["Gate 4.3 km", "Hill 5.3–7.3 km"]
  })
}

test "the offer names a detour, and nobody else's screen has it" with scenarios, test_tabs {
  play(() => {
    (Team { coach, aiko, .. }, Notes { bridge, .. }) = corrected_notebook()
    move_to(coach, 2026, corrected_points, detours: [bypass])
    expect offered_places(aiko.open_tab("/notes/{bridge}"))
      == ["In 2026 it's now: off the course", "It would be: leg 1 at 5.0 km, on Bypass"]
    tab = coach.open_tab("/notes/{bridge}")
    expect tab.is_visible("A note by Aiko") and tab.count(css(".correction")) == 0
  })
}

test "a writer is told why a note can't be measured again, and can edit it to fit"
    with scenarios, test_tabs {
  play(() => {
    (Team { coach, ben, .. }, Notes { hill, .. }) = corrected_notebook()
    move_to(coach, 2026, [0, 28, 42, 60])
    tab = ben.open_tab("/notes/{hill}")
    expect tab.is_disabled(button)
    expect tab.has_text(css(".correction .alert"), "Leg 2 is now 14.0 km long")
    expect offered_places(tab) == ["In 2026 it's now: leg 1 at 25.3–27.3 km"]
    tab.click("Edit")
    tab.type("Until km", "14")
    tab.click("Save note")
    expect offered_places(tab)[1] == "It would be: leg 2 at 13.0–14.0 km"
    tab.click(button)
    expect briefed(ben, 2027, 2) == ["Hill 21.0–22.0 km"]
  })
}

test "a press is stopped if the leg is corrected again under the offer, or while it's on its way"
    with scenarios, test_tabs {
  play(() => {
    (Team { coach, ben, .. }, Notes { hill, .. }) = corrected_notebook()
    (tab, is_late) = (ben.open_tab("/notes/{hill}"), each(false, true))
    if is_late {
      tab.set_network(:late_request(5s))
      tab.click(button)
    }

    move_to(coach, 2026, [0, 21, 42, 60])
    wait(30s)
    if is_late { tab.set_network(:ok) } else { tab.click(button) }
    expect briefed(ben, 2027, 2) == ["Hill 5.3–7.3 km"]
    expect offered_places(tab)[0] == "In 2026 it's now: leg 2 at 4.3–6.3 km"
    tab.click(button)
    expect briefed(ben, 2027, 2) == ["Hill 14.0–16.0 km"]
  })
}

test "a press is stopped once if a detour is renamed under the offer" with scenarios, test_tabs {
  play(() => {
    Team { coach, aiko, .. } = small_team()
    move_to(coach, 2026, [0, 9, 20])
    sign = write(aiko, 2026, 1, 8, none, "Sign")
    move_to(coach, 2026, [0, 9, 20], detours: [bypass])
    tab = aiko.open_tab("/notes/{sign}")
    move_to(coach, 2026, [0, 9, 20], detours: [Detour { ..bypass, name: "Ring" }])

    // The server stops her, unless her page has had time to hear of the change itself.
    wait(each(0s, 5s))
    tab.click(button)
    expect briefed(aiko, 2026, 1) == ["Sign 9.2 km"]
    tab.click(button)
    expect briefed(aiko, 2026, 1) == ["Sign 8.0 km"]
  })
}

test "a press whose reply is lost doesn't take the next correction too" with scenarios, test_tabs {
  play(() => {
    (Team { coach, ben, .. }, Notes { hill, .. }) = corrected_notebook()
    tab = ben.open_tab("/notes/{hill}")
    tab.set_network(:lost_reply(1))
    tab.click(button)
    move_to(coach, 2026, [0, 21, 42, 60])
    wait(45s)
    expect briefed(ben, 2027, 2) == ["Hill 14.3–16.3 km"] and tab.is_visible(button)
  })
}

// ## A leg that's now other road

test "adding a forgotten handover doesn't offer to move a note onto road that its writer never ran"
    with scenarios, test_tabs {
  play(() => {
    (Team { coach, aiko, ben, .. }, bridge, hill) = notebook_missing_a_handover()
    move_to(coach, 2026, [0, 10, 20, 30])
    (tab, was) = (ben.open_tab("/notes/{hill}"), detail_of(ben, hill))
    expect not tab.is_visible(button) and offered_places(tab).is_empty()
    expect tab.texts(css(".correction > *")) == [
      "Leg 2 of 2026 is now other road",
      "It has none of the road km that it had when you measured this note, so the note stays where it is.",
    ]

    seen = Seen.of(Offer { revision: was.revision, route: route_now(ben, 2) })
    expect ben.send(Server.notes.measure_again(seen)) fails e
      and e.message == "Leg 2 is now other road, so this note stays where it is."
    expect detail_of(ben, hill) == was and briefed(ben, 2026, 3) == ["Hill 3.0–4.0 km"]
    expect coach.open_tab("/notes/{hill}").count(css(".correction")) == 0
    expect aiko.open_tab("/notes/{bridge}").is_enabled(button)

    move_to(coach, 2026, [0, 10, 20.001, 30])
    expect becomes_true(5s, () => tab.is_visible(button))
    expect tab.is_enabled(button) and not tab.screen().contains("other road")
  })
}

test "a writer is given just the first reason that a note can't be measured again"
    with scenarios, test_tabs {
  play(() => {
    Team { coach, ben, .. } = small_team()
    move_to(coach, 2026, [0, 20, 30])
    hill = write(ben, 2026, 2, 3, 8, "Hill")
    set_lineup(coach, 2026, ["", ""])
    move_to(coach, 2026, [0, 25, 30])
    tab = ben.open_tab("/notes/{hill}")
    expect tab.is_disabled(button)
    expect tab.texts(css(".correction .alert"))
      == ["You aren't down for leg 2 in 2026, so you can't measure a note along it."]

    move_to(coach, 2026, [0, 10, 20, 30])
    expect becomes_true(5s, () => tab.is_visible("Leg 2 of 2026 is now other road"))
    expect not tab.screen().contains("You aren't down") and not tab.is_visible(button)

    move_to(coach, 2026, [0, 20, 30])
    expect becomes_true(5s, () => tab.count(css(".correction")) == 0)
    expect briefed(ben, 2026, 2) == ["Hill 3.0–8.0 km"]
  })
}

fn route_now(reader: TestClient, number: Int) -> Route {
  (edition_of(reader, 2026).course.leg(number) else panic("no such leg")).route()
}

test "a leg that's all detour still overlaps itself when that detour is corrected"
    with scenarios, test_tabs {
  play(() => {
    Team { coach, ben, .. } = small_team()
    move_to(coach, 2026, [0, 4, 6, 20], detours: [bypass])
    tunnel = write(ben, 2026, 2, 1, none, "Tunnel")
    move_to(coach, 2026, [0, 4, 6, 20], detours: [Detour { ..bypass, length: 3.5 }])
    tab = ben.open_tab("/notes/{tunnel}")
    tab.click(button)
    expect tab.is_visible("In 2026: leg 2 at 1.0 km, on Bypass")
  })
}

// ## A form that's open during a correction

const saves_as_shown =
  "The coach has changed this leg. This form still saves to the leg that it shows, measured from B."

const blank_form = "Open a blank form for the corrected leg"

fn notice(tab: BrowserTab) -> List<Text> { tab.texts(css("main > .alert.warning p")) }

test "an open form doesn't promise the right place, and leads to the corrected leg"
    with scenarios, test_tabs {
  play(() => {
    Team { coach, ben, .. } = small_team()
    move_to(coach, 2026, mistyped_points)
    tab = open_form(ben, 2026, 2)
    move_to(coach, 2026, corrected_points)
    expect becomes_true(5s, () => tab.screen().contains("The coach has changed this leg."))
    expect not tab.screen().contains("the right place")
    expect notice(tab) == [
      saves_as_shown,
      "That's road 12.3–42.0 km, and the leg is now 21.3–42.0 km. If the course had been entered wrongly, open your note once it's saved, and press “Measure it again”.",
      blank_form,
    ]

    fill_in(tab, "13", "15")
    tab.click("Save note")
    tab.click(blank_form)
    expect shows_leg_of(tab, "20.7") and notice(tab).is_empty() and tab.value("At km") == ""
    fill_in(tab, "3", "", text: "Gate")
    tab.click("Save note")
    expect briefed(ben, 2026, 2) == ["Gate 3.0 km", "Hill 4.0–6.0 km"]
    expect ben.send(Server.notes.list()).map(it => has_offer(ben, it.id)) == [false, true]
  })
}

test "an open form whose leg is now other road only says where it saves" with scenarios, test_tabs {
  play(() => {
    (Team { coach, ben, .. }, _, _) = notebook_missing_a_handover()
    tab = open_form(ben, 2026, 2)
    move_to(coach, 2026, [0, 10, 20, 30])
    expect becomes_true(5s, () => tab.screen().contains("The coach has changed this leg."))
    expect notice(tab) == [saves_as_shown]
  })
}

test "an open form has no notice when its detour is only renamed" with scenarios, test_tabs {
  play(() => {
    Team { coach, aiko, .. } = small_team()
    remove_year(coach, 2027)
    move_to(coach, 2026, [0, 9, 20], detours: [bypass])
    tab = open_form(aiko, 2026, 1)
    move_to(coach, 2026, [0, 9, 20], detours: [Detour { ..bypass, name: "Ring" }])
    wait(5s)
    expect notice(tab).is_empty() and tab.texts(css(".detour-name")) == ["Bypass"]
    fill_in(tab, "5", "")
    expect tab.is_visible("In 2026: leg 1 at 5.0 km, on Ring")
    tab.click("Save note")
    tab.visit("/notes")
    expect tab.is_visible("1.0 km along Ring")
    tab.click("Hill")
    expect tab.is_visible("A note by Aiko") and tab.count(css(".correction")) == 0
  })
}

type LegChange =
  | another_leg
  | start
  | finish
  | detour
  | barely_overlapping
  | only_meeting
  | far_away
  | cut
  | cut_and_restored
  | year_removed

// Ben's leg 2 begins as road 5–12. Once it has been cut, he can only write on it as it was.
test "whatever becomes of an open form's leg, its notice says just what its writer can then do"
    with scenarios, test_tabs {
  set_time_limit(5m)
  play(() => {
    (Team { coach, ben, .. }, change) = (small_team(), each(LegChange.all))
    writer = if change is :year_removed { copy coach } else { copy ben }
    tab = open_form(writer, 2026, 2)
    fill_in(tab, "1", "2")
    match change {
      :another_leg => move_to(coach, 2026, [1, 5, 12, 21])
      :start => move_to(coach, 2026, [0, 6, 12, 20])
      :finish => move_to(coach, 2026, [0, 5, 13, 20])
      :detour => move_to(coach, 2026, [0, 5, 12, 20], detours: [Detour { ..bypass, leaves: 5 }])
      :barely_overlapping => move_to(coach, 2026, [0, 11.999, 15, 20])
      :only_meeting => move_to(coach, 2026, [0, 12, 15, 20])
      :far_away => move_to(coach, 2026, [0, 1, 4, 20])
      :cut | :cut_and_restored => move_to(coach, 2026, [0, 20])
      :year_removed => remove_year(coach, 2026)
    }

    if change is :cut_and_restored { move_to(coach, 2026, [0, 6, 12, 20]) }
    wait(5s)
    said = notice(tab)
    expect said.first() == if change is :another_leg { none } else { some(saves_as_shown) }
    tab.click("Save note")
    expect places(writer) == ["Hill 6.000 7.000"]

    id = writer.send(Server.notes.list())[0].id
    if not has_offer(writer, id) or detail_of(writer, id).correction?.obstacle is not none {
      expect said.size <= 1 and not tab.is_visible(blank_form)
      return
    }

    expect said[1].contains("5.0–12.0 km") and said[1].contains(span(route_now(writer, 2).road))
    expect said[1].contains(button) and said[1].contains("detours") == (change is :detour)
    measure_again(writer, id)

    // What's half typed for the old leg doesn't follow the link.
    fill_in(tab, "3", "")
    tab.click(blank_form)
    expect tab.value("At km") == "" and notice(tab).is_empty()
    fill_in(tab, "2.5", "")
    tab.click("Save note")
    expect briefed(writer, 2026, 2) == ["Hill 1.0–2.0 km", "Hill 2.5 km"]
  })
}
