// Measuring a note again, through the page.
import calls { Seen }
import test_tabs { BrowserTab, becomes_true, css, wait }
import server/scenarios
import ../share/detour { Detour }
import ../share/route { bypass }
import ./corrections { Offer }
import ./helpers/courses { move_to, route_now, set_lineup }
import ./helpers/reading { briefed, detail_of }
import ./helpers/screens { measure_button, shows_leg_of }
import ./helpers/teams {
  Notes, Team, corrected_notebook, corrected_points, notebook_missing_a_handover, small_team,
}
import ./helpers/writing { measure_again, write }
import ./main { play }
import ./notes

// ## The offer

fn offered_places(tab: BrowserTab) -> List<Text> { tab.texts(css(".correction li")) }

test "a note's screen shows its writer where it is and would be, and one press takes the offer"
    with scenarios, test_tabs {
  play(() => {
    (Team { coach, ben, .. }, Notes { hill, .. }) = corrected_notebook()
    tab = ben.open_tab("/notes/{hill}")
    expect tab.is_visible("Leg 2 of 2026 has changed")
    expect tab.has_text(css(".correction"), "If the course had been entered wrongly")
    expect offered_places(tab)
      == ["In 2026 it's now: leg 2 at 4.0–6.0 km", "It would be: leg 2 at 13.0–15.0 km"]
    tab.click(measure_button)
    expect not tab.is_visible(measure_button) and tab.address() == "/notes/{hill}"
    expect tab.is_visible("Leg 2 in 2026, 13.0–15.0 km from B")
    expect tab.texts(css(".list li"))
      == ["In 2027: leg 2 at 14.3–16.3 km", "In 2026: leg 2 at 13.0–15.0 km"]

    tab.click("Edit")
    tab.type("Until km", "16")
    tab.click("Save note")
    move_to(coach, 2026, [0, 21, 42, 60])
    expect becomes_true(5s, () => tab.is_visible(measure_button))
    expect offered_places(tab)
      == ["In 2026 it's now: leg 2 at 13.3–16.3 km", "It would be: leg 2 at 13.0–16.0 km"]
    wait(1s)
    tab.click(measure_button)
    expect briefed(ben, 2027, 2) == ["Hill 14.0–17.0 km"]
  })
}

test "a writer retires a note, measures it again and brings it back, with one press each"
    with scenarios, test_tabs {
  play(() => {
    (Team { ben, .. }, Notes { gate, .. }) = corrected_notebook()
    tab = ben.open_tab("/notes/{gate}")
    tab.click("Retire")
    expect offered_places(tab)
      == ["In 2026 it's now: leg 1 at 15.3 km", "It would be: leg 2 at 3.0 km"]
    tab.click(measure_button)
    tab.click("Bring back")
    expect briefed(ben, 2027, 2) == ["Gate 4.3 km", "Hill 5.3–7.3 km"]
  })
}

test "the offer names a detour, and nobody else's screen has it" with scenarios, test_tabs {
  play(() => {
    (Team { coach, aiko, .. }, Notes { bridge, .. }) = corrected_notebook()
    move_to(coach, 2026, corrected_points, detours: [bypass])
    expect offered_places(aiko.open_tab("/notes/{bridge}"))
      == ["In 2026 it's now: off the course", "It would be: leg 1 at 5.0 km, on Bypass"]
    tab = coach.open_tab("/notes/{bridge}")
    expect tab.is_visible("A note by Aiko") and tab.count(css(".correction")) == 0
  })
}

test "a leg that's all detour still overlaps itself when that detour is corrected"
    with scenarios, test_tabs {
  play(() => {
    Team { coach, ben, .. } = small_team()
    move_to(coach, 2026, [0, 4, 6, 20], detours: [bypass])
    tunnel = write(ben, 2026, 2, 1, none, "Tunnel")
    move_to(coach, 2026, [0, 4, 6, 20], detours: [Detour { ..bypass, length: 3.5 }])
    tab = ben.open_tab("/notes/{tunnel}")
    tab.click(measure_button)
    expect tab.is_visible("In 2026: leg 2 at 1.0 km, on Bypass")
  })
}

// ## Why it can't be taken

test "a writer is told why a note can't be measured again, and can edit it to fit"
    with scenarios, test_tabs {
  play(() => {
    (Team { coach, ben, .. }, Notes { hill, .. }) = corrected_notebook()
    move_to(coach, 2026, [0, 28, 42, 60])
    tab = ben.open_tab("/notes/{hill}")
    expect tab.is_disabled(measure_button)
    expect tab.has_text(css(".correction .alert"), "Leg 2 is now 14.0 km long")
    expect offered_places(tab) == ["In 2026 it's now: leg 1 at 25.3–27.3 km"]
    tab.click("Edit")
    tab.type("Until km", "14")
    tab.click("Save note")
    expect offered_places(tab)[1] == "It would be: leg 2 at 13.0–14.0 km"
    tab.click(measure_button)
    expect briefed(ben, 2027, 2) == ["Hill 21.0–22.0 km"]
  })
}

test "adding a forgotten handover doesn't offer to move a note onto road that its writer never ran"
    with scenarios, test_tabs {
  play(() => {
    (Team { coach, aiko, ben, .. }, bridge, hill) = notebook_missing_a_handover()
    move_to(coach, 2026, [0, 10, 20, 30])
    (tab, was) = (ben.open_tab("/notes/{hill}"), detail_of(ben, hill))
    expect not tab.is_visible(measure_button) and offered_places(tab).is_empty()
    expect tab.texts(css(".correction > *")) == [
      "Leg 2 of 2026 is now other road",
      "It has none of the road km that it had when you measured this note, so the note stays where it is.",
    ]

    seen = Seen.of(Offer { revision: was.revision, route: route_now(ben, 2026, 2) })
    expect ben.send(Server.notes.measure_again(seen)) fails e
      and e.message == "Leg 2 is now other road, so this note stays where it is."
    expect detail_of(ben, hill) == was and briefed(ben, 2026, 3) == ["Hill 3.0–4.0 km"]
    expect coach.open_tab("/notes/{hill}").count(css(".correction")) == 0
    expect aiko.open_tab("/notes/{bridge}").is_enabled(measure_button)

    move_to(coach, 2026, [0, 10, 20.001, 30])
    expect becomes_true(5s, () => tab.is_visible(measure_button))
    expect tab.is_enabled(measure_button) and not tab.screen().contains("other road")
  })
}

test "a writer is given just the first reason that a note can't be measured again"
    with scenarios, test_tabs {
  play(() => {
    Team { coach, ben, .. } = small_team()
    move_to(coach, 2026, [0, 20, 30])
    hill = write(ben, 2026, 2, 3, 8, "Hill")
    set_lineup(coach, 2026, ["", ""])
    move_to(coach, 2026, [0, 25, 30])
    tab = ben.open_tab("/notes/{hill}")
    expect tab.is_disabled(measure_button)
    expect tab.texts(css(".correction .alert"))
      == ["You aren't down for leg 2 in 2026, so you can't measure a note along it."]

    move_to(coach, 2026, [0, 10, 20, 30])
    expect becomes_true(5s, () => tab.is_visible("Leg 2 of 2026 is now other road"))
    expect not tab.screen().contains("You aren't down") and not tab.is_visible(measure_button)

    move_to(coach, 2026, [0, 20, 30])
    expect becomes_true(5s, () => tab.count(css(".correction")) == 0)
    expect briefed(ben, 2026, 2) == ["Hill 3.0–8.0 km"]
  })
}

// ## A press that meets another change

test "a press is stopped if the leg is corrected again under the offer, or while it's on its way"
    with scenarios, test_tabs {
  play(() => {
    (Team { coach, ben, .. }, Notes { hill, .. }) = corrected_notebook()
    (tab, is_late) = (ben.open_tab("/notes/{hill}"), each(false, true))
    if is_late {
      tab.set_network(:late_request(5s))
      tab.click(measure_button)
    }

    move_to(coach, 2026, [0, 21, 42, 60])
    wait(30s)
    if is_late { tab.set_network(:ok) } else { tab.click(measure_button) }
    expect briefed(ben, 2027, 2) == ["Hill 5.3–7.3 km"]
    expect offered_places(tab)[0] == "In 2026 it's now: leg 2 at 4.3–6.3 km"
    tab.click(measure_button)
    expect briefed(ben, 2027, 2) == ["Hill 14.0–16.0 km"]
  })
}

test "a press is stopped once if a detour is renamed under the offer" with scenarios, test_tabs {
  play(() => {
    Team { coach, aiko, .. } = small_team()
    move_to(coach, 2026, [0, 9, 20])
    sign = write(aiko, 2026, 1, 8, none, "Sign")
    move_to(coach, 2026, [0, 9, 20], detours: [bypass])
    tab = aiko.open_tab("/notes/{sign}")
    move_to(coach, 2026, [0, 9, 20], detours: [Detour { ..bypass, name: "Ring" }])

    // The server stops her, unless her page has had time to hear of the change itself.
    wait(each(0s, 5s))
    tab.click(measure_button)
    expect briefed(aiko, 2026, 1) == ["Sign 9.2 km"]
    tab.click(measure_button)
    expect briefed(aiko, 2026, 1) == ["Sign 8.0 km"]
  })
}

test "a press whose reply is lost doesn't take the next correction too" with scenarios, test_tabs {
  play(() => {
    (Team { coach, ben, .. }, Notes { hill, .. }) = corrected_notebook()
    tab = ben.open_tab("/notes/{hill}")
    tab.set_network(:lost_reply(1))
    tab.click(measure_button)
    move_to(coach, 2026, [0, 21, 42, 60])
    wait(45s)
    expect briefed(ben, 2027, 2) == ["Hill 14.3–16.3 km"] and tab.is_visible(measure_button)
  })
}

// ## An edit that is open meanwhile

type Meanwhile = left_open | reloaded | closed | unheard

test "an edit from before its note was measured again is stopped once, and keeps its typing"
    with scenarios, test_tabs {
  set_time_limit(2m)
  play(() => {
    (Team { ben, .. }, Notes { hill, .. }) = corrected_notebook()
    var tab = ben.open_tab("/notes/{hill}/edit")
    expect shows_leg_of(tab, "29.7")
    tab.type("Until km", "16")
    wait(2s)
    meanwhile = each(Meanwhile.all)
    if meanwhile is :closed { tab.close() }
    if meanwhile is :unheard {
      tab.set_network(:late_request(5s))
      tab.click("Save note")
    }

    measure_again(ben, hill)
    wait(20s)
    if meanwhile is :reloaded { tab.reload() }
    if meanwhile is :closed {
      tab = ben.open_tab("/")
      tab.click("Finish your note")
    }

    if meanwhile is :unheard { tab.set_network(:ok) } else { tab.click("Save note") }
    expect tab.screen().contains("You've measured this note again since you began this edit.")
    expect briefed(ben, 2027, 2) == ["Hill 14.3–16.3 km"]
    expect shows_leg_of(tab, "20.7") and tab.value("Until km") == "16"
    tab.click("Save note")
    expect briefed(ben, 2027, 2) == ["Hill 14.3–17.3 km"] and tab.address() == "/notes/{hill}"
    expect not tab.is_visible("Finish your note")
  })
}

test "an edit that's begun after its note was measured again goes by the corrected leg"
    with scenarios, test_tabs {
  play(() => {
    (Team { ben, .. }, Notes { hill, .. }) = corrected_notebook()
    tab = ben.open_tab("/notes/{hill}/edit")
    measure_again(ben, hill)
    if each(false, true) { tab.reload() }
    expect becomes_true(5s, () => shows_leg_of(tab, "20.7"))
    expect (tab.value("At km"), tab.value("Until km")) == ("13.000", "15.000")
    tab.type("Until km", "16")
    expect tab.is_visible("In 2027: leg 2 at 14.3–17.3 km")
    tab.click("Save note")
    expect briefed(ben, 2027, 2) == ["Hill 14.3–17.3 km"]
  })
}
