// Entering detours, and what the coach's forms say of them.
import calls { Edit, Seen }
import tasks
import test_tabs { BrowserTab, css, wait }
import server/scenarios { start }
import ../share/course { as_rows, course_at }
import ../share/detour { Detour }
import ../share/road { Km }
import ../share/route { bypass }
import ../share/typed_course { TypedCourse }
import ./helpers/accounts { invited, signed_in }
import ./helpers/courses { add_year, edition_of, leg_lengths, move_to, set_lineup }
import ./helpers/reading { briefed, gaps, off_course }
import ./helpers/screens { entry_rows, gap_rows, warnings }
import ./helpers/teams { Team, add_chies_notes, bypass_year_points, shortcut, team_with_bypass }
import ./lineups
import ./main { play }
import ./years

// ## What's refused

test "a detour that doesn't fit is refused, with the reason at that detour" with scenarios {
  play(() => {
    coach = team_with_bypass().coach
    before = edition_of(coach, 2027)
    passes_b = "A detour has to lie within one leg, and this one passes B, at"
    cases: List<(Km, Km, Text, Text)> = [
      (5, 7, "leaves", "This overlaps Bypass, at 4.0–6.0 km."),
      (8, 10, "leaves", "{passes_b} 9.0 km."),
      (29, 31, "rejoins", "This is past the finish, at 30.0 km."),
      (-1, 1, "leaves", "This is before the start, at 0.0 km."),
      (7, 7, "rejoins", "It has to rejoin further along than it leaves."),
    ]

    for (leaves, rejoins, field, reason) in cases {
      both = [bypass, Detour { ..shortcut, leaves, rejoins }]
      expect move_to(coach, 2027, bypass_year_points, detours: both) fails e
        and (e.field else "", e.message) == ("detours[1].detour.{field}", reason)
      expect coach.send(Server.years.add(2028, before.course.points, as_rows(both))) fails e
        and e.message == reason
    }

    expect move_to(coach, 2027, [0, 5, 20, 30], detours: [bypass]) fails e
      and e.field == "detours[0].detour.leaves"
      and e.message == "{passes_b} 5.0 km."
    (manager, _) = invited("Mio", :manager)
    expect move_to(manager, 2027, bypass_year_points, detours: [bypass, shortcut]) fails e
      and e.kind is :forbidden
    expect coach.send(Server.years.list()).first() == before

    move_to(coach, 2027, bypass_year_points, detours: [shortcut, bypass])
    expect leg_lengths(coach, 2027) == [8.7, 11, 10]
    expect briefed(coach, 2027, 1) == ["Wind 3.0–4.0 km"]
    expect gaps(coach, 2027, 1) == "0.0–3.0 km, 4.0–8.7 km"
    expect briefed(coach, 2027, 2) == ["Hill 0.0–1.0 km", "Gate 4.0 km"]
  })
}

test "a year can have 100 detours, each listed once" with scenarios {
  play(() => {
    (coach, points) = (signed_in("coach"), course_at([0, 101]).points)
    rows = as_rows(List.filled_by(101, i => {
      Detour { name: "X", leaves: Km(i), rejoins: Km(i + 1), length: 100 }
    }))

    expect coach.send(Server.years.add(2027, points, rows)) fails e
      and e.field == "detours[100].detour.name"
      and e.message == "A year can have at most 100 detours."
    expect coach.send(Server.years.add(2027, points, [rows[0], rows[0]])) fails e
      and e.message == "A detour is listed twice."
    coach.send(Server.years.add(2027, points, rows[..100]))
    expect leg_lengths(coach, 2027) == [10_001]
  })
}

fn type_detour(tab: BrowserTab, row: Int, leaves: Str, rejoins: Str, length: Str) {
  tab.type("Detour {row}: leaves at road km", leaves)
  tab.type("Detour {row}: rejoins at road km", rejoins)
  tab.type("Detour {row}: length in km", length)
}

fn lengths_shown(tab: BrowserTab) -> List<Text> { tab.texts(css(".leg-length")) }

fn faults_in(tab: BrowserTab, row: Int) -> List<Text> {
  tab.texts(css("fieldset.detour:nth-of-type({row}) .field-error"))
}

test "the form shows each leg's real length, and each fault at its detour"
    with scenarios, test_tabs {
  set_time_limit(2m)
  play(() => {
    coach = team_with_bypass().coach
    (before, tab) =
      (edition_of(coach, 2027), coach.open_tab(each("/years/2027/edit", "/years/new")))
    expect lengths_shown(tab) == ["Leg 1 · 10.2 km", "Leg 2 · 11.0 km", "Leg 3 · 10.0 km"]
    expect tab.screen().contains("the same road exactly when all three distances match")
    tab.click("Add a detour")
    type_detour(tab, 2, "6", "9", "1.5")
    expect lengths_shown(tab)[0] == "Leg 1 · 8.7 km"
    tab.type("Detour 2: name", "Shortcut")
    for (leaves, rejoins, length, reason) in [
      ("7", "8", "0", "Enter a length from 0.001 to 100 km."),
      ("7", "8", "100.001", "Enter a length from 0.001 to 100 km."),
      ("7", "7", "1", "It has to rejoin further along than it leaves."),
      ("5", "7", "1", "This overlaps Bypass, at 4.0–6.0 km."),
    ] {
      type_detour(tab, 2, leaves, rejoins, length)
      tab.click("Save course")
      expect faults_in(tab, 2) == [reason] and faults_in(tab, 1).is_empty()
    }

    expect lengths_shown(tab)[0] == "Leg 1" and coach.send(Server.years.list()).first() == before
    type_detour(tab, 2, "0", "4", "0.001")
    tab.click("Save course")
    saved = coach.send(Server.years.list())[0].course
    expect saved.detours.map(row => row.detour.name) == ["Shortcut", "Bypass"]
  })
}

test "the form measures the legs that make sense, and names no runner until the whole course does"
    with scenarios, test_tabs {
  play(() => {
    tab = team_with_bypass().coach.open_tab("/years/2026/edit")
    tab.type("Handover 1: road km", "22")
    tab.click("Add a detour")
    tab.type("Detour 1: name", "Loop")
    type_detour(tab, 1, "29", "31", "3")
    expect lengths_shown(tab) == ["Leg 1 · 22.0 km", "Leg 2", "Leg 3"]
    tab.click("Save course")
    expect tab.texts(css(".field-error")) == ["This has to be further along than B, at 22.0 km."]
    expect warnings(tab).is_empty()

    tab.type("Handover 2: road km", "25")
    expect lengths_shown(tab) == ["Leg 1 · 22.0 km", "Leg 2 · 3.0 km", "Leg 3"]
    tab.click("Save course")
    expect tab.texts(css(".field-error")) == ["This is past the finish, at 30.0 km."]
    expect warnings(tab).is_empty()

    tab.type("Detour 1: rejoins at road km", "30")
    expect lengths_shown(tab)[2] == "Leg 3 · 7.0 km"
    expect warnings(tab) == [
      "Ben keeps leg 2, but goes from “B to C” (10.0–20.0 km) to “B to C” (22.0–25.0 km), which share no road. Check the lineup afterwards.",
    ]
  })
}

// ## Other years' detours

test "a new year keeps a detour's notes under a new name, and not with a new length"
    with scenarios, test_tabs {
  set_time_limit(2m)
  play(() => {
    Team { coach, chie, .. } = team_with_bypass()
    add_chies_notes(chie)
    (before, tab) = (briefed(coach, 2027, 1), coach.open_tab("/years/new"))
    expect (tab.value("Year"), tab.value("Detour 1: name")) == ("2028", "Bypass")
    tab.type("Start: road km", "1")
    tab.type("Detour 1: name", "New road")
    tab.click("Save course")
    expect leg_lengths(coach, 2028)[0] == 9.2
      and briefed(coach, 2028, 1) == [
        "Rough 2.0–7.0 km",
        "Wind 2.0–3.0 km, 6.2–7.2 km",
        "Crosswind 3.0–6.2 km",
        "Tunnel 4.0 km",
        "Sign 6.2 km",
        "Hill 8.2–9.2 km",
      ]

    tab.visit("/course/2028/legs/1")
    expect entry_rows(tab).has("4.0 km Landmark Tunnel Chie · 2027, leg 1 On New road")
    tab.visit("/years/2028/edit")
    tab.type("Detour 1: length in km", "3.3")
    tab.click("Save course")
    expect off_course(coach, 2028) == ["Crosswind", "Tunnel", "Bridge"]
    expect briefed(coach, 2028, 1) == [
      "Rough 2.0–3.0 km, 6.3–7.1 km",
      "Wind 2.0–3.0 km, 6.3–7.3 km",
      "Sign 6.3 km",
      "Hill 8.3–9.3 km",
    ]
    tab.visit("/course/2028/legs/1")
    expect gap_rows(tab)[1] == "3.0–6.3 km Nobody has described these 3.3 km. Describe it"
    expect briefed(coach, 2027, 1) == before
  })
}

test "the form offers each detour that other years take, and names who'd keep none of their road"
    with scenarios, test_tabs {
  set_time_limit(2m)
  play(() => {
    Team { coach, aiko_id, ben_id, .. } = team_with_bypass()
    add_year(coach, 2024, [0, 10], detours: [Detour { ..bypass, name: "Old name" }, shortcut])
    add_year(coach, 2025, [0, 4, 6, 10])
    set_lineup(coach, 2025, [aiko_id, ben_id, ""])
    tab = coach.open_tab("/years/2025/edit")
    offers = css(".offers li > div")
    expect tab.texts(offers) == [
      "Bypass 3.2 km in place of road 4.0–6.0 km · 2027, 2024",
      "Shortcut 1.5 km in place of road 6.0–9.0 km · 2024",
    ]

    tab.click("Take it too: Bypass, 3.2 km in place of road 4.0–6.0 km")
    wait(2s)
    if each(false, true) { tab.reload() }
    expect tab.count(offers) == 1
      and warnings(tab) == [
        "Ben keeps leg 2, but goes from “B to C” (4.0–6.0 km) to “B to C” (4.0–6.0 km, with Bypass, 3.2 km in place of road 4.0–6.0 km), which share no road. Check the lineup afterwards.",
      ]

    tab.click("Save course")
    expect edition_of(coach, 2025).course.route().detours == [bypass]
    tab.visit("/years/2025/edit")
    tab.type("Detour 1: name", "New road")
    expect warnings(tab).is_empty()
    tab.type("Detour 1: length in km", "3.3")
    expect warnings(tab).size == 1
    tab.click("Remove detour 1")
    expect warnings(tab).size == 1
  })
}

// ## Changes that meet

test "a coach's save keeps the detour that another has just added" with scenarios, test_tabs {
  set_time_limit(2m)
  play(() => {
    (coach, (oda, _)) = (team_with_bypass().coach, invited("Oda", :coach))
    tab = coach.open_tab("/years/2027/edit")
    tab.type("Detour 1: length in km", "3.5")
    move_to(oda, 2027, bypass_year_points, detours: [bypass, shortcut])
    wait(each(0s, 5s))
    tab.click("Save course")
    expect leg_lengths(coach, 2027)[0] == 8.7 and tab.value("Detour 2: name") == "Shortcut"
    tab.click("Save course")
    expect leg_lengths(coach, 2027)[0] == 9
  })
}

test "of two coaches who change the detours at once, just one succeeds" with scenarios {
  play(() => {
    coaches = [team_with_bypass().coach, invited("Oda", :coach).0]
    seen = TypedCourse(edition_of(coaches[0], 2027).course)
    lineup = Seen.of(coaches[0].send(Server.lineups.of_year(2027)))
    wanted = [as_rows([]), as_rows([bypass, shortcut])]
    statuses = simulate(only: [], () => tasks.map_index(2, i => {
      change = Edit.of(seen, TypedCourse { ..seen, detours: wanted[i] })
      coaches[i].post_call(Server.years.move_handovers(2027, lineup, change)).status()
    }))

    saved = edition_of(coaches[0], 2027).course.detours
    expect statuses == wanted.map(rows => if rows == saved { 200 } else { 400 })
  })
}

test "a change of detours stops a lineup once, and it keeps its choices" with scenarios, test_tabs {
  set_time_limit(5m)
  play(() => {
    Team { coach, ben_id, .. } = team_with_bypass()
    tab = invited("Mio", :manager).0.open_tab("/course/2027/lineup")
    tab.type("Leg 2", "Ben")
    wait(2s)
    (detours, shown): (List<Detour>, Text) = each(
      ([Detour { ..bypass, length: 3.5 }], "A to B · 10.5 km · by Bypass"),
      ([Detour { ..bypass, leaves: 5, rejoins: 7 }], "A to B · 10.2 km · by Bypass"),
      ([], "A to B · 9.0 km"),
    )

    move_to(coach, 2027, bypass_year_points, detours: detours)
    if each(false, true) { tab.reload() } else { wait(10s) }
    tab.click("Save lineup")
    expect coach.send(Server.lineups.of_year(2027))[1].runner_id is none
    expect tab.screen().contains("legs have changed") and tab.value("Leg 2") == "Ben"
    expect tab.texts(css(".tiles small.muted"))[0] == shown
    tab.click("Save lineup")
    expect coach.send(Server.lineups.of_year(2027))[1].runner_id == ben_id
  })
}
