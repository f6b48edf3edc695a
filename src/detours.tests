// Notes and briefings on courses that have detours.
import calls { Edit, Seen }
import tasks
import test_tabs { BrowserTab, css, wait }
import server/scenarios { TestClient, kill, start }
import ../share/course { as_rows, course_at }
import ../share/detour { Detour }
import ../share/note { Writing }
import ../share/road { Km }
import ../share/route { bypass }
import ../share/typed_course { TypedCourse }
import ./helpers/accounts { invited, signed_in }
import ./helpers/courses { add_year, edition_of, move_to, remove_year, set_lineup }
import ./helpers/reading { briefed, gaps, off_course }
import ./helpers/screens { drawn_at, fill_in, open_form, warnings, words_field }
import ./helpers/teams {
  Team, add_chies_notes, bypass_year_points, shortcut, small_team, team_with_bypass,
}
import ./helpers/writing { as_seen, rewrite, write }
import ./lineups
import ./main { play }
import ./notes
import ./years

fn leg_lengths(reader: TestClient, year: Int) -> List<Km> {
  edition_of(reader, year).course.legs().map(leg => leg.length())
}

test "a briefing has the parts of each note that its leg runs, even after a restart"
    with scenarios {
  play(() => {
    coach = team_with_bypass().coach
    kill()
    start([])
    expect leg_lengths(coach, 2027) == [10.2, 11, 10]
    expect briefed(coach, 2027, 1) == ["Wind 3.0–4.0 km, 7.2–8.2 km", "Hill 9.2–10.2 km"]
    expect gaps(coach, 2027, 1) == "0.0–3.0 km, 4.0–7.2 km, 8.2–9.2 km"
    expect briefed(coach, 2027, 2) == ["Hill 0.0–1.0 km", "Gate 4.0 km"]
    expect off_course(coach, 2027) == ["Bridge"]
    expect briefed(coach, 2026, 1) == ["Wind 3.0–7.0 km", "Bridge 5.0 km", "Hill 8.0–10.0 km"]
    expect briefed(coach, 2026, 2) == ["Gate 3.0 km"] and off_course(coach, 2026).is_empty()
  })
}

test "a note belongs to the road that its writer ran" with scenarios {
  play(() => {
    chie = team_with_bypass().chie
    add_chies_notes(chie)
    expect briefed(chie, 2027, 1) == [
      "Rough 3.0–8.0 km",
      "Wind 3.0–4.0 km, 7.2–8.2 km",
      "Crosswind 4.0–7.2 km",
      "Tunnel 5.0 km",
      "Sign 7.2 km",
      "Hill 9.2–10.2 km",
    ]
    expect briefed(chie, 2026, 1) == [
      "Rough 3.0–4.0 km, 6.0–6.8 km",
      "Wind 3.0–7.0 km",
      "Bridge 5.0 km",
      "Sign 6.0 km",
      "Hill 8.0–10.0 km",
    ]
    expect off_course(chie, 2026) == ["Crosswind", "Tunnel"]
    _ = write(chie, 2027, 1, 10.2, none, "Line")
    expect write(chie, 2027, 1, 10.201, none, "No") fails e
      and e.message == "Leg 1 runs from 0 to 10.2 km."
  })
}

test "an edit is measured on the route that its note was written from" with scenarios {
  play(() => {
    Team { coach, chie, .. } = team_with_bypass()
    id = write(chie, 2027, 1, 9, none, "Post")
    move_to(coach, 2027, bypass_year_points)
    was = chie.send(Server.notes.one(id)).writing
    expect was.from == 9
    _ = rewrite(chie, id, was, Writing { ..was, from: 5, to: 10.2 })
    expect briefed(chie, 2027, 1).has("Post 6.0–9.0 km")
    move_to(coach, 2027, bypass_year_points, detours: [bypass])
    expect briefed(chie, 2027, 1).has("Post 5.0–10.2 km")
  })
}

test "a note keeps its writer's distances past a shortcut, on a leg that starts before km 0"
    with scenarios, test_tabs {
  play(() => {
    Team { coach, aiko, .. } = small_team()
    move_to(coach, 2026, [-2, 9, 20], detours: [
      Detour { ..shortcut, leaves: 4, rejoins: 8, length: 1 },
    ])
    move_to(coach, 2027, [0, 9, 20])
    id = write(aiko, 2026, 1, 5, 8, "Hill")
    tab = aiko.open_tab("/notes")
    expect tab.is_visible("3.0–4.0 km, then 0.0–1.0 km along Shortcut, then 8.0–9.0 km")
    tab.visit("/notes/{id}/edit")
    expect (tab.value("At km"), tab.value("Until km")) == ("5.000", "8.000")
    tab.type("Until km", "8.001")
    tab.click("Save note")
    expect tab.texts(css(".field-error")) == ["Leg 1 runs from 0 to 8.0 km."]
    expect briefed(aiko, 2027, 1) == ["Hill 3.0–4.0 km, 8.0–9.0 km"]
    expect briefed(aiko, 2027, 2).is_empty()
  })
}

test "a note's own screen and the notebook name the detours that it's on"
    with scenarios, test_tabs {
  play(() => {
    chie = team_with_bypass().chie
    add_chies_notes(chie)
    tab = chie.open_tab("/course/2026")
    expect tab.texts(css(".off-course li"))
      == ["Crosswind 0.0–3.2 km along Bypass", "Tunnel 1.0 km along Bypass"]
    tab.click("Tunnel")
    expect tab.is_visible("Leg 1 in 2027, 5.0 km from A, on Bypass")
    expect tab.texts(css(".list li"))
      == ["In 2027: leg 1 at 5.0 km, on Bypass", "In 2026: off the course, on Bypass"]

    tab.click("All notes")
    expect tab.texts(css("tbody tr", showing: "Bypass")) == [
      "Rough Surface 3.0–4.0 km, then 0.0–3.2 km along Bypass, then 6.0–6.8 km Chie 2027 In use",
      "Crosswind Wind 0.0–3.2 km along Bypass Chie 2027 In use",
      "Tunnel Landmark 1.0 km along Bypass Chie 2027 In use",
    ]
    tab.click("Rough")
    expect tab.texts(css(".list li")) == [
      "In 2027: leg 1 at 3.0–8.0 km, partly on Bypass",
      "In 2026: leg 1 at 3.0–4.0 km, then leg 1 at 6.0–6.8 km. Partly on another route (Bypass).",
    ]
  })
}

test "what's on another route is left out of how far a note goes beyond a leg"
    with scenarios, test_tabs {
  play(() => {
    Team { coach, chie, .. } = team_with_bypass()
    _ = write(chie, 2027, 1, 3, 8, "Rough", kind: :surface)
    move_to(coach, 2027, [3.25, 3.5, 6.5, 6.75], detours: [bypass])
    tab = chie.open_tab("/course/2027/legs/1")
    expect entries(tab) == [
      "0.0–0.25 km Surface Rough Chie · 2027, leg 1 Begins 0.25 km before this leg Goes on 4.5 km past this leg",
      "0.0–0.25 km Wind Wind Aiko · 2026, leg 1 Begins 0.25 km before this leg Goes on 1.5 km past this leg Partly on another route",
    ]

    tab.click("Leg 2 →")
    expect entries(tab) == [
      "0.0–0.5 km Wind Wind Aiko · 2026, leg 1 Begins 0.5 km before this leg Partly on another route",
      "0.0–4.2 km Surface Rough Chie · 2027, leg 1 Partly on Bypass Begins 0.5 km before this leg Goes on 0.3 km past this leg",
      "3.7–4.2 km Wind Wind Aiko · 2026, leg 1 Goes on 0.5 km past this leg Partly on another route",
    ]

    tab.click("Leg 3 →")
    expect entries(tab)[1].contains("Begins 1.5 km before this leg")
  })
}

fn entries(tab: BrowserTab) -> List<Text> { tab.texts(css(".timeline .entry")) }

test "a briefing says where each detour begins and ends, and times go by the route"
    with scenarios, test_tabs {
  play(() => {
    coach = team_with_bypass().coach
    tab = coach.open_tab("/course/2027/legs/1?target=3:20")
    expect tab.texts(css(".stats dd")) == ["Chie", "10.2 km", "2", "7.2 km"]
    expect tab.texts(css(".timeline > li")) == [
      "0.0 km 0:00 Start at A",
      "0.0–3.0 km 0:00 Nobody has described these 3.0 km. Ask Aiko. Describe it",
      "3.0–4.0 km 10:00 Wind Wind Aiko · 2026, leg 1 Partly on another route",
      "4.0 km 13:20 Bypass begins This detour is 3.2 km long.",
      "4.0–7.2 km 13:20 Nobody has described these 3.2 km. Describe it",
      "7.2 km 24:00 Bypass ends",
      "7.2–8.2 km 24:00 Wind Wind Aiko · 2026, leg 1 Partly on another route",
      "8.2–9.2 km 27:20 Nobody has described these 1.0 km. Ask Aiko. Describe it",
      "9.2–10.2 km 30:40 Climb Hill Aiko · 2026, leg 1 Goes on 1.0 km past this leg",
      "10.2 km 34:00 Hand over at B",
    ]
    expect tab.count(css(".screen-only .junction, .junction.screen-only")) == 0
    expect drawn_at(tab, "Detour, 4.0–7.2 km: Bypass") == "left: 39.21%; width: 31.37%;"
    second_part = tab.attribute("Wind, 7.2–8.2 km: Wind", "href") else panic("no link")
    expect tab.texts(css("{second_part} .distance")) == ["7.2–8.2 km 24:00"]

    move_to(coach, 2027, bypass_year_points, detours: [bypass, shortcut])
    tab.visit("/course/2027/legs/1")
    expect tab.texts(css(".junction .body strong"))
      == ["Bypass begins", "Bypass ends", "Shortcut begins", "Shortcut ends"]
  })
}

test "the charts of a course and the years mark a detour over the road that it bypasses"
    with scenarios, test_tabs {
  play(() => {
    chie = team_with_bypass().chie
    _ = write(chie, 2027, 1, 5.6, none, "Tunnel", kind: :landmark)
    (tab, mark) = (chie.open_tab("/"), "2027, Bypass: 3.2 km in place of road 4.0–6.0 km")
    expect tab.texts(css(".stats dd")) == ["31.2 km", "3", "4", "27.2 km"]
    expect tab.texts(css("tbody tr", showing: "Leg")) == [
      "Leg 1: A to B Chie 10.2 km 3 7.2 km",
      "Leg 2: B to C Nobody yet 11.0 km 2 10.0 km",
      "Leg 3: C to D Nobody yet 10.0 km 0 10.0 km",
    ]
    expect tab.texts(css(".off-course li")) == ["Bridge"]
    expect drawn_at(tab, mark) == "left: 13.33%; width: 6.66%;"
    expect drawn_at(tab, "Wind, 6.0–7.0 km: Wind") == "left: 20%; width: 3.33%;"
    expect drawn_at(tab, "Landmark, 1.6 km along Bypass: Tunnel") == "left: 16.66%; width: 0%;"
    expect drawn_at(tab, "Undescribed, leg 1 at 8.2–9.2 km") == "left: 23.33%; width: 3.33%;"

    tab.click("Years")
    expect tab.texts(css(".list small"))
      == ["3 legs · 31.2 km · A to D", "3 legs · 30.0 km · A to D"]
    expect drawn_at(tab, mark) == "left: 13.33%; width: 6.66%;"
    expect tab.texts(css(".detour-name")) == ["Bypass"]
  })
}

// ## Old screens

fn corners(reader: TestClient) -> List<Text> {
  briefed(reader, 2027, 1).filter(it => it.starts_with("Corner"))
}

test "a note goes by the detours that its form showed, through a reload and an edit"
    with scenarios, test_tabs {
  set_time_limit(2m)
  play(() => {
    Team { coach, chie, .. } = team_with_bypass()
    (first, second) = (open_form(chie, 2027, 1), open_form(chie, 2027, 1))
    fill_in(second, "9", "", text: "Corner two", kind: :corner)
    wait(2s)
    move_to(coach, 2027, bypass_year_points)
    fill_in(first, "5", "", text: "Corner one", kind: :corner)
    first.click("Save note")
    second.reload()
    expect second.screen().contains("The coach has changed this leg.")
    expect second.is_visible("In 2027: leg 1 at 7.8 km") and second.is_visible("Bypass")
    second.click("Save note")
    expect off_course(chie, 2027) == ["Corner one"] and corners(chie) == ["Corner two 7.8 km"]

    for note in chie.send(Server.notes.list()).filter(it => it.kind is :corner) {
      first.visit("/notes/{note.id}/edit")
      first.type(words_field, "{note.text}!")
      first.click("Save note")
    }

    expect off_course(chie, 2027) == ["Corner one!"] and corners(chie) == ["Corner two! 7.8 km"]

    fresh = open_form(chie, 2027, 1)
    move_to(coach, 2027, bypass_year_points, detours: [bypass])
    fill_in(fresh, "8", "", text: "Corner three", kind: :corner)
    fresh.click("Save note")
    expect corners(chie) == ["Corner one! 5.0 km", "Corner two! 9.0 km", "Corner three 9.2 km"]
  })
}

// ## Who knows the road

fn gap_rows(tab: BrowserTab) -> List<Text> { tab.texts(css(".timeline .gap")) }

test "past runners are asked about, and offered, only the road that they ran"
    with scenarios, test_tabs {
  play(() => {
    aiko = team_with_bypass().aiko
    wind = aiko.send(Server.notes.list())[0].id
    aiko.send(Server.notes.set_retired(as_seen(aiko, wind), true))
    tab = aiko.open_tab("/course/2027/legs/1")
    expect gap_rows(tab) == ["0.0–9.2 km Nobody has described these 9.2 km. Describe it"]
    expect tab.texts(css(".other-runs li")) == ["Aiko 2026, leg 1 0.0–4.0 km, 7.2–10.2 km"]
    tab.click("Describe it")
    expect tab.is_visible("Add notes to leg 1, 2026")
    expect (tab.value("At km"), tab.value("Until km")) == ("0.000", "4.000")
    tab.visit("/")
    expect tab.texts(css(".own-runs .button")) == ["0.0–4.0 km", "6.0–8.0 km"]

    aiko.send(Server.notes.set_retired(as_seen(aiko, wind), false))
    tab.visit("/course/2027/legs/1")
    expect gap_rows(tab)[1] == "4.0–7.2 km Nobody has described these 3.2 km."
    tab.click(css("#gap-8200 a"))
    expect (tab.value("At km"), tab.value("Until km")) == ("7.000", "8.000")
  })
}

test "someone who ran a detour is asked about it only in years that take the same one"
    with scenarios, test_tabs {
  play(() => {
    Team { coach, chie, .. } = team_with_bypass()
    add_year(coach, 2028, [4, 6], detours: [bypass])
    expect gap_rows(coach.open_tab("/course/2028/legs/1"))
      == ["0.0–3.2 km Nobody has described these 3.2 km. Ask Chie. Describe it"]
    tab = chie.open_tab("/")
    expect tab.texts(css(".own-runs .button")) == ["4.0–7.2 km"]

    move_to(coach, 2028, [4, 6], detours: [Detour { ..bypass, length: 3.3 }])
    tab.reload()
    expect tab.count(css(".own-runs .button")) == 0
    tab.visit("/course/2028/legs/1")
    expect tab.is_visible("Nobody is down for it in another year.")
  })
}

// ## Entering detours

test "a detour that doesn't fit is refused, with the reason at that detour" with scenarios {
  play(() => {
    coach = team_with_bypass().coach
    before = edition_of(coach, 2027)
    passes_b = "A detour has to lie within one leg, and this one passes B, at"
    cases: List<(Km, Km, Text, Text)> = [
      (5, 7, "leaves", "This overlaps Bypass, at 4.0–6.0 km."),
      (8, 10, "leaves", "{passes_b} 9.0 km."),
      (29, 31, "rejoins", "This is past the finish, at 30.0 km."),
      (-1, 1, "leaves", "This is before the start, at 0.0 km."),
      (7, 7, "rejoins", "It has to rejoin further along than it leaves."),
    ]

    for (leaves, rejoins, field, reason) in cases {
      both = [bypass, Detour { ..shortcut, leaves, rejoins }]
      expect move_to(coach, 2027, bypass_year_points, detours: both) fails e
        and (e.field else "", e.message) == ("detours[1].detour.{field}", reason)
      expect coach.send(Server.years.add(2028, before.course.points, as_rows(both))) fails e
        and e.message == reason
    }

    expect move_to(coach, 2027, [0, 5, 20, 30], detours: [bypass]) fails e
      and e.field == "detours[0].detour.leaves"
      and e.message == "{passes_b} 5.0 km."
    (manager, _) = invited("Mio", :manager)
    expect move_to(manager, 2027, bypass_year_points, detours: [bypass, shortcut]) fails e
      and e.kind is :forbidden
    expect coach.send(Server.years.list()).first() == before

    move_to(coach, 2027, bypass_year_points, detours: [shortcut, bypass])
    expect leg_lengths(coach, 2027) == [8.7, 11, 10]
    expect briefed(coach, 2027, 1) == ["Wind 3.0–4.0 km"]
    expect gaps(coach, 2027, 1) == "0.0–3.0 km, 4.0–8.7 km"
    expect briefed(coach, 2027, 2) == ["Hill 0.0–1.0 km", "Gate 4.0 km"]
  })
}

test "a year can have 100 detours, each listed once" with scenarios {
  play(() => {
    (coach, points) = (signed_in("coach"), course_at([0, 101]).points)
    rows = as_rows(List.filled_by(101, i => {
      Detour { name: "X", leaves: Km(i), rejoins: Km(i + 1), length: 100 }
    }))

    expect coach.send(Server.years.add(2027, points, rows)) fails e
      and e.field == "detours[100].detour.name"
      and e.message == "A year can have at most 100 detours."
    expect coach.send(Server.years.add(2027, points, [rows[0], rows[0]])) fails e
      and e.message == "A detour is listed twice."
    coach.send(Server.years.add(2027, points, rows[..100]))
    expect leg_lengths(coach, 2027) == [10_001]
  })
}

fn type_detour(tab: BrowserTab, row: Int, leaves: Str, rejoins: Str, length: Str) {
  tab.type("Detour {row}: leaves at road km", leaves)
  tab.type("Detour {row}: rejoins at road km", rejoins)
  tab.type("Detour {row}: length in km", length)
}

fn lengths_shown(tab: BrowserTab) -> List<Text> { tab.texts(css(".leg-length")) }

fn faults_in(tab: BrowserTab, row: Int) -> List<Text> {
  tab.texts(css("fieldset.detour:nth-of-type({row}) .field-error"))
}

test "the form shows each leg's real length, and each fault at its detour"
    with scenarios, test_tabs {
  set_time_limit(2m)
  play(() => {
    coach = team_with_bypass().coach
    (before, tab) =
      (edition_of(coach, 2027), coach.open_tab(each("/years/2027/edit", "/years/new")))
    expect lengths_shown(tab) == ["Leg 1 · 10.2 km", "Leg 2 · 11.0 km", "Leg 3 · 10.0 km"]
    expect tab.screen().contains("the same road exactly when all three distances match")
    tab.click("Add a detour")
    type_detour(tab, 2, "6", "9", "1.5")
    expect lengths_shown(tab)[0] == "Leg 1 · 8.7 km"
    tab.type("Detour 2: name", "Shortcut")
    for (leaves, rejoins, length, reason) in [
      ("7", "8", "0", "Enter a length from 0.001 to 100 km."),
      ("7", "8", "100.001", "Enter a length from 0.001 to 100 km."),
      ("7", "7", "1", "It has to rejoin further along than it leaves."),
      ("5", "7", "1", "This overlaps Bypass, at 4.0–6.0 km."),
    ] {
      type_detour(tab, 2, leaves, rejoins, length)
      tab.click("Save course")
      expect faults_in(tab, 2) == [reason] and faults_in(tab, 1).is_empty()
    }

    expect lengths_shown(tab)[0] == "Leg 1" and coach.send(Server.years.list()).first() == before
    type_detour(tab, 2, "0", "4", "0.001")
    tab.click("Save course")
    saved = coach.send(Server.years.list())[0].course
    expect saved.detours.map(row => row.detour.name) == ["Shortcut", "Bypass"]
  })
}

test "the form measures the legs that make sense, and names no runner until the whole course does"
    with scenarios, test_tabs {
  play(() => {
    tab = team_with_bypass().coach.open_tab("/years/2026/edit")
    tab.type("Handover 1: road km", "22")
    tab.click("Add a detour")
    tab.type("Detour 1: name", "Loop")
    type_detour(tab, 1, "29", "31", "3")
    expect lengths_shown(tab) == ["Leg 1 · 22.0 km", "Leg 2", "Leg 3"]
    tab.click("Save course")
    expect tab.texts(css(".field-error")) == ["This has to be further along than B, at 22.0 km."]
    expect warnings(tab).is_empty()

    tab.type("Handover 2: road km", "25")
    expect lengths_shown(tab) == ["Leg 1 · 22.0 km", "Leg 2 · 3.0 km", "Leg 3"]
    tab.click("Save course")
    expect tab.texts(css(".field-error")) == ["This is past the finish, at 30.0 km."]
    expect warnings(tab).is_empty()

    tab.type("Detour 1: rejoins at road km", "30")
    expect lengths_shown(tab)[2] == "Leg 3 · 7.0 km"
    expect warnings(tab) == [
      "Ben keeps leg 2, but goes from “B to C” (10.0–20.0 km) to “B to C” (22.0–25.0 km), which share no road. Check the lineup afterwards.",
    ]
  })
}

test "a new year keeps a detour's notes under a new name, and not with a new length"
    with scenarios, test_tabs {
  set_time_limit(2m)
  play(() => {
    Team { coach, chie, .. } = team_with_bypass()
    add_chies_notes(chie)
    (before, tab) = (briefed(coach, 2027, 1), coach.open_tab("/years/new"))
    expect (tab.value("Year"), tab.value("Detour 1: name")) == ("2028", "Bypass")
    tab.type("Start: road km", "1")
    tab.type("Detour 1: name", "New road")
    tab.click("Save course")
    expect leg_lengths(coach, 2028)[0] == 9.2
      and briefed(coach, 2028, 1) == [
        "Rough 2.0–7.0 km",
        "Wind 2.0–3.0 km, 6.2–7.2 km",
        "Crosswind 3.0–6.2 km",
        "Tunnel 4.0 km",
        "Sign 6.2 km",
        "Hill 8.2–9.2 km",
      ]

    tab.visit("/course/2028/legs/1")
    expect entries(tab).has("4.0 km Landmark Tunnel Chie · 2027, leg 1 On New road")
    tab.visit("/years/2028/edit")
    tab.type("Detour 1: length in km", "3.3")
    tab.click("Save course")
    expect off_course(coach, 2028) == ["Crosswind", "Tunnel", "Bridge"]
    expect briefed(coach, 2028, 1) == [
      "Rough 2.0–3.0 km, 6.3–7.1 km",
      "Wind 2.0–3.0 km, 6.3–7.3 km",
      "Sign 6.3 km",
      "Hill 8.3–9.3 km",
    ]
    tab.visit("/course/2028/legs/1")
    expect gap_rows(tab)[1] == "3.0–6.3 km Nobody has described these 3.3 km. Describe it"
    expect briefed(coach, 2027, 1) == before
  })
}

test "the form offers each detour that other years take, and names who'd keep none of their road"
    with scenarios, test_tabs {
  set_time_limit(2m)
  play(() => {
    Team { coach, aiko_id, ben_id, .. } = team_with_bypass()
    add_year(coach, 2024, [0, 10], detours: [Detour { ..bypass, name: "Old name" }, shortcut])
    add_year(coach, 2025, [0, 4, 6, 10])
    set_lineup(coach, 2025, [aiko_id, ben_id, ""])
    tab = coach.open_tab("/years/2025/edit")
    offers = css(".offers li > div")
    expect tab.texts(offers) == [
      "Bypass 3.2 km in place of road 4.0–6.0 km · 2027, 2024",
      "Shortcut 1.5 km in place of road 6.0–9.0 km · 2024",
    ]

    tab.click("Take it too: Bypass, 3.2 km in place of road 4.0–6.0 km")
    wait(2s)
    if each(false, true) { tab.reload() }
    expect tab.count(offers) == 1
      and warnings(tab) == [
        "Ben keeps leg 2, but goes from “B to C” (4.0–6.0 km) to “B to C” (4.0–6.0 km, with Bypass, 3.2 km in place of road 4.0–6.0 km), which share no road. Check the lineup afterwards.",
      ]

    tab.click("Save course")
    expect edition_of(coach, 2025).course.route().detours == [bypass]
    tab.visit("/years/2025/edit")
    tab.type("Detour 1: name", "New road")
    expect warnings(tab).is_empty()
    tab.type("Detour 1: length in km", "3.3")
    expect warnings(tab).size == 1
    tab.click("Remove detour 1")
    expect warnings(tab).size == 1
  })
}

test "a coach's save keeps the detour that another has just added" with scenarios, test_tabs {
  set_time_limit(2m)
  play(() => {
    (coach, (oda, _)) = (team_with_bypass().coach, invited("Oda", :coach))
    tab = coach.open_tab("/years/2027/edit")
    tab.type("Detour 1: length in km", "3.5")
    move_to(oda, 2027, bypass_year_points, detours: [bypass, shortcut])
    wait(each(0s, 5s))
    tab.click("Save course")
    expect leg_lengths(coach, 2027)[0] == 8.7 and tab.value("Detour 2: name") == "Shortcut"
    tab.click("Save course")
    expect leg_lengths(coach, 2027)[0] == 9
  })
}

test "of two coaches who change the detours at once, just one succeeds" with scenarios {
  play(() => {
    coaches = [team_with_bypass().coach, invited("Oda", :coach).0]
    seen = TypedCourse(edition_of(coaches[0], 2027).course)
    lineup = Seen.of(coaches[0].send(Server.lineups.of_year(2027)))
    wanted = [as_rows([]), as_rows([bypass, shortcut])]
    statuses = simulate(only: [], () => tasks.map_index(2, i => {
      change = Edit.of(seen, TypedCourse { ..seen, detours: wanted[i] })
      coaches[i].post_call(Server.years.move_handovers(2027, lineup, change)).status()
    }))

    saved = edition_of(coaches[0], 2027).course.detours
    expect statuses == wanted.map(rows => if rows == saved { 200 } else { 400 })
  })
}

test "a change of detours stops a lineup once, and it keeps its choices" with scenarios, test_tabs {
  set_time_limit(5m)
  play(() => {
    Team { coach, ben_id, .. } = team_with_bypass()
    tab = invited("Mio", :manager).0.open_tab("/course/2027/lineup")
    tab.type("Leg 2", "Ben")
    wait(2s)
    (detours, shown): (List<Detour>, Text) = each(
      ([Detour { ..bypass, length: 3.5 }], "A to B · 10.5 km · by Bypass"),
      ([Detour { ..bypass, leaves: 5, rejoins: 7 }], "A to B · 10.2 km · by Bypass"),
      ([], "A to B · 9.0 km"),
    )

    move_to(coach, 2027, bypass_year_points, detours: detours)
    if each(false, true) { tab.reload() } else { wait(10s) }
    tab.click("Save lineup")
    expect coach.send(Server.lineups.of_year(2027))[1].runner_id is none
    expect tab.screen().contains("legs have changed") and tab.value("Leg 2") == "Ben"
    expect tab.texts(css(".tiles small.muted"))[0] == shown
    tab.click("Save lineup")
    expect coach.send(Server.lineups.of_year(2027))[1].runner_id == ben_id
  })
}

// ## Renaming a detour

const named_points: List<Km> = [0, 4, 14, 20]
const south = Detour { name: "South Road", leaves: 5, rejoins: 6, length: 2 }
const north = Detour { name: "North Road", leaves: 8, rejoins: 9, length: 2 }

test "a note's detour goes by the name that its year now gives it" with scenarios, test_tabs {
  play(() => {
    Team { coach, chie, .. } = small_team()
    move_to(coach, 2026, named_points)
    move_to(coach, 2027, named_points, detours: [south, north])
    id = write(chie, 2027, 2, 2, none, "Tunnel")
    swapped = [Detour { ..south, name: north.name }, Detour { ..north, name: south.name }]
    move_to(coach, 2027, named_points, detours: swapped)
    is_taken_out = each(false, true)
    if is_taken_out { move_to(coach, 2027, named_points) }

    name = if is_taken_out { "South Road" } else { "North Road" }
    tab = chie.open_tab("/notes/{id}")
    expect tab.is_visible("Leg 2 in 2027, 2.0 km from B, on {name}")
    expect tab.is_visible("{name} is a detour of 2.0 km in place of road 5.0–6.0 km.")
    expect tab.is_visible("In 2026: off the course, on {name}")
    expect tab.is_visible("Measure it again") == is_taken_out
    tab.visit("/notes")
    expect tab.texts(css("tbody tr")) == ["Tunnel Climb 1.0 km along {name} Chie 2027 In use"]
    tab.visit("/course/2026")
    expect tab.texts(css(".off-course li")) == ["Tunnel 1.0 km along {name}"]
  })
}

// What becomes of "Old Road" in the year that it was written from, and what that makes its name.
table Fate     | own_name: Str {
  kept         | "Old Road"
  renamed      | "Own Road"
  in_other_leg | "Own Road"
  reentered    | "Own Road"
  remeasured   | "Old Road"
  taken_out    | "Old Road"
  year_removed | "Old Road"
}

fn names_in(texts: [Text]) -> List<Text> {
  known: List<Text> = ["Old Road", "Own Road", "Their Road"]
  known.filter(name => texts.any(text => text.contains(name)))
}

// Ben's tunnel is on a detour of 2026, and his hill is partly on it. 2027 may take it too.
test "every screen names a detour as the year shown does, or else its note's year, or its writer"
    with scenarios, test_tabs {
  set_time_limit(5m)
  play(() => {
    (Team { coach, ben, .. }, fate, is_shared) = (small_team(), each(Fate.all), each(false, true))
    (old_road, own_road) =
      (Detour { ..south, name: "Old Road" }, Detour { ..south, name: "Own Road" })
    move_to(coach, 2026, named_points, detours: [old_road])
    (tunnel, _) = (write(ben, 2026, 2, 2, none, "Tunnel"), write(ben, 2026, 2, 2, 4, "Hill"))
    if is_shared {
      move_to(coach, 2027, named_points, detours: [Detour { ..south, name: "Their Road" }])
    }

    match fate {
      :kept => {}
      :renamed => move_to(coach, 2026, named_points, detours: [own_road, north])
      :in_other_leg => move_to(coach, 2026, [0, 7, 14, 20], detours: [own_road])
      :remeasured => move_to(coach, 2026, named_points, detours: [Detour { ..own_road, length: 3 }])
      :taken_out => move_to(coach, 2026, named_points)
      :reentered | :year_removed => remove_year(coach, 2026)
    }

    if fate is :reentered { add_year(coach, 2026, named_points, detours: [own_road]) }
    own: List<Text> = [Text(fate.own_name)]
    in_2027: List<Text> = if is_shared { ["Their Road"] } else { own }

    tab = ben.open_tab("/notes/{tunnel}")
    for part in ["main > header p", ".card:has(.note-text)"] {
      expect names_in(tab.texts(css(part))) == own
    }

    expect tab.is_visible("Climb, 1.0 km along {own[0]}: Tunnel")
    lines = tab.texts(css("main > .list li"))
    expect names_in(lines[..1]) == in_2027
    if fate is not :year_removed { expect names_in(lines[1..]) == own }

    tab.click("Edit")
    expect tab.texts(css(".detour-name")) == ["Old Road"]
    expect names_in(tab.texts(css(".distances [role=status]"))) == in_2027
    tab.visit("/notes")
    expect names_in(tab.texts(css("tbody tr"))) == own
    tab.visit("/course/2027")
    expect names_in(tab.texts(css(".off-course li, .detour-name"))) == in_2027
    tab.visit("/course/2027/legs/2")
    expect names_in(entries(tab)) == in_2027
  })
}
