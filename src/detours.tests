// Notes and briefings on courses that have detours.
import test_tabs { css, wait }
import server/scenarios { TestClient, kill, start }
import ../share/detour { Detour }
import ../share/note { Writing }
import ../share/route { bypass }
import ./helpers/courses { add_year, leg_lengths, move_to }
import ./helpers/reading { briefed, gaps, off_course }
import ./helpers/screens { drawn_at, entry_rows, fill_in, gap_rows, open_form, words_field }
import ./helpers/teams {
  Team, add_chies_notes, bypass_year_points, shortcut, small_team, team_with_bypass,
}
import ./helpers/writing { as_seen, rewrite, write }
import ./main { play }
import ./notes

// ## Where notes fall

test "a briefing has the parts of each note that its leg runs, even after a restart"
    with scenarios {
  play(() => {
    coach = team_with_bypass().coach
    kill()
    start([])
    expect leg_lengths(coach, 2027) == [10.2, 11, 10]
    expect briefed(coach, 2027, 1) == ["Wind 3.0–4.0 km, 7.2–8.2 km", "Hill 9.2–10.2 km"]
    expect gaps(coach, 2027, 1) == "0.0–3.0 km, 4.0–7.2 km, 8.2–9.2 km"
    expect briefed(coach, 2027, 2) == ["Hill 0.0–1.0 km", "Gate 4.0 km"]
    expect off_course(coach, 2027) == ["Bridge"]
    expect briefed(coach, 2026, 1) == ["Wind 3.0–7.0 km", "Bridge 5.0 km", "Hill 8.0–10.0 km"]
    expect briefed(coach, 2026, 2) == ["Gate 3.0 km"] and off_course(coach, 2026).is_empty()
  })
}

test "a note belongs to the road that its writer ran" with scenarios {
  play(() => {
    chie = team_with_bypass().chie
    add_chies_notes(chie)
    expect briefed(chie, 2027, 1) == [
      "Rough 3.0–8.0 km",
      "Wind 3.0–4.0 km, 7.2–8.2 km",
      "Crosswind 4.0–7.2 km",
      "Tunnel 5.0 km",
      "Sign 7.2 km",
      "Hill 9.2–10.2 km",
    ]
    expect briefed(chie, 2026, 1) == [
      "Rough 3.0–4.0 km, 6.0–6.8 km",
      "Wind 3.0–7.0 km",
      "Bridge 5.0 km",
      "Sign 6.0 km",
      "Hill 8.0–10.0 km",
    ]
    expect off_course(chie, 2026) == ["Crosswind", "Tunnel"]
    _ = write(chie, 2027, 1, 10.2, none, "Line")
    expect write(chie, 2027, 1, 10.201, none, "No") fails e
      and e.message == "Leg 1 runs from 0 to 10.2 km."
  })
}

test "an edit is measured on the route that its note was written from" with scenarios {
  play(() => {
    Team { coach, chie, .. } = team_with_bypass()
    id = write(chie, 2027, 1, 9, none, "Post")
    move_to(coach, 2027, bypass_year_points)
    was = chie.send(Server.notes.one(id)).writing
    expect was.from == 9
    _ = rewrite(chie, id, was, Writing { ..was, from: 5, to: 10.2 })
    expect briefed(chie, 2027, 1).has("Post 6.0–9.0 km")
    move_to(coach, 2027, bypass_year_points, detours: [bypass])
    expect briefed(chie, 2027, 1).has("Post 5.0–10.2 km")
  })
}

test "a note keeps its writer's distances past a shortcut, on a leg that starts before km 0"
    with scenarios, test_tabs {
  play(() => {
    Team { coach, aiko, .. } = small_team()
    move_to(coach, 2026, [-2, 9, 20], detours: [
      Detour { ..shortcut, leaves: 4, rejoins: 8, length: 1 },
    ])
    move_to(coach, 2027, [0, 9, 20])
    id = write(aiko, 2026, 1, 5, 8, "Hill")
    tab = aiko.open_tab("/notes")
    expect tab.is_visible("3.0–4.0 km, then 0.0–1.0 km along Shortcut, then 8.0–9.0 km")
    tab.visit("/notes/{id}/edit")
    expect (tab.value("At km"), tab.value("Until km")) == ("5.000", "8.000")
    tab.type("Until km", "8.001")
    tab.click("Save note")
    expect tab.texts(css(".field-error")) == ["Leg 1 runs from 0 to 8.0 km."]
    expect briefed(aiko, 2027, 1) == ["Hill 3.0–4.0 km, 8.0–9.0 km"]
    expect briefed(aiko, 2027, 2).is_empty()
  })
}

// ## Briefings and charts

test "what's on another route is left out of how far a note goes beyond a leg"
    with scenarios, test_tabs {
  play(() => {
    Team { coach, chie, .. } = team_with_bypass()
    _ = write(chie, 2027, 1, 3, 8, "Rough", kind: :surface)
    move_to(coach, 2027, [3.25, 3.5, 6.5, 6.75], detours: [bypass])
    tab = chie.open_tab("/course/2027/legs/1")
    expect entry_rows(tab) == [
      "0.0–0.25 km Surface Rough Chie · 2027, leg 1 Begins 0.25 km before this leg Goes on 4.5 km past this leg",
      "0.0–0.25 km Wind Wind Aiko · 2026, leg 1 Begins 0.25 km before this leg Goes on 1.5 km past this leg Partly on another route",
    ]

    tab.click("Leg 2 →")
    expect entry_rows(tab) == [
      "0.0–0.5 km Wind Wind Aiko · 2026, leg 1 Begins 0.5 km before this leg Partly on another route",
      "0.0–4.2 km Surface Rough Chie · 2027, leg 1 Partly on Bypass Begins 0.5 km before this leg Goes on 0.3 km past this leg",
      "3.7–4.2 km Wind Wind Aiko · 2026, leg 1 Goes on 0.5 km past this leg Partly on another route",
    ]

    tab.click("Leg 3 →")
    expect entry_rows(tab)[1].contains("Begins 1.5 km before this leg")
  })
}

test "a briefing says where each detour begins and ends, and times go by the route"
    with scenarios, test_tabs {
  play(() => {
    coach = team_with_bypass().coach
    tab = coach.open_tab("/course/2027/legs/1?target=3:20")
    expect tab.texts(css(".stats dd")) == ["Chie", "10.2 km", "2", "7.2 km"]
    expect tab.texts(css(".timeline > li")) == [
      "0.0 km 0:00 Start at A",
      "0.0–3.0 km 0:00 Nobody has described these 3.0 km. Ask Aiko. Describe it",
      "3.0–4.0 km 10:00 Wind Wind Aiko · 2026, leg 1 Partly on another route",
      "4.0 km 13:20 Bypass begins This detour is 3.2 km long.",
      "4.0–7.2 km 13:20 Nobody has described these 3.2 km. Describe it",
      "7.2 km 24:00 Bypass ends",
      "7.2–8.2 km 24:00 Wind Wind Aiko · 2026, leg 1 Partly on another route",
      "8.2–9.2 km 27:20 Nobody has described these 1.0 km. Ask Aiko. Describe it",
      "9.2–10.2 km 30:40 Climb Hill Aiko · 2026, leg 1 Goes on 1.0 km past this leg",
      "10.2 km 34:00 Hand over at B",
    ]
    expect tab.count(css(".screen-only .junction, .junction.screen-only")) == 0
    expect drawn_at(tab, "Detour, 4.0–7.2 km: Bypass") == "left: 39.21%; width: 31.37%;"
    second_part = tab.attribute("Wind, 7.2–8.2 km: Wind", "href") else panic("no link")
    expect tab.texts(css("{second_part} .distance")) == ["7.2–8.2 km 24:00"]

    move_to(coach, 2027, bypass_year_points, detours: [bypass, shortcut])
    tab.visit("/course/2027/legs/1")
    expect tab.texts(css(".junction .body strong"))
      == ["Bypass begins", "Bypass ends", "Shortcut begins", "Shortcut ends"]
  })
}

test "the charts of a course and the years mark a detour over the road that it bypasses"
    with scenarios, test_tabs {
  play(() => {
    chie = team_with_bypass().chie
    _ = write(chie, 2027, 1, 5.6, none, "Tunnel", kind: :landmark)
    (tab, mark) = (chie.open_tab("/"), "2027, Bypass: 3.2 km in place of road 4.0–6.0 km")
    expect tab.texts(css(".stats dd")) == ["31.2 km", "3", "4", "27.2 km"]
    expect tab.texts(css("tbody tr", showing: "Leg")) == [
      "Leg 1: A to B Chie 10.2 km 3 7.2 km",
      "Leg 2: B to C Nobody yet 11.0 km 2 10.0 km",
      "Leg 3: C to D Nobody yet 10.0 km 0 10.0 km",
    ]
    expect tab.texts(css(".off-course li")) == ["Bridge"]
    expect drawn_at(tab, mark) == "left: 13.33%; width: 6.66%;"
    expect drawn_at(tab, "Wind, 6.0–7.0 km: Wind") == "left: 20%; width: 3.33%;"
    expect drawn_at(tab, "Landmark, 1.6 km along Bypass: Tunnel") == "left: 16.66%; width: 0%;"
    expect drawn_at(tab, "Undescribed, leg 1 at 8.2–9.2 km") == "left: 23.33%; width: 3.33%;"

    tab.click("Years")
    expect tab.texts(css(".list small"))
      == ["3 legs · 31.2 km · A to D", "3 legs · 30.0 km · A to D"]
    expect drawn_at(tab, mark) == "left: 13.33%; width: 6.66%;"
    expect tab.texts(css(".detour-name")) == ["Bypass"]
  })
}

// ## Old screens

fn corners(reader: TestClient) -> List<Text> {
  briefed(reader, 2027, 1).filter(it => it.starts_with("Corner"))
}

test "a note goes by the detours that its form showed, through a reload and an edit"
    with scenarios, test_tabs {
  set_time_limit(2m)
  play(() => {
    Team { coach, chie, .. } = team_with_bypass()
    (first, second) = (open_form(chie, 2027, 1), open_form(chie, 2027, 1))
    fill_in(second, "9", "", text: "Corner two", kind: :corner)
    wait(2s)
    move_to(coach, 2027, bypass_year_points)
    fill_in(first, "5", "", text: "Corner one", kind: :corner)
    first.click("Save note")
    second.reload()
    expect second.screen().contains("The coach has changed this leg.")
    expect second.is_visible("In 2027: leg 1 at 7.8 km") and second.is_visible("Bypass")
    second.click("Save note")
    expect off_course(chie, 2027) == ["Corner one"] and corners(chie) == ["Corner two 7.8 km"]

    for note in chie.send(Server.notes.list()).filter(it => it.kind is :corner) {
      first.visit("/notes/{note.id}/edit")
      first.type(words_field, "{note.text}!")
      first.click("Save note")
    }

    expect off_course(chie, 2027) == ["Corner one!"] and corners(chie) == ["Corner two! 7.8 km"]

    fresh = open_form(chie, 2027, 1)
    move_to(coach, 2027, bypass_year_points, detours: [bypass])
    fill_in(fresh, "8", "", text: "Corner three", kind: :corner)
    fresh.click("Save note")
    expect corners(chie) == ["Corner one! 5.0 km", "Corner two! 9.0 km", "Corner three 9.2 km"]
  })
}

// ## Who knows the road

test "past runners are asked about, and offered, only the road that they ran"
    with scenarios, test_tabs {
  play(() => {
    aiko = team_with_bypass().aiko
    wind = aiko.send(Server.notes.list())[0].id
    aiko.send(Server.notes.set_retired(as_seen(aiko, wind), true))
    tab = aiko.open_tab("/course/2027/legs/1")
    expect gap_rows(tab) == ["0.0–9.2 km Nobody has described these 9.2 km. Describe it"]
    expect tab.texts(css(".other-runs li")) == ["Aiko 2026, leg 1 0.0–4.0 km, 7.2–10.2 km"]
    tab.click("Describe it")
    expect tab.is_visible("Add notes to leg 1, 2026")
    expect (tab.value("At km"), tab.value("Until km")) == ("0.000", "4.000")
    tab.visit("/")
    expect tab.texts(css(".own-runs .button")) == ["0.0–4.0 km", "6.0–8.0 km"]

    aiko.send(Server.notes.set_retired(as_seen(aiko, wind), false))
    tab.visit("/course/2027/legs/1")
    expect gap_rows(tab)[1] == "4.0–7.2 km Nobody has described these 3.2 km."
    tab.click(css("#gap-8200 a"))
    expect (tab.value("At km"), tab.value("Until km")) == ("7.000", "8.000")
  })
}

test "someone who ran a detour is asked about it only in years that take the same one"
    with scenarios, test_tabs {
  play(() => {
    Team { coach, chie, .. } = team_with_bypass()
    add_year(coach, 2028, [4, 6], detours: [bypass])
    expect gap_rows(coach.open_tab("/course/2028/legs/1"))
      == ["0.0–3.2 km Nobody has described these 3.2 km. Ask Chie. Describe it"]
    tab = chie.open_tab("/")
    expect tab.texts(css(".own-runs .button")) == ["4.0–7.2 km"]

    move_to(coach, 2028, [4, 6], detours: [Detour { ..bypass, length: 3.3 }])
    tab.reload()
    expect tab.count(css(".own-runs .button")) == 0
    tab.visit("/course/2028/legs/1")
    expect tab.is_visible("Nobody is down for it in another year.")
  })
}
