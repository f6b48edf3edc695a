import test_tabs { BrowserTab, becomes_true, css }
import server/scenarios
import ./helpers/accounts { invited, signed_in }
import ./helpers/courses { add_year, move_to, set_lineup }
import ./helpers/screens { drawn_at }
import ./helpers/teams { Team, small_team }
import ./helpers/writing { write }
import ./main { play }

// On the road, there's a hill from km 3 to 4.5, wind from 6 to 9, and a shrine at 10.
fn team_with_notes() -> Team {
  team = small_team()
  _ = write(team.ben, 2026, 2, 5, none, "Shrine", kind: :landmark)
  _ = write(team.ben, 2026, 2, 1, 4, "Headwind", kind: :wind)
  _ = write(team.aiko, 2026, 1, 3, 4.5, "Hill")
  team
}

fn timeline(tab: BrowserTab) -> List<Text> { tab.texts(css(".timeline > li")) }

test "last year's notes are measured from this year's start" with scenarios, test_tabs {
  play(() => {
    tab = team_with_notes().aiko.open_tab("/course/2027/legs/2")
    expect tab.texts(css(".stats dd")) == ["Chie", "10.0 km", "3", "6.5 km"]
    expect timeline(tab) == [
      "0.0 km Take the sash at B",
      "0.0–0.5 km Climb Hill Aiko · 2026, leg 1 Begins 1.0 km before this leg",
      "0.5–2.0 km Nobody has described these 1.5 km. Ask Ben. Describe it",
      "2.0–5.0 km Wind Headwind Ben · 2026, leg 2",
      "5.0–6.0 km Nobody has described these 1.0 km. Ask Ben.",
      "6.0 km Landmark Shrine Ben · 2026, leg 2",
      "6.0–10.0 km Nobody has described these 4.0 km. Ask Ben.",
      "10.0 km Hand over at C",
    ]
    expect tab.texts(css(".other-runs li"))
      == ["Aiko 2026, leg 1 0.0–1.0 km", "Ben 2026, leg 2 1.0–8.0 km"]
    expect drawn_at(tab, "Wind, 2.0–5.0 km: Headwind") == "left: 20%; width: 30%;"
    expect drawn_at(tab, "Undescribed, 6.0–10.0 km") == "left: 60%; width: 40%;"

    tab.click("← Leg 1")
    expect timeline(tab) == [
      "0.0 km Start at A",
      "0.0–3.0 km Nobody has described these 3.0 km. Describe it",
      "3.0–4.0 km Climb Hill Aiko · 2026, leg 1 Goes on 0.5 km past this leg",
      "4.0 km Hand over at B",
    ]
  })
}

test "an open briefing follows when the coach moves its start" with scenarios, test_tabs {
  play(() => {
    team = team_with_notes()
    tab = team.chie.open_tab("/course/2027/legs/2")
    move_to(team.coach, 2027, [0, 7.25, 14, 20])
    expect becomes_true(5s, () => tab.texts(css(".entry .distance")) == ["0.0–1.75 km", "2.75 km"])
  })
}

test "a leg with no notes is one gap, and a leg that doesn't exist says so"
    with scenarios, test_tabs {
  play(() => {
    tab = small_team().chie.open_tab("/course/2027/legs/3")
    expect tab.texts(css(".stats dd")) == ["Nobody yet", "6.0 km", "0", "6.0 km"]
    expect timeline(tab).last() == "6.0 km Finish at D" and not tab.is_visible("I ran this leg")
    tab.visit("/course/2027/legs/4")
    expect tab.is_visible("There's no leg 4 in 2027.")
  })
}

test "a member puts their name on an old leg, and takes it off" with scenarios, test_tabs {
  play(() => {
    tab = small_team().chie.open_tab("/course/2026/legs/3")
    tab.click("I ran this leg")
    expect tab.texts(css(".stats dd"))[0] == "Chie"
    tab.click("I didn't run this leg")
    expect tab.texts(css(".stats dd"))[0] == "Nobody yet"
  })
}

test "a target pace gives the time at which each note begins" with scenarios, test_tabs {
  play(() => {
    tab = team_with_notes().chie.open_tab("/course/2027/legs/2")
    tab.type("Target pace", "3:20")
    expect tab.texts(css(".entry .time")) == ["0:00", "6:40", "20:00"]
    expect tab.texts(css(".handover .time")) == ["0:00", "33:20"]
  })
}

test "what only reaches a handover isn't said to cross it" with scenarios, test_tabs {
  play(() => {
    Team { coach, ben, chie, .. } = small_team()
    _ = write(ben, 2026, 2, 0, 7, "Hill")
    move_to(coach, 2027, [0, 5, 12, 20])
    tab = chie.open_tab("/course/2027/legs/2")
    expect tab.texts(css(".entry")) == ["0.0–7.0 km Climb Hill Ben · 2026, leg 2"]
    expect tab.count(css(".gap")) == 0
    tab.click("← Leg 1")
    expect timeline(tab)[1] == "0.0–5.0 km Nobody has described these 5.0 km. Ask Aiko."
    tab.visit("/course/2027/legs/3")
    expect timeline(tab)[1] == "0.0–8.0 km Nobody has described these 8.0 km."
  })
}

// ## Who is asked about a gap

fn asked_in(tab: BrowserTab, year: Int) -> Text {
  tab.visit("/course/{year}/legs/1")
  gap = tab.texts(css(".timeline .gap p"))[0]
  Text(gap.cut_text(" Ask ").1?.strip_suffix(".") else "")
}

test "a gap doesn't say to ask someone who has yet to run it" with scenarios, test_tabs {
  play(() => {
    coach = signed_in("coach")
    for i, name in ["Aiko", "Ben", "Chie"] {
      add_year(coach, 2025 + i, [0, 10])
      set_lineup(coach, 2025 + i, [invited(name).1])
    }

    tab = coach.open_tab("/years")
    expect [2025, 2026, 2027].map(year => asked_in(tab, year)) == ["Ben", "Aiko", "Ben or Aiko"]
  })
}

type Runner = aiko | ben | chie | dai

test "a gap names the three latest runners of other years that have been run" (
  runners: [Runner?; 6],
) with scenarios, test_tabs {
  set_time_limit(5m)
  play(() => {
    (coach, ids) = (signed_in("coach"), Runner.all.map(runner => invited(runner.name).1))
    for age, runner in runners {
      add_year(coach, 2027 - age, [0, 10])
      if runner is some(who) { set_lineup(coach, 2027 - age, [ids[Int(who)]]) }
    }

    tab = coach.open_tab("/years")
    for shown in 0..runners.size {
      var due = List<Text>()
      for age in 1..runners.size {
        name = runners[age]?.name else continue
        if age != shown and not due.has(name) and due.size < 3 { due.push(name) }
      }

      expect asked_in(tab, 2027 - shown) == due.join(" or ")
    }
  })
}
