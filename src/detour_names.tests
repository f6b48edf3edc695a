// What each screen calls the detours that a note is on.
import test_tabs { css }
import server/scenarios
import ../share/detour { Detour }
import ../share/road { Km }
import ./helpers/courses { add_year, move_to, remove_year }
import ./helpers/screens { entry_rows }
import ./helpers/teams { Team, add_chies_notes, small_team, team_with_bypass }
import ./helpers/writing { write }
import ./main { play }

test "a note's own screen and the notebook name the detours that it's on"
    with scenarios, test_tabs {
  play(() => {
    chie = team_with_bypass().chie
    add_chies_notes(chie)
    tab = chie.open_tab("/course/2026")
    expect tab.texts(css(".off-course li"))
      == ["Crosswind 0.0–3.2 km along Bypass", "Tunnel 1.0 km along Bypass"]
    tab.click("Tunnel")
    expect tab.is_visible("Leg 1 in 2027, 5.0 km from A, on Bypass")
    expect tab.texts(css(".list li"))
      == ["In 2027: leg 1 at 5.0 km, on Bypass", "In 2026: off the course, on Bypass"]

    tab.click("All notes")
    expect tab.texts(css("tbody tr", showing: "Bypass")) == [
      "Rough Surface 3.0–4.0 km, then 0.0–3.2 km along Bypass, then 6.0–6.8 km Chie 2027 In use",
      "Crosswind Wind 0.0–3.2 km along Bypass Chie 2027 In use",
      "Tunnel Landmark 1.0 km along Bypass Chie 2027 In use",
    ]
    tab.click("Rough")
    expect tab.texts(css(".list li")) == [
      "In 2027: leg 1 at 3.0–8.0 km, partly on Bypass",
      "In 2026: leg 1 at 3.0–4.0 km, then leg 1 at 6.0–6.8 km. Partly on another route (Bypass).",
    ]
  })
}

const named_points: List<Km> = [0, 4, 14, 20]
const south = Detour { name: "South Road", leaves: 5, rejoins: 6, length: 2 }
const north = Detour { name: "North Road", leaves: 8, rejoins: 9, length: 2 }

test "a note's detour goes by the name that its year now gives it" with scenarios, test_tabs {
  play(() => {
    Team { coach, chie, .. } = small_team()
    move_to(coach, 2026, named_points)
    move_to(coach, 2027, named_points, detours: [south, north])
    id = write(chie, 2027, 2, 2, none, "Tunnel")
    swapped = [Detour { ..south, name: north.name }, Detour { ..north, name: south.name }]
    move_to(coach, 2027, named_points, detours: swapped)
    is_taken_out = each(false, true)
    if is_taken_out { move_to(coach, 2027, named_points) }

    name = if is_taken_out { "South Road" } else { "North Road" }
    tab = chie.open_tab("/notes/{id}")
    expect tab.is_visible("Leg 2 in 2027, 2.0 km from B, on {name}")
    expect tab.is_visible("{name} is a detour of 2.0 km in place of road 5.0–6.0 km.")
    expect tab.is_visible("In 2026: off the course, on {name}")
    expect tab.is_visible("Measure it again") == is_taken_out
    tab.visit("/notes")
    expect tab.texts(css("tbody tr")) == ["Tunnel Climb 1.0 km along {name} Chie 2027 In use"]
    tab.visit("/course/2026")
    expect tab.texts(css(".off-course li")) == ["Tunnel 1.0 km along {name}"]
  })
}

// What becomes of "Old Road" in the year that it was written from, and what that makes its name.
table Fate     | own_name: Str {
  kept         | "Old Road"
  renamed      | "Own Road"
  in_other_leg | "Own Road"
  reentered    | "Own Road"
  remeasured   | "Old Road"
  taken_out    | "Old Road"
  year_removed | "Old Road"
}

fn names_in(texts: [Text]) -> List<Text> {
  known: List<Text> = ["Old Road", "Own Road", "Their Road"]
  known.filter(name => texts.any(text => text.contains(name)))
}

// Ben's tunnel is on a detour of 2026, and his hill is partly on it. 2027 may take it too.
test "every screen names a detour as the year shown does, or else its note's year, or its writer"
    with scenarios, test_tabs {
  set_time_limit(5m)
  play(() => {
    (Team { coach, ben, .. }, fate, is_shared) = (small_team(), each(Fate.all), each(false, true))
    (old_road, own_road) =
      (Detour { ..south, name: "Old Road" }, Detour { ..south, name: "Own Road" })
    move_to(coach, 2026, named_points, detours: [old_road])
    (tunnel, _) = (write(ben, 2026, 2, 2, none, "Tunnel"), write(ben, 2026, 2, 2, 4, "Hill"))
    if is_shared {
      move_to(coach, 2027, named_points, detours: [Detour { ..south, name: "Their Road" }])
    }

    match fate {
      :kept => {}
      :renamed => move_to(coach, 2026, named_points, detours: [own_road, north])
      :in_other_leg => move_to(coach, 2026, [0, 7, 14, 20], detours: [own_road])
      :remeasured => move_to(coach, 2026, named_points, detours: [Detour { ..own_road, length: 3 }])
      :taken_out => move_to(coach, 2026, named_points)
      :reentered | :year_removed => remove_year(coach, 2026)
    }

    if fate is :reentered { add_year(coach, 2026, named_points, detours: [own_road]) }
    own: List<Text> = [Text(fate.own_name)]
    in_2027: List<Text> = if is_shared { ["Their Road"] } else { own }

    tab = ben.open_tab("/notes/{tunnel}")
    for part in ["main > header p", ".card:has(.note-text)"] {
      expect names_in(tab.texts(css(part))) == own
    }

    expect tab.is_visible("Climb, 1.0 km along {own[0]}: Tunnel")
    lines = tab.texts(css("main > .list li"))
    expect names_in(lines[..1]) == in_2027
    if fate is not :year_removed { expect names_in(lines[1..]) == own }

    tab.click("Edit")
    expect tab.texts(css(".detour-name")) == ["Old Road"]
    expect names_in(tab.texts(css(".distances [role=status]"))) == in_2027
    tab.visit("/notes")
    expect names_in(tab.texts(css("tbody tr"))) == own
    tab.visit("/course/2027")
    expect names_in(tab.texts(css(".off-course li, .detour-name"))) == in_2027
    tab.visit("/course/2027/legs/2")
    expect names_in(entry_rows(tab)) == in_2027
  })
}
