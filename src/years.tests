import tasks
import test_tabs { BrowserTab, css, open_tab, wait }
import server/scenarios { TestClient }
import ../share/course { course_at }
import ../share/detour { Detour }
import ../share/road { Km }
import ../share/route { bypass }
import ./helpers/accounts { invited, sign_in_by_form, signed_in }
import ./helpers/courses { add_year, edition_of, move_to, remove_year, season_as_seen, set_lineup }
import ./helpers/screens { drawn_at, warnings }
import ./helpers/teams { Team, small_team }
import ./lineups
import ./main { play }
import ./overview

test "the coach adds years in any order, moves a handover and removes a year" with scenarios {
  play(() => {
    coach = signed_in("coach")
    for year in [2026, 2028, 2025] { add_year(coach, year, [0, 5, 12]) }
    move_to(coach, 2026, [0, 6, 12])
    remove_year(coach, 2025)
    listed = coach.send(Server.years.list()).map(it => "{it.year} {it.course.points[1].km}")
    expect listed == ["2028 5.000", "2026 6.000"]
  })
}

test "a course that makes no sense is refused, with the reason" with scenarios {
  play(() => {
    (coach, points) = (signed_in("coach"), course_at([0, 5, 12]).points)
    add_year(coach, 2026, [0, 5, 12])
    cases: List<(Year, List<Point>, Text)> = [
      (2026, points, "2026 already has a course."),
      (2029, points, "You can only plan as far ahead as next year."),
      (2027, [], "A course needs a start, a finish, and at most 100 legs."),
      (2027, [points[0]], "A course needs a start, a finish, and at most 100 legs."),
      (2027, points.reversed(), "This has to be further along than C, at 12.0 km."),
      (2027, [points[0], Point { ..points[1], id: 0 }], "A point is listed twice."),
    ]

    for (year, wrong, reason) in cases {
      expect coach.send(Server.years.add(year, wrong)) fails e and e.message == reason
    }
  })
}

test "nobody but a coach can change the course" with scenarios {
  play(() => {
    (coach, (other, _)) = (signed_in("coach"), invited("Mio", each(:member, :manager)))
    add_year(coach, 2026, [0, 5, 12])
    expect add_year(other, 2027, [0, 5]) fails e and e.kind is :forbidden
    expect move_to(other, 2026, [0, 6, 12]) fails e and e.kind is :forbidden
    expect remove_year(other, 2026) fails e and e.message == "Only a coach can change the course."
  })
}

test "a coach on an old screen can't undo another coach's move" with scenarios {
  play(() => {
    (first, (second, _)) = (signed_in("coach"), invited("Oda", :coach))
    add_year(first, 2027, [0, 5, 12])
    (seen, whole) = (edition_of(second, 2027), season_as_seen(second, 2027))
    if each(true, false) {
      move_to(first, 2027, [0, 6, 12])
    } else {
      move_to(first, 2027, [0, 5, 12], detours: [Detour { ..bypass, rejoins: 5 }])
    }

    late = Edit.of(TypedCourse(seen.course), TypedCourse(course_at([0, 5, 13])))
    expect second.send(Server.years.move_handovers(2027, Seen.of(whole.value.lineup), late)) fails e
      and e.code == "changed_elsewhere"
    expect second.send(Server.years.remove(whole)) fails e and e.code == "changed_elsewhere"
  })
}

test "a year isn't removed if its lineup has changed since the coach looked" with scenarios {
  play(() => {
    Team { coach, chie, aiko_id, ben_id, .. } = small_team()
    seen = season_as_seen(coach, 2026)
    if each(true, false) {
      chie.send(Server.lineups.add_self(seen.value.edition.version_id, 3))
    } else {
      set_lineup(coach, 2026, [ben_id, aiko_id, ""])
    }

    lineup = coach.send(Server.lineups.of_year(2026))
    expect coach.send(Server.years.remove(seen)) fails e and e.code == "changed_elsewhere"
    expect coach.send(Server.lineups.of_year(2026)) == lineup
  })
}

test "if a year is removed as someone puts their name on it, just one of them succeeds"
    with scenarios {
  play(() => {
    (coach, (aiko, _)) = (signed_in("coach"), invited("Aiko"))
    for year in [2026, 2027] { add_year(coach, year, [0, 5]) }
    seen = season_as_seen(coach, 2026)
    statuses = simulate(only: [], () => tasks.map_index(2, i => {
      if i == 0 {
        coach.post_call(Server.years.remove(seen)).status()
      } else {
        aiko.post_call(Server.lineups.add_self(seen.value.edition.version_id, 1)).status()
      }
    }))

    is_removed = coach.send(Server.years.list()).size == 1
    expect statuses == if is_removed { [200, 400] } else { [400, 200] }
  })
}

// ## Through the page

test "a new notebook is empty, and a sign-out clears every tab" with scenarios, test_tabs {
  play(() => {
    tab = open_tab("/")
    _ = invited("Aiko")
    sign_in_by_form(tab, "Aiko", "a-password")
    expect tab.is_visible("No course yet")
    open_tab("/").click("Sign out")
    expect tab.is_visible("Sign in") and not tab.is_visible("No course yet")
  })
}

test "the coach enters the first course, and is shown a point that's out of order"
    with scenarios, test_tabs {
  play(() => {
    coach = signed_in("coach")
    tab = coach.open_tab("/")
    tab.click("Enter the first course")
    expect tab.value("Year") == "2027"
    tab.type("Start: place", "Castle")
    tab.click("Split leg 1")
    tab.type("Handover 1: place", "Bridge")
    tab.type("Handover 1: road km", "8.195")
    tab.type("Finish: place", "Lake")
    tab.type("Finish: road km", "2")
    tab.click("Save course")
    expect tab.is_visible("This has to be further along than Bridge, at 8.195 km.")
    expect tab.is_focused("Finish: road km")

    tab.type("Finish: road km", "20")
    expect tab.texts(css(".leg-length")) == ["Leg 1 · 8.195 km", "Leg 2 · 11.805 km"]
    tab.click("Save course")
    saved = edition_of(coach, 2027).course.points.map(it => "{it.name} {it.km}")
    expect saved == ["Castle 0.000", "Bridge 8.195", "Lake 20.000"]
  })
}

test "a course that's being entered is still there after a reload" with scenarios, test_tabs {
  play(() => {
    tab = signed_in("coach").open_tab("/years/new")
    tab.type("Year", "2015")
    tab.click("Split leg 1")
    tab.type("Handover 1: place", "Bridge")
    wait(2s)
    tab.reload()
    expect (tab.value("Year"), tab.value("Handover 1: place")) == ("2015", "Bridge")
  })
}

test "a new year starts from the last one, and the years are drawn on one road"
    with scenarios, test_tabs {
  play(() => {
    coach = signed_in("coach")
    add_year(coach, 2026, [0, 5, 12, 18])
    tab = coach.open_tab("/years")
    tab.click("Add a year")
    tab.type("Start: road km", "-2")
    tab.click("Save course")
    tab.click("Years")
    tab.click("Move 2027's handovers")
    tab.click("Remove Handover 1")
    tab.click("Save course")
    tab.click("Years")
    expect tab.texts(css(".list small"))
      == ["2 legs · 20.0 km · A to D", "3 legs · 18.0 km · A to D"]
    expect drawn_at(tab, "2027, leg 2: C to D, 6.0 km") == "left: 70%; width: 30%;"
    expect drawn_at(tab, "2026, leg 1: A to B, 5.0 km") == "left: 10%; width: 25%;"
    expect drawn_at(tab, css(".tick", text: "4")) == "left: 30%;"

    tab.click("Remove 2026")
    tab.click("Remove")
    expect tab.texts(css(".list small")) == ["2 legs · 20.0 km · A to D"]
  })
}

test "the form for a new year says when it will replace this year" with scenarios, test_tabs {
  play(() => {
    coach = signed_in("coach")
    tab = coach.open_tab("/years/new")
    tab.type("Year", "2028")
    expect warnings(tab).is_empty()
    tab.click("Cancel")

    for year in [2027, 2020] { add_year(coach, year, [0, 10]) }
    tab.visit("/years/new")
    for year in ["2024", "2027", ""] {
      tab.type("Year", year)
      expect warnings(tab).is_empty()
    }

    tab.type("Year", "2028")
    expect warnings(tab)
      == ["2028 will become this year. Members can then change their own place in the 2027 lineup."]
  })
}

test "a coach is stopped if someone takes a leg while they're being asked to confirm"
    with scenarios, test_tabs {
  play(() => {
    Team { coach, chie, .. } = small_team()
    tab = coach.open_tab("/years")
    tab.click("Remove 2026")
    expect tab.screen().contains("its lineup of 2 runners")
    chie.send(Server.lineups.add_self(edition_of(chie, 2026).version_id, 3))

    // The server stops them, unless their page has had time to hear of the change itself.
    (delay, warning) = each((0s, "changed since you saw it"), (5s, "changed since you opened it"))
    wait(delay)
    tab.click("Remove")
    expect coach.send(Server.years.list()).size == 2
    expect tab.screen().contains(warning)

    tab.click("Remove 2026")
    expect tab.screen().contains("its lineup of 3 runners")
    tab.click("Remove")
    expect coach.send(Server.years.list()).size == 1
  })
}

test "a coach who cuts a leg is stopped if it has just been given a runner"
    with scenarios, test_tabs {
  play(() => {
    (coach, (mio, mio_id)) = (signed_in("coach"), invited("Mio", :manager))
    add_year(coach, 2027, [0, 4, 14, 20])
    tab = coach.open_tab("/years/2027/edit")
    tab.click("Remove Handover 1")
    set_lineup(mio, 2027, ["", "", mio_id])

    // The server stops them, unless their page has had time to hear of the change itself.
    wait(each(0s, 5s))
    tab.click("Save course")
    expect coach.send(Server.lineups.of_year(2027)).last()?.runner_id == mio_id
    expect tab.is_visible("Mio will leave the lineup, since there will be no leg 3.")

    tab.click("Save course")
    expect edition_of(coach, 2027).course.leg_count() == 2
  })
}

// ## Runners whom a move puts on other road

// Aiko ran from A at km 0 to C at 20, and Ben from there to D at 30.
fn coach_who_forgot_b() -> TestClient {
  (coach, (_, aiko), (_, ben)) = (signed_in("coach"), invited("Aiko"), invited("Ben"))
  coach.send(Server.years.add(2026, course_at([0, 10, 20, 30]).points.filter(it => it.name != "B")))
  set_lineup(coach, 2026, [aiko, ben])
  coach
}

test "a coach who adds a forgotten handover is told who will be on other road"
    with scenarios, test_tabs {
  play(() => {
    coach = coach_who_forgot_b()
    (tab, before) = (coach.open_tab("/years/2026/edit"), coach.send(Server.lineups.of_year(2026)))
    tab.click("Split leg 1")
    tab.type("Handover 1: place", "B")
    tab.type("Handover 1: road km", "10")
    expect warnings(tab) == [
      "Ben keeps leg 2, but goes from “C to D” (20.0–30.0 km) to “B to C” (10.0–20.0 km), which share no road. Check the lineup afterwards.",
    ]

    tab.click("Save course")
    expect coach.send(Server.lineups.of_year(2026)) == before + [Slot { leg: 3, runner_id: none }]
  })
}

fn warned_of(tab: BrowserTab) -> List<Text> { warnings(tab).map(it => Text(it.cut(' ').0)) }

test "one metre is shared road, and a handover isn't" with scenarios, test_tabs {
  play(() => {
    tab = coach_who_forgot_b().open_tab("/years/2026/edit")
    tab.type("Handover 1: road km", "10")
    tab.type("Finish: road km", "20.001")
    expect warned_of(tab).is_empty()
    tab.type("Finish: road km", "20")
    expect warned_of(tab) == ["Ben"]
  })
}

test "a runner is named first even if it takes another coach's save to put them on other road"
    with scenarios, test_tabs {
  set_time_limit(5m)
  play(() => {
    (coach, (oda, oda_id)) = (signed_in("coach"), invited("Oda", :coach))
    add_year(coach, 2026, [0, 20, 30])
    tab = coach.open_tab("/years/2026/edit")
    tab.click("Split leg 1")
    tab.type("Handover 1: place", "Bridge")
    tab.type("Handover 1: road km", "10")
    wait(2s)
    expect warned_of(tab).is_empty()

    if each(false, true) {
      move_to(oda, 2026, [0, 20, 30, 40])
      set_lineup(oda, 2026, ["", "", oda_id])
    } else {
      set_lineup(oda, 2026, ["", oda_id])
    }

    if each(false, true) { tab.reload() } else { wait(5s) }

    // The points and the lineup can each stop one press.
    var named = List<Text>()
    for _ in 0..3 {
      if not tab.is_visible("Save course") { break }
      named = warned_of(tab)
      tab.click("Save course")
    }

    expect edition_of(coach, 2026).course.points[1].name == "Bridge" and named == ["Oda"]
  })
}

// The points are a few metres apart, so that legs often touch or barely overlap.
type Metre = Int where 0 <= it <= 7
type Layout = (Metre, Metre, Metre)
type LegNumber = Int where 1 <= it <= 3

fn distances_in(layout: Layout) -> List<Km> {
  metres = [Int(layout.0), layout.0 + 2, layout.1, layout.2]
  List.filled_by(10, i => Km.units(i)).filter(it => metres.has(it.units))
}

fn type_course(tab: BrowserTab, course: Course) {
  (shown, wanted) = (tab.count(css(".point")), course.points.size)
  for _ in wanted..shown { tab.click("Remove Handover 1") }
  for _ in shown..wanted { tab.click("Split leg 1") }
  for i, point in course.points {
    title: Text = if i == 0 { "Start" } else if i == wanted - 1 { "Finish" } else { "Handover {i}" }
    tab.type("{title}: place", point.name)
    tab.type("{title}: road km", "{point.km}")
  }
}

fn metres_run_by(reader: TestClient, name: Str) -> List<Int> {
  legs = (reader.send(Server.overview.of_year(2026)) else panic("no course")).legs
  road = legs.first_where(it => it.runner?.name == name)?.outline.leg.road else return []
  List.filled_by(road.length().units, i => road.from.units + i)
}

test "the form names just the runners whom its move leaves with none of their road" (
  moves: [(Layout, LegNumber?); 5],
) with scenarios, test_tabs {
  set_time_limit(5m)
  play(() => {
    (coach, names) = (signed_in("coach"), ["Aiko", "Ben", "Chie"])
    (ids, tab) = (names.map(name => invited(name).1), coach.open_tab("/years"))
    add_year(coach, 2026, [0, 0.003, 0.006, 0.009])
    for (layout, empty_leg) in moves {
      count = edition_of(coach, 2026).course.leg_count()
      runners = List.filled_by(count, i => if empty_leg == i + 1 { "" } else { ids[i][..] })
      set_lineup(coach, 2026, runners)
      before = names.map(name => metres_run_by(coach, name))

      tab.visit("/years/2026/edit")
      type_course(tab, course_at(distances_in(layout)))
      named = warned_of(tab)

      // The screen after Save needs Chromium, which is too slow for so many cases.
      tab.click("Cancel")
      move_to(coach, 2026, distances_in(layout))
      for i, name in names {
        keeps_some = metres_run_by(coach, name).any(metre => before[i].has(metre))
        expect named.has(name) == (not before[i].is_empty() and not keeps_some)
      }
    }
  })
}
