// Measuring a note again, by calls to the server.
import calls { Edit, Seen }
import tasks
import server/scenarios { TestClient, kill, start }
import ../share/course { course_at }
import ../share/detour { Detour }
import ../share/note { Rewriting, Writing }
import ../share/road { Km }
import ../share/route { bypass }
import ../share/typed_course { TypedCourse }
import ./helpers/accounts { invited }
import ./helpers/courses { add_year, edition_of, move_to, remove_year, set_lineup }
import ./helpers/reading { briefed, detail_of, gaps, has_offer, off_course }
import ./helpers/teams { Notes, Team, corrected_notebook, corrected_points, later_year_points }
import ./helpers/writing { as_seen, measure_again, offer_as_seen, rewrite, write }
import ./lineups
import ./main { play }
import ./notes { NoteDetail }
import ./years

fn edit_end(writer: TestClient, id: Str, to: Km) {
  was = detail_of(writer, id).writing
  _ = rewrite(writer, id, was, Writing { ..was, to })
}

// ## What it changes

test "a note that's measured again has its distances on the corrected leg, and nothing else changes"
    with scenarios {
  play(() => {
    (Team { coach, ben, .. }, Notes { hill, gate, .. }) = corrected_notebook()
    (was, other) = (detail_of(ben, hill), detail_of(ben, gate))
    seasons = coach.send(Server.years.seasons())
    expect briefed(ben, 2026, 2) == ["Hill 4.0–6.0 km"]
    expect briefed(ben, 2027, 2) == ["Hill 5.3–7.3 km"]
    measure_again(ben, hill)
    if each(false, true) {
      kill()
      start([])
    }

    expect briefed(ben, 2026, 2) == ["Hill 13.0–15.0 km"]
    expect gaps(ben, 2026, 2) == "0.0–13.0 km, 15.0–20.7 km"
    expect briefed(ben, 2027, 2) == ["Hill 14.3–16.3 km"]
    expect briefed(ben, each(2026, 2027), 1) == ["Bridge 5.0 km", "Gate 15.3 km"]
    now = detail_of(ben, hill)
    expect now.correction is none and ben.send(Server.notes.list()).size == 3
    expect (now.writing, now.written_at, now.note.author) == (was.writing, was.written_at, "Ben")
    expect detail_of(ben, gate) == other and coach.send(Server.years.seasons()) == seasons
  })
}

test "a note is edited along its corrected leg, and measured again after another correction"
    with scenarios {
  play(() => {
    (Team { coach, ben, .. }, Notes { hill, .. }) = corrected_notebook()
    measure_again(ben, hill)
    expect edit_end(ben, hill, 20.701) fails e and e.message == "Leg 2 runs from 0 to 20.7 km."
    edit_end(ben, hill, 16)
    expect briefed(ben, 2027, 2) == ["Hill 14.3–17.3 km"]
    move_to(coach, 2026, [0, 21, 42, 60])
    expect briefed(ben, 2026, 2) == ["Hill 13.3–16.3 km"]
    measure_again(ben, hill)
    expect briefed(ben, 2026, 2) == ["Hill 13.0–16.0 km"]
    expect briefed(ben, 2027, 2) == ["Hill 14.0–17.0 km"]
  })
}

test "a retired note stays retired when it's measured again" with scenarios {
  play(() => {
    (Team { ben, .. }, Notes { gate, .. }) = corrected_notebook()
    ben.send(Server.notes.set_retired(as_seen(ben, gate), true))
    measure_again(ben, gate)
    expect detail_of(ben, gate).note.is_retired
    for year in [2026, 2027] {
      expect briefed(ben, year, 1) == ["Bridge 5.0 km"] and briefed(ben, year, 2).size == 1
    }

    ben.send(Server.notes.set_retired(as_seen(ben, gate), false))
    expect briefed(ben, 2026, 2) == ["Gate 3.0 km", "Hill 4.0–6.0 km"]
    expect briefed(ben, 2027, 2) == ["Gate 4.3 km", "Hill 5.3–7.3 km"]
  })
}

test "notes are measured again along a detour whose length was corrected" with scenarios {
  play(() => {
    (Team { coach, chie, .. }, _) = corrected_notebook()
    move_to(coach, 2027, later_year_points, detours: [bypass])
    (tunnel, sign) =
      (write(chie, 2027, 1, 5, none, "Tunnel"), write(chie, 2027, 1, 9, none, "Sign"))
    move_to(coach, 2027, later_year_points, detours: [Detour { ..bypass, length: 3.5 }])
    expect off_course(chie, 2027) == ["Tunnel", "Bridge"]
    expect briefed(chie, 2027, 1) == ["Sign 9.3 km", "Gate 16.8 km"]
    expect briefed(chie, 2026, 1) == ["Bridge 5.0 km", "Sign 7.8 km", "Gate 15.3 km"]
    for id in [copy tunnel, copy sign] { measure_again(chie, id) }
    expect briefed(chie, 2027, 1) == ["Tunnel 5.0 km", "Sign 9.0 km", "Gate 16.8 km"]
    expect detail_of(chie, tunnel).note.place.on_detours() == ", on Bypass"
    expect briefed(chie, 2026, 1) == ["Bridge 5.0 km", "Sign 7.5 km", "Gate 15.3 km"]

    move_to(coach, 2027, later_year_points, detours: [
      Detour { ..bypass, name: "Ring", length: 3.5 },
    ])
    expect not has_offer(chie, tunnel)
  })
}

test "a note is measured again onto a detour that had been left out" with scenarios {
  play(() => {
    (Team { coach, aiko, .. }, Notes { bridge, .. }) = corrected_notebook()
    move_to(coach, 2026, corrected_points, detours: [bypass])
    expect off_course(aiko, 2026) == ["Bridge"]
    measure_again(aiko, bridge)
    expect briefed(aiko, 2026, 1) == ["Bridge 5.0 km", "Gate 16.5 km"]
    expect detail_of(aiko, bridge).note.place.on_detours() == ", on Bypass"
    expect off_course(aiko, 2026).is_empty() and off_course(aiko, 2027) == ["Bridge"]
  })
}

// ## When it's refused

test "there's no offer on a leg that goes the way that it did, or whose year has gone"
    with scenarios {
  play(() => {
    (Team { coach, aiko, ben, .. }, Notes { bridge, hill, gate }) = corrected_notebook()
    seen = offer_as_seen(ben, hill)
    if each(false, true) {
      remove_year(coach, 2026)
    } else {
      var typed = TypedCourse(course_at([0, 12.3, 42, 61]))
      typed.points[1].name = "Station"
      change = Edit.of(TypedCourse(edition_of(coach, 2026).course), typed)
      lineup = Seen.of(coach.send(Server.lineups.of_year(2026)))
      _ = coach.send(Server.years.move_handovers(2026, lineup, change))
    }

    expect not has_offer(aiko, bridge) and not has_offer(ben, hill) and not has_offer(ben, gate)
    expect ben.send(Server.notes.measure_again(seen)) fails e and e.kind is :invalid
    expect briefed(ben, 2027, 2) == ["Hill 5.3–7.3 km"]
  })
}

test "there's no offer on a leg that has gone" with scenarios {
  play(() => {
    (Team { coach, aiko, ben, .. }, Notes { bridge, hill, .. }) = corrected_notebook()
    seen = offer_as_seen(ben, hill)
    move_to(coach, 2026, [0, 60])
    expect has_offer(aiko, bridge) and not has_offer(ben, hill)
    expect ben.send(Server.notes.measure_again(seen)) fails e and e.kind is :invalid
  })
}

test "only its writer can measure a note again, whatever anyone's role" with scenarios {
  play(() => {
    (Team { coach, aiko, ben, .. }, Notes { bridge, hill, .. }) = corrected_notebook()
    (was, seen) = (detail_of(ben, hill), offer_as_seen(ben, hill))
    for other in [copy aiko, invited("Mai", :manager).0, copy coach] {
      expect not has_offer(other, hill)
      expect other.send(Server.notes.measure_again(seen)) fails e and e.kind is :forbidden
    }

    expect detail_of(ben, hill) == was
    measure_again(aiko, bridge)
    expect not has_offer(aiko, bridge)
    for year in [2026, 2027] {
      expect briefed(aiko, year, 1) == ["Bridge 5.0 km", "Gate 15.3 km"]
    }
  })
}

test "a note is only measured again if it fits the corrected leg, ends included" with scenarios {
  play(() => {
    (Team { coach, ben, .. }, Notes { hill, .. }) = corrected_notebook()
    move_to(coach, 2026, [0, 27.001, 42, 60])
    expect measure_again(ben, hill) fails e
      and e.message.starts_with("Leg 2 is now 14.999 km long, and this note reaches 15.0 km.")
    expect briefed(ben, 2027, 2) == ["Hill 5.3–7.3 km"]

    // A detour makes the leg a metre longer than its road.
    longer = Detour { ..bypass, leaves: 30, rejoins: 31, length: 1.001 }
    move_to(coach, 2026, [0, 27.001, 42, 60], detours: [longer])
    measure_again(ben, hill)
    expect briefed(ben, 2026, 2) == ["Hill 13.0–15.0 km"]
    expect briefed(ben, 2027, 2) == ["Hill 20.0–22.0 km"]
  })
}

test "a writer has to be down for the corrected leg, unless they're a coach" with scenarios {
  play(() => {
    (Team { coach, ben, .. }, Notes { hill, .. }) = corrected_notebook()
    flag = write(coach, 2026, 3, 1, none, "Flag")
    if each(false, true) {
      set_lineup(coach, 2026, ["", "", ""])
      move_to(coach, 2026, [0, 21.3, 43, 60])
    } else {
      remove_year(coach, 2026)
      add_year(coach, 2026, [0, 21.3, 43, 60])
    }

    expect measure_again(ben, hill) fails e and e.message.starts_with("You aren't down for leg 2")
    measure_again(coach, flag)
    expect briefed(ben, 2027, 2) == ["Hill 5.3–7.3 km"] and briefed(ben, 2027, 3) == ["Flag 2.0 km"]
    ben.send(Server.lineups.add_self(edition_of(ben, 2026).version_id, 2))
    measure_again(ben, hill)
    expect briefed(ben, 2027, 2) == ["Hill 14.3–16.3 km"]
  })
}

// ## Changes that meet

test "an offer is stopped by a change to its note or its leg, and not by one to another leg"
    with scenarios {
  play(() => {
    (Team { coach, ben, .. }, Notes { hill, .. }) = corrected_notebook()
    stale = offer_as_seen(ben, hill)
    if each(false, true) { edit_end(ben, hill, 16) } else { move_to(coach, 2026, [0, 21, 42, 60]) }
    was = detail_of(ben, hill)
    expect ben.send(Server.notes.measure_again(stale)) fails e and e.code == "changed_elsewhere"
    expect detail_of(ben, hill) == was

    move_to(coach, 2026, corrected_points)
    (seen, by_coach) = (offer_as_seen(ben, hill), as_seen(coach, hill))
    move_to(coach, 2026, [0, 21.3, 42, 61])
    ben.send(Server.notes.measure_again(seen))
    expect coach.send(Server.notes.delete(by_coach)) fails e and e.code == "changed_elsewhere"
  })
}

test "a note that's measured again during another correction never lands on a leg that wasn't seen"
    with scenarios {
  set_time_limit(2m)
  play(() => {
    (Team { coach, ben, .. }, Notes { hill, .. }) = corrected_notebook()
    measuring = Server.notes.measure_again(offer_as_seen(ben, hill))
    taken = simulate(only: [], () => {
      tasks.map_index(3, i => {
        if i > 0 { return ben.post_call(measuring).status() < 300 }
        move_to(coach, 2026, [0, 25, 42, 60])
        false
      })
    })

    times = taken.count(it => it)
    expect times <= 1
    expect briefed(ben, 2027, 2)
      == [if times == 1 { "Hill 14.3–16.3 km" } else { "Hill 5.3–7.3 km" }]
  })
}

test "an edit that races with measuring again never goes on a leg that its form didn't show"
    with scenarios {
  set_time_limit(2m)
  play(() => {
    (Team { ben, .. }, Notes { hill, .. }) = corrected_notebook()
    NoteDetail { writing, version_id, .. } = detail_of(ben, hill)
    change = Edit.of(Rewriting { writing }, Rewriting { writing: Writing { ..writing, to: 16 } })
    editing = Server.notes.update(hill, version_id, change)
    measuring = Server.notes.measure_again(offer_as_seen(ben, hill))
    taken = simulate(only: [], () => {
      tasks.map_index(2, i => {
        if i == 0 {
          ben.post_call(editing).status() < 300
        } else {
          ben.post_call(measuring).status() < 300
        }
      })
    })

    expect taken[0] != taken[1]
    expect briefed(ben, 2027, 2) == [if taken[0] { "Hill 5.3–8.3 km" } else { "Hill 14.3–16.3 km" }]
  })
}
