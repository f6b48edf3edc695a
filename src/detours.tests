// The notebook that the scenes about detours begin with.
//
//     road km   0       4   6     9 10                  20                  30
//     2026      A-------Aiko--------B--------Ben--------C-------------------D
//     2027      A--Chie-.   .-----B---------------------C-------------------D
//                       Bypass, 3.2 km
import server/scenarios { TestClient }
import ../share/course { as_rows, course_at }
import ../share/detour { Detour }
import ../share/road { Km }
import ../share/route { bypass }
import ./account { signed_in }
import ./lineups { set_lineup }
import ./main { play }
import ./people { invited }
import ./team { Team, write }
import ./years { add_year, edition_of, move_to }

pub const points_2027: List<Km> = [0, 9, 20, 30]
pub const shortcut = Detour { name: "Shortcut", leaves: 6, rejoins: 9, length: 1.5 }

// Aiko wrote a wind at 3–7, a bridge at 5 and a hill at 8–10. Ben wrote a gate at 3 on his leg.
pub fn team_with_bypass() -> Team {
  coach = signed_in("coach")
  ((aiko, aiko_id), (ben, ben_id)) = (invited("Aiko"), invited("Ben"))
  (chie, chie_id) = invited("Chie")
  add_year(coach, 2026, [0, 10, 20, 30])
  set_lineup(coach, 2026, [aiko_id, ben_id, ""])
  _ = write(aiko, 2026, 1, 3, 7, "Wind", kind: :wind)
  _ = write(aiko, 2026, 1, 5, none, "Bridge", kind: :landmark)
  _ = write(aiko, 2026, 1, 8, 10, "Hill")
  _ = write(ben, 2026, 2, 3, none, "Gate", kind: :landmark)
  add_year(coach, 2027, points_2027, detours: [bypass])
  set_lineup(coach, 2027, [chie_id, "", ""])
  Team { coach, aiko, ben, chie }
}

fn leg_lengths(reader: TestClient, year: Int) -> List<Km> {
  edition_of(reader, year).course.legs().map(leg => leg.length())
}

test "a detour that doesn't fit is refused, with the reason at that detour" with scenarios {
  play(() => {
    coach = team_with_bypass().coach
    before = edition_of(coach, 2027)
    passes_b = "A detour has to lie within one leg, and this one passes B, at"
    cases: List<(Km, Km, Text, Text)> = [
      (5, 7, "leaves", "This overlaps Bypass, at 4.0–6.0 km."),
      (8, 10, "leaves", "{passes_b} 9.0 km."),
      (29, 31, "rejoins", "This is past the finish, at 30.0 km."),
      (-1, 1, "leaves", "This is before the start, at 0.0 km."),
      (7, 7, "rejoins", "It has to rejoin further along than it leaves."),
    ]

    for (leaves, rejoins, field, reason) in cases {
      both = [bypass, Detour { ..shortcut, leaves, rejoins }]
      expect move_to(coach, 2027, points_2027, detours: both) fails e
        and (e.field else "", e.message) == ("detours[1].detour.{field}", reason)
      expect coach.send(Server.years.add(2028, before.course.points, as_rows(both))) fails e
        and e.message == reason
    }

    expect move_to(coach, 2027, [0, 5, 20, 30], detours: [bypass]) fails e
      and e.field == "detours[0].detour.leaves"
      and e.message == "{passes_b} 5.0 km."
    (manager, _) = invited("Mio", :manager)
    expect move_to(manager, 2027, points_2027, detours: [bypass, shortcut]) fails e
      and e.kind is :forbidden
    expect coach.send(Server.years.list()).first() == before

    move_to(coach, 2027, points_2027, detours: [shortcut, bypass])
    expect leg_lengths(coach, 2027) == [8.7, 11, 10]
  })
}

test "a year can have 100 detours, each listed once" with scenarios {
  play(() => {
    (coach, points) = (signed_in("coach"), course_at([0, 101]).points)
    rows = as_rows(List.filled_by(101, i => {
      Detour { name: "X", leaves: Km(i), rejoins: Km(i + 1), length: 100 }
    }))

    expect coach.send(Server.years.add(2027, points, rows)) fails e
      and e.field == "detours[100].detour.name"
      and e.message == "A year can have at most 100 detours."
    expect coach.send(Server.years.add(2027, points, [rows[0], rows[0]])) fails e
      and e.message == "A detour is listed twice."
    coach.send(Server.years.add(2027, points, rows[..100]))
    expect leg_lengths(coach, 2027) == [10_001]
  })
}
