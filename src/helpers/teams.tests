// The notebooks that scenes begin with.
import server/scenarios { TestClient }
import ../../share/detour { Detour }
import ../../share/road { Km }
import ../../share/route { bypass }
import ./accounts { invited, signed_in }
import ./courses { add_year, move_to, set_lineup }
import ./writing { write }

pub data Team {
  coach: TestClient,
  aiko: TestClient,
  ben: TestClient,
  chie: TestClient,
  aiko_id: Text,
  ben_id: Text,
  chie_id: Text,
}

// A coach and three members, with no course yet.
pub fn new_team() -> Team {
  coach = signed_in("coach")
  ((aiko, aiko_id), (ben, ben_id)) = (invited("Aiko"), invited("Ben"))
  (chie, chie_id) = invited("Chie")
  Team { coach, aiko, ben, chie, aiko_id, ben_id, chie_id }
}

// Most scenes begin with this, which has no notes.
//
//     road km   0         5              12              20
//     2026      A--Aiko---B-----Ben------C---------------D
//     2027      A--Ben--B-----Chie-----------C-----------D
//                       4                    14
pub fn small_team() -> Team {
  team = new_team()
  add_year(team.coach, 2026, [0, 5, 12, 20])
  add_year(team.coach, 2027, [0, 4, 14, 20])
  set_lineup(team.coach, 2026, [team.aiko_id, team.ben_id, ""])
  set_lineup(team.coach, 2027, [team.ben_id, team.chie_id, ""])
  team
}

// ## With a detour

pub const bypass_year_points: List<Km> = [0, 9, 20, 30]
pub const shortcut = Detour { name: "Shortcut", leaves: 6, rejoins: 9, length: 1.5 }

// A team whose 2027 course has a detour.
//
//     road km   0       4   6     9 10                  20                  30
//     2026      A-------Aiko--------B--------Ben--------C-------------------D
//     2027      A--Chie-.   .-----B---------------------C-------------------D
//                       Bypass, 3.2 km
//
// Aiko wrote a wind at 3–7, a bridge at 5 and a hill at 8–10. Ben wrote a gate at 3 on his leg.
pub fn team_with_bypass() -> Team {
  team = new_team()
  Team { coach, aiko, ben, .. } = team
  add_year(coach, 2026, [0, 10, 20, 30])
  set_lineup(coach, 2026, [team.aiko_id, team.ben_id, ""])
  _ = write(aiko, 2026, 1, 3, 7, "Wind", kind: :wind)
  _ = write(aiko, 2026, 1, 5, none, "Bridge", kind: :landmark)
  _ = write(aiko, 2026, 1, 8, 10, "Hill")
  _ = write(ben, 2026, 2, 3, none, "Gate", kind: :landmark)
  add_year(coach, 2027, bypass_year_points, detours: [bypass])
  set_lineup(coach, 2027, [team.chie_id, "", ""])
  team
}

pub fn add_chies_notes(chie: TestClient) {
  _ = write(chie, 2027, 1, 3, 8, "Rough", kind: :surface)
  _ = write(chie, 2027, 1, 5, none, "Tunnel", kind: :landmark)
  _ = write(chie, 2027, 1, 7.2, none, "Sign", kind: :landmark)
  _ = write(chie, 2027, 1, 4, 7.2, "Crosswind", kind: :wind)
}

// ## With a course that was entered wrongly

pub const mistyped_points: List<Km> = [0, 12.3, 42, 60]
pub const corrected_points: List<Km> = [0, 21.3, 42, 60]
pub const later_year_points: List<Km> = [0, 20, 42, 60]

// The ids of Aiko's bridge at 5, and of Ben's hill at 13–15 and gate at 3.
pub data Notes { bridge: Text, hill: Text, gate: Text }

// The coach corrected a mistyped handover after those notes were written.
//
//     road km          0         12.3     20  21.3          42       60
//     2026, as entered A---Aiko---B-----------Ben-----------C--------D
//     2026, corrected  A---------Aiko----------B-----Ben----C--------D
//     2027             A--------Chie------B-----------------C--------D
pub fn corrected_notebook() -> (Team, Notes) {
  team = new_team()
  Team { coach, aiko, ben, .. } = team
  add_year(coach, 2026, mistyped_points)
  set_lineup(coach, 2026, [team.aiko_id, team.ben_id, ""])
  ids = Notes {
    bridge: write(aiko, 2026, 1, 5, none, "Bridge", kind: :landmark),
    hill: write(ben, 2026, 2, 13, 15, "Hill"),
    gate: write(ben, 2026, 2, 3, none, "Gate", kind: :landmark),
  }

  add_year(coach, 2027, later_year_points)
  set_lineup(coach, 2027, [team.chie_id, "", ""])
  move_to(coach, 2026, corrected_points)
  (team, ids)
}

// Aiko wrote a bridge at 5 of leg 1, and Ben a hill at 3–4 of leg 2. This returns their ids.
pub fn notebook_missing_a_handover() -> (Team, Text, Text) {
  team = small_team()
  move_to(team.coach, 2026, [0, 20, 30])
  (bridge, hill) =
    (write(team.aiko, 2026, 1, 5, none, "Bridge"), write(team.ben, 2026, 2, 3, 4, "Hill"))
  (team, bridge, hill)
}
