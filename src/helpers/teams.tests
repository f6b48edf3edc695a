// The small team that most scenes begin with.
//
//     road km   0         5              12              20
//     2026      A--Aiko---B-----Ben------C---------------D
//     2027      A--Ben--B-----Chie-----------C-----------D
//                       4                    14
import server/scenarios { TestClient }
import ./accounts { invited, signed_in }
import ./courses { add_year, set_lineup }

pub data Team { coach: TestClient, aiko: TestClient, ben: TestClient, chie: TestClient }

pub fn small_team() -> Team {
  coach = signed_in("coach")
  ((aiko, aiko_id), (ben, ben_id)) = (invited("Aiko"), invited("Ben"))
  (chie, chie_id) = invited("Chie")
  add_year(coach, 2026, [0, 5, 12, 20])
  add_year(coach, 2027, [0, 4, 14, 20])
  set_lineup(coach, 2026, [aiko_id, ben_id, ""])
  set_lineup(coach, 2027, [ben_id, chie_id, ""])
  Team { coach, aiko, ben, chie }
}
