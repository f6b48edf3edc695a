// The small team that most scenes begin with.
//
//     road km   0         5              12              20
//     2026      A--Aiko---B-----Ben------C---------------D
//     2027      A--Ben--B-----Chie-----------C-----------D
//                       4                    14
import server/scenarios { TestClient }
import ../share/note { Kind, NoteText, Writing }
import ../share/road { Km }
import ./account { signed_in }
import ./lineups { set_lineup }
import ./notes
import ./people { invited }
import ./years { add_year, edition_of }

pub data Team { coach: TestClient, aiko: TestClient, ben: TestClient, chie: TestClient }

pub fn small_team() -> Team {
  coach = signed_in("coach")
  ((aiko, aiko_id), (ben, ben_id)) = (invited("Aiko"), invited("Ben"))
  (chie, chie_id) = invited("Chie")
  add_year(coach, 2026, [0, 5, 12, 20])
  add_year(coach, 2027, [0, 4, 14, 20])
  set_lineup(coach, 2026, [aiko_id, ben_id, ""])
  set_lineup(coach, 2027, [ben_id, chie_id, ""])
  Team { coach, aiko, ben, chie }
}

// Writes a note from the year's current legs, and returns its id.
pub fn write(
  author: TestClient,
  year: Int,
  leg: Int,
  from: Km,
  to: Km?,
  text: NoteText,
  kind: Kind = :climb,
) -> Text {
  version_id = edition_of(author, year).version_id
  author.send(Server.notes.add(version_id, leg, Writing { kind, from, to, text }))
}
