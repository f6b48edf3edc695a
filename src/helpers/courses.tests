// Enters and reads courses and lineups, as someone who has just looked at them.
import calls { Edit, Seen }
import server/scenarios { TestClient }
import ../../share/course { Leg, Year, as_rows, course_at }
import ../../share/detour { Detour }
import ../../share/edition { Edition }
import ../../share/lineup { Picks, Slot }
import ../../share/road { Km }
import ../../share/route { Route }
import ../../share/typed_course { TypedCourse }
import ../lineups
import ../years { Season }

pub fn edition_of(reader: TestClient, year: Int) -> Edition {
  reader.send(Server.years.list()).first_where(it => it.year == year) else panic("no such year")
}

pub fn add_year(coach: TestClient, year: Year, distances: [Km], detours: [Detour] = []) {
  coach.send(Server.years.add(year, course_at(distances).points, as_rows(detours)))
}

pub fn move_to(coach: TestClient, year: Year, distances: [Km], detours: [Detour] = []) {
  typed = TypedCourse { points: course_at(distances).points, detours: as_rows(detours) }
  change = Edit.of(TypedCourse(edition_of(coach, year).course), typed)
  lineup = Seen.of(season_as_seen(coach, year).value.lineup)
  _ = coach.send(Server.years.move_handovers(year, lineup, change))
}

pub fn season_as_seen(reader: TestClient, year: Int) -> Seen<Season> {
  listed = reader.send(Server.years.seasons())
  Seen.of(listed.first_where(it => it.edition.year == year) else panic("no such year"))
}

pub fn remove_year(coach: TestClient, year: Int) {
  coach.send(Server.years.remove(season_as_seen(coach, year)))
}

// An id of "" leaves that leg empty.
pub fn set_lineup(staff: TestClient, year: Int, runner_ids: [Str]) {
  var chosen = List<Slot>()
  for i, id in runner_ids {
    chosen.push(Slot { leg: i + 1, runner_id: if id == "" { none } else { Text(id) } })
  }

  (saved, legs) = (staff.send(Server.lineups.of_year(year)), legs_now(staff, year))
  picks = Edit.of(Picks(saved), Picks { ..Picks(chosen), chosen_for: legs.value })
  _ = staff.send(Server.lineups.save(year, legs, picks))
}

pub fn legs_now(reader: TestClient, year: Int) -> Seen<List<Leg>> {
  Seen.of(edition_of(reader, year).course.legs())
}

pub fn leg_lengths(reader: TestClient, year: Int) -> List<Km> {
  edition_of(reader, year).course.legs().map(leg => leg.length())
}

pub fn route_now(reader: TestClient, year: Int, number: Int) -> Route {
  (edition_of(reader, year).course.leg(number) else panic("no such leg")).route()
}
