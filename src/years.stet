// Each year's handover points.
import server/backend { User }
import ../share/course { Course, Year }
import ./state { State }

pub data Edition { key version_id: Text, year: Year, course: Course }

export query list(_: User, db: State) -> List<Edition> {
  db.versions.all().reversed().map(row => {
    Edition { version_id: row.key(), year: row.value().year, course: row.value().course }
  })
}
