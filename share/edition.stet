// One year's race, as one version of its course has it.
import ./course { Course, Year }

pub data Edition { version_id: Text, key year: Year, course: Course }
