import ../../share/road { km }
import ../../src/years
import ./layout { Shell }

view YearsScreen() at "/" in Shell {
  live editions = await Server.years.list()

  if @editions.is_empty() { <h1>"No course yet"</h1> }
  for edition in @editions {
    <p>"{edition.year}: {km(edition.course.road().length())}"</p>
  }
}
