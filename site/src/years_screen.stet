import ../../share/road { km }
import ../../src/years
import ./layout { Layout }

view YearsScreen() at "/" in Layout {
  live editions = await Server.years.list()

  <button on.click={Server.sign_out("/")}>"Sign out"</button>
  if @editions.is_empty() { <h1>"No course yet"</h1> }
  for edition in @editions {
    <p>"{edition.year}: {km(edition.course.road().length())}"</p>
  }
}
