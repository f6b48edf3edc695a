// Nothing that someone has begun in a form is lost before they've saved it or given it up.
import test_tabs { BrowserTab, wait }
import server/scenarios
import ./helpers/courses { add_year, move_to, remove_year, set_lineup }
import ./helpers/screens { fill_in, open_form, words_field }
import ./helpers/teams { Team, small_team }
import ./helpers/writing { as_seen, write }
import ./main { play }
import ./notes

type Meanwhile = nothing | moved | leg_cut | taken_off | year_removed | year_added

test "whatever becomes of its leg, the first screen leads back to a half-written note"
    with scenarios, test_tabs {
  set_time_limit(5m)
  play(() => {
    Team { coach, chie, .. } = small_team()
    first = open_form(chie, 2027, 2)
    fill_in(first, "1", "2.5")
    wait(2s)
    address = first.address()
    first.close()
    match each(Meanwhile.all) {
      :nothing => {}
      :moved => move_to(coach, 2027, [0, 4, 14, 21])
      :leg_cut => move_to(coach, 2027, [0, 20])
      :taken_off => set_lineup(coach, 2027, ["", "", ""])
      :year_removed => remove_year(coach, 2027)
      :year_added => add_year(coach, 2028, [0, 20])
    }

    tab = chie.open_tab("/")
    tab.click("Finish your note")
    expect (tab.address(), tab.value("Until km"), tab.value(words_field))
      == (address, "2.5", "Hill")
    tab.click("Discard")
    tab.click("Course")
    expect not tab.is_visible("Finish your note")
  })
}

// `field` is one that `begin` fills in with `entry`.
table Form  | field: Str          | entry: Str | save: Str     | reminder: Str {
  new_year  | "Handover 1: place" | "Bridge"   | "Save course" | "Finish the course"
  handovers | "Handover 1: place" | "Bridge"   | "Save course" | "Finish the course"
  lineup    | "Leg 3"             | "Chie"     | "Save lineup" | "Finish the lineup"
  old_note  | "Until km"          | "7.000"    | "Save note"   | "Finish your note"
}

// Each begins with more than typing, since a page keeps plain typing by itself.
fn begin(form: Form, team: Team) -> BrowserTab {
  tab = team.coach.open_tab(match form {
    :new_year => "/years/new"
    :handovers => "/years/2026/edit"
    :lineup => "/course/2026/lineup"
    :old_note => "/notes/{write(team.coach, 2026, 2, 1, 2.5, "Hill")}/edit"
  })

  match form {
    :new_year | :handovers => {
      tab.click("Split leg 1")
      tab.type(form.field, form.entry)
      tab.type("Handover 1: road km", "2")
    }
    :lineup => tab.type(form.field, form.entry)
    :old_note => tab.click("Describe 2.5–7.0 km")
  }

  wait(2s)
  tab
}

test "every other form keeps its work through a reload and a link, until it's saved or canceled"
    with scenarios, test_tabs {
  set_time_limit(5m)
  play(() => {
    form = each(Form.all)
    tab = begin(form, small_team())
    tab.reload()
    expect tab.value(form.field) == form.entry
    tab.click("Years")
    tab.click(form.reminder)
    expect tab.value(form.field) == form.entry
    tab.click(each(form.save, "Cancel"))
    expect not tab.is_visible(form.save) and not tab.is_visible(form.reminder)
  })
}

test "an edit of a note that has been deleted can still be read, and discarded"
    with scenarios, test_tabs {
  play(() => {
    Team { coach, ben, .. } = small_team()
    id = write(ben, 2026, 2, 1, 2.5, "Hill")
    tab = ben.open_tab("/notes/{id}/edit")
    tab.type(words_field, "Steeper than it looks")
    wait(2s)
    tab.click("Years")
    coach.send(Server.notes.delete(as_seen(coach, id)))
    tab.click("Finish your note")
    expect tab.is_visible("That note has been deleted.") and tab.is_visible("Steeper than it looks")
    tab.click("Discard")
    tab.back()
    expect tab.address() == "/years" and not tab.is_visible("Finish your note")
  })
}
