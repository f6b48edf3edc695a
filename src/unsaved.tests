// Nothing that someone has begun in a form is lost before they've saved it or given it up.
import test_tabs { wait }
import server/scenarios
import ./main { play }
import ./notes { fill_in, open_form }
import ./lineups { set_lineup }
import ./team { Team, small_team }
import ./years { add_year, move_to, remove_year }

const words = "What should the next runner know?"

type Meanwhile = nothing | moved | leg_cut | taken_off | year_removed | year_added

test "whatever becomes of its leg, the first screen leads back to a half-written note"
    with scenarios, test_tabs {
  set_time_limit(2m)
  play(() => {
    Team { coach, chie, .. } = small_team()
    first = open_form(chie, 2027, 2)
    fill_in(first, "1", "2.5")
    wait(2s)
    address = first.address()
    first.close()
    match each(Meanwhile.all) {
      :nothing => {}
      :moved => move_to(coach, 2027, [0, 4, 14, 21])
      :leg_cut => move_to(coach, 2027, [0, 20])
      :taken_off => set_lineup(coach, 2027, ["", "", ""])
      :year_removed => remove_year(coach, 2027)
      :year_added => add_year(coach, 2028, [0, 20])
    }

    tab = chie.open_tab("/")
    tab.click("Finish your note")
    expect (tab.address(), tab.value("Until km"), tab.value(words)) == (address, "2.5", "Hill")
    tab.click("Discard")
    tab.click("Course")
    expect not tab.is_visible("Finish your note")
  })
}
