// What an open form for adding notes says, once the coach has changed its leg.
import test_tabs { BrowserTab, becomes_true, css, wait }
import server/scenarios
import ../share/detour { Detour }
import ../share/road { span }
import ../share/route { bypass }
import ./helpers/courses { move_to, remove_year, route_now }
import ./helpers/reading { briefed, detail_of, has_offer, places }
import ./helpers/screens { fill_in, measure_button, open_form, shows_leg_of }
import ./helpers/teams {
  Team, corrected_points, mistyped_points, notebook_missing_a_handover, small_team,
}
import ./helpers/writing { measure_again }
import ./main { play }
import ./notes

const saves_as_shown =
  "The coach has changed this leg. This form still saves to the leg that it shows, measured from B."

const blank_form = "Open a blank form for the corrected leg"

fn notice(tab: BrowserTab) -> List<Text> { tab.texts(css("main > .alert.warning p")) }

test "an open form doesn't promise the right place, and leads to the corrected leg"
    with scenarios, test_tabs {
  play(() => {
    Team { coach, ben, .. } = small_team()
    move_to(coach, 2026, mistyped_points)
    tab = open_form(ben, 2026, 2)
    move_to(coach, 2026, corrected_points)
    expect becomes_true(5s, () => tab.screen().contains("The coach has changed this leg."))
    expect not tab.screen().contains("the right place")
    expect notice(tab) == [
      saves_as_shown,
      "That's road 12.3–42.0 km, and the leg is now 21.3–42.0 km. If the course had been entered wrongly, open your note once it's saved, and press “Measure it again”.",
      blank_form,
    ]

    fill_in(tab, "13", "15")
    tab.click("Save note")
    tab.click(blank_form)
    expect shows_leg_of(tab, "20.7") and notice(tab).is_empty() and tab.value("At km") == ""
    fill_in(tab, "3", "", text: "Gate")
    tab.click("Save note")
    expect briefed(ben, 2026, 2) == ["Gate 3.0 km", "Hill 4.0–6.0 km"]
    expect ben.send(Server.notes.list()).map(it => has_offer(ben, it.id)) == [false, true]
  })
}

test "an open form whose leg is now other road only says where it saves" with scenarios, test_tabs {
  play(() => {
    (Team { coach, ben, .. }, _, _) = notebook_missing_a_handover()
    tab = open_form(ben, 2026, 2)
    move_to(coach, 2026, [0, 10, 20, 30])
    expect becomes_true(5s, () => tab.screen().contains("The coach has changed this leg."))
    expect notice(tab) == [saves_as_shown]
  })
}

test "an open form has no notice when its detour is only renamed" with scenarios, test_tabs {
  play(() => {
    Team { coach, aiko, .. } = small_team()
    remove_year(coach, 2027)
    move_to(coach, 2026, [0, 9, 20], detours: [bypass])
    tab = open_form(aiko, 2026, 1)
    move_to(coach, 2026, [0, 9, 20], detours: [Detour { ..bypass, name: "Ring" }])
    wait(5s)
    expect notice(tab).is_empty() and tab.texts(css(".detour-name")) == ["Bypass"]
    fill_in(tab, "5", "")
    expect tab.is_visible("In 2026: leg 1 at 5.0 km, on Ring")
    tab.click("Save note")
    tab.visit("/notes")
    expect tab.is_visible("1.0 km along Ring")
    tab.click("Hill")
    expect tab.is_visible("A note by Aiko") and tab.count(css(".correction")) == 0
  })
}

type LegChange =
  | another_leg
  | start
  | finish
  | detour
  | barely_overlapping
  | only_meeting
  | far_away
  | cut
  | cut_and_restored
  | year_removed

// Ben's leg 2 begins as road 5–12. Once it has been cut, he can only write on it as it was.
test "whatever becomes of an open form's leg, its notice says just what its writer can then do"
    with scenarios, test_tabs {
  set_time_limit(5m)
  play(() => {
    (Team { coach, ben, .. }, change) = (small_team(), each(LegChange.all))
    writer = if change is :year_removed { copy coach } else { copy ben }
    tab = open_form(writer, 2026, 2)
    fill_in(tab, "1", "2")
    match change {
      :another_leg => move_to(coach, 2026, [1, 5, 12, 21])
      :start => move_to(coach, 2026, [0, 6, 12, 20])
      :finish => move_to(coach, 2026, [0, 5, 13, 20])
      :detour => move_to(coach, 2026, [0, 5, 12, 20], detours: [Detour { ..bypass, leaves: 5 }])
      :barely_overlapping => move_to(coach, 2026, [0, 11.999, 15, 20])
      :only_meeting => move_to(coach, 2026, [0, 12, 15, 20])
      :far_away => move_to(coach, 2026, [0, 1, 4, 20])
      :cut | :cut_and_restored => move_to(coach, 2026, [0, 20])
      :year_removed => remove_year(coach, 2026)
    }

    if change is :cut_and_restored { move_to(coach, 2026, [0, 6, 12, 20]) }
    wait(5s)
    said = notice(tab)
    expect said.first() == if change is :another_leg { none } else { some(saves_as_shown) }
    tab.click("Save note")
    expect places(writer) == ["Hill 6.000 7.000"]

    id = writer.send(Server.notes.list())[0].id
    if not has_offer(writer, id) or detail_of(writer, id).correction?.obstacle is not none {
      expect said.size <= 1 and not tab.is_visible(blank_form)
      return
    }

    expect said[1].contains("5.0–12.0 km")
      and said[1].contains(span(route_now(writer, 2026, 2).road))
    expect said[1].contains(measure_button) and said[1].contains("detours") == (change is :detour)
    measure_again(writer, id)

    // What's half typed for the old leg doesn't follow the link.
    fill_in(tab, "3", "")
    tab.click(blank_form)
    expect tab.value("At km") == "" and notice(tab).is_empty()
    fill_in(tab, "2.5", "")
    tab.click("Save note")
    expect briefed(writer, 2026, 2) == ["Hill 1.0–2.0 km", "Hill 2.5 km"]
  })
}
