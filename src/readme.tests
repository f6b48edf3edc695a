// The example in README.md, step by step. Change the two together.
import test_tabs { css, open_tab }
import server/scenarios
import ./helpers/accounts { sign_in_by_form }
import ./helpers/screens { fill_in }
import ./main { play }

test "the example in README.md gives the figures that it shows" with scenarios, test_tabs {
  play(() => {
    tab = open_tab("/")
    sign_in_by_form(tab, "coach", "a-password")

    tab.click("Enter the first course")
    tab.type("Year", "2026")
    tab.click("Split leg 1")
    tab.type("Start: place", "Castle")
    tab.type("Handover 1: place", "Bridge")
    tab.type("Handover 1: road km", "10")
    tab.type("Finish: place", "Lake")
    tab.type("Finish: road km", "20")
    tab.click("Save course")

    tab.click("Leg 1: Castle to Bridge")
    tab.click("Add notes")
    fill_in(tab, "7", "9.5", text: "Long hill")
    tab.click("Save note")

    tab.click("Years")
    tab.click("Add a year")
    tab.type("Year", "2027")
    tab.type("Handover 1: place", "Temple")
    tab.type("Handover 1: road km", "8")
    tab.click("Save course")

    tab.click("Leg 2: Temple to Lake")
    expect tab.texts(css(".stats dd")) == ["Nobody yet", "12.0 km", "1", "10.5 km"]
    expect tab.texts(css(".timeline > li")) == [
      "0.0 km Take the sash at Temple",
      "0.0–1.5 km Climb Long hill Coach · 2026, leg 1 Begins 1.0 km before this leg",
      "1.5–12.0 km Nobody has described these 10.5 km. Describe it",
      "12.0 km Finish at Lake",
    ]

    tab.click("← Leg 1")
    expect tab.texts(css(".timeline .entry"))
      == ["7.0–8.0 km Climb Long hill Coach · 2026, leg 1 Goes on 1.5 km past this leg"]
  })
}
