import test_tabs { css }
import server/scenarios
import ./helpers/courses { move_to }
import ./helpers/screens { words_field }
import ./helpers/teams { Team, small_team }
import ./helpers/writing { write }
import ./main { play }

test "a gap is offered to whoever ran it, in the distances of their own leg"
    with scenarios, test_tabs {
  play(() => {
    Team { aiko, ben, .. } = small_team()
    _ = write(ben, 2026, 2, 1, 7, "Headwind")

    // The first gap is from road km 4 to 6, and Aiko ran as far as 5.
    tab = aiko.open_tab("/course/2027/legs/2")
    expect tab.texts(css(".timeline .gap")) == [
      "0.0–2.0 km Nobody has described these 2.0 km. Ask Ben. Describe it",
      "8.0–10.0 km Nobody has described these 2.0 km.",
    ]

    tab.click("Describe it")
    expect (tab.value("At km"), tab.value("Until km")) == ("4.000", "5.000")
    tab.click(css("input[value=surface]"))
    tab.type(words_field, "Cobbles")
    tab.click("Save note")
    expect (tab.value("At km"), tab.value("Until km")) == ("", "")
    tab.visit("/course/2027/legs/2")
    expect tab.texts(css(".timeline .gap .distance")) == ["1.0–2.0 km", "8.0–10.0 km"]
  })
}

test "the first screen asks only about road that's still raced" with scenarios, test_tabs {
  play(() => {
    Team { coach, ben, .. } = small_team()
    move_to(coach, 2027, [5.5, 6, 11])
    _ = write(ben, 2026, 2, 0.5, 4, "Headwind")
    expect ben.open_tab("/").texts(css(".own-runs .card")) == [
      "Your leg 1, 2027 A to B It has no gaps on this year's course.",
      "Your leg 2, 2026 B to C This year's team has nothing on: 4.0–6.0 km",
    ]
  })
}
