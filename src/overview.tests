import test_tabs { css }
import server/scenarios { TestClient }
import ../share/road { Km }
import ./helpers/accounts { signed_in }
import ./helpers/courses { add_year, move_to }
import ./helpers/screens { drawn_at }
import ./helpers/teams { Team, small_team }
import ./helpers/writing { as_seen, write }
import ./main { play }
import ./notes

test "the course counts a shared note once, and keeps one that's now off it"
    with scenarios, test_tabs {
  play(() => {
    Team { coach, aiko, ben, chie, .. } = small_team()
    _ = write(aiko, 2026, 1, 0, 2, "Moat")
    _ = write(aiko, 2026, 1, 1, 4.5, "Hill")
    ben.send(Server.notes.set_retired(as_seen(ben, write(ben, 2026, 2, 1, 4, "Roadworks")), true))
    move_to(coach, 2027, [2, 4, 14, 22])

    tab = chie.open_tab("/")
    expect tab.texts(css(".own-leg hgroup")) == ["Leg 2 is yours B to C · 10.0 km · 1 note"]
    expect tab.texts(css(".stats dd")) == ["20.0 km", "3", "1", "17.5 km"]
    expect tab.texts(css("tbody tr", showing: "Leg")) == [
      "Leg 1: A to B Ben 2.0 km 1 0.0 km",
      "Leg 2: B to C Chie 10.0 km 1 9.5 km",
      "Leg 3: C to D Nobody yet 8.0 km 0 8.0 km",
    ]
    expect tab.texts(css(".off-course li")) == ["Moat"]
    expect drawn_at(tab, "Climb, 2.0–4.5 km: Hill") == "left: 0%; width: 12.5%;"
    expect drawn_at(tab, "Undescribed, leg 2 at 0.5–10.0 km") == "left: 12.5%; width: 47.5%;"
    expect not tab.is_visible("Move handovers") and not tab.is_visible("Pick the lineup")

    tab.visit("/course/2026")
    expect tab.texts(css(".stats dd")) == ["20.0 km", "3", "2", "15.5 km"]
    expect tab.count(css(".own-leg")) == 0
  })
}

fn bytes_sent(reader: TestClient) -> Int {
  reply = reader.post_call(Server.overview.of_year(none))
  expect reply.status() == 200
  reply.body.size
}

test "the first screen doesn't load a long note in full" with scenarios {
  play(() => {
    aiko = small_team().aiko
    (before, text) = (bytes_sent(aiko), "風".repeat(1_000))
    _ = write(aiko, 2026, 1, 0, 5, text)
    expect bytes_sent(aiko) - before < text.size
  })
}

type LegCount = Int where 1 <= it <= 20
type Metre = Int where 0 <= it <= 20_000
type Characters = Int where 1 <= it <= 1_000

test "a note adds little to the whole course, however long it is and however many legs it crosses" (
  legs: LegCount,
  written: List<(Metre, Metre, Characters)>,
) with scenarios {
  play(() => {
    coach = signed_in("coach")
    add_year(coach, 2026, [0, 20])
    add_year(coach, 2027, List.filled_by(legs + 1, i => Km.units(i * 1_000)))
    for (a, b, characters) in written {
      before = bytes_sent(coach)
      _ = write(coach, 2026, 1, Km.units(min(a, b)), Km.units(max(a, b)), "風".repeat(characters))
      expect bytes_sent(coach) - before <= 300
    }
  })
}
