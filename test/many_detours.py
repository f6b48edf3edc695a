#!/usr/bin/env python3
"""Gives each of the large notebook's 30 years 100 detours of its own, with a note across each.

It renames them all.
A later year then has a single leg, with 100 of the longest detours and notes that cross them all.
Last, those detours are corrected, and one of the notes is measured again.
"""
from full_size import LEGS, YEARS, points_for, write_on_every_leg
from served import call, in_chromium, press, serving, texts, timed, visit

LONG_YEAR, LONG_NOTES, LONG_KM = YEARS[-1] + 1, 30, 10_910
BLANK_FORM = "Open a blank form for the corrected leg"


def detours_for(year, length):
    """Each leaves 2 km into one of that year's legs, and bypasses 1 km."""
    starts = [point["km"] for point in points_for(year)[:-1]]
    detours = [{"leaves": km + 2, "rejoins": km + 3, "length": length} for km in starts]
    return [{"id": i, "detour": {"name": "迂" * 57 + f"{i:03}", **it}} for i, it in enumerate(detours)]


def length_of(stretches):
    return sum(at["to"] - at["from"] for at in stretches)


def check_many_legs():
    for year in YEARS:
        call("years/add", year=year, points=points_for(year), detours=detours_for(year, 2))
    write_on_every_leg(lambda year, leg: "Wind")

    with timed("The whole course"):
        course = call("overview/of_year", year=YEARS[-1])
    with timed("Every briefing"):
        pages = [call("briefings/for_leg", year=YEARS[-1], number=i + 1) for i in range(LEGS)]
    entries = [entry for page in pages for entry in page["briefing"]["entries"]]
    assert len(course["on_course"]) + len(course["off_course"]) == len(YEARS) * LEGS
    on_legs = sum(length_of(entry["parts"]) for entry in entries)
    assert on_legs == sum(length_of(pin["parts"]) for pin in course["on_course"])
    own = [entry["parts"] for entry in entries if entry["note"]["year"] == YEARS[-1]]
    assert own == [[{"from": 1, "to": 5}]] * LEGS


def check_renaming():
    for edition in call("years/list"):
        year, was = edition["year"], edition["course"]
        now = {"points": was["points"], "detours": detours_for(year, 2)}
        for row in now["detours"]:
            row["detour"]["name"] = f"{year}" + row["detour"]["name"][4:]
        lineup = call("lineups/of_year", year=year)
        call("years/move_handovers", year=year, lineup=lineup, change={"was": was, "now": now})

    with timed("The whole course, with every detour renamed"):
        call("overview/of_year", year=YEARS[-1])
    for note in call("notes/list"):
        [name] = [it["detour"]["name"] for it in note["place"]["pieces"] if it.get("detour")]
        assert name == f"{note['year']}{'迂' * 53}{note['leg'] - 1:03}"


def check_one_leg():
    points = points_for(YEARS[-1])
    detours = detours_for(YEARS[-1], 100)
    call("years/add", year=LONG_YEAR, points=[points[0], points[-1]], detours=detours)
    version_id = call("years/list")[0]["version_id"]
    for _ in range(LONG_NOTES):
        writing = {"kind": "climb", "from": 0, "to": LONG_KM, "text": "Hill"}
        note_id = call("notes/add", version_id=version_id, leg=1, writing=writing)
    with timed("The longest leg"):
        briefing = call("briefings/for_leg", year=LONG_YEAR, number=1)["briefing"]
    assert briefing["gaps"] == []
    return version_id, note_id


def check_page(tab, version_id, note_id):
    detour_marks = texts(".mark.detour") + ".length"
    visit(tab, "/", texts(".stats dd") + ".slice(0, 2)", [f"{LONG_KM}.0 km", "1"])
    visit(tab, f"/course/{YEARS[-1]}", texts(".stats dd") + ".slice(0, 2)", ["1110.0 km", "100"])
    visit(tab, f"/course/{YEARS[-1]}/legs/2", texts(".junction") + ".length", 2)
    visit(tab, f"/course/{LONG_YEAR}/legs/1", texts(".junction") + ".length", 200)
    visit(tab, f"/write/{version_id}/1", detour_marks, 100)
    for path in ["/years", f"/notes/{note_id}"]:
        visit(tab, path, detour_marks, 100 * (len(YEARS) + 1))
    visit(tab, "/notes", texts("tbody .row-link") + "[0]", "Hill")
    visit(tab, f"/course/{YEARS[-1]}/lineup", texts(".tiles label") + ".length", LEGS)
    visit(tab, "/years/new", texts("fieldset.detour") + ".length", 100)

    lengths = texts(".leg-length") + "[0]"
    visit(tab, f"/years/{YEARS[-1]}/edit", lengths, "Leg 1 · 18.25 km")
    with timed("Offering every other year's detours"):
        tab.evaluate("document.querySelector('[aria-label=\"Remove detour 1\"]').click()")
        tab.wait_for(lengths, "Leg 1 · 17.25 km")

        # Every year's first detour but the last year's is the same road.
        tab.wait_for(texts(".offers li") + ".length", len(YEARS) * 99 + 2)
    with timed("Typing with them on the screen"):
        tab.evaluate("document.querySelector('[aria-label=\"Start: road km\"]').select()")
        tab.send("Input.insertText", text="1")
        tab.wait_for(lengths, "Leg 1 · 16.25 km")


def check_measuring_again(tab, version_id, note_id):
    """Each of the long leg's detours is corrected, so its notes are left with only the main road."""
    was = call("years/one", year=LONG_YEAR)["course"]
    now = {"points": was["points"], "detours": detours_for(YEARS[-1], 100)}
    for row in now["detours"]:
        row["detour"]["rejoins"] -= 0.5
    lineup = call("lineups/of_year", year=LONG_YEAR)
    call("years/move_handovers", year=LONG_YEAR, lineup=lineup, change={"was": was, "now": now})

    visit(tab, f"/write/{version_id}/1", texts(".alert.warning a"), [BLANK_FORM])
    places = texts(".correction li") + ".map(it => it.split('leg 1 at').length - 1)"
    visit(tab, f"/notes/{note_id}", places, [101, 1])
    with timed("Measuring the longest note again"):
        press(tab, "Measure it again")
        tab.wait_for(places, [])
    entries = call("briefings/for_leg", year=LONG_YEAR, number=1)["briefing"]["entries"]
    parts = [entry["parts"] for entry in entries if entry["note"]["id"] == note_id]
    assert parts == [[{"from": 0, "to": LONG_KM}]]
    visit(tab, f"/notes/{note_id}/edit", texts(".mark.detour") + ".length", 100)


with serving():
    check_many_legs()
    check_renaming()
    ids = check_one_leg()
    in_chromium(lambda tab: check_page(tab, *ids))
    in_chromium(lambda tab: check_measuring_again(tab, *ids))
