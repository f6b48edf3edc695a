#!/usr/bin/env python3
"""Fills the built server with 30 years of the longest course and 3,000 of the longest notes.

It then checks that the newest year's briefings come quickly, and that they lose no distance.
It invites a runner for every leg. Last, it opens the page in Chromium, and reads back what each
screen shows.
"""
from full_size import LEGS, NOTE_KM, YEARS, points_for, write_on_every_leg
from served import call, in_chromium, press, serving, texts, timed, visit


def text_for(year, leg):
    """Each note ends with a character of its own, to search for."""
    return "風" * 999 + chr(ord("一") + (year - YEARS[0]) * LEGS + leg)


def check_server():
    for year in YEARS:
        call("years/add", year=year, points=points_for(year))
    write_on_every_leg(text_for)

    with timed("The whole course"):
        legs = call("overview/of_year", year=YEARS[-1])["legs"]
    with timed("Every briefing"):
        pages = [call("briefings/for_leg", year=YEARS[-1], number=i + 1) for i in range(LEGS)]
    entries = [page["briefing"]["entries"] for page in pages]
    assert [leg["outline"]["note_count"] for leg in legs] == [len(on_leg) for on_leg in entries]
    parts = [at for on_leg in entries for entry in on_leg for at in entry["parts"]]
    assert len(parts) > len(YEARS) * LEGS, "some notes should span a handover"
    assert sum(at["to"] - at["from"] for at in parts) == len(YEARS) * LEGS * NOTE_KM


def name_for(i):
    return "走" * 97 + f"{i:03}"


def save_lineup(slots):
    legs = [it["outline"]["leg"] for it in call("overview/of_year", year=YEARS[-1])["legs"]]
    picks = {"was": {"slots": call("lineups/of_year", year=YEARS[-1])}, "now": {"slots": slots}}
    with timed("Saving a lineup"):
        call("lineups/save", year=YEARS[-1], legs=legs, picks=picks)
    assert call("lineups/of_year", year=YEARS[-1]) == slots


def fill_lineup():
    with timed("Inviting a runner for every leg"):
        for i in range(LEGS):
            call("people/invite", name=name_for(i), email=f"runner{i}@example.com", role="member")
    ids = [person["id"] for person in call("people/list") if person["is_invited"]]
    save_lineup([{"leg": i + 1, "runner_id": id} for i, id in enumerate(ids)])


def check_clash(tab):
    """The coach picks another runner for leg 1, while the whole lineup is reversed elsewhere."""
    tab.evaluate("document.querySelector('#runner-1').select()")
    tab.send("Input.insertText", text=name_for(1))
    ids = [slot["runner_id"] for slot in call("lineups/of_year", year=YEARS[-1])]
    save_lineup([{"leg": i + 1, "runner_id": id} for i, id in enumerate(reversed(ids))])
    with timed("Asking whose choice to keep"):
        tab.wait_for(f"document.querySelector('#runner-{LEGS}').value", name_for(0))
        press(tab, "Save lineup")
        shown = "[...document.querySelectorAll('.theirs')].filter(it => it.offsetParent)"
        said = f"Someone else has put {name_for(LEGS - 1)} on this leg."
        tab.wait_for(shown + ".map(it => it.textContent)", [said])


def check_page(tab):
    version_id, stats = call("years/list")[0]["version_id"], texts(".stats dd")

    # Nobody has described road km 0 to 1, 5 to 11, or 1,002.25 to 1,010.
    visit(tab, "/", stats, ["1010.0 km", "100", "3000", "14.75 km"])
    with timed("Showing a note that was saved elsewhere"):
        writing = {"kind": "climb", "from": 0, "to": 1, "text": "Hill"}
        note_id = call("notes/add", version_id=version_id, leg=1, writing=writing)
        tab.wait_for(stats, ["1010.0 km", "100", "3001", "13.75 km"])

    # Leg 2 has 20 years' notes on leg 2, and 25 years' notes on leg 3.
    visit(tab, f"/course/{YEARS[-1]}/legs/2", texts(".entry") + ".length", 45)
    visit(tab, f"/write/{version_id}/2", texts(".mark.kind-wind") + ".length", 45)
    for path in ["/years", f"/notes/{note_id}"]:
        visit(tab, path, texts(".mark.leg") + ".length", len(YEARS) * LEGS)

    rows = texts("tbody .row-link")
    visit(tab, "/notes", rows + "[0]", "Hill")
    with timed("Finding the last note"):
        wanted = text_for(YEARS[-1], LEGS)
        tab.evaluate("document.querySelector('input[type=search]').focus()")
        tab.send("Input.insertText", text=wanted[-1])
        tab.wait_for(rows, [wanted])

    visit(tab, f"/course/{YEARS[-1]}/lineup", texts(".tiles label") + ".length", LEGS)
    check_clash(tab)
    visit(tab, f"/years/{YEARS[-1]}/edit", texts(".leg-length") + ".length", LEGS)
    with timed("Naming everyone whom a move displaces"):
        tab.evaluate("document.querySelector('[aria-label=\"Remove Start\"]').click()")
        tab.wait_for(texts("form .alert.warning") + ".length", LEGS)


with serving():
    check_server()
    fill_lineup()
    in_chromium(check_page)
