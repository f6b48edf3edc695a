#!/usr/bin/env python3
"""Measures a note again in a notebook that was saved before that could be done.

corrected_notebook.tar.gz has the notebook that `corrected_notebook` makes, in
src/helpers/teams.tests.
"""
from saved_notebooks import check, unpacked
from served import PASSWORD, call, serving


def check_briefings(second_leg_in_2026, second_leg_in_2027):
    first, last = "Bridge 5-5, Gate 15.3-15.3", ("", "0-18")
    check(2026, [(first, "0-5 5-15.3 15.3-21.3"), second_leg_in_2026, last])
    check(2027, [(first, "0-5 5-15.3 15.3-20"), second_leg_in_2027, last])


def as_bens(note_id):
    call("account/sign_in", email="ben@example.com", password=PASSWORD)
    return call("notes/one", id=note_id)


with unpacked("corrected_notebook.tar.gz") as data:
    with serving(data):
        check_briefings(("Hill 4-6", "0-4 6-20.7"), ("Hill 5.3-7.3", "0-5.3 7.3-22"))
        [hill] = [note["id"] for note in call("notes/list") if note["text"] == "Hill"]
        was = as_bens(hill)
        leg = was["correction"]["leg"]
        route = {"road": leg["road"], "detours": leg["detours"]}
        call("notes/measure_again", seen={"revision": was["revision"], "route": route})

    with serving(data):
        check_briefings(("Hill 13-15", "0-13 15-20.7"), ("Hill 14.3-16.3", "0-14.3 16.3-22"))
        now = as_bens(hill)
        assert now.get("correction") is None and len(call("notes/list")) == 3
        assert (now["writing"], now["written_at"]) == (was["writing"], was["written_at"])
