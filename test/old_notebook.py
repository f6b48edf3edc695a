#!/usr/bin/env python3
"""Opens a notebook that the last release without detours saved, and gives it one.

In old_notebook.tar.gz, 2026 has points at km 0, 10, 20 and 30, and four notes.
"""
from saved_notebooks import check, unpacked
from served import call, serving

BRIEFED_IN_2026 = [
    ("Wind 3-7, Bridge 5-5, Hill 8-10", "0-3 7-8"),
    ("Gate 3-3", "0-3 3-10"),
    ("", "0-10"),
]
BRIEFED_IN_2027 = [
    ("Wind 3-4 7.2-8.2, Hill 9.2-10.2", "0-3 4-7.2 8.2-9.2"),
    ("Hill 0-1, Gate 4-4", "1-4 4-11"),
    ("", "0-10"),
]


def add_a_detour(data):
    with serving(data):
        check(2026, BRIEFED_IN_2026)
        points = call("years/one", year=2026)["course"]["points"]
        points[1]["km"] = 9
        bypass = {"name": "Bypass", "leaves": 4, "rejoins": 6, "length": 3.2}
        call("years/add", year=2027, points=points, detours=[{"id": 0, "detour": bypass}])

    with serving(data):
        check(2026, BRIEFED_IN_2026)
        check(2027, BRIEFED_IN_2027)
        off_course = call("overview/of_year", year=2027)["off_course"]
        assert [note["excerpt"] for note in off_course] == ["Bridge"]


with unpacked("old_notebook.tar.gz") as data:
    add_a_detour(data)
