"""The largest notebook that's known to work, for the scripts that fill one."""
from concurrent.futures import ThreadPoolExecutor

from served import call

YEARS, LEGS = range(1990, 2020), 100
NOTE_KM = 4


def points_for(year):
    """The handovers are 10 km apart, and move on by 250 m each year."""
    handovers = [10 * leg + (year - YEARS[0]) / 4 for leg in range(1, LEGS)]
    distances = [0, *handovers, 10 * LEGS + 10]
    return [{"id": i, "name": f"Point {i}", "km": km} for i, km in enumerate(distances)]


def write_on_every_leg(text_for):
    """Gives each leg of each year a note from 1 km in, which says `text_for(year, leg)`."""

    def write_on(edition):
        for leg in range(1, LEGS + 1):
            text = text_for(edition["year"], leg)
            writing = {"kind": "wind", "from": 1, "to": 1 + NOTE_KM, "text": text}
            call("notes/add", version_id=edition["version_id"], leg=leg, writing=writing)

    with ThreadPoolExecutor(8) as pool:
        list(pool.map(write_on, call("years/list")))
