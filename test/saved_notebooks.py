"""Opens a notebook that an earlier release saved, and checks its briefings."""
import tarfile
import tempfile
from contextlib import contextmanager
from pathlib import Path

from served import call


def spans(stretches):
    return " ".join(f"{float(at['from']):g}-{float(at['to']):g}" for at in stretches)


def briefed(year, leg):
    briefing = call("briefings/for_leg", year=year, number=leg)["briefing"]
    notes = [f"{entry['note']['text']} {spans(entry['parts'])}" for entry in briefing["entries"]]
    return ", ".join(notes), spans(briefing["gaps"])


def check(year, expected):
    found = [briefed(year, leg) for leg in (1, 2, 3)]
    assert found == expected, found


@contextmanager
def unpacked(name):
    with tempfile.TemporaryDirectory() as data:
        with tarfile.open(Path(__file__).with_name(name)) as saved:
            for file in saved:
                Path(data, file.name).write_bytes(saved.extractfile(file).read())
        yield data
