#!/usr/bin/env python3
"""Fills the built server with 30 years of the longest course and 3,000 of the longest notes.

It then checks that the newest year's briefings come quickly, and that they lose no distance.
"""
import http.cookiejar
import json
import os
import subprocess
import tempfile
import time
import urllib.request
from concurrent.futures import ThreadPoolExecutor
from decimal import Decimal

URL = os.environ["URL"].rstrip("/")
EMAIL, PASSWORD = "coach@example.com", "a-password"
YEARS, LEGS, NOTE_KM = range(1990, 2020), 100, 4
browser = urllib.request.build_opener(
    urllib.request.ProxyHandler({}), urllib.request.HTTPCookieProcessor(http.cookiejar.CookieJar())
)


def call(name, **arguments):
    headers = {"content-type": "application/json", "origin": URL}
    request = urllib.request.Request(f"{URL}/_calls/{name}", json.dumps(arguments).encode(), headers)
    return json.loads(browser.open(request, timeout=30).read() or "null", parse_float=Decimal)


def wait_for_server():
    for _ in range(300):
        try:
            return browser.open(f"{URL}/healthz")
        except OSError:
            time.sleep(0.1)
    raise SystemExit("The server didn't start.")


def points_for(year):
    """The handovers are 10 km apart, and move on by 250 m each year."""
    handovers = [10 * leg + (year - YEARS[0]) / 4 for leg in range(1, LEGS)]
    distances = [0, *handovers, 10 * LEGS + 10]
    return [{"id": i, "name": f"Point {i}", "km": km} for i, km in enumerate(distances)]


def write_on_every_leg(edition):
    writing = {"kind": "wind", "from": 1, "to": 1 + NOTE_KM, "text": "風" * 1000}
    for leg in range(1, LEGS + 1):
        call("notes/add", version_id=edition["version_id"], leg=leg, writing=writing)


def check():
    wait_for_server()
    call("account/sign_in", email=EMAIL, password=PASSWORD)
    for year in YEARS:
        call("years/add", year=year, points=points_for(year))
    with ThreadPoolExecutor(8) as pool:
        list(pool.map(write_on_every_leg, call("years/list")))

    began = time.monotonic()
    legs = call("overview/of_year", year=YEARS[-1])["legs"]
    print(f"The whole course took {time.monotonic() - began:.2f} s.")
    parts = [entry["at"] for leg in legs for entry in leg["briefing"]["entries"]]
    assert len(parts) > len(YEARS) * LEGS, "some notes should span a handover"
    assert sum(at["to"] - at["from"] for at in parts) == len(YEARS) * LEGS * NOTE_KM


with tempfile.TemporaryDirectory() as folder:
    settings = {"DATA": f"{folder}/data", "ADMIN_EMAIL": EMAIL, "ADMIN_PASSWORD": PASSWORD}
    server = subprocess.Popen([os.environ["PROGRAM"]], env=os.environ | settings)
    try:
        check()
    finally:
        server.terminate()
        server.wait()
