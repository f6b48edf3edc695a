"""Starts the built server for a script, and calls it as its coach."""
import http.cookiejar
import json
import os
import shutil
import subprocess
import tempfile
import time
import urllib.request
from contextlib import contextmanager
from decimal import Decimal

from chromium import Tab

URL = os.environ["URL"].rstrip("/")
EMAIL, PASSWORD = "coach@example.com", "a-password"
cookies = http.cookiejar.CookieJar()
browser = urllib.request.build_opener(
    urllib.request.ProxyHandler({}), urllib.request.HTTPCookieProcessor(cookies)
)


def call(name, /, **arguments):
    headers = {"content-type": "application/json", "origin": URL}
    body = json.dumps(arguments, default=float).encode()
    request = urllib.request.Request(f"{URL}/_calls/{name}", body, headers)
    return json.loads(browser.open(request, timeout=30).read() or "null", parse_float=Decimal)


def wait_for_server():
    for _ in range(300):
        try:
            return browser.open(f"{URL}/healthz")
        except OSError:
            time.sleep(0.1)
    raise SystemExit("The server didn't start.")


@contextmanager
def serving(data=None):
    """It saves in the folder `data`, or else begins with nothing."""
    with tempfile.TemporaryDirectory(ignore_cleanup_errors=True) as folder:
        settings = {"DATA": data or f"{folder}/data", "SMTP": "log"}
        settings |= {"ADMIN_EMAIL": EMAIL, "ADMIN_PASSWORD": PASSWORD}
        server = subprocess.Popen([os.environ["PROGRAM"]], env=os.environ | settings)
        try:
            wait_for_server()
            call("account/sign_in", email=EMAIL, password=PASSWORD)
            yield
        finally:
            server.terminate()
            server.wait()


@contextmanager
def timed(what):
    began = time.monotonic()
    yield
    print(f"{what} took {time.monotonic() - began:.2f} s.")


def in_chromium(check):
    program = os.environ.get("CHROME_PATH") or shutil.which("chromium")
    if not program:
        with open(os.environ["SKIP_FILE"], "w") as reason:
            reason.write("The server passed, but there's no Chromium to open the page in.")
        return
    with tempfile.TemporaryDirectory(ignore_cleanup_errors=True) as profile:
        with Tab(program, profile) as tab:
            for cookie in cookies:
                tab.send("Network.setCookie", name=cookie.name, value=cookie.value, url=URL)
            check(tab)


def press(tab, label):
    buttons = "[...document.querySelectorAll('button')]"
    tab.evaluate(f"{buttons}.find(it => it.textContent == '{label}').click()")


def texts(selector):
    return f"[...document.querySelectorAll('{selector}')].map(it => it.textContent)"


def visit(tab, path, script, expected):
    with timed(f"The screen at {path}"):
        tab.send("Page.navigate", url=URL + path)
        tab.wait_for(script, expected)
