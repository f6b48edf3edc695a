"""Drives one tab of a headless Chromium in real time, over its debugging pipe."""
import json
import subprocess
import time

# The pipe is on descriptors 3 and 4. Chromium's own sandbox can't start as root, as in CI.
COMMAND = (
    'exec "$0" --headless --no-sandbox --no-proxy-server --disable-background-networking'
    ' --window-size=1280,900 --remote-debugging-pipe --user-data-dir="$1" 3<&0 4>&1 >/dev/null 2>&1'
)


class Tab:
    def __init__(self, program, profile):
        self.process = subprocess.Popen(
            ["sh", "-c", COMMAND, program, profile], stdin=subprocess.PIPE, stdout=subprocess.PIPE
        )
        self.session, self.last_id, self.unread, self.errors = {}, 0, b"", []

    def __enter__(self):
        target = self.send("Target.createTarget", url="about:blank")
        self.session = self.send("Target.attachToTarget", flatten=True, **target)
        self.send("Runtime.enable")
        return self

    def __exit__(self, *_):
        self.process.stdin.close()  # Chromium ends when its pipe does.
        self.process.wait(timeout=60)

    def send(self, method, **params):
        self.last_id += 1
        request = {"id": self.last_id, "method": method, "params": params, **self.session}
        self.process.stdin.write(json.dumps(request).encode() + b"\0")
        self.process.stdin.flush()
        while (message := self.receive()).get("id") != self.last_id:
            event = message.get("params", {})
            if "exceptionDetails" in event or event.get("type") == "error":
                self.errors.append(event)
        assert "result" in message, message
        return message["result"]

    def receive(self):
        while b"\0" not in self.unread:
            more = self.process.stdout.read1()
            assert more, "Chromium has ended."
            self.unread += more
        message, self.unread = self.unread.split(b"\0", 1)
        return json.loads(message)

    def evaluate(self, script):
        reply = self.send("Runtime.evaluate", expression=script, awaitPromise=True, returnByValue=True)
        assert "exceptionDetails" not in reply, reply
        return reply["result"].get("value")

    def wait_for(self, script, expected):
        """Returns once `script` gives `expected`, and the screen has been drawn."""
        deadline = time.monotonic() + 60
        while (found := self.evaluate(script)) != expected:
            assert time.monotonic() < deadline, f"{script} is {found}, and not {expected}"
            time.sleep(0.02)
        self.evaluate("new Promise(done => requestAnimationFrame(() => setTimeout(done)))")
        assert not self.errors, self.errors
