"""Drives the built site in a real Chromium, for what a page test can't do: keep a window busy, kill
the browser, or change its size of text."""
import functools
import http.server
import json
import os
import signal
import subprocess
import tempfile
import threading
import time

PROGRAM = os.environ.get("CHROME_PATH") or os.environ.get("CHROME") or "chromium"
CTRL = 2
SOFTWARE_GPU = [
    "--enable-unsafe-webgpu", "--enable-features=Vulkan", "--use-webgpu-adapter=swiftshader",
    "--use-vulkan=swiftshader", "--use-angle=swiftshader",
]


class QuietHandler(http.server.SimpleHTTPRequestHandler):
    def log_message(self, *_):
        pass


@functools.cache
def site():
    handler = functools.partial(QuietHandler, directory=os.environ["SITE"])
    server = http.server.ThreadingHTTPServer(("127.0.0.1", 0), handler)
    threading.Thread(target=server.serve_forever, daemon=True).start()
    return f"http://127.0.0.1:{server.server_port}"


def new_profile():
    return tempfile.TemporaryDirectory(ignore_cleanup_errors=True)


def expect_equal(found, wanted):
    assert found == wanted, f"found {found}, and wanted {wanted}"


def wait_until(condition, seconds=300):
    deadline = time.monotonic() + seconds
    while not condition():
        assert time.monotonic() < deadline, "it never came true"
        time.sleep(0.05)


class Browser:
    """At the end of its `with` it's killed, with no chance to save anything."""

    def __init__(self, profile, flags=()):
        # Chromium reads its commands from descriptor 3, and replies on 4.
        self.process = subprocess.Popen(
            ["sh", "-c", 'exec "$@" 3<&0 4>&1 </dev/null >/dev/null 2>&1', "sh", PROGRAM,
             "--headless", "--no-sandbox", "--remote-debugging-pipe", f"--user-data-dir={profile}",
             *flags],
            stdin=subprocess.PIPE, stdout=subprocess.PIPE, start_new_session=True,
        )
        self.unread, self.replies, self.sent = b"", {}, 0

    def __enter__(self):
        return self

    def __exit__(self, *_):
        os.killpg(self.process.pid, signal.SIGKILL)
        self.process.wait()

    def send(self, method, **fields):
        self.sent += 1
        message = json.dumps({"id": self.sent, "method": method, **fields})
        self.process.stdin.write(message.encode() + b"\0")
        self.process.stdin.flush()
        return self.sent

    def result(self, number):
        while number not in self.replies:
            more = self.process.stdout.read1()
            assert more, "Chromium has gone"
            *messages, self.unread = (self.unread + more).split(b"\0")
            self.replies.update((reply.get("id"), reply) for reply in map(json.loads, messages))

        reply = self.replies.pop(number)
        assert "result" in reply, reply
        return reply["result"]

    def call(self, method, **params):
        return self.result(self.send(method, params=params))


class Window:
    """Each one is in sight, and has a process of its own."""

    def __init__(self, browser):
        self.browser = browser
        self.id = browser.call("Target.createTarget", url="about:blank", newWindow=True)["targetId"]
        session = browser.call("Target.attachToTarget", targetId=self.id, flatten=True)
        self.session = session["sessionId"]
        self.call("Page.enable")
        self.call("Emulation.setFocusEmulationEnabled", enabled=True)

    def send(self, method, **params):
        return self.browser.send(method, params=params, sessionId=self.session)

    def call(self, method, **params):
        return self.browser.result(self.send(method, **params))

    def run(self, script):
        result = self.call(
            "Runtime.evaluate", expression=script, returnByValue=True, awaitPromise=True)
        assert "exceptionDetails" not in result, result
        return result["result"].get("value")

    def resize(self, width, height):
        self.call(
            "Emulation.setDeviceMetricsOverride",
            width=width, height=height, deviceScaleFactor=1, mobile=False)

    def point_at(self, x, y):
        self.call("Input.dispatchMouseEvent", type="mouseMoved", x=x, y=y)

    def turn_wheel(self, x, y, down):
        self.call("Input.dispatchMouseEvent", type="mouseWheel", x=x, y=y, deltaX=0, deltaY=down)

    # These two don't wait for a busy page, as a person wouldn't.
    def click(self, x, y, button="left"):
        for kind in ["mousePressed", "mouseReleased"]:
            self.send("Input.dispatchMouseEvent", type=kind, x=x, y=y, button=button, clickCount=1)

    def press(self, key, ctrl=False):
        for kind in ["keyDown", "keyUp"]:
            self.send("Input.dispatchKeyEvent", type=kind, key=key, modifiers=CTRL if ctrl else 0)

    def close(self):
        self.browser.call("Target.closeTarget", targetId=self.id)
