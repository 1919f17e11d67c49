"""Plays the built site in a real Chromium, for what a page test can't set up."""
import contextlib
import functools
import http.server
import json
import os
import shutil
import subprocess
import tempfile
import threading
import time


class QuietHandler(http.server.SimpleHTTPRequestHandler):
    def log_message(self, *_):
        pass


class Pipe:
    """Speaks the DevTools protocol, in which each message is JSON followed by a zero byte."""

    def __init__(self, browser):
        self.browser, self.unread, self.calls = browser, b"", 0

    def send(self, message):
        self.calls += 1
        self.browser.stdin.write(json.dumps({"id": self.calls, **message}).encode() + b"\0")
        self.browser.stdin.flush()
        return self.calls

    def receive(self):
        while b"\0" not in self.unread:
            more = self.browser.stdout.read1()
            assert more, "Chromium has gone"
            self.unread += more
        message, self.unread = self.unread.split(b"\0", 1)
        return json.loads(message)


class Tab:
    def __init__(self, pipe, origin):
        self.pipe, self.origin, self.session = pipe, origin, {}
        target = self.call("Target.createTarget", url="about:blank")
        self.session = self.call("Target.attachToTarget", flatten=True, **target)
        self.call("Page.enable")

    def another(self):
        """Opens a tab in front of this one, which then gets no frames."""
        return Tab(self.pipe, self.origin)

    def send(self, method, **params):
        return self.pipe.send({"method": method, "params": params, **self.session})

    def call(self, method, **params):
        number = self.send(method, **params)
        while (message := self.pipe.receive()).get("id") != number:
            pass
        assert "error" not in message, message
        return message["result"]

    def run(self, script):
        answer = self.call("Runtime.evaluate", expression=script, returnByValue=True, awaitPromise=True)
        assert "exceptionDetails" not in answer, answer
        return answer["result"].get("value")

    def visit(self, address):
        self.send("Page.navigate", url=self.origin + address)
        while (event := self.pipe.receive().get("method")) != "Page.loadEventFired":
            if event == "Page.javascriptDialogOpening":
                self.send("Page.handleJavaScriptDialog", accept=True)


def expect_soon(look, wanted):
    deadline = time.monotonic() + 30
    while (seen := look()) != wanted:
        assert time.monotonic() < deadline, f"expected {wanted!r}, but found {seen!r}"
        time.sleep(0.03)


@contextlib.contextmanager
def open_tab():
    handler = functools.partial(QuietHandler, directory=os.environ["SITE"])
    server = http.server.ThreadingHTTPServer(("127.0.0.1", 0), handler)
    threading.Thread(target=server.serve_forever, daemon=True).start()
    program = os.environ.get("CHROME_PATH") or shutil.which("chromium")
    with tempfile.TemporaryDirectory(ignore_cleanup_errors=True) as profile:
        # Chromium listens on descriptor 3, and answers on 4.
        command = ["sh", "-c", 'exec "$@" 3<&0 4>&1 >/dev/null 2>&1', "sh", program, "--headless"]
        command += ["--no-sandbox", "--disable-background-networking", "--remote-debugging-pipe"]
        command += ["--window-size=1280,900", f"--user-data-dir={profile}"]
        browser = subprocess.Popen(command, stdin=subprocess.PIPE, stdout=subprocess.PIPE)
        try:
            yield Tab(Pipe(browser), f"http://127.0.0.1:{server.server_port}")
        finally:
            browser.terminate()
            browser.wait()
            server.shutdown()
