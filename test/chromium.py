"""Serves the built site and drives Chromium, for the scripts beside this file."""
import contextlib
import fcntl
import functools
import http.server
import json
import os
import shutil
import signal
import subprocess
import sys
import tempfile
import threading
import time


class Browser:
    """Speaks Chromium's debugging protocol, which reads descriptor 3 and writes descriptor 4."""

    def __init__(self, profile, page_helpers):
        names = [os.environ.get("CHROME"), os.environ.get("CHROME_PATH"), "chromium", "google-chrome"]
        program = next((name for name in names if name and shutil.which(name)), None)
        if program is None:
            sys.exit("This needs Chromium, on PATH or in CHROME_PATH.")

        (commands, self.commands), (self.replies, replies) = os.pipe(), os.pipe()

        def move_pipes():
            ends = [fcntl.fcntl(end, fcntl.F_DUPFD, 5) for end in (commands, replies)]
            os.dup2(ends[0], 3)
            os.dup2(ends[1], 4)

        # Chromium's sandbox won't start as root, and the only page that it loads is ours.
        flags = ["--headless", "--no-sandbox", "--disable-gpu", "--disable-background-networking"]
        self.process = subprocess.Popen(
            [program, *flags, "--remote-debugging-pipe", f"--user-data-dir={profile}"],
            preexec_fn=move_pipes,
            close_fds=False,
            start_new_session=True,
            stderr=subprocess.DEVNULL,
        )
        os.close(commands)
        os.close(replies)
        self.unread, self.last_id, self.session = b"", 0, {}
        self.page_helpers = page_helpers

    def call(self, method, **params):
        self.last_id += 1
        command = {"id": self.last_id, "method": method, "params": params, **self.session}
        os.write(self.commands, json.dumps(command).encode() + b"\0")
        while True:
            while b"\0" not in self.unread:
                self.unread += os.read(self.replies, 65536) or sys.exit("Chromium has stopped")
            text, self.unread = self.unread.split(b"\0", 1)
            reply = json.loads(text)
            if reply.get("id") == self.last_id:
                return reply["result"] if "result" in reply else sys.exit(f"{method}: {reply}")

    def run(self, code):
        reply = self.call("Runtime.evaluate", expression=f"{{{self.page_helpers}{code}}}", returnByValue=True)
        if "exceptionDetails" in reply:
            sys.exit(f"{code}: {reply['result']['description']}")
        return reply["result"].get("value")

    def expect(self, what, code, expected):
        """Gives the page some seconds to catch up."""
        deadline = time.monotonic() + 20
        while (found := self.run(code)) != expected:
            if time.monotonic() > deadline:
                sys.exit(f"{what}: expected {expected}, but found {found}")
            time.sleep(0.02)

    def open_tab(self, is_private=False):
        self.session = {}
        context = self.call("Target.createBrowserContext") if is_private else {}
        target = self.call("Target.createTarget", url="about:blank", **context)
        self.session = self.call("Target.attachToTarget", flatten=True, **target)

    def __enter__(self):
        return self

    def __exit__(self, *_):
        """Kills it, with no chance to save anything."""
        os.killpg(self.process.pid, signal.SIGKILL)
        self.process.wait()


class QuietFiles(http.server.SimpleHTTPRequestHandler):
    def log_message(self, *_):
        pass


@contextlib.contextmanager
def site_and_profile():
    """Gives the site's address and an empty folder for Chromium, for two minutes at most."""
    signal.signal(signal.SIGALRM, lambda *_: sys.exit("Chromium took over two minutes"))
    signal.alarm(120)
    files = functools.partial(QuietFiles, directory=os.environ["SITE"])
    server = http.server.ThreadingHTTPServer(("127.0.0.1", 0), files)
    threading.Thread(target=server.serve_forever, daemon=True).start()
    with tempfile.TemporaryDirectory(ignore_cleanup_errors=True) as profile:
        yield f"http://127.0.0.1:{server.server_port}", profile
