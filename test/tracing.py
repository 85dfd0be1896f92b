#!/usr/bin/env python3
"""Watches the built site trace a kolam, in Chromium.

A page test finishes every animation before it looks. This stops the page's clock instead, moves
the animations to chosen moments, and asks the browser which parts of the line have been drawn.
"""
import fcntl
import functools
import http.server
import json
import os
import shutil
import signal
import subprocess
import sys
import tempfile
import threading
import time

# Jasmine's line has 20 steps. It's looked at near the middle of each, where it never crosses itself.
STEPS = 20
PAGE_HELPERS = """
const tracing = () => document.querySelector('.tracing');
const animations = () => tracing().getAnimations({ subtree: true });
const click = element => element.dispatchEvent(new MouseEvent('click', { bubbles: true }));
const button = label =>
  [...document.querySelectorAll('button')].find(it => it.textContent.trim() == label);

const moveTo = fraction => animations().forEach(animation => {
  const { delay, duration } = animation.effect.getComputedTiming();
  animation.currentTime = delay + fraction * duration;
});

const drawn = selector => [...tracing().querySelectorAll(selector)].map(path =>
  Array.from({ length: %d }, (_, step) => {
    const point = path.getPointAtLength(path.getTotalLength() * (step + 0.5) / %d);
    return getComputedStyle(path).opacity > 0 && path.isPointInStroke(point) ? '#' : '.';
  }).join(''));
""" % (STEPS, STEPS)


class Browser:
    """Speaks Chromium's debugging protocol, which reads descriptor 3 and writes descriptor 4."""

    def __init__(self, program, profile):
        (commands, self.commands), (self.replies, replies) = os.pipe(), os.pipe()

        def move_pipes():
            ends = [fcntl.fcntl(end, fcntl.F_DUPFD, 5) for end in (commands, replies)]
            os.dup2(ends[0], 3)
            os.dup2(ends[1], 4)

        # Chromium's sandbox won't start as root, and the only page that it loads is ours.
        flags = ["--headless", "--no-sandbox", "--disable-gpu", "--disable-background-networking"]
        self.process = subprocess.Popen(
            [program, *flags, "--remote-debugging-pipe", f"--user-data-dir={profile}"],
            preexec_fn=move_pipes,
            close_fds=False,
            start_new_session=True,
            stderr=subprocess.DEVNULL,
        )
        os.close(commands)
        os.close(replies)
        self.unread, self.last_id, self.session = b"", 0, {}

    def call(self, method, **params):
        self.last_id += 1
        command = {"id": self.last_id, "method": method, "params": params, **self.session}
        os.write(self.commands, json.dumps(command).encode() + b"\0")
        while True:
            while b"\0" not in self.unread:
                self.unread += os.read(self.replies, 65536) or sys.exit("Chromium has stopped")
            text, self.unread = self.unread.split(b"\0", 1)
            reply = json.loads(text)
            if reply.get("id") == self.last_id:
                return reply["result"] if "result" in reply else sys.exit(f"{method}: {reply}")

    def run(self, code):
        reply = self.call("Runtime.evaluate", expression=f"{{{PAGE_HELPERS}{code}}}", returnByValue=True)
        if "exceptionDetails" in reply:
            sys.exit(f"{code}: {reply['result']['description']}")
        return reply["result"].get("value")

    def expect(self, what, code, expected):
        """Gives the page some seconds to catch up. Its animations stand still meanwhile."""
        deadline = time.monotonic() + 20
        while (found := self.run(code)) != expected:
            if time.monotonic() > deadline:
                sys.exit(f"{what}: expected {expected}, but found {found}")
            time.sleep(0.02)

    def finish_jasmine(self, site, motion):
        self.session = {}
        context = self.call("Target.createBrowserContext")
        target = self.call("Target.createTarget", url="about:blank", **context)
        self.session = self.call("Target.attachToTarget", flatten=True, **target)
        self.call("Emulation.setEmulatedMedia", features=[{"name": "prefers-reduced-motion", "value": motion}])
        self.call("Page.navigate", url=f"{site}/?kolam=1")
        self.expect("the open gaps", "document.querySelectorAll('.gap.open').length", 4)
        self.call("Animation.enable")
        self.call("Animation.setPlaybackRate", playbackRate=0)
        self.run("document.querySelectorAll('.gap').forEach(click)")
        self.expect("a tracing", "tracing() != null", True)

    def close(self):
        os.killpg(self.process.pid, signal.SIGKILL)
        self.process.wait()


def expect_poured(browser, what, steps):
    # The flour has three layers, which have to keep together.
    browser.expect(what, "drawn('.poured')", ["#" * steps + "." * (STEPS - steps)] * 3)


def expect_one_stroke(browser, when):
    expect_poured(browser, f"the line {when}", 0)
    browser.expect("the milliseconds", "animations().map(it => it.effect.getTiming().duration)", [1650] * 4)
    for step in range(STEPS):
        browser.run(f"moveTo({(step + 0.5) / STEPS})")
        expect_poured(browser, f"the line at step {step}", step + 1)
        browser.expect("the pinch of flour", "drawn('.pinch')", [("." * step + "#").ljust(STEPS, ".")])

    browser.run("animations().forEach(it => it.finish())")
    expect_poured(browser, "the finished line", STEPS)
    browser.expect("the pinch at the end", "drawn('.pinch')", ["." * STEPS])


def check(browser, site):
    browser.finish_jasmine(site, "no-preference")
    browser.expect("the color", "getComputedStyle(tracing().querySelector('.stroke')).stroke", "rgb(255, 250, 240)")
    expect_one_stroke(browser, "as the last gap is settled")
    for _ in range(2):
        browser.run("click(button('Trace again'))")
        expect_one_stroke(browser, "after Trace again")

    browser.finish_jasmine(site, "reduce")
    expect_poured(browser, "the line with reduced motion", STEPS)
    browser.expect("the animations with reduced motion", "animations().length", 0)


class QuietFiles(http.server.SimpleHTTPRequestHandler):
    def log_message(self, *_):
        pass


def main():
    names = [os.environ.get("CHROME"), os.environ.get("CHROME_PATH"), "chromium", "google-chrome"]
    program = next((name for name in names if name and shutil.which(name)), None)
    if program is None:
        sys.exit("This needs Chromium, on PATH or in CHROME_PATH.")

    signal.signal(signal.SIGALRM, lambda *_: sys.exit("Chromium took over two minutes"))
    signal.alarm(120)
    files = functools.partial(QuietFiles, directory=os.environ["SITE"])
    server = http.server.ThreadingHTTPServer(("127.0.0.1", 0), files)
    with tempfile.TemporaryDirectory(ignore_cleanup_errors=True) as profile:
        browser = Browser(program, profile)
        try:
            threading.Thread(target=server.serve_forever, daemon=True).start()
            check(browser, f"http://127.0.0.1:{server.server_port}")
        finally:
            browser.close()


main()
