"""What the scripts beside this file share: opening a kolam, and acting on the page as a player."""
import contextlib

from chromium import Browser

JASMINE, TWO_GARLANDS, CLAY_LAMP, PINWHEEL = "1", "2", "3", "4"
MANGO_LEAVES, MARIGOLD, PONGAL = "7", "10", "16"

# These go before all the JavaScript that's run in the page. A gap is named by its point, as in '2-1'.
SHARED_HELPERS = """
const all = selector => [...document.querySelectorAll(selector)];
const one = selector => document.querySelector(selector);
const gap = name => one(`#gap-${name}`);
const button = words => all('button').find(it => it.textContent.trim() == words);
const box = element => element.getBoundingClientRect();

const tap = element => ['pointerdown', 'pointerup', 'click']
  .forEach(type => element.dispatchEvent(new PointerEvent(type, { bubbles: true, cancelable: true })));
const press = key => document.activeElement.dispatchEvent(new KeyboardEvent('keydown', { key, bubbles: true }));
const finish_animations = () => document.getAnimations().forEach(it => it.finish());
"""

# The saved text of every kolam's work, which can be read or set.
SAVE = "localStorage['stet-account/:unsent/kolam-progress']"


class Page(Browser):
    """Chromium, on the built site. Where a method takes a kolam's id, None is the home screen."""

    def __init__(self, site, profile, own_helpers=""):
        super().__init__(profile, SHARED_HELPERS + own_helpers)
        self.site = site

    def navigate(self, kolam):
        """Doesn't wait for anything to be drawn."""
        self.call("Page.navigate", url=f"{self.site}/?kolam={kolam}" if kolam else self.site)

    def visit(self, kolam):
        self.run("window.is_old = true")
        self.navigate(kolam)
        sign = ".board" if kolam else ".tile"
        self.expect(f"whether {kolam or 'the home screen'} has opened", f"!window.is_old && all('{sign}').length > 0", True)

    def open_afresh(self, kolam, phone=None, motion=None):
        """Opens a tab with nothing saved.

        `phone` is a width, a height and a pixel ratio, and `motion` is "reduce" or "no-preference".
        """
        self.open_tab(is_private=True)
        if phone:
            self.resize(*phone, is_phone=True)
        if motion:
            self.call("Emulation.setEmulatedMedia", features=[{"name": "prefers-reduced-motion", "value": motion}])
        self.visit(kolam)

    @contextlib.contextmanager
    def running_first(self, code):
        """Runs this before the site's own script, in each page that's opened meanwhile."""
        self.call("Page.enable")
        script = self.call("Page.addScriptToEvaluateOnNewDocument", source=f"{{{self.page_helpers}{code}}}")
        yield
        self.call("Page.removeScriptToEvaluateOnNewDocument", **script)

    def resize(self, width, height, pixel_ratio=1, is_phone=False):
        self.call("Emulation.setDeviceMetricsOverride", width=width, height=height, deviceScaleFactor=pixel_ratio, mobile=is_phone)

    def stop_clock(self):
        """Holds every animation at its start, until a script moves it on."""
        self.call("Animation.enable")
        self.call("Animation.setPlaybackRate", playbackRate=0)

    def tap_gaps(self, names):
        for name in names.split():
            self.run(f"tap(gap('{name}'))")

    def press_keys(self, keys):
        self.run(f"[...'{keys}'].forEach(press)")
