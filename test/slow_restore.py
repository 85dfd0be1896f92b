#!/usr/bin/env python3
"""Holds back what a crash has taken, and meanwhile tries all that the page offers.

A crash leaves localStorage as it was some time before, and Stet then mends it from IndexedDB. Here
localStorage is put back by hand, and the first database to be opened is slow to answer. No browser
is killed, as one is in real_crash.py.
"""
import random
import time

from chromium import site_and_profile
from page import JASMINE, PINWHEEL, PONGAL, SAVE, Page

HELPERS = """
const try_something = number => {
  const steps = [
    ...all('.gap, button, a, input').map(element => () => tap(element)),
    ...[...'hpkrgq'].map(key => () => press(key)),
  ];
  steps[number % steps.length]();
};
"""

HOLD_BACK = """
const open = indexedDB.open;
indexedDB.open = (...names) => {
  delete indexedDB.open;
  const request = open.apply(indexedDB, names);
  request.addEventListener('success', event => {
    event.stopImmediatePropagation();
    window.release = () => request.dispatchEvent(new Event('success'));
  }, { once: true });
  return request;
};
"""

PLAYED = [JASMINE, PINWHEEL, "small-1"]


def play(page):
    """Finishes one kolam, and leaves ink and a trial in two. Gives what a crash might leave."""
    earlier = ["{}"]
    for kolam in PLAYED:
        page.visit(kolam)
        page.press_keys("hhhhhhhhhp")
        page.expect("the ending or the trial", "all('.finished, [aria-label$=guess]').length", 1)
        time.sleep(0.5)
        earlier.append(page.run("JSON.stringify(localStorage)"))
    return earlier[:-1]


def check(page, kolam, left, rng):
    saved = page.run(SAVE)
    page.run(f"localStorage.clear(); Object.assign(localStorage, {left})")
    page.run("window.release = null")
    with page.running_first(HOLD_BACK):
        page.navigate(kolam)
        page.expect("whether the work is held back", "Boolean(window.release)", True)
    for _ in range(20):
        page.run(f"try_something({rng.randrange(1000)})")
        time.sleep(0.01)

    page.run("release()")
    page.expect(f"the progress after acting early in {kolam or 'the home screen'}", SAVE, saved)


with site_and_profile() as (site, profile), Page(site, profile, HELPERS) as page:
    page.open_tab()
    rng = random.Random(1)
    for left in play(page):
        for kolam in [None, *PLAYED, PONGAL]:
            check(page, kolam, left, rng)
