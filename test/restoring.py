#!/usr/bin/env python3
"""Holds back what a crash has taken, and meanwhile tries all that the page offers.

A crash leaves localStorage as it was some time before, and Stet then mends it from IndexedDB. Here
localStorage is put back by hand, and the first database to be opened is slow to answer.
"""
import random
import time

from chromium import Browser, site_and_profile

PAGE_HELPERS = """
const all = selector => [...document.querySelectorAll(selector)];
const tap = element => ['pointerdown', 'pointerup', 'click']
  .forEach(type => element.dispatchEvent(new PointerEvent(type, { bubbles: true, cancelable: true })));
const press = key => document.activeElement.dispatchEvent(new KeyboardEvent('keydown', { key, bubbles: true }));
const progress = () => localStorage['stet-account/:unsent/kolam-progress'];

const try_something = number => {
  const steps = [
    ...all('.gap, button, a, input').map(element => () => tap(element)),
    ...[...'hpkrgq'].map(key => () => press(key)),
  ];
  steps[number % steps.length]();
};
"""

HOLD_BACK = """
const open = indexedDB.open;
indexedDB.open = (...names) => {
  delete indexedDB.open;
  const request = open.apply(indexedDB, names);
  request.addEventListener('success', event => {
    event.stopImmediatePropagation();
    window.release = () => request.dispatchEvent(new Event('success'));
  }, { once: true });
  return request;
};
"""

KOLAM = ["1", "4", "small-1"]


def play(browser, site):
    """Finishes one kolam, and leaves ink and a trial in two. Gives what a crash might leave."""
    earlier = ["{}"]
    for kolam in KOLAM:
        browser.call("Page.navigate", url=f"{site}/?kolam={kolam}")
        browser.expect("the board", "all('.board').length", 1)
        browser.run("[...'hhhhhhhhhp'].forEach(press)")
        browser.expect("the ending or the trial", "all('.finished, [aria-label$=guess]').length", 1)
        time.sleep(0.5)
        earlier.append(browser.run("JSON.stringify(localStorage)"))
    return earlier[:-1]


def check(browser, site, address, left, rng):
    saved = browser.run("progress()")
    browser.run(f"localStorage.clear(); Object.assign(localStorage, {left})")
    script = browser.call("Page.addScriptToEvaluateOnNewDocument", source=f"{{{HOLD_BACK}}}")
    browser.run("window.release = null")
    browser.call("Page.navigate", url=site + address)
    browser.expect("whether the work is held back", "Boolean(window.release)", True)
    browser.call("Page.removeScriptToEvaluateOnNewDocument", **script)
    for _ in range(20):
        browser.run(f"try_something({rng.randrange(1000)})")
        time.sleep(0.01)

    browser.run("release()")
    browser.expect(f"the progress after acting early at {address}", "progress()", saved)


with site_and_profile() as (site, profile), Browser(profile, PAGE_HELPERS) as browser:
    browser.open_tab()
    browser.call("Page.enable")
    rng = random.Random(1)
    for left in play(browser, site):
        for address in ["/", *(f"/?kolam={kolam}" for kolam in KOLAM), "/?kolam=16"]:
            check(browser, site, address, left, rng)
