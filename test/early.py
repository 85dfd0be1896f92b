#!/usr/bin/env python3
"""Kills Chromium, starts it again, and acts the instant that the board appears."""
import tempfile
import time

from chromium import Browser, site_and_profile

PAGE_HELPERS = """
const all = selector => [...document.querySelectorAll(selector)];
const tap = element => ['pointerdown', 'pointerup', 'click']
  .forEach(type => element.dispatchEvent(new PointerEvent(type, { bubbles: true })));
const press = key => document.activeElement.dispatchEvent(new KeyboardEvent('keydown', { key, bubbles: true }));
const e7_f7 = () => all('.gap').find(gap => /E7.* and F7/.test(gap.ariaLabel));
const marks = () => Object.fromEntries(all('.gap').map(gap => [gap.id, gap.ariaLabel.split(': ')[1]]));
const on_sight = act => new MutationObserver((_, observer) => {
  if (all('.gap').length == 0) return;
  observer.disconnect();
  act();
  window.has_acted = true;
}).observe(document, { subtree: true, childList: true });
"""


def play(browser, site, has_trial):
    """Finishes Jasmine, and follows five hints in Pongal."""
    browser.call("Page.navigate", url=f"{site}/?kolam=1")
    browser.expect("Jasmine's open gaps", "all('.gap.open').length", 4)
    browser.run("all('.gap').forEach(tap)")
    browser.expect("a finished Jasmine", "all('.finished').length", 1)

    browser.call("Page.navigate", url=f"{site}/?kolam=16")
    browser.expect("Pongal's open gaps", "all('.gap.open').length", 68)
    browser.run("for (let i = 0; i < 10; i++) press('h')")
    browser.expect("the open gaps after five hints", "all('.gap.open').length", 63)
    if has_trial:
        browser.run("press('p'); tap(e7_f7())")
        browser.expect("E7-F7", "marks()[e7_f7().id]", "crossing, in pencil, the guess")


def check(site, profile, act, has_trial=False, slowdown=1):
    with Browser(profile, PAGE_HELPERS) as browser:
        browser.open_tab()
        play(browser, site, has_trial)
        expected = browser.run("marks()")
        if not has_trial:
            tapped = {**expected, browser.run("e7_f7().id"): "crossing"}
        time.sleep(1)

    with Browser(profile, PAGE_HELPERS) as browser:
        browser.open_tab()
        browser.call("Page.enable")
        browser.call("Emulation.setCPUThrottlingRate", rate=slowdown)
        script = browser.call("Page.addScriptToEvaluateOnNewDocument", source=f"{{{PAGE_HELPERS} on_sight(() => {act})}}")
        browser.call("Page.navigate", url=f"{site}/?kolam=16")
        browser.expect("whether the board has appeared", "window.has_acted", True)
        browser.call("Page.removeScriptToEvaluateOnNewDocument", **script)
        time.sleep(1)

        # An early tap may count, or do nothing.
        if not has_trial and browser.run("marks()") == tapped:
            expected = tapped
        browser.expect(f"the marks after {act}", "marks()", expected)
        browser.call("Page.navigate", url=site)
        browser.expect(f"the finished tiles after {act}", "all('.tile:has(.line)').map(it => it.search)", ["?kolam=1"])
        browser.call("Page.navigate", url=f"{site}/?kolam=16")
        browser.expect(f"the marks after {act} and a reload", "marks()", expected)


with site_and_profile() as (site, profiles):
    check(site, tempfile.mkdtemp(dir=profiles), "tap(e7_f7())")
    check(site, tempfile.mkdtemp(dir=profiles), "tap(e7_f7())", slowdown=6)
    check(site, tempfile.mkdtemp(dir=profiles), "press('h')", has_trial=True)
    check(site, tempfile.mkdtemp(dir=profiles), "press('p')", has_trial=True)
