#!/usr/bin/env python3
"""Kills Chromium in the middle of a game, and looks for the player's work when it starts again."""
import time

from chromium import Browser, site_and_profile

PAGE_HELPERS = """
const count = selector => document.querySelectorAll(selector).length;
const settle = gaps => [...document.querySelectorAll('.gap.open')].slice(0, gaps)
  .forEach(gap => gap.dispatchEvent(new MouseEvent('click', { bubbles: true })));
"""

PENCIL_MARKS = "count('.gap[aria-label*=pencil]')"


def play(browser, site):
    browser.call("Page.navigate", url=f"{site}/?kolam=1")
    browser.expect("Jasmine's open gaps", "count('.gap.open')", 4)
    browser.run("settle(4)")
    browser.expect("a finished Jasmine", "count('.finished')", 1)

    browser.call("Page.navigate", url=f"{site}/?kolam=2")
    browser.expect("the next kolam's open gaps", "count('.gap.open')", 12)
    browser.run("settle(3)")
    browser.expect("the open gaps after three moves", "count('.gap.open')", 9)
    browser.run("document.querySelector('#pencil').click(); settle(2)")
    browser.expect("the pencil marks", PENCIL_MARKS, 2)


def look_for_the_work(browser, site):
    browser.call("Page.navigate", url=f"{site}/?kolam=2")
    browser.expect("the open gaps after the crash", "count('.gap.open')", 7)
    browser.expect("the pencil marks after the crash", PENCIL_MARKS, 2)
    browser.expect("the guess after the crash", "count('#gap-3-2[aria-label$=guess]')", 1)
    browser.call("Page.navigate", url=site)
    browser.expect("the finished tiles after the crash", "count('.tile .line')", 1)


with site_and_profile() as (site, profile):
    with Browser(profile, PAGE_HELPERS) as browser:
        browser.open_tab()
        play(browser, site)

        # This is ample for a save, but Chromium holds localStorage back for five seconds or more.
        time.sleep(3)

    with Browser(profile, PAGE_HELPERS) as browser:
        browser.open_tab()
        look_for_the_work(browser, site)
