#!/usr/bin/env python3
"""Kills Chromium in the middle of a game, starts it again, and looks for the player's work.

In most runs the player also acts the instant that the board appears. The work comes back as fast
as it really does, whereas slow_restore.py holds it back.
"""
import contextlib
import tempfile
import time

from chromium import site_and_profile
from page import JASMINE, PONGAL, TWO_GARLANDS, Page

HELPERS = """
const e7_f7 = () => all('.gap').find(it => /E7.* and F7/.test(it.ariaLabel));
const marks = () => Object.fromEntries(all('.gap').map(it => [it.id, it.ariaLabel.split(': ')[1]]));
const on_sight = act => new MutationObserver((_, observer) => {
  if (all('.gap').length == 0) return;
  observer.disconnect();
  act();
  window.has_acted = true;
}).observe(document, { subtree: true, childList: true });
"""

OPEN_GAPS = "all('.gap.open').length"
GUESS = "crossing, in pencil, the guess"


def play(page, has_pongal_trial):
    """Finishes Jasmine, and leaves two kolam unfinished. Gives the marks on each of those."""
    page.visit(JASMINE)
    page.expect("Jasmine's open gaps", OPEN_GAPS, 4)
    page.run("all('.gap').forEach(tap)")
    page.expect("a finished Jasmine", "all('.finished').length", 1)

    page.visit(TWO_GARLANDS)
    page.expect("Two Garlands' open gaps", OPEN_GAPS, 12)
    page.tap_gaps("2-1 4-1 1-2")
    page.expect("the open gaps after three moves", OPEN_GAPS, 9)
    page.run("tap(button('Pencil'))")
    page.tap_gaps("3-2 5-2")
    page.expect("the open gaps after two more", OPEN_GAPS, 7)
    page.expect("the pencil marks", "Object.values(marks()).filter(it => /pencil/.test(it))", [GUESS, "crossing, in pencil"])
    garlands = page.run("marks()")

    page.visit(PONGAL)
    page.expect("Pongal's open gaps", OPEN_GAPS, 68)
    page.press_keys("hh" * 5)
    page.expect("the open gaps after five hints", OPEN_GAPS, 63)
    if has_pongal_trial:
        page.run("press('p'); tap(e7_f7())")
        page.expect("E7-F7", "marks()[e7_f7().id]", GUESS)
    return {TWO_GARLANDS: garlands, PONGAL: page.run("marks()")}


@contextlib.contextmanager
def after_a_crash(site, profiles, has_pongal_trial=False):
    """Gives the browser that has started again, and the marks that were there when it was killed."""
    profile = tempfile.mkdtemp(dir=profiles)
    with Page(site, profile, HELPERS) as page:
        page.open_tab()
        marks = play(page, has_pongal_trial)

        # This is ample for a save, but Chromium holds localStorage back for five seconds or more.
        time.sleep(1)

    with Page(site, profile, HELPERS) as page:
        page.open_tab()
        yield page, marks


def look_for_the_work(page, marks, when):
    for kolam, expected in marks.items():
        page.visit(kolam)
        page.expect(f"the marks on kolam {kolam} {when}", "marks()", expected)
    page.visit(None)
    page.expect(f"the finished tiles {when}", "all('.tile:has(.line)').map(it => it.search)", [f"?kolam={JASMINE}"])


def check_acting_at_once(site, profiles, act, has_pongal_trial=False, slowdown=1):
    with after_a_crash(site, profiles, has_pongal_trial) as (page, marks):
        page.call("Emulation.setCPUThrottlingRate", rate=slowdown)
        with page.running_first(f"on_sight(() => {act})"):
            page.navigate(PONGAL)
            page.expect("whether the board has appeared", "window.has_acted", True)
        time.sleep(1)

        # An early tap may count, or do nothing.
        tapped = {**marks[PONGAL], page.run("e7_f7().id"): "crossing"}
        if not has_pongal_trial and page.run("marks()") == tapped:
            marks[PONGAL] = tapped
        page.expect(f"the marks after {act}", "marks()", marks[PONGAL])
        look_for_the_work(page, marks, f"after {act} and a reload")


with site_and_profile() as (site, profiles):
    with after_a_crash(site, profiles) as (page, marks):
        look_for_the_work(page, marks, "after the crash")

    check_acting_at_once(site, profiles, "tap(e7_f7())")
    check_acting_at_once(site, profiles, "tap(e7_f7())", slowdown=6)
    check_acting_at_once(site, profiles, "press('h')", has_pongal_trial=True)
    check_acting_at_once(site, profiles, "press('p')", has_pongal_trial=True)
