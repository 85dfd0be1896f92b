#!/usr/bin/env python3
"""Watches the built site trace a kolam, in Chromium.

A page test finishes every animation before it looks. This stops the page's clock instead, moves
the animations to chosen moments, and asks the browser which parts of the line have been drawn.
"""
from chromium import site_and_profile
from page import JASMINE, Page

# Jasmine's line has 20 steps. It's looked at near the middle of each, where it never crosses itself.
STEPS = 20
HELPERS = """
const tracing = () => one('.tracing');
const animations = () => tracing().getAnimations({ subtree: true });

const move_to = fraction => animations().forEach(animation => {
  const { delay, duration } = animation.effect.getComputedTiming();
  animation.currentTime = delay + fraction * duration;
});

const drawn = selector => [...tracing().querySelectorAll(selector)].map(path =>
  Array.from({ length: %d }, (_, step) => {
    const point = path.getPointAtLength(path.getTotalLength() * (step + 0.5) / %d);
    return getComputedStyle(path).opacity > 0 && path.isPointInStroke(point) ? '#' : '.';
  }).join(''));
""" % (STEPS, STEPS)


def finish_jasmine(page, motion):
    page.open_afresh(JASMINE, motion=motion)
    page.expect("the open gaps", "all('.gap.open').length", 4)
    page.stop_clock()
    page.run("all('.gap').forEach(tap)")
    page.expect("a tracing", "tracing() != null", True)


def expect_poured(page, what, steps):
    # The flour has three layers, which have to keep together.
    page.expect(what, "drawn('.poured')", ["#" * steps + "." * (STEPS - steps)] * 3)


def expect_one_stroke(page, when):
    expect_poured(page, f"the line {when}", 0)
    page.expect("the milliseconds", "animations().map(it => it.effect.getTiming().duration)", [1650] * 4)
    for step in range(STEPS):
        page.run(f"move_to({(step + 0.5) / STEPS})")
        expect_poured(page, f"the line at step {step}", step + 1)
        page.expect("the pinch of flour", "drawn('.pinch')", [("." * step + "#").ljust(STEPS, ".")])

    page.run("animations().forEach(it => it.finish())")
    expect_poured(page, "the finished line", STEPS)
    page.expect("the pinch at the end", "drawn('.pinch')", ["." * STEPS])


def expect_no_dead_button(page):
    """Trace again has to be on offer exactly when pressing it draws the line."""
    is_offered = page.run("button('Trace again').checkVisibility()")
    page.run("window.before = tracing(); tap(button('Trace again'))")
    page.expect("a new tracing", "tracing() != before", True)
    page.expect("whether Trace again draws anything", "animations().length > 0", is_offered)


def check(page):
    finish_jasmine(page, "no-preference")
    page.expect("the color", "getComputedStyle(tracing().querySelector('.stroke')).stroke", "rgb(255, 250, 240)")
    expect_one_stroke(page, "as the last gap is settled")
    for _ in range(2):
        page.run("tap(button('Trace again'))")
        expect_one_stroke(page, "after Trace again")
    expect_no_dead_button(page)

    finish_jasmine(page, "reduce")
    expect_poured(page, "the line with reduced motion", STEPS)
    page.expect("the animations with reduced motion", "animations().length", 0)
    expect_no_dead_button(page)


with site_and_profile() as (site, profile), Page(site, profile, HELPERS) as page:
    check(page)
