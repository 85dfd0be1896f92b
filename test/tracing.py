#!/usr/bin/env python3
"""Watches the built site trace a kolam, in Chromium.

A page test finishes every animation before it looks. This stops the page's clock instead, moves
the animations to chosen moments, and asks the browser which parts of the line have been drawn.
"""
from chromium import Browser, site_and_profile

# Jasmine's line has 20 steps. It's looked at near the middle of each, where it never crosses itself.
STEPS = 20
PAGE_HELPERS = """
const tracing = () => document.querySelector('.tracing');
const animations = () => tracing().getAnimations({ subtree: true });
const click = element => element.dispatchEvent(new MouseEvent('click', { bubbles: true }));
const button = label =>
  [...document.querySelectorAll('button')].find(it => it.textContent.trim() == label);

const moveTo = fraction => animations().forEach(animation => {
  const { delay, duration } = animation.effect.getComputedTiming();
  animation.currentTime = delay + fraction * duration;
});

const drawn = selector => [...tracing().querySelectorAll(selector)].map(path =>
  Array.from({ length: %d }, (_, step) => {
    const point = path.getPointAtLength(path.getTotalLength() * (step + 0.5) / %d);
    return getComputedStyle(path).opacity > 0 && path.isPointInStroke(point) ? '#' : '.';
  }).join(''));
""" % (STEPS, STEPS)


def finish_jasmine(browser, site, motion):
    browser.open_tab(is_private=True)
    browser.call("Emulation.setEmulatedMedia", features=[{"name": "prefers-reduced-motion", "value": motion}])
    browser.call("Page.navigate", url=f"{site}/?kolam=1")
    browser.expect("the open gaps", "document.querySelectorAll('.gap.open').length", 4)
    browser.call("Animation.enable")
    browser.call("Animation.setPlaybackRate", playbackRate=0)
    browser.run("document.querySelectorAll('.gap').forEach(click)")
    browser.expect("a tracing", "tracing() != null", True)


def expect_poured(browser, what, steps):
    # The flour has three layers, which have to keep together.
    browser.expect(what, "drawn('.poured')", ["#" * steps + "." * (STEPS - steps)] * 3)


def expect_one_stroke(browser, when):
    expect_poured(browser, f"the line {when}", 0)
    browser.expect("the milliseconds", "animations().map(it => it.effect.getTiming().duration)", [1650] * 4)
    for step in range(STEPS):
        browser.run(f"moveTo({(step + 0.5) / STEPS})")
        expect_poured(browser, f"the line at step {step}", step + 1)
        browser.expect("the pinch of flour", "drawn('.pinch')", [("." * step + "#").ljust(STEPS, ".")])

    browser.run("animations().forEach(it => it.finish())")
    expect_poured(browser, "the finished line", STEPS)
    browser.expect("the pinch at the end", "drawn('.pinch')", ["." * STEPS])


def expect_no_dead_button(browser):
    """Trace again has to be on offer exactly when pressing it draws the line."""
    is_offered = browser.run("button('Trace again').checkVisibility()")
    browser.run("window.before = tracing(); click(button('Trace again'))")
    browser.expect("a new tracing", "tracing() != before", True)
    browser.expect("whether Trace again draws anything", "animations().length > 0", is_offered)


def check(browser, site):
    finish_jasmine(browser, site, "no-preference")
    browser.expect("the color", "getComputedStyle(tracing().querySelector('.stroke')).stroke", "rgb(255, 250, 240)")
    expect_one_stroke(browser, "as the last gap is settled")
    for _ in range(2):
        browser.run("click(button('Trace again'))")
        expect_one_stroke(browser, "after Trace again")
    expect_no_dead_button(browser)

    finish_jasmine(browser, site, "reduce")
    expect_poured(browser, "the line with reduced motion", STEPS)
    browser.expect("the animations with reduced motion", "animations().length", 0)
    expect_no_dead_button(browser)


with site_and_profile() as (site, profile), Browser(profile, PAGE_HELPERS) as browser:
    check(browser, site)
