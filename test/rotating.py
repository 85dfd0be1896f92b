#!/usr/bin/env python3
"""Watches the board rotate on the built site, in Chromium, on a phone that's 390 pixels wide.

A page test finishes every transition before it looks, so this stops the page's clock instead.
"""
from chromium import Browser, site_and_profile

PAGE_HELPERS = """
const all = selector => [...document.querySelectorAll(selector)];
const click = element => element.dispatchEvent(new MouseEvent('click', { bubbles: true }));
const rotate = () => click(all('button').find(it => it.textContent == 'Rotate'));
const finish = () => document.getAnimations().forEach(it => it.finish());
const moveTo = fraction => all('.board')[0].getAnimations().forEach(it => {
  it.currentTime = fraction * it.effect.getComputedTiming().duration;
});

// How far clockwise something is rotated on the screen, from 0 to 359.
const degrees = element => {
  const { a, b } = element.getScreenCTM();
  return (Math.round(Math.atan2(b, a) * 180 / Math.PI) + 360) % 360;
};
const boardDegrees = () => degrees(all('.board .strands')[0]);
const tilted = () => all('.board text').filter(it => degrees(it) != 0).map(it => it.textContent);

const covered = () => all('.tools button').filter(button => {
  const { left, top, width } = button.getBoundingClientRect();
  return document.elementFromPoint(left + width / 2, top + 2).closest('.floor');
}).map(it => it.textContent);
"""


def open_pongal(browser, site, motion):
    """Shows every kind of number and letter: clues, labels and a count along a line."""
    browser.open_tab(is_private=True)
    browser.call("Emulation.setDeviceMetricsOverride", width=390, height=844, deviceScaleFactor=2, mobile=True)
    browser.call("Emulation.setEmulatedMedia", features=[{"name": "prefers-reduced-motion", "value": motion}])
    browser.call("Page.navigate", url=f"{site}/?kolam=16")
    browser.expect("the switches", "all('[role=switch]').length", 2)
    browser.call("Animation.enable")
    browser.call("Animation.setPlaybackRate", playbackRate=0)
    browser.run("all('[role=switch], #gap-3-2, #gap-2-3').forEach(click)")
    browser.expect("the labels and the count", "['.tag', '.board .tally'].every(it => all(it).length)", True)
    browser.run("finish()")


def picture_of_floor(browser):
    box = browser.run("all('.floor')[0].getBoundingClientRect().toJSON()")
    clip = {side: box[side] for side in ["x", "y", "width", "height"]}
    return browser.call("Page.captureScreenshot", clip={**clip, "scale": 1})["data"]


def check_swing(browser, site):
    open_pongal(browser, site, "no-preference")
    pictures = [picture_of_floor(browser)]
    for start in [0, 90, 180, 270]:
        browser.run("rotate()")
        browser.expect("the swing", "all('.board')[0].getAnimations().length", 1)
        reached = start
        for fraction in [0.1, 0.35, 0.7]:
            browser.run(f"moveTo({fraction})")
            earlier, reached = reached, browser.run("boardDegrees()")
            assert earlier < reached < start + 90, f"from {start} degrees, it went to {earlier} and {reached}"
            browser.expect(f"what's tilted at {reached} degrees", "tilted()", [])
            browser.expect(f"the buttons under the board at {reached} degrees", "covered()", [])
            browser.expect("the page's width", "document.documentElement.scrollWidth", 390)

        browser.run("finish()")
        browser.expect("where it stops", "[boardDegrees(), tilted()]", [(start + 90) % 360, []])
        pictures.append(picture_of_floor(browser))

    assert len(set(pictures[:4])) == 4, "two ways up look the same"
    assert pictures[4] == pictures[0], "four presses didn't bring back the same picture"


def check_scrolled_page(browser, site):
    """The page mustn't jump under a finger that's on Rotate, to show a gap that has the focus."""
    open_pongal(browser, site, "no-preference")
    browser.run("all('#gap-4-1')[0].focus(); scrollTo(0, 150)")
    for degrees in [90, 180, 270, 0]:
        browser.run("rotate()")
        browser.expect("the board", "finish(); boardDegrees()", degrees)
        browser.expect("the scroll and the focus", "[scrollY, document.activeElement.id]", [150, "gap-4-1"])


def check_reduced_motion(browser, site):
    open_pongal(browser, site, "reduce")
    browser.run("rotate()")
    browser.expect("the board, with the clock stopped", "[boardDegrees(), tilted()]", [90, []])
    browser.expect("the swings", "all('.board')[0].getAnimations().length", 0)


with site_and_profile() as (site, profile), Browser(profile, PAGE_HELPERS) as browser:
    check_swing(browser, site)
    check_scrolled_page(browser, site)
    check_reduced_motion(browser, site)
