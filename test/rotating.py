#!/usr/bin/env python3
"""Watches the board rotate on the built site, in Chromium, on a phone that's 390 pixels wide.

A page test finishes every transition before it looks, so this stops the page's clock instead.
"""
from chromium import site_and_profile
from page import PONGAL, Page

HELPERS = """
const rotate = () => tap(button('Rotate'));
const move_to = fraction => one('.board').getAnimations().forEach(it => {
  it.currentTime = fraction * it.effect.getComputedTiming().duration;
});

// How far clockwise something is rotated on the screen, from 0 to 359.
const degrees = element => {
  const { a, b } = element.getScreenCTM();
  return (Math.round(Math.atan2(b, a) * 180 / Math.PI) + 360) % 360;
};
const board_degrees = () => degrees(one('.board .strands'));
const tilted = () => all('.board text').filter(it => degrees(it) != 0).map(it => it.textContent);

const covered = () => all('.tools button').filter(tool => {
  const { left, top, width } = box(tool);
  return document.elementFromPoint(left + width / 2, top + 2).closest('.floor');
}).map(it => it.textContent);
"""


def open_pongal(page, motion):
    """Shows every kind of number and letter: clues, labels and a count along a line."""
    page.open_afresh(PONGAL, phone=(390, 844, 2), motion=motion)
    page.expect("the switches", "all('[role=switch]').length", 2)
    page.stop_clock()
    page.run("all('[role=switch], #gap-3-2, #gap-2-3').forEach(tap)")
    page.expect("the labels and the count", "['.label', '.board .tally'].every(it => all(it).length)", True)
    page.run("finish_animations()")


def picture_of_floor(page):
    box = page.run("box(one('.floor')).toJSON()")
    clip = {side: box[side] for side in ["x", "y", "width", "height"]}
    return page.call("Page.captureScreenshot", clip={**clip, "scale": 1})["data"]


def check_swing(page):
    open_pongal(page, "no-preference")
    pictures = [picture_of_floor(page)]
    for start in [0, 90, 180, 270]:
        page.run("rotate()")
        page.expect("the swing", "one('.board').getAnimations().length", 1)
        reached = start
        for fraction in [0.1, 0.35, 0.7]:
            page.run(f"move_to({fraction})")
            earlier, reached = reached, page.run("board_degrees()")
            assert earlier < reached < start + 90, f"from {start} degrees, it went to {earlier} and {reached}"
            page.expect(f"what's tilted at {reached} degrees", "tilted()", [])
            page.expect(f"the buttons under the board at {reached} degrees", "covered()", [])
            page.expect("the page's width", "document.documentElement.scrollWidth", 390)

        page.run("finish_animations()")
        page.expect("where it stops", "[board_degrees(), tilted()]", [(start + 90) % 360, []])
        pictures.append(picture_of_floor(page))

    assert len(set(pictures[:4])) == 4, "two ways up look the same"
    assert pictures[4] == pictures[0], "four presses didn't bring back the same picture"


def check_scrolled_page(page):
    """The page mustn't jump under a finger that's on Rotate, to show a gap that has the focus."""
    open_pongal(page, "no-preference")
    page.run("gap('4-1').focus(); scrollTo(0, 150)")
    for degrees in [90, 180, 270, 0]:
        page.run("rotate()")
        page.expect("the board", "finish_animations(); board_degrees()", degrees)
        page.expect("the scroll and the focus", "[scrollY, document.activeElement.id]", [150, "gap-4-1"])


def check_reduced_motion(page):
    open_pongal(page, "reduce")
    page.run("rotate()")
    page.expect("the board, with the clock stopped", "[board_degrees(), tilted()]", [90, []])
    page.expect("the swings", "one('.board').getAnimations().length", 0)


with site_and_profile() as (site, profile), Page(site, profile, HELPERS) as page:
    check_swing(page)
    check_scrolled_page(page)
    check_reduced_motion(page)
