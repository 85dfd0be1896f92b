#!/usr/bin/env python3
"""Looks at the strands' labels on the largest boards, on a phone that's 390 pixels wide.

A page test only knows boxes, and a slanted arrow's box is much larger than the arrow. This asks
Chromium about the shapes themselves.
"""
from chromium import site_and_profile
from page import PONGAL, Page

HELPERS = """
const meet = (a, b) => a.left < b.right && b.left < a.right && a.top < b.bottom && b.top < a.bottom;

const covers = (label, shape) => meet(box(label), box(shape)) && Array.from({ length: 100 }, (_, i) => {
  const edge = label.getPointAtLength(label.getTotalLength() * i / 100);
  return edge.matrixTransform(shape.getScreenCTM().inverse().multiply(label.getScreenCTM()));
}).some(point => shape.isPointInFill(point) || shape.isPointInStroke(point));

const faults = () => all('.label').flatMap(label => {
  const [back, text] = label.children, style = getComputedStyle(text);
  return Object.entries({
    'covers a label': all('.label').some(other => other != label && meet(box(label), box(other))),
    "isn't upright": [back, text].some(it => it.getScreenCTM().a <= 0 || Math.abs(it.getScreenCTM().b) > 1e-6),
    'covers a clue': all('.board .clue :is(circle, .arrow)').some(shape => covers(back, shape)),
    'is too wide': text.getBBox().width > back.getBBox().width + 1,
    'is too small': parseFloat(style.fontSize) * text.getScreenCTM().a < 10,
    "isn't flour on soot": style.fill + getComputedStyle(back).fill != 'rgb(255, 250, 240)rgb(36, 16, 12)',
  }).filter(([_, is_so]) => is_so).map(([fault]) => `${text.textContent} ${fault}`);
});
"""


def check_every_way_up(page, what):
    for presses in range(4):
        page.expect(f"{what}, rotated {presses} times", "faults()", [])
        page.run("tap(button('Rotate'))")
        page.run("finish_animations()")


def check(page, kolam, crossed_parity):
    page.open_afresh(kolam, phone=(390, 800, 3))
    page.expect("the switches", "all('[role=switch]').length", 2)
    page.run("tap(all('[role=switch]')[1])")
    page.expect("some labels", "all('.label').length > 0", True)
    check_every_way_up(page, f"a blank {kolam}")

    # With just the gaps across, or just those down, crossed, nearly every piece of line has a label.
    page.run(f"all('.gap.open').filter(it => it.id.split('-')[1] % 2 == {crossed_parity}).forEach(tap)")
    page.expect(f"whether {kolam} is crowded", "all('.label').length > 100", True)
    check_every_way_up(page, f"a crowded {kolam}")


with site_and_profile() as (site, profile), Page(site, profile, HELPERS) as page:
    for kolam in [PONGAL, "grand-3"]:
        for crossed_parity in [0, 1]:
            check(page, kolam, crossed_parity)
