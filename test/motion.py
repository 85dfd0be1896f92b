#!/usr/bin/env python3
"""Watches what moves on the built site in Chromium, with and without reduced motion.

A page test finishes every transition before it looks, so this stops the page's clock instead.
"""
from chromium import site_and_profile
from page import CLAY_LAMP, JASMINE, PINWHEEL, Page

HELPERS = """
const shapes = () => all('.board .strands path').map(path => {
  const { d, strokeWidth } = getComputedStyle(path);
  return `${d} ${strokeWidth}`;
});

// Every property that some element would change gradually, unless that's only a fade.
const fade = /^(none|opacity|visibility|fill|stroke|.*color)$/i;
const moving = () => [...new Set([
  ...all('*').flatMap(element => [null, '::before', '::after'].flatMap(part => {
    const style = getComputedStyle(element, part), times = style.transitionDuration.split(', ');
    return style.transitionProperty.split(', ').filter((_, i) => parseFloat(times[i % times.length]) > 0.001);
  })),
  ...document.getAnimations().flatMap(it => it.effect.getKeyframes())
    .flatMap(({ offset, computedOffset, easing, composite, ...styles }) => Object.keys(styles)),
])].filter(property => !fade.test(property)).sort();
"""


def check_strands(page, motion, should_glide):
    page.open_afresh(CLAY_LAMP, motion=motion)
    page.stop_clock()
    before = page.run("shapes()")
    page.tap_gaps("2-1")
    page.expect("the open gaps after a tap", "all('.gap.open').length", 11)
    just_after = page.run("shapes()")
    page.run("finish_animations()")
    final = page.run("shapes()")
    assert final != before, "the tap changed no strand"
    assert just_after == (before if should_glide else final), f"the strands just after a tap, with {motion}"


def check_that_nothing_moves(page):
    # Each screen has the taps that lead to it, and something that shows that it's there.
    screens = [
        (None, [], ".tile"),
        (JASMINE, ["#gap-3-2", "#gap-3-2", "[role=switch]"], ".loop"),
        (PINWHEEL, ["#gap-4-1"], ".board .route"),
        (PINWHEEL, [".tools .primary"], ".ring"),
        (JASMINE, ["#gap-3-2", "#gap-2-3", "#gap-4-3", "#gap-3-4"], ".finished"),
    ]
    found = set()
    for kolam, taps, sign in screens:
        page.open_afresh(kolam, motion="reduce")
        page.stop_clock()
        for selector in taps:
            page.run(f"tap(one('{selector}'))")
        page.expect(sign, f"all('{sign}').length > 0", True)
        found.update(page.run("moving()"))

    assert not found, f"with reduced motion, these still glide: {sorted(found)}"


with site_and_profile() as (site, profile), Page(site, profile, HELPERS) as page:
    check_that_nothing_moves(page)
    check_strands(page, "no-preference", should_glide=True)
    check_strands(page, "reduce", should_glide=False)
