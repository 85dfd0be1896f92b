#!/usr/bin/env python3
"""Watches what moves on the built site in Chromium, with and without reduced motion.

A page test finishes every transition before it looks, so this stops the page's clock instead.
"""
from chromium import Browser, site_and_profile

PAGE_HELPERS = """
const all = selector => [...document.querySelectorAll(selector)];
const click = selector =>
  document.querySelector(selector).dispatchEvent(new MouseEvent('click', { bubbles: true }));
const shapes = () => all('.board .strands path').map(path => {
  const { d, strokeWidth } = getComputedStyle(path);
  return `${d} ${strokeWidth}`;
});

// Every property that some element would change gradually, unless that's only a fade.
const fade = /^(none|opacity|visibility|fill|stroke|.*color)$/i;
const moving = () => [...new Set([
  ...all('*').flatMap(element => [null, '::before', '::after'].flatMap(part => {
    const style = getComputedStyle(element, part), times = style.transitionDuration.split(', ');
    return style.transitionProperty.split(', ').filter((_, i) => parseFloat(times[i % times.length]) > 0.001);
  })),
  ...document.getAnimations().flatMap(it => it.effect.getKeyframes())
    .flatMap(({ offset, computedOffset, easing, composite, ...styles }) => Object.keys(styles)),
])].filter(property => !fade.test(property)).sort();
"""


def open_page(browser, address, motion):
    browser.open_tab(is_private=True)
    browser.call("Emulation.setEmulatedMedia", features=[{"name": "prefers-reduced-motion", "value": motion}])
    browser.call("Page.navigate", url=address)
    browser.expect("the page", "all('main').length", 1)
    browser.call("Animation.enable")
    browser.call("Animation.setPlaybackRate", playbackRate=0)


def check_strands(browser, site, motion, should_glide):
    open_page(browser, f"{site}/?kolam=3", motion)
    before = browser.run("shapes()")
    browser.run("click('#gap-2-1')")
    browser.expect("the open gaps after a tap", "all('.gap.open').length", 11)
    just_after = browser.run("shapes()")
    browser.run("document.getAnimations().forEach(it => it.finish())")
    final = browser.run("shapes()")
    assert final != before, "the tap changed no strand"
    assert just_after == (before if should_glide else final), f"the strands just after a tap, with {motion}"


def check_that_nothing_moves(browser, site):
    # Each screen has the clicks that lead to it, and something that shows that it's there.
    screens = [
        ("", [], ".tile"),
        ("?kolam=1", ["#gap-3-2", "#gap-3-2", "[role=switch]"], ".loop"),
        ("?kolam=4", ["#gap-4-1"], ".board .route"),
        ("?kolam=4", [".tools .primary"], ".ring"),
        ("?kolam=1", ["#gap-3-2", "#gap-2-3", "#gap-4-3", "#gap-3-4"], ".finished"),
    ]
    found = set()
    for query, clicks, sign in screens:
        open_page(browser, f"{site}/{query}", "reduce")
        for selector in clicks:
            browser.run(f"click('{selector}')")
        browser.expect(sign, f"all('{sign}').length > 0", True)
        found.update(browser.run("moving()"))

    assert not found, f"with reduced motion, these still glide: {sorted(found)}"


with site_and_profile() as (site, profile), Browser(profile, PAGE_HELPERS) as browser:
    check_that_nothing_moves(browser, site)
    check_strands(browser, site, "no-preference", should_glide=True)
    check_strands(browser, site, "reduce", should_glide=False)
