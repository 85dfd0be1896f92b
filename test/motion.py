#!/usr/bin/env python3
"""Watches what moves on the built site in Chromium, with and without reduced motion.

A page test finishes every transition before it looks, so this stops the page's clock instead.
"""
from chromium import Browser, site_and_profile

PAGE_HELPERS = """
const all = selector => [...document.querySelectorAll(selector)];
const click = selector =>
  document.querySelector(selector).dispatchEvent(new MouseEvent('click', { bubbles: true }));
const shapes = () => all('.board .strands path').map(path => {
  const { d, strokeWidth } = getComputedStyle(path);
  return `${d} ${strokeWidth}`;
});
"""


def open_page(browser, address, motion):
    browser.open_tab(is_private=True)
    browser.call("Emulation.setEmulatedMedia", features=[{"name": "prefers-reduced-motion", "value": motion}])
    browser.call("Page.navigate", url=address)
    browser.expect("the page", "all('main').length", 1)
    browser.call("Animation.enable")
    browser.call("Animation.setPlaybackRate", playbackRate=0)


def check_strands(browser, site, motion, should_glide):
    open_page(browser, f"{site}/?kolam=3", motion)
    before = browser.run("shapes()")
    browser.run("click('#gap-2-1')")
    browser.expect("the open gaps after a tap", "all('.gap.open').length", 11)
    just_after = browser.run("shapes()")
    browser.run("document.getAnimations().forEach(it => it.finish())")
    final = browser.run("shapes()")
    assert final != before, "the tap changed no strand"
    assert just_after == (before if should_glide else final), f"the strands just after a tap, with {motion}"


with site_and_profile() as (site, profile), Browser(profile, PAGE_HELPERS) as browser:
    check_strands(browser, site, "no-preference", should_glide=True)
    check_strands(browser, site, "reduce", should_glide=False)
