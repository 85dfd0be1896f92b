#!/usr/bin/env python3
"""Looks at gray pictures of the board, on a phone that's 390 pixels wide."""
from chromium import Browser, site_and_profile

PAGE_HELPERS = """
const all = selector => [...document.querySelectorAll(selector)];
const click = element => element.dispatchEvent(new MouseEvent('click', { bubbles: true }));

const develop = async png => {
  const bitmap = await createImageBitmap(new Blob([Uint8Array.from(atob(png), it => it.charCodeAt(0))]));
  const canvas = new OffscreenCanvas(bitmap.width, bitmap.height).getContext('2d');
  canvas.drawImage(bitmap, 0, 0);
  window.picture = canvas.getImageData(0, 0, bitmap.width, bitmap.height);
};

// How light the picture is, from 0 to 255, at a point in the drawing's units.
const gray = (x, y) => {
  const at = new DOMPoint(x, y).matrixTransform(all('.board')[0].getScreenCTM());
  const [column, row] = [at.x, at.y].map(it => Math.floor(it * devicePixelRatio));
  const [red, green, blue] = picture.data.subarray(4 * (row * picture.width + column));
  return Math.round(0.299 * red + 0.587 * green + 0.114 * blue);
};
"""


def open_on_phone(browser, address):
    browser.open_tab(is_private=True)
    browser.call("Emulation.setDeviceMetricsOverride", width=390, height=844, deviceScaleFactor=3, mobile=True)
    browser.call("Page.navigate", url=address)
    browser.expect("the board", "all('.board').length", 1)


def tap(browser, gaps):
    for gap in gaps.split():
        browser.run(f"click(all('#gap-{gap}')[0])")


def take_picture(browser):
    browser.run("window.picture = null; document.getAnimations().forEach(it => it.finish())")
    browser.run(f"develop('{browser.call('Page.captureScreenshot')['data']}')")
    browser.expect("the picture", "picture != null", True)


def check_met_clues(browser, site):
    open_on_phone(browser, f"{site}/?kolam=4")
    tap(browser, "5-2 5-2 3-2 3-4")
    browser.expect("the met clues", "all('.board .met').map(it => it.textContent)", ["4", "1"])
    take_picture(browser)

    # These are just inside the top of each disc, and on its edge.
    dot, dot_edge = browser.run("[gray(150, 135.5), gray(150, 132)]")
    mark, mark_edge = browser.run("[gray(200, 35.5), gray(200, 32)]")
    assert dot - mark > 50, f"a met marked crossing ({mark}) isn't much darker than a met dot ({dot})"
    assert mark_edge - dot_edge > 50, f"its ring ({mark_edge}) is like the dot's edge ({dot_edge})"


with site_and_profile() as (site, profile), Browser(profile, PAGE_HELPERS) as browser:
    check_met_clues(browser, site)
