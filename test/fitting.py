#!/usr/bin/env python3
"""Looks at what's in view on screens of many sizes: the board, the buttons and the longest sentences."""
import json

from chromium import Browser, site_and_profile

PAGE_HELPERS = """
const all = selector => [...document.querySelectorAll(selector)];
const tap = name => all(`#gap-${name}`)[0].dispatchEvent(new MouseEvent('click', { bubbles: true }));
const press = key => document.activeElement.dispatchEvent(new KeyboardEvent('keydown', { key, bubbles: true }));
const box = element => element.getBoundingClientRect();
const is_inside = (a, b) => b.left <= a.left && a.right <= b.right && b.top <= a.top && a.bottom <= b.bottom;

const is_in_view = element => is_inside(box(element), new DOMRect(0, 0, innerWidth, innerHeight))
  && is_inside(box(element), box(element.closest('aside, main')));

// Each word has to be in one piece, and inside the button.
const holds_its_words = button => [...button.childNodes].filter(node => node instanceof Text).every(text => {
  return [...text.data.matchAll(/\\S+/g)].every(word => {
    const range = new Range();
    range.setStart(text, word.index);
    range.setEnd(text, word.index + word[0].length);
    return range.getClientRects().length == 1 && is_inside(box(range), box(button));
  });
});

const faults = selector => [
  ...all('.tools button').filter(it => !holds_its_words(it)).map(it => `${it.textContent} spills out`),
  ...all('.tools button').filter(it => Math.min(box(it).width, box(it).height) < 44).map(it => `${it.textContent} is small`),
  ...all(selector).filter(it => !is_in_view(it)).map(it => `${it.textContent} is out of view`),
  ...scrollY || all('aside')[0].scrollTop ? ['it has scrolled'] : [],
  ...document.documentElement.scrollWidth > innerWidth ? ['it scrolls sideways'] : [],
];
"""

# README.md's two limits, and larger screens, with some on each side of where the layout changes.
SIZES = [
    *((width, height) for width in [390, 664, 800, 801] for height in [664, 721, 844]),
    *((width, height) for width in [844, 1366] for height in [340, 624, 625, 721]),
    (665, 664),
]

# On these the words may take a scroll, but the board and the buttons mayn't.
SMALL_SIZES = [
    *((width, height) for width in [320, 360, 480] for height in [480, 568]),
    *((width, height) for width in [568, 640, 800, 801] for height in [320, 360]),
]

CONTROLS = ".board, .tools button"
SAID = ".message p:not(.sr-only), .finished"
BOARD = "box(all('.board')[0]).toJSON()"
SAVE = "localStorage['stet-account/:unsent/kolam-progress']"

# Each has a kolam, its saved marks, what's then pressed, and a pattern for what the page then says.
INK_LOOP_AND_COUNT = "That mark is in ink.*A loop has closed.*From this"
SCENES = [
    ("1", "xxx.", "press('h'); press('h')", "One unbroken line"),
    ("4", ".x.xoxxox.x.", "press('h')", "no route would come back"),
    ("4", "oxo.........", "tap('4-1'); tap('2-1')", INK_LOOP_AND_COUNT),
    ("10", "o.xx.xxx.oox..xxx.oox..xxx.xxxoo", "press('h')", "would force .* no route would come back"),
    ("16", "o" * 76, "tap('8-7'); tap('4-1')", INK_LOOP_AND_COUNT),
    ("day-2027-09-29", "", "press('h')", "in the ringed gap"),
]


def at_each(browser, sizes):
    for width, height in sizes:
        browser.call("Emulation.setDeviceMetricsOverride", width=width, height=height, deviceScaleFactor=1, mobile=False)
        browser.expect("the window", "[innerWidth, innerHeight]", [width, height])
        yield f"{width} by {height}"


def open_with(browser, address, save):
    browser.run(f"{SAVE} = {json.dumps(save)}; window.is_old = true")
    browser.call("Page.navigate", url=address)
    browser.expect("the board", "!window.is_old && all('.gap').length > 0", True)


def check_words(browser, site, kolam, letters, presses, words):
    address = f"{site}/?kolam={kolam}"
    open_with(browser, address, json.dumps({"by_id": {kolam: {"letters": letters}}}))
    boards = {size: browser.run(BOARD) for size in at_each(browser, SIZES)}
    if words == INK_LOOP_AND_COUNT:
        browser.run("press('p')")
    save = browser.run(SAVE)

    # A save that's cut short brings up a warning too, which may take the lesson's room.
    for text, also in [(save, ".lesson"), (save[:-1], ".alert")]:
        open_with(browser, address, text)
        browser.expect("the warnings", "all('.alert').length", int(text != save))
        browser.run(presses)
        browser.expect(f"whether kolam {kolam} says {words}", f"/{words}/.test(all('aside')[0].textContent)", True)
        for size in at_each(browser, SIZES):
            browser.expect(f"kolam {kolam} at {size}", f"faults('{CONTROLS}, {SAID}, {also}')", [])
            browser.expect(f"the board of kolam {kolam} at {size}", BOARD, boards[size])


def check_buttons(browser, site, kolam):
    """Goes through each label of Hint's, a trial with a guess and without, and a rotated board."""
    open_with(browser, f"{site}/?kolam={kolam}", "{}")
    for keys in ["", "h", "p", "kh", "hp", "q"]:
        browser.run(f"[...'{keys}'].forEach(press)")
        for size in at_each(browser, SMALL_SIZES + SIZES):
            browser.expect(f"kolam {kolam} at {size}, after '{keys}'", f"faults('{CONTROLS}')", [])


with site_and_profile() as (site, profile), Browser(profile, PAGE_HELPERS) as browser:
    # A touch screen has larger controls, and a desktop's scroll bar takes room, so this has both.
    browser.open_tab(is_private=True)
    browser.call("Emulation.setTouchEmulationEnabled", enabled=True)
    browser.call("Page.navigate", url=site)
    browser.expect("the tiles", "all('.tile').length", 16)
    for scene in SCENES:
        check_words(browser, site, *scene)
    for kolam in ["1", "7", "16", "day-2027-09-29"]:
        check_buttons(browser, site, kolam)
