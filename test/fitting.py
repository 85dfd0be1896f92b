#!/usr/bin/env python3
"""Looks at what's in view on screens of many sizes: the board, the buttons and the longest sentences."""
import json

from chromium import site_and_profile
from page import JASMINE, MANGO_LEAVES, MARIGOLD, PINWHEEL, PONGAL, SAVE, Page

HELPERS = """
const is_inside = (a, b) => b.left <= a.left && a.right <= b.right && b.top <= a.top && a.bottom <= b.bottom;

const is_in_view = element => is_inside(box(element), new DOMRect(0, 0, innerWidth, innerHeight))
  && is_inside(box(element), box(element.closest('aside, main')));

// Each word has to be in one piece, and inside the button.
const holds_its_words = button => [...button.childNodes].filter(node => node instanceof Text).every(text => {
  return [...text.data.matchAll(/\\S+/g)].every(word => {
    const range = new Range();
    range.setStart(text, word.index);
    range.setEnd(text, word.index + word[0].length);
    return range.getClientRects().length == 1 && is_inside(box(range), box(button));
  });
});

const faults = selector => [
  ...all('.tools button').filter(it => !holds_its_words(it)).map(it => `${it.textContent} spills out`),
  ...all('.tools button').filter(it => Math.min(box(it).width, box(it).height) < 44).map(it => `${it.textContent} is small`),
  ...all(selector).filter(it => !is_in_view(it)).map(it => `${it.textContent} is out of view`),
  ...scrollY || one('aside').scrollTop ? ['it has scrolled'] : [],
  ...document.documentElement.scrollWidth > innerWidth ? ['it scrolls sideways'] : [],
];
"""

# README.md's two limits, and larger screens, with some on each side of where play.css changes the layout.
SIZES = [
    *((width, height) for width in [390, 664, 800, 801] for height in [664, 721, 844]),
    *((width, height) for width in [844, 1366] for height in [340, 624, 625, 721]),
    (665, 664),
]

# On these the words may take a scroll, but the board and the buttons mayn't.
SMALL_SIZES = [
    *((width, height) for width in [320, 360, 480] for height in [480, 568]),
    *((width, height) for width in [568, 640, 800, 801] for height in [320, 360]),
]

CONTROLS = ".board, .tools button"
SAID = ".message p:not(.sr-only), .finished"
BOARD = "box(one('.board')).toJSON()"

# Each has a kolam, its saved ink, what's then pressed, and a pattern for what the page then says.
INK_LOOP_AND_COUNT = "That mark is in ink.*A loop has closed.*From this"
SCENES = [
    (JASMINE, "xxx.", "press('h'); press('h')", "One unbroken line"),
    (PINWHEEL, ".x.xoxxox.x.", "press('h')", "no route would come back"),
    (PINWHEEL, "oxo.........", "tap(gap('4-1')); tap(gap('2-1'))", INK_LOOP_AND_COUNT),
    (MARIGOLD, "o.xx.xxx.oox..xxx.oox..xxx.xxxoo", "press('h')", "would force .* no route would come back"),
    (PONGAL, "o" * 76, "tap(gap('8-7')); tap(gap('4-1'))", INK_LOOP_AND_COUNT),
    ("day-2027-09-29", "", "press('h')", "in the ringed gap"),
]


def at_each(page, sizes):
    for width, height in sizes:
        page.resize(width, height)
        page.expect("the window", "[innerWidth, innerHeight]", [width, height])
        yield f"{width} by {height}"


def open_with(page, kolam, save):
    page.run(f"{SAVE} = {json.dumps(save)}")
    page.visit(kolam)
    page.expect("whether it's unfinished", "all('.gap').length > 0", True)


def check_words(page, kolam, ink, presses, words):
    open_with(page, kolam, json.dumps({"by_id": {kolam: {"letters": ink}}}))
    boards = {size: page.run(BOARD) for size in at_each(page, SIZES)}
    if words == INK_LOOP_AND_COUNT:
        page.press_keys("p")
    save = page.run(SAVE)

    # A save that's cut short brings up a warning too, which may take the lesson's room.
    for text, also in [(save, ".lesson"), (save[:-1], ".alert")]:
        open_with(page, kolam, text)
        page.expect("the warnings", "all('.alert').length", int(text != save))
        page.run(presses)
        page.expect(f"whether kolam {kolam} says {words}", f"/{words}/.test(one('aside').textContent)", True)
        for size in at_each(page, SIZES):
            page.expect(f"kolam {kolam} at {size}", f"faults('{CONTROLS}, {SAID}, {also}')", [])
            page.expect(f"the board of kolam {kolam} at {size}", BOARD, boards[size])


def check_buttons(page, kolam):
    """Goes through each of Hint's wordings, a trial with a guess and without, and a rotated board."""
    open_with(page, kolam, "{}")
    for keys in ["", "h", "p", "kh", "hp", "q"]:
        page.press_keys(keys)
        for size in at_each(page, SMALL_SIZES + SIZES):
            page.expect(f"kolam {kolam} at {size}, after '{keys}'", f"faults('{CONTROLS}')", [])


with site_and_profile() as (site, profile), Page(site, profile, HELPERS) as page:
    # A touch screen has larger controls, and a desktop's scroll bar takes room, so this has both.
    page.open_tab(is_private=True)
    page.call("Emulation.setTouchEmulationEnabled", enabled=True)
    page.visit(None)
    page.expect("the tiles", "all('.tile').length", 16)
    for scene in SCENES:
        check_words(page, *scene)
    for kolam in [JASMINE, MANGO_LEAVES, PONGAL, "day-2027-09-29"]:
        check_buttons(page, kolam)
