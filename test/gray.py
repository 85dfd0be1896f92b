#!/usr/bin/env python3
"""Looks at gray pictures of the board, on a phone that's 390 pixels wide."""
from chromium import site_and_profile
from page import PINWHEEL, PONGAL, Page

PHONE = (390, 844, 3)

HELPERS = """
const develop = async png => {
  const bitmap = await createImageBitmap(new Blob([Uint8Array.from(atob(png), it => it.charCodeAt(0))]));
  const canvas = new OffscreenCanvas(bitmap.width, bitmap.height).getContext('2d');
  canvas.drawImage(bitmap, 0, 0);
  window.picture = canvas.getImageData(0, 0, bitmap.width, bitmap.height);
};

// How light the picture is, from 0 to 255, at a point in the drawing's units.
const gray = (x, y) => {
  const at = new DOMPoint(x, y).matrixTransform(one('.board').getScreenCTM());
  const [column, row] = [at.x, at.y].map(it => Math.floor(it * devicePixelRatio));
  const [red, green, blue] = picture.data.subarray(4 * (row * picture.width + column));
  return Math.round(0.299 * red + 0.587 * green + 0.114 * blue);
};

const is_out_of_view = it => box(it).top < 0 || box(it).bottom > 844 || box(it).left < 0 || box(it).right > 390;
const middle = element => {
  const { e, f } = element.transform.baseVal.consolidate().matrix;
  return [e, f];
};

// The gaps that seem to have a square, going by two opposite sides of it that no strand covers.
const squares = () => Object.fromEntries(all('.gap:not([aria-label*=marked])').flatMap(element => {
  const [x, y] = middle(element), is_across = x % 100 == 0;
  const is_white = distance => [-distance, distance].every(it =>
    (is_across ? gray(x, y + it) : gray(x + it, y)) > 230);
  return is_white(20) ? [[element.id, is_white(14) ? 'solid' : 'frame']] : [];
}));

const label_and_clue_grays = () => all('.label, .board .return, .board .dot:has(.clue)').flatMap(element => {
  const [x, y] = middle(element), offsets = [-7, -3.5, 0, 3.5, 7];
  return offsets.flatMap(across => offsets.map(down => gray(x + across, y + down)));
});
"""


def take_picture(page):
    page.run("window.picture = null; finish_animations()")
    page.run(f"develop('{page.call('Page.captureScreenshot')['data']}')")
    page.expect("the picture", "picture != null", True)


def check_met_clues(page):
    page.open_afresh(PINWHEEL, phone=PHONE)
    page.tap_gaps("5-2 5-2 3-2 3-4")
    page.expect("the met clues", "all('.board .met').map(it => it.textContent)", ["4", "1"])
    take_picture(page)

    # These are just inside the top of each disc, and on its edge.
    dot, dot_edge = page.run("[gray(150, 135.5), gray(150, 132)]")
    mark, mark_edge = page.run("[gray(200, 35.5), gray(200, 32)]")
    assert dot - mark > 50, f"a met marked crossing ({mark}) isn't much darker than a met dot ({dot})"
    assert mark_edge - dot_edge > 50, f"its ring ({mark_edge}) is like the dot's edge ({dot_edge})"


def check_pencil(page):
    page.open_afresh(PONGAL, phone=PHONE)
    page.run("all('[role=switch]').forEach(tap)")
    for _ in range(20):
        page.run("tap(one('.tools .primary'))")
    page.expect("the open gaps after ten hints", "all('.gap.open').length", 58)
    board = page.run("box(one('.board')).toJSON()")
    page.run("tap(one('#pencil'))")
    page.tap_gaps("5-8 4-7 4-7 3-2 10-11 1-4 1-4")
    page.expect("the board's place", "box(one('.board')).toJSON()", board)
    page.expect("what's out of view", "all('.board, .tools button').filter(is_out_of_view).length", 0)

    pencil = {"gap-4-7": "frame", "gap-3-2": "frame", "gap-10-11": "frame", "gap-1-4": "frame"}
    for guess_holds in ["a crossing", "turns"]:
        take_picture(page)
        page.expect(f"the squares, with {guess_holds} for the guess", "squares()", {"gap-5-8": "solid", **pencil})

        # The labels and the clues look just as they do without the squares.
        with_squares = page.run("label_and_clue_grays()")
        page.run("all('.pencil, .guess-edge').forEach(it => it.style.opacity = 0)")
        take_picture(page)
        assert page.run("squares()") == {}, "ink looks like pencil"
        changes = [abs(a - b) for a, b in zip(with_squares, page.run("label_and_clue_grays()"))]
        assert max(changes) < 10, "a square hides a label or a clue"
        page.run("all('.pencil, .guess-edge').forEach(it => it.style.opacity = 1)")
        page.tap_gaps("5-8")


with site_and_profile() as (site, profile), Page(site, profile, HELPERS) as page:
    check_met_clues(page)
    check_pencil(page)
