#!/usr/bin/env python3
"""What README.md says is in sight should be so with the browser's text at up to 24 pixels."""
import itertools
import random
from collections import namedtuple

from canyon import BASKETS, NESTS, Canyon, blueprint, peg, place_of
from chromium import Browser, expect_equal, new_profile, wait_until

# `part` is "toast" or "keys" for what's in a toast or in the line about the keys.
Box = namedtuple("Box", "name left top right bottom text_size part", defaults=[0, None])

# A word's box is only as tall as its small letters, since lines may be set closer than a font asks.
MEASURE = """(() => {
    const box = (name, element, {left, top, right, bottom}, trim = 0) => [
        name, left, top + trim, right, bottom - trim, parseFloat(getComputedStyle(element).fontSize),
        element.closest('.toast') ? 'toast' : element.closest('#keys') ? 'keys' : null]
    const isShown = element => element.checkVisibility({visibilityProperty: true})
        && !element.closest('.no-gpu, .sr-only')
    const boxes = selector => [...document.querySelectorAll(selector)].filter(isShown).map(it =>
        box(it.ariaLabel || it.className || it.textContent, it, it.getBoundingClientRect()))

    const words = []
    const texts = document.createTreeWalker(document.querySelector('main'), NodeFilter.SHOW_TEXT)
    for (let text; text = texts.nextNode();) {
        if (!isShown(text.parentElement)) continue
        for (const word of text.data.matchAll(/\\S+/g)) {
            const range = new Range()
            range.setStart(text, word.index)
            range.setEnd(text, word.index + word[0].length)
            const rect = range.getBoundingClientRect()
            words.push(box(word[0], text.parentElement, rect, rect.height / 4))
        }
    }

    return {
        covers: boxes('h1, .scoreboard, #keys, .pinch, .hint, .toolbar > *, .toast, .note'),
        controls: boxes('button, input'),
        words,
    }
})()"""

# Only a ticket's list may scroll.
SPILLS = """[...document.querySelectorAll('.note :is(h2, dl, th, td, button)')].some(it => {
    const [inner, outer] = [it, it.closest('.note')].map(box => box.getBoundingClientRect())
    return inner.top < outer.top - 0.5 || inner.bottom > outer.bottom + 0.5
        || it.scrollWidth > it.clientWidth || it.scrollHeight > it.clientHeight + 2
})"""


def measure(page, width, height, text_size):
    page.resize(width, height)
    page.call("Page.setFontSizes", fontSizes={"standard": text_size})
    return {kind: [Box(*box) for box in boxes] for kind, boxes in page.run(MEASURE).items()}


def overlap(one, other):
    return (one.left < other.right - 0.1 and other.left < one.right - 0.1
            and one.top < other.bottom - 0.1 and other.top < one.bottom - 0.1)


def box_around(stop, pixel_of):
    """These are the boxes that sight.tests uses."""
    left, top, right, bottom = (
        (-140, -35, 14, 27) if stop in NESTS else
        (-33, -29, 33, 25) if stop in BASKETS else
        (-28, -8, 28, 37))
    x, y = place_of(stop)
    return Box(f"stop {stop}", *pixel_of(x + left, y + top), *pixel_of(x + right, y + bottom))


def faults(page, seen, width, height):
    pixel_of = page.framing()
    stops = [box_around(stop, pixel_of) for stop in range(BASKETS.stop)]
    for box in itertools.chain(stops, *seen.values()):
        if min(box.left, box.top, width - box.right, height - box.bottom) < -0.5:
            yield f"{box.name} is outside the window"

    if page.run(SPILLS):
        yield "a note's words spill out of it"

    # A toast lies over the header for a while, at any size of text.
    pairs = [
        (one, other) for boxes in seen.values() for one, other in itertools.combinations(boxes, 2)
        if (one.part == "toast") == (other.part == "toast")]
    for one, other in itertools.chain(itertools.product(seen["covers"], stops), pairs):
        if overlap(one, other):
            yield f"{one.name} overlaps {other.name}"


def open_page(browser, saved, has_touch):
    page = Canyon(browser, saved)
    page.call("Emulation.setTouchEmulationEnabled", enabled=has_touch)
    expect_equal(page.run("matchMedia('(pointer: coarse)').matches"), has_touch)
    return page


def a_phone_shows_the_whole_canyon_and_its_board(browser):
    page = open_page(browser, blueprint(), has_touch=True)
    page.press("o")
    wait_until(lambda: page.text(".board"))
    for window, text_size in itertools.product([(640, 360), (360, 640)], [20, 24]):
        found = list(faults(page, measure(page, *window, text_size), *window))
        expect_equal((window, text_size, found[:5]), (window, text_size, []))

    hints = [
        box for text_size in [16, 20]
        for box in measure(page, 1280, 720, text_size)["covers"] if box.name == "hint"]
    assert hints[0].text_size < hints[1].text_size, hints


def windows():
    """The smallest, the narrowest and lowest for each arrangement, some common ones, and more at
    random."""
    dice = random.Random(1)
    yield from itertools.product([640, 768, 769, 896, 1056], [360, 639, 640])
    yield from [(360, 640), (390, 844), (447, 900), (448, 900), (639, 960), (844, 390)]
    yield from [(768, 1024), (1280, 720), (1366, 650), (1920, 540), (1920, 1080)]
    for _ in range(3):
        yield dice.randrange(640, 1700), dice.randrange(360, 1000)
        yield dice.randrange(360, 640), dice.randrange(640, 1000)


def shrinkage(usual, larger):
    # The line about the keys may make way for a note.
    has_keys = any(box.part == "keys" for box in larger["covers"])
    for kind in ["controls", "words"]:
        kept = [box for box in usual[kind] if has_keys or box.part != "keys"]
        for before, after in itertools.zip_longest(kept, larger[kind]):
            if not before or not after or before.name != after.name:
                yield f"{before} has become {after}"
                break

            if after.text_size < before.text_size or (
                    after.right - after.left < before.right - before.left - 0.5
                    or after.bottom - after.top < before.bottom - before.top - 0.5):
                yield f"{before.name} has shrunk"


def any_window_shows_everything(browser, has_touch):
    """The canyon has one route, with slots kept for the hen who has the longest name."""
    near, far = peg(0, 3), peg(0, 8)
    page = open_page(browser, blueprint(
        [near, far],
        [(NESTS[0], near), (near, far), (far, BASKETS[0])],
        [[near, {"keepers": ["red"] + ["blue"] * 7}]],
    ), has_touch)

    # The toasts have to outlast the measuring.
    page.run("{ const set = setTimeout; setTimeout = (run, ms) => ms > 999 ? 0 : set(run, ms) }")
    page.run("document.querySelector('canvas').focus()")
    right = "ArrowRight "
    for keys, shown in [
        ("Escape", "#keys"),
        ("o", ".board"),
        ("f", ".ticket"),
        (f"g {right * 4} Enter", ".slots"),
        (f"b Enter {right * 9} Enter ArrowLeft Enter {'ArrowLeft ' * 9} Enter", ".toast + .toast"),
    ]:
        for key in keys.split():
            page.press(key)

        wait_until(lambda: page.text(shown), seconds=30)
        for window in windows():
            usual = measure(page, *window, 16)
            for text_size in [17, 20, 24]:
                seen = measure(page, *window, text_size)
                found = [*faults(page, seen, *window), *shrinkage(usual, seen)]
                expect_equal((shown, window, text_size, found[:5]), (shown, window, text_size, []))


def everything_grows_where_there_is_room(browser):
    page = open_page(browser, blueprint(), has_touch=True)
    page.press("o")
    wait_until(lambda: page.text(".board"))
    for window in [(1920, 1080), (1024, 1366), (1700, 600)]:
        usual, larger = (measure(page, *window, text_size) for text_size in [16, 24])
        for before, after in zip(usual["words"], larger["words"], strict=True):
            assert after.text_size > before.text_size * 1.49, (window, before, after)

        for before, after in zip(usual["controls"], larger["controls"], strict=True):
            assert after.right - after.left > (before.right - before.left) * 1.4, (window, after)


def the_window_alone_decides_whether_the_tools_have_words(browser):
    for has_touch, without, with_words in [
        (False, (768, 1024), (769, 1024)),
        (False, (895, 500), (896, 500)),
        (True, (1055, 500), (1056, 500)),
    ]:
        page = open_page(browser, blueprint(), has_touch)
        for window, text_size in itertools.product([without, with_words], [16, 24]):
            words = [box.name for box in measure(page, *window, text_size)["words"]]
            expect_equal(
                (window, text_size, "Follow" in words), (window, text_size, window == with_words))


def the_hint_grows_as_far_as_there_is_room(browser):
    page = open_page(browser, blueprint(), has_touch=False)
    for window, letters in [((640, 360), 14), ((1280, 720), 17), ((1920, 1080), 21)]:
        [hint] = [box for box in measure(page, *window, 24)["covers"] if box.name == "hint"]
        expect_equal((window, round(hint.text_size, 1)), (window, letters))


with new_profile() as profile, Browser(profile) as browser:
    a_phone_shows_the_whole_canyon_and_its_board(browser)
    everything_grows_where_there_is_room(browser)
    the_window_alone_decides_whether_the_tools_have_words(browser)
    the_hint_grows_as_far_as_there_is_room(browser)
    for has_touch in [False, True]:
        any_window_shows_everything(browser, has_touch)
