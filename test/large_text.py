#!/usr/bin/env python3
"""What README.md says is in sight should be so with the browser's text at up to 24 pixels."""
import itertools
from collections import namedtuple

from canyon import BASKETS, NESTS, Canyon, blueprint, place_of
from chromium import Browser, expect_equal, new_profile, wait_until

Box = namedtuple("Box", "name left top right bottom text_size", defaults=[0])

# A word's box is only as tall as its small letters, since lines may be set closer than a font asks.
MEASURE = """(() => {
    const box = (name, element, {left, top, right, bottom}, trim = 0) => [
        name, left, top + trim, right, bottom - trim, parseFloat(getComputedStyle(element).fontSize)]
    const isShown = element => element.checkVisibility({visibilityProperty: true})
        && !element.closest('.no-gpu, .sr-only')
    const boxes = selector => [...document.querySelectorAll(selector)].filter(isShown).map(it =>
        box(it.ariaLabel || it.className || it.textContent, it, it.getBoundingClientRect()))

    const words = []
    const texts = document.createTreeWalker(document.querySelector('main'), NodeFilter.SHOW_TEXT)
    for (let text; text = texts.nextNode();) {
        if (!isShown(text.parentElement)) continue
        for (const word of text.data.matchAll(/\\S+/g)) {
            const range = new Range()
            range.setStart(text, word.index)
            range.setEnd(text, word.index + word[0].length)
            const rect = range.getBoundingClientRect()
            words.push(box(word[0], text.parentElement, rect, rect.height / 4))
        }
    }

    return {
        covers: boxes('h1, .scoreboard, #keys, .pinch, .hint, .toolbar > *, .toast, .note'),
        controls: boxes('button, input'),
        words,
    }
})()"""


def measure(page, width, height, text_size):
    page.resize(width, height)
    page.call("Page.setFontSizes", fontSizes={"standard": text_size})
    return {kind: [Box(*box) for box in boxes] for kind, boxes in page.run(MEASURE).items()}


def overlap(one, other):
    return (one.left < other.right - 0.1 and other.left < one.right - 0.1
            and one.top < other.bottom - 0.1 and other.top < one.bottom - 0.1)


def box_around(stop, pixel_of):
    """These are the boxes that sight.tests uses."""
    left, top, right, bottom = (
        (-140, -35, 14, 27) if stop in NESTS else
        (-33, -29, 33, 25) if stop in BASKETS else
        (-28, -8, 28, 37))
    x, y = place_of(stop)
    return Box(f"stop {stop}", *pixel_of(x + left, y + top), *pixel_of(x + right, y + bottom))


def faults(page, seen, width, height):
    pixel_of = page.framing()
    stops = [box_around(stop, pixel_of) for stop in range(BASKETS.stop)]
    for box in itertools.chain(stops, *seen.values()):
        if min(box.left, box.top, width - box.right, height - box.bottom) < -0.5:
            yield f"{box.name} is outside the window"

    for one, other in itertools.chain(
        itertools.product(seen["covers"], stops),
        *(itertools.combinations(boxes, 2) for boxes in seen.values()),
    ):
        if overlap(one, other):
            yield f"{one.name} overlaps {other.name}"


def open_page(browser, saved, has_touch):
    page = Canyon(browser, saved)
    page.call("Emulation.setTouchEmulationEnabled", enabled=has_touch)
    expect_equal(page.run("matchMedia('(pointer: coarse)').matches"), has_touch)
    return page


def a_phone_shows_the_whole_canyon_and_its_board(browser):
    page = open_page(browser, blueprint(), has_touch=True)
    page.press("o")
    wait_until(lambda: page.text(".board"))
    for window, text_size in itertools.product([(640, 360), (360, 640)], [20, 24]):
        found = list(faults(page, measure(page, *window, text_size), *window))
        expect_equal((window, text_size, found[:5]), (window, text_size, []))

    hints = [
        box for text_size in [16, 20]
        for box in measure(page, 1280, 720, text_size)["covers"] if box.name == "hint"]
    assert hints[0].text_size < hints[1].text_size, hints


with new_profile() as profile, Browser(profile) as browser:
    a_phone_shows_the_whole_canyon_and_its_board(browser)
