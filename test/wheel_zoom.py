#!/usr/bin/env python3
"""The wheel should zoom in on what's under the mouse. A page test turns it only in the middle."""
from canyon import Canyon, blueprint, peg
from chromium import SOFTWARE_GPU, Browser, expect_equal, new_profile, wait_until

with new_profile() as profile, Browser(profile, SOFTWARE_GPU) as browser:
    window = Canyon(browser, blueprint())
    window.press("p")
    window.resize(1280, 720)
    x, y = window.pixels()[peg(2, 6)]
    window.point_at(x, y)
    expect_equal(window.text(".hint"), "Tap to place a trampoline, or drag to link it.")
    window.click(x, y, button="right")
    for _ in range(20):
        window.turn_wheel(x, y, -500)

    expect_equal(window.run("document.querySelector('[aria-label=Undo]').disabled"), True)
    window.click(x, y)
    window.click(x + 282, y)
    wait_until(lambda: len(window.stored()["trampolines"]) == 2, seconds=60)
    expect_equal(window.stored(), blueprint([peg(2, 6), peg(2, 7)]))
