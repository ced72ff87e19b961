#!/usr/bin/env python3
"""A busy window shouldn't save over another's change."""
import time

from canyon import PEGS, Canyon, blueprint, busy_canyon, peg
from chromium import SOFTWARE_GPU, Browser, expect_equal, new_profile, wait_until


def both_cuts_stand_in_a_busy_canyon(browser):
    paused = Canyon(browser, busy_canyon())
    running = Canyon(browser)
    paused.press("p")
    running.press("h")
    for window in [paused, running]:
        window.press("c")

    pixels = running.pixels()
    wait_until(lambda: running.beat() >= 55)
    paused.click(*pixels[peg(6, 1)])
    time.sleep(0.5)
    running.click(*pixels[peg(6, 2)])
    time.sleep(3)
    running.press("p")

    cut = {peg(6, 1), peg(6, 2)}
    for window in [running, paused]:
        expect_equal(set(PEGS) - window.trampolines(), cut)
        window.close()

    visit = Canyon(browser)
    visit.press("p")
    expect_equal(set(PEGS) - visit.trampolines(), cut)


def a_stalled_window_keeps_what_was_saved_meanwhile(browser):
    """The browser hands a window its clicks before it tells it of the other's saves. The other has
    closed by then, so it can't put anything right."""
    stalled = Canyon(browser, blueprint())
    other = Canyon(browser)
    pixels = other.pixels()
    stalled.pixels()
    stall = "for (const end = Date.now() + 4000; Date.now() < end;);"
    stalled.send("Runtime.evaluate", expression=stall)
    for stop in range(8):
        other.click(*pixels[stop])
        time.sleep(0.2)

    for stop in [20, 21, 22]:
        stalled.click(*pixels[stop])

    stalled.press("z", ctrl=True)
    other.beat()
    other.close()
    time.sleep(4)
    for window in [stalled, Canyon(browser)]:
        expect_equal(window.trampolines(), {*range(8), 20, 21})


for test in [a_stalled_window_keeps_what_was_saved_meanwhile, both_cuts_stand_in_a_busy_canyon]:
    with new_profile() as profile, Browser(profile, SOFTWARE_GPU) as browser:
        test(browser)
