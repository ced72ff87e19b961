#!/usr/bin/env python3
"""A busy window shouldn't save over another's change."""
import time

from canyon import PEGS, Canyon, busy_canyon, peg
from chromium import SOFTWARE_GPU, Browser, expect_equal, new_profile, wait_until

with new_profile() as profile, Browser(profile, SOFTWARE_GPU) as browser:
    paused = Canyon(browser, busy_canyon())
    running = Canyon(browser)
    paused.press("p")
    running.press("h")
    for window in [paused, running]:
        window.press("c")

    pixels = running.pixels()
    wait_until(lambda: running.beat() >= 55)
    paused.click(*pixels[peg(5, 0)])
    time.sleep(0.5)
    running.click(*pixels[peg(5, 1)])
    time.sleep(3)
    running.press("p")

    cut = {peg(5, 0), peg(5, 1)}
    for window in [running, paused]:
        expect_equal(set(PEGS) - window.trampolines(), cut)
        window.close()

    visit = Canyon(browser)
    visit.press("p")
    expect_equal(set(PEGS) - visit.trampolines(), cut)
