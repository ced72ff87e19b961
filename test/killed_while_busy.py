#!/usr/bin/env python3
"""A change should reach the disk in time, however slow the beats are."""
import time

from canyon import PEGS, Canyon, busy_canyon, next_visit, peg
from chromium import CTRL, SOFTWARE_GPU, Browser, expect_equal, new_profile, wait_until

with new_profile() as profile:
    with Browser(profile, SOFTWARE_GPU) as browser:
        window = Canyon(browser, busy_canyon())
        window.press("h")
        window.press("c")
        pixels = window.pixels()
        for column in range(3):
            window.click(*pixels[peg(5, column)])

        wait_until(lambda: window.beat() >= 58)

        # Of its five seconds, the Undo may spend two or three waiting for a beat to end.
        window.call("Input.dispatchKeyEvent", type="keyDown", key="z", modifiers=CTRL)
        time.sleep(2)

    # The second visit follows a kill too.
    for _ in range(2):
        expect_equal(set(PEGS) - next_visit(profile), {peg(5, 0), peg(5, 1)})
