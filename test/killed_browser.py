#!/usr/bin/env python3
"""A change that's five seconds old should outlast a browser that's killed."""
import time

from canyon import Canyon, blueprint, next_visit
from chromium import SOFTWARE_GPU, Browser, expect_equal, new_profile

with new_profile() as profile:
    with Browser(profile, SOFTWARE_GPU) as browser:
        window = Canyon(browser, blueprint())
        window.press("p")
        for pixel in window.pixels()[:10]:
            window.click(*pixel)
            time.sleep(2)

        window.press("z", ctrl=True)
        time.sleep(5)

    expect_equal(next_visit(profile), set(range(9)))
