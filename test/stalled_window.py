#!/usr/bin/env python3
"""A window that has been held up gets its clicks before it's told of another's saves."""
import time

from canyon import Canyon, blueprint
from chromium import SOFTWARE_GPU, Browser, expect_equal, new_profile, wait_until


def stall(window):
    loop = "for (const end = Date.now() + 4000; Date.now() < end;);"
    window.send("Runtime.evaluate", expression=loop)


def it_keeps_what_was_saved_meanwhile(browser):
    """The other window has closed by then, so that can't put anything right."""
    stalled = Canyon(browser, blueprint())
    other = Canyon(browser)
    pixels = stalled.pixels()
    other.pixels()
    stall(stalled)
    for stop in range(8):
        other.click(*pixels[stop])
        time.sleep(0.2)

    wait_until(lambda: len(other.stored()["trampolines"]) == 8)
    other.close()
    for stop in [20, 21, 22]:
        stalled.click(*pixels[stop])

    stalled.press("z", ctrl=True)
    expect_equal(stalled.trampolines(), {*range(8), 20, 21})
    expect_equal(set(Canyon(browser).stored()["trampolines"]), {*range(8), 20, 21})


def it_saves_a_change_as_it_leaves(browser):
    """The save and the leaving race, so this is tried a few times."""
    watcher = Canyon(browser, blueprint())
    for stop in range(5):
        window = Canyon(browser)
        pixels = window.pixels()
        window.run("addEventListener('pointerup', () => location = '/licenses.txt')")
        window.click(*pixels[stop])
        wait_until(lambda: stop in watcher.stored()["trampolines"], seconds=60)
        window.close()


for test in [it_keeps_what_was_saved_meanwhile, it_saves_a_change_as_it_leaves]:
    with new_profile() as profile, Browser(profile, SOFTWARE_GPU) as browser:
        test(browser)
