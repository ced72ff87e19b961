"""Helps the scripts to play the page. Stops are numbered and placed as in rules/canyon.stet, and
framed as in camera.stet."""
import json
import math

from chromium import SOFTWARE_GPU, Browser, Window, site, wait_until

PEGS, NESTS, BASKETS = range(78), range(78, 83), range(83, 88)

# This is where the page's :unsent has the canyon.
STORED = "localStorage['stet-account/:unsent/canyon']"


def peg(cable, column):
    """Both are counted from 0."""
    return cable * 13 + column


def place_of(stop):
    if stop in NESTS:
        level = stop - NESTS[0]
        return 140 + 40 * level, 300 + 92 * level

    if stop in BASKETS:
        level = BASKETS[-1] - stop
        return 1460 - 40 * level, 300 + 92 * level

    cable, column = divmod(stop, 13)
    spacing = 82 - 4 * cable
    offset = (column - 6) * spacing + spacing // 4 * (1 if cable % 2 else -1)
    return 800 + offset, 420 + 68 * cable - offset * offset // 9000


def blueprint(trampolines=(), arcs=(), cogs=()):
    links = [{"from": start, "to": end} for start, end in arcs]
    return {"trampolines": list(trampolines), "links": links, "cogs": list(cogs)}


def busy_canyon():
    """As its sky fills, a beat takes about a second."""
    def beats(start, end):
        length = math.dist(place_of(start), place_of(end))
        return 5 + math.ceil(length / 30) if length <= 450 else 0

    arcs = [(nest, end) for nest in NESTS[:4] for end in PEGS if beats(nest, end)]
    arcs += [(start, end) for start in PEGS for end in PEGS if beats(start, end) >= 18]
    arcs += [(peg(0, 9), basket) for basket in BASKETS]
    assert len(arcs) == 929
    return blueprint(PEGS, arcs, [[peg(0, 9), {"keepers": [None] + ["violet"] * 7}]])


class Canyon(Window):
    def __init__(self, browser, saved=None):
        super().__init__(browser)
        self.resize(840, 500)

        # The software GPU would take seconds over each frame.
        self.call(
            "Page.addScriptToEvaluateOnNewDocument",
            source="if (window.GPUQueue) GPUQueue.prototype.submit = () => {}")
        if saved is not None:
            self.call("Page.navigate", url=f"{site()}/licenses.txt")
            self.run(f"{STORED} = {json.dumps(json.dumps(saved))}")

        self.call("Page.navigate", url=site())

        # Chromium drops any input that comes before a page's first paint.
        wait_until(lambda: self.run("""!!document.querySelector('.toolbar')
            && performance.getEntriesByName('first-contentful-paint').length > 0"""))

    def text(self, selector):
        return self.run(f"document.querySelector({selector!r})?.textContent")

    def beat(self):
        return int(self.text(".scoreboard dd").replace(",", ""))

    def stored(self):
        """Until the page saves one, it's the canyon that the script began with."""
        return json.loads(self.run(STORED))

    def framing(self):
        """Gives a function from the canyon's places to the window's pixels."""
        width, height, top, bottom = self.run("""[
            innerWidth, innerHeight,
            document.querySelector('main > header').getBoundingClientRect().bottom,
            document.querySelector('main > footer').getBoundingClientRect().top]""")
        scale = max(1680 / width, 536 / max(bottom - top, 1))
        middle = max(
            min(450, 262 + (height / 2 - top) * scale), 798 + (height / 2 - bottom) * scale)
        return lambda x, y: (width / 2 + (x - 800) / scale, height / 2 + (y - middle) / scale)

    def pixels(self):
        """Gives each stop's pixel, once a frame has fitted the canyon to the window."""
        wait_until(lambda: self.run("document.querySelector('canvas').width == innerWidth"))
        pixel_of = self.framing()
        return [pixel_of(*place_of(stop)) for stop in range(BASKETS.stop)]

    def trampolines(self):
        """Asks the hint about each peg. The relay has to be paused, or quick."""
        self.press("c")
        found = set()
        for stop, pixel in zip(PEGS, self.pixels()):
            self.point_at(*pixel)
            if self.text(".hint").startswith("Remove this trampoline."):
                found.add(stop)

        return found


def next_visit(profile):
    with Browser(profile, SOFTWARE_GPU) as browser:
        window = Canyon(browser)
        window.press("p")
        return window.trampolines()
