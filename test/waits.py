#!/usr/bin/env python3
"""Follows the hints on the largest board, in the built site, and checks that none takes a second.

Page tests run on a simulated clock, so they can't see how long the search takes.
"""
import sys

sys.dont_write_bytecode = True
from chromium import built_page

# The search runs inside the click, so this gives its time in milliseconds.
TIMED_HINT = """(() => {
  const began = performance.now();
  document.querySelector(".hint-button").click();
  return performance.now() - began;
})()"""


def slowest_hint(page, pinned):
    page.open(1280, 800, "reduce")
    page.choose(12)
    page.click(".tools button:last-child")
    for spot in pinned:
        page.click(f"#spot-{spot}")
        page.wait_for(f"#spot-{spot}.pinned")

    times = []
    while page.has(".hint-button"):
        times.append(page.run(TIMED_HINT))
        assert len(times) <= 2 + 3 * 12, "the hints should have won by now"
    return max(times)


with built_page() as page:
    for pinned in [[], [5], [0, 11], list(range(6)), list(range(12))]:
        # The quicker of two runs, in case the machine was busy with something else.
        slowest = min(slowest_hint(page, pinned) for _ in range(2))
        print(f"with {len(pinned)} pinned, the slowest hint took {slowest:.0f} ms", flush=True)
        assert slowest < 1000
