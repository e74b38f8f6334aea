#!/usr/bin/env python3
"""Checks that nothing is cut off on a phone when the browser's text is enlarged.

Stet's page tests can't set the text size, so this opens the built site itself.
"""
import sys

sys.dont_write_bytecode = True
from chromium import built_page

CUT_PARTS = """[...document.querySelectorAll(
  ".masthead button, .controls button, .story, .puzzle-code, .census li"
)].filter(part => {
  const { left, right } = part.getBoundingClientRect();
  return left < 0 || right > document.documentElement.clientWidth;
}).map(part => part.ariaLabel ?? part.textContent)"""


def the_buttons_the_story_the_code_and_the_census_are_on_the_screen(page):
    for puzzle in [6, 12, "hurricane-999999999"]:
        page.choose(puzzle)
        assert not page.run(CUT_PARTS), (puzzle, page.run(CUT_PARTS))


with built_page() as page:
    for size in [24, 32]:
        page.set_text_size(size)
        page.open(390, 800, "reduce")
        assert page.run("getComputedStyle(document.documentElement).fontSize") == f"{size}px"
        the_buttons_the_story_the_code_and_the_census_are_on_the_screen(page)
        print(f"ok: at {size} pixels", flush=True)
