#!/usr/bin/env python3
"""Checks that any window that's wider than it's tall, from 640 x 360 up, shows the whole game.

A layout is tightest at its edges, so the windows are those on each side of every width and height
that the style sheets mention. That's too many for a page test.
"""
import sys

sys.dont_write_bytecode = True
from chromium import PUZZLES, built_page

# The sizes, in pixels, at which a media query changes its mind, even one that's inside another.
EDGES = """side => [...document.styleSheets].flatMap(sheet => [...sheet.cssRules])
  .flatMap(function conditions(rule) {
    return rule.conditionText ? [rule.conditionText, ...[...rule.cssRules].flatMap(conditions)] : [];
  })
  .flatMap(condition => condition.match(/\\([^()]*\\)/g) ?? [])
  .filter(query => query.includes(side))
  .map(query => query.match(/([\\d.]+)(px|r?em)/))
  .map(([, size, unit]) => Math.round(size * (unit === "px" ? 1 : 16)))"""

# Tries each tool, with its own advice and then with the longest words that the page ever shows.
FAULTS = """(async () => {
  const all = selector => [...document.querySelectorAll(selector)];
  const box = selector => document.querySelector(selector).getBoundingClientRect();
  const faults = new Set();
  const look = () => {
    for (const part of all(".cloth-mat, .notebook, .advice, .puzzle-code, button:not(.tile)")) {
      const { left, top, right, bottom } = part.getBoundingClientRect();
      if (left < 0 || top < 0 || right > innerWidth || bottom > innerHeight)
        faults.add(`${part.className || part.textContent} is out of view`);
    }
    if (document.documentElement.scrollHeight > innerHeight) faults.add("the page scrolls");
    if (box(".census").left < box(".play-area").right) faults.add("the census isn't beside the board");
    if (box(".tile").width < 72) faults.add("the tiles are too small");
  };

  for (const tool of all(".tools button")) {
    tool.click();
    await null;
    if (tool.ariaPressed !== "true") faults.add("the tool wasn't chosen");
    look();
  }

  const longest = [
    [".advice", "The hint couldn't find a winning board with these pins. Take out the 12 marked."],
    [".strays small", "1 stray goat-headed frog"],
  ].map(([selector, words]) => [document.querySelector(selector).firstChild, words]);
  const usual = longest.map(([text]) => text.data);
  for (const [text, words] of longest) text.data = words;
  look();
  longest.forEach(([text], at) => text.data = usual[at]);
  return [...faults];
})()"""


def windows(page):
    def sizes(side, usual):
        edges = page.run(f"({EDGES})('{side}')")
        assert edges, f"no media query mentions the {side}"
        return sorted({*usual, *(edge + step for edge in edges for step in [0, 1])})

    widths, heights = sizes("width", [640, 1920]), sizes("height", [360, 720, 1080])
    found = [(width, height) for width in widths for height in [*heights, width - 1]]
    return [(width, height) for width, height in found if width >= 640 and 360 <= height < width]


def faults_in(page, sizes):
    for width, height in sizes:
        page.resize(width, height)
        if faults := page.run(FAULTS):
            yield f"{width} x {height}: {', '.join(faults)}"


with built_page() as page:
    page.open(1280, 800, "reduce")

    # The drawings take no room of their own, and redrawing them would take most of the time.
    page.run("document.styleSheets[0].insertRule('.village, .tile > svg, .portrait { display: none !important }')")
    sizes, failures = windows(page), []
    for puzzle in PUZZLES:
        page.choose(puzzle)
        failures += [f"{puzzle} at {fault}" for fault in faults_in(page, sizes)]

    # Next puzzle is wider than the Hint button that it replaces.
    while page.has(".hint-button"):
        page.click(".hint-button")
    page.click(".parade button:not(.primary)")
    page.wait_for(".page:not(:has(dialog))")
    failures += [f"a win at {fault}" for fault in faults_in(page, sizes)]

    print(*failures, f"{len(failures)} failures, in {len(sizes)} windows", sep="\n")
    assert not failures
