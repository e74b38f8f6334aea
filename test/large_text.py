#!/usr/bin/env python3
"""Checks that nothing is cut off or printed over on a phone, with text of 16 to 32 pixels.

Stet's page tests can't set the text size, so this opens the built site itself.
"""
import json
import sys

sys.dont_write_bytecode = True
from chromium import PUZZLES, built_page

ANIMALS = ["owl", "pig", "goat", "fish", "cat", "frog"]

# Measures each word and control in the dialog that's on top, or else on the whole page.
FAULTS = """(() => {
  const top = document.querySelector("dialog:modal:not(.panel)") ?? document.querySelector("dialog:modal");
  const scope = top ?? document.body;
  const edges = (top ?? document.documentElement).getBoundingClientRect();
  const shows = element => element.checkVisibility({ opacityProperty: true })
    && !element.closest("svg, .sr-only") && !(element.closest(".label")?.offsetWidth <= 1);

  const parts = [...scope.querySelectorAll("button:not(.tile), input")].filter(shows)
    .map(control => ({ name: control.ariaLabel ?? control.textContent, control, box: control.getBoundingClientRect() }));
  const texts = document.createTreeWalker(scope, NodeFilter.SHOW_TEXT), range = new Range();
  for (let text; text = texts.nextNode();) {
    if (!shows(text.parentElement)) continue;
    for (const word of text.data.matchAll(/[^\\s-]+/g)) {
      range.setStart(text, word.index);
      range.setEnd(text, word.index + word[0].length);
      for (const { x, y, width, height } of range.getClientRects()) {
        // A line's box is taller than its letters, so those of close lines overlap a little.
        const box = new DOMRect(x, y + height * 0.15, width, height * 0.7);
        if (width) parts.push({ name: word[0], control: text.parentElement.closest("button"), box, isWord: true });
      }
    }
  }

  const faults = [];
  const isWithin = (box, outer) => box.left >= outer.left - 0.5 && box.right <= outer.right + 0.5;
  const overlaps = (one, other) => Math.min(one.right, other.right) - Math.max(one.left, other.left) > 0.5
    && Math.min(one.bottom, other.bottom) - Math.max(one.top, other.top) > 0.5;
  parts.forEach((part, at) => {
    // Marchers come on and go off at the edges, unless they're asked to keep still.
    const marches = top?.matches(".parade") && part.isWord && !part.control
      && !matchMedia("(prefers-reduced-motion)").matches;
    if (!marches && !(isWithin(part.box, edges) && isWithin(part.box, { left: 0, right: innerWidth })))
      faults.push(`${part.name} is cut off`);
    if (part.control && !isWithin(part.box, part.control.getBoundingClientRect()))
      faults.push(`${part.name} spills out of its button`);
    for (const other of parts.slice(0, at)) {
      const isItsButton = !other.isWord && other.control === part.control;
      if (!isItsButton && overlaps(part.box, other.box)) faults.push(`${part.name} overlaps ${other.name}`);
    }
  });
  for (const part of scope.querySelectorAll(".cloth-mat, .story, .puzzle-code, .census li")) {
    if (!isWithin(part.getBoundingClientRect(), edges)) faults.push(`${part.className || "a line"} is cut off`);
  }
  if (scope.scrollWidth > scope.clientWidth) faults.push("it scrolls sideways");
  return faults;
})()"""

# Gives every marcher the longest name and description that the field guide has.
LONGEST_NAMES = """for (const marcher of document.querySelectorAll(".street li")) {
  marcher.querySelector("b").textContent = marcher.matches(":nth-child(3n)") ? "Whiskerwing" : "Pounce de Pond";
  marcher.querySelector("small").textContent = "goat-headed frog";
}"""


def close(page):
    page.click(".panel > header button")
    page.wait_for(".page:not(:has(dialog))")


def have_won_everything(page):
    """Fills Puzzles with scores and stars, and the field guide with all of its words."""
    levels = ["gate", "lane", "farmyard", "pond", "hayloft", "bakery",
              "library", "mill", "school", "market", "hall", "green"]
    progress = {
        "scores": [{"level": level, "moves": 1000, "hints": 0} for level in levels],
        "sightings": [{"head": head, "body": body} for head in ANIMALS for body in ANIMALS],
    }
    page.run(f"localStorage.progress = {json.dumps(json.dumps(progress))}; document.body.className = 'old'")
    page.send("Page.reload")
    page.wait_for("body:not(.old) .tile")


def screens(page):
    """Goes through everything that the page can show, and names each screen while it's showing."""
    page.open(390, 800, "reduce")
    for has_won in [False, True]:
        if has_won:
            have_won_everything(page)
        for number, panel in enumerate(["Puzzles", "Field guide", "How to play"], 1):
            page.click(f".masthead button:nth-child({number})")
            page.wait_for(".panel")
            assert page.has(".star, .guide li:not(.unseen)") == (has_won and number < 3)
            yield panel
            close(page)

    for puzzle in PUZZLES:
        page.choose(puzzle)
        page.click(".tools button:last-child")
        yield f"puzzle {puzzle}"

    page.click("#spot-0")
    page.click(".hint-button")
    yield "a hint"
    page.click(".text-link")
    page.wait_for("dialog:modal")
    yield "Deal another's question"
    page.click("dialog:modal button")
    page.click(".masthead button")
    page.enter_code("cough")
    page.wait_for("#code-refusal")
    yield "a refused code"
    page.enter_code("hurricane-1")
    page.wait_for("dialog:modal:not(.panel)")
    yield "a code's question"

    for motion in ["reduce", "no-preference"]:
        page.open(390, 800, motion)
        page.choose(12)
        while page.has(".hint-button"):
            page.click(".hint-button")
        page.wait_for(".street li")
        page.run(LONGEST_NAMES)
        yield f"the parade, with motion {motion}"
        page.click(".parade button:not(.primary)")
        page.wait_for(".page:not(:has(dialog))")
        yield "a won board"


with built_page() as page:
    failures = []
    for size in [16, 18, 20, 24, 32]:
        page.set_text_size(size)
        for screen in screens(page):
            assert page.run("getComputedStyle(document.documentElement).fontSize") == f"{size}px"
            if faults := page.run(FAULTS):
                failures.append(f"{screen}, at {size} pixels: {', '.join(faults[:4])}")

    print(*failures, f"{len(failures)} failures", sep="\n")
    assert not failures
