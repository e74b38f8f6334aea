#!/usr/bin/env python3
"""Checks the rings' colors, when the game makes a sound, and that a code can be selected.

Stet's page tests can see none of these, so this opens the built site itself.
"""
import re
import sys

sys.dont_write_bytecode = True
from chromium import built_page

# Counts the audio contexts that are made, and the tones that are started.
LISTEN = """(() => {
  window.heard = { contexts: 0, tones: 0 };
  window.AudioContext = class extends AudioContext {
    constructor(...args) { super(...args); heard.contexts++; }
  };
  const start = OscillatorNode.prototype.start;
  OscillatorNode.prototype.start = function (...args) { heard.tones++; start.apply(this, args); };
})()"""


def rings(page):
    """The main color of each ring on the board, and whether it's dashed."""
    styles = page.run("""[...document.querySelectorAll(".board .halo")].map(halo => getComputedStyle(halo))
      .map(style => [style.stroke, style.strokeDasharray])""")
    found = []
    for stroke, dashes in styles:
        channels = [int(number) for number in re.findall(r"\d+", stroke)[:3]]
        found.append((["red", "green", "blue"][channels.index(max(channels))], dashes != "none"))
    return found


def a_stray_has_a_dashed_red_ring_and_a_wanted_creature_a_green_one(page):
    assert rings(page) == [("red", True)] * 2, rings(page)
    for _ in range(3):
        page.click("#spot-1")
    page.wait_for(".entry.exact:not(.forbidden)")
    assert rings(page) == [("green", False)] * 2, rings(page)


def a_move_makes_a_sound_only_while_the_sound_is_on(page):
    page.run(LISTEN)
    page.click("[aria-label=Sound]")
    page.click("#spot-1")
    assert page.run("heard") == {"contexts": 0, "tones": 0}
    page.click("[aria-label=Sound]")
    page.click("#spot-1")
    assert page.run("heard") == {"contexts": 1, "tones": 1}

    # This move wins, and the parade would have a tune.
    page.click("[aria-label=Sound]")
    page.click("#spot-1")
    page.wait_for(".street li")
    assert page.run("heard") == {"contexts": 1, "tones": 1}


def a_click_selects_the_whole_code_in_small_letters(page):
    page.click(".masthead button")
    page.click(".fresh .stop")
    page.wait_for(".page:not(:has(dialog)) .puzzle-code")
    box = page.run('document.querySelector(".puzzle-code").getBoundingClientRect().toJSON()')
    for kind in ["mousePressed", "mouseReleased"]:
        page.send("Input.dispatchMouseEvent", type=kind, button="left", clickCount=1,
                  x=box["x"] + 10, y=box["y"] + box["height"] / 2)
    selected = page.run("getSelection().toString()")
    assert re.fullmatch(r"sniffle-\d{1,9}", selected), repr(selected)


with built_page() as page:
    for check in [
        a_stray_has_a_dashed_red_ring_and_a_wanted_creature_a_green_one,
        a_move_makes_a_sound_only_while_the_sound_is_on,
        a_click_selects_the_whole_code_in_small_letters,
    ]:
        page.open(1280, 800, "reduce")
        check(page)
        print("ok:", check.__name__.replace("_", " "), flush=True)
