#!/usr/bin/env python3
"""Checks that completed creatures blink and stretch, and that they march off in the parade.

Stet's page tests hold CSS animations still, so this opens the built site itself. It steps the
animations' clocks by hand and measures what's drawn, so a slow machine gives the same answers.
"""
import collections
import json
import sys

sys.dont_write_bytecode = True
from chromium import built_page

Box = collections.namedtuple("Box", "left top width height")
FRAME_MS = 50

# The board's and the dialog's own entrances are skipped, since they move everything in them. An
# animation that the style sheet has paused is left as it is.
FILM = """(selector, frames, frameMs) => {
  const playing = [];
  for (const animation of document.getAnimations()) {
    if (!animation.effect.target.closest(".rim, .street") || animation instanceof CSSTransition) {
      if (animation.effect.getComputedTiming().endTime < Infinity) animation.finish();
    } else if (animation.playState === "running") {
      playing.push(animation);
    }
  }
  const elements = [...document.querySelectorAll(selector)];
  const filmed = playing.filter(({ effect }) => elements.some(one => effect.target.contains(one)));
  const films = elements.map(() => []);
  for (let frame = 0; frame < frames; frame++) {
    for (const animation of filmed) animation.currentTime = frame * frameMs;
    elements.forEach((element, at) => {
      const box = element.getBoundingClientRect();
      films[at].push([box.left, box.top, box.width, box.height]);
    });
  }
  return films;
}"""


def film(page, selector, seconds):
    """For each element that matches, its box in each frame from the start of its animations."""
    films = page.run(f"({FILM})({json.dumps(selector)}, {seconds * 1000 // FRAME_MS}, {FRAME_MS})")
    assert films, f"nothing matches {selector}"
    return [[Box(*box) for box in boxes] for boxes in films]


def times_it_begins(frames):
    """The seconds at which something that's true or false in each frame turns true."""
    return [at * FRAME_MS / 1000 for at in range(1, len(frames)) if frames[at] and not frames[at - 1]]


def is_still(boxes):
    return len(set(boxes)) == 1


def are_apart(boxes):
    row = sorted(boxes)
    return all(one.left + one.width <= after.left + 1 for one, after in zip(row, row[1:]))


def open_stop(page, number, width=1280, height=800, motion="no-preference"):
    page.open(width, height, motion)
    page.choose(number)


def win(page):
    for _ in range(100):
        page.run("document.querySelector('.hint-button')?.click()")
    page.wait_for(".street li")


def check_blinking(page, selector):
    for boxes in film(page, selector, 20):
        areas = [box.width * box.height for box in boxes]
        assert areas[0] > 0, "an eye isn't open"
        is_shut = [area < 0.5 * areas[0] for area in areas]
        blinks = times_it_begins(is_shut)
        assert blinks and blinks[0] < 2 and blinks[-1] > 10, f"an eye blinks at {blinks}"
        assert sum(is_shut) < 0.2 * len(is_shut), "an eye is shut for too much of the time"


def check_stretching(page):
    for boxes in film(page, ".rim.awake .half > .coat", 20):
        growth = [max(box.width / boxes[0].width, box.height / boxes[0].height) for box in boxes]
        stretches = times_it_begins([by > 1.1 for by in growth])
        assert stretches and stretches[0] < 1 and stretches[-1] > 5, f"a half stretches at {stretches}"


def check_swinging(page, selector):
    """Checks that limbs move of their own accord, and not just along with their bodies."""
    limbs = page.run(f"""[...document.querySelectorAll({json.dumps(selector)})].map(limb =>
      limb.getAnimations().some(animation => animation.playState === "running"))""")
    assert limbs and all(limbs), f"{selector} doesn't move"


def creatures_blink_and_stretch_and_loose_halves_lie_still(page):
    open_stop(page, 12)
    check_blinking(page, ".rim.awake .eye-open")
    check_stretching(page)
    check_swinging(page, ".rim.awake .arm")
    for boxes in film(page, ".rim:not(.awake) .half", 3):
        assert is_still(boxes), "a half that isn't joined moves"


def check_parade(page, stop, marchers, width, height):
    open_stop(page, stop, width, height)
    win(page)
    films = film(page, ".street li", 60)
    assert len(films) == marchers, f"{len(films)} marchers"
    for boxes in films:
        assert any(
            0 <= box.left <= width - box.width and 0 <= box.top <= height - box.height for box in boxes
        ), "a marcher is never in full view"
        assert any(box.left >= width - 10 for box in boxes), "a marcher never goes off"

        # It goes to the right, and only jumps back to come in again from the left.
        for box, after in zip(boxes, boxes[1:]):
            assert after.left > box.left or after.left + after.width < 10, "a marcher stops or turns"

    assert all(are_apart(frame) for frame in zip(*films)), "marchers overlap"
    check_blinking(page, ".street .eye-open")
    check_swinging(page, ".street .leg, .street .bounce")
    shown = page.run("[...document.querySelectorAll('.rim.awake .half')]"
                     ".filter(half => half.checkVisibility({ opacityProperty: true })).length")
    assert shown == 0, "a creature is still on the board"


def a_small_parade_marches_off_a_wide_window(page):
    check_parade(page, stop=3, marchers=3, width=1280, height=800)


def the_largest_parade_marches_off_a_phone(page):
    check_parade(page, stop=12, marchers=13, width=360, height=740)


def nothing_moves_for_someone_who_asks_for_less_motion(page):
    open_stop(page, 3, motion="reduce")
    assert all(is_still(boxes) for boxes in film(page, ".rim .half, .rim .eye-open", 3)), "a half moves"
    win(page)
    films = film(page, ".street li", 3)
    assert all(is_still(boxes) for boxes in films), "a marcher moves"
    assert are_apart([boxes[0] for boxes in films]), "marchers overlap"


with built_page() as page:
    for check in [
        creatures_blink_and_stretch_and_loose_halves_lie_still,
        a_small_parade_marches_off_a_wide_window,
        the_largest_parade_marches_off_a_phone,
        nothing_moves_for_someone_who_asks_for_less_motion,
    ]:
        check(page)
        print("ok:", check.__name__.replace("_", " "), flush=True)
