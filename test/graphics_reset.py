#!/usr/bin/env python3
# A browser wipes every canvas when its graphics process restarts, as it may after a driver's crash.
import time

from support.chromium import until
from support.samples import household
from support.tabs import run_cases


def still_picture(tab):
    until("she has arrived", lambda: tab.evaluate("!document.querySelector('.primary:disabled')"))
    pictures = [None]

    def is_still():
        time.sleep(1)
        pictures.append(tab.screenshot())
        return pictures[-1] == pictures[-2]

    until("the page holds still", is_still)
    return pictures[-1]


def expect_same_after_reset(tab, screen):
    before = still_picture(tab)
    assert tab.evaluate("""
      window.unrestored = new Set(document.querySelectorAll('canvas'))
      for (const canvas of unrestored) canvas.addEventListener('contextrestored', () => unrestored.delete(canvas))
      unrestored.size > 0""")
    tab.browser.send("Browser.crashGpuProcess")
    until("every canvas is wiped and handed back", lambda: tab.evaluate("unrestored.size === 0"))
    until(f"{screen} looks as it did before the reset", lambda: tab.screenshot() == before)


# Every canvas on these screens has to come back pixel for pixel, however often it's wiped.
def every_canvas_comes_back(profile):
    tab = profile.open_with_saved(household({"Me": 1}), is_hurried=False)
    # The window shows every canvas at once, and with reduced motion the rain holds still.
    tab.resize(700, 1500)
    tab.set_media("prefers-reduced-motion", "reduce")
    for control, screen in [
        ("Your last walk", "the lineup at the door"),
        ("Put the scenery back", "the lineup in its scenery"),
        ("Walk again", "the borrowed coal"),
        ("I’ll remember it", "the first stop"),
    ]:
        tab.press(control)
        expect_same_after_reset(tab, screen)


run_cases(every_canvas_comes_back)
