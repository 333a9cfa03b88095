#!/usr/bin/env python3
# A browser wipes every canvas when its graphics process restarts, as it may after a driver's crash.
import time

from support.chromium import open_game, press, until


def still_picture(browser):
    until("she has arrived", lambda: browser.evaluate("!document.querySelector('.primary:disabled')"))
    pictures = [None]

    def is_still():
        time.sleep(1)
        pictures.append(browser.screenshot())
        return pictures[-1] == pictures[-2]

    until("the page holds still", is_still)
    return pictures[-1]


def expect_same_after_reset(browser, screen):
    before = still_picture(browser)
    assert browser.evaluate("""
      window.unrestored = new Set(document.querySelectorAll('canvas'))
      for (const canvas of unrestored) canvas.addEventListener('contextrestored', () => unrestored.delete(canvas))
      unrestored.size > 0""")
    browser.send("Browser.crashGpuProcess")
    until("every canvas is wiped and handed back", lambda: browser.evaluate("unrestored.size === 0"))
    until(f"{screen} looks as it did before the reset", lambda: browser.screenshot() == before)


# Every canvas on these screens has to come back pixel for pixel, however often it's wiped.
with open_game() as game:
    for control, screen in [
        ("Your last walk", "the lineup at the door"),
        ("Put the scenery back", "the lineup in its scenery"),
        ("Walk again", "the borrowed coal"),
        ("I’ll remember it", "the first stop"),
    ]:
        press(game, control)
        expect_same_after_reset(game, screen)
