#!/usr/bin/env python3
# With the browser's text enlarged, the ember and a stop's buttons are still in sight together.
import random

from support.tabs import run_cases

# This lists whatever is out of the window, covered, or has a word that's split or sticks out.
FAULTS = """{
  const faults = []
  const is_inside = (inner, outer) => inner.left >= outer.left - 0.5 && inner.right <= outer.right + 0.5
    && inner.top >= outer.top - 0.5 && inner.bottom <= outer.bottom + 0.5
  const view = new DOMRect(0, 0, document.documentElement.clientWidth, document.documentElement.clientHeight)
  for (const part of document.querySelectorAll('canvas.street, .buttons button')) {
    const box = part.getBoundingClientRect(), name = part.innerText || 'the picture'
    const points = [0.1, 0.5, 0.9].map(along => [box.x + along * box.width, box.y + along * box.height])
    if (!is_inside(box, view)) faults.push(`${name} is out of sight`)
    else if (!points.every(point => part.contains(document.elementFromPoint(...point)))) faults.push(`${name} is covered`)
    for (const text of [...part.childNodes].filter(node => node instanceof Text)) {
      for (const word of text.data.matchAll(/\\S+/g)) {
        const range = new Range()
        range.setStart(text, word.index)
        range.setEnd(text, word.index + word[0].length)
        const pieces = range.getClientRects()
        if (pieces.length != 1 || !is_inside(pieces[0], box)) faults.push(`${word[0]} isn't whole`)
      }
    }
  }
  const picture = document.querySelector('canvas.street')
  if (Math.min(picture.clientWidth, picture.clientHeight) < 200) faults.push('the picture is too small')
  faults
}"""


def enlarge(tab, font_size, width, height):
    tab.call("Page.setFontSizes", fontSizes={"standard": font_size})
    tab.resize(width, height)


def expect_in_sight(tab, setting):
    faults = tab.evaluate(FAULTS)
    assert faults == [], f"at {setting}: {faults}"


def small_windows(profile):
    tab = profile.open_tab()
    for font_size in [32, 24]:
        for window in [(320, 568), (360, 640), (568, 320), (667, 375)]:
            enlarge(tab, font_size, *window)
            tab.reload()
            tab.press("Borrow a coal")
            for stop, button in enumerate(["I’ll remember it"] + 10 * ["That’s the glow"], start=1):
                tab.press(button)
                tab.see(f"Stop {stop} of 11")
                expect_in_sight(tab, (font_size, window, stop))


# Small windows are drawn as often as large, and the largest text as often as all the rest.
def any_setting(rng):
    sides = [least + rng.randrange(rng.choice([300, 1800])) for least in [320, 568]]
    return rng.choice([32, rng.randint(17, 31)]), *rng.sample(sides, 2)


# She has a notice of an unsaved walk too. The ember has to stay just as it was when she studied it.
def any_window_and_size(profile):
    rng = random.Random(1)
    settings = [any_setting(rng) for _ in range(60)] + [(17, 320, 568), (17, 568, 320), (32, 568, 568)]
    tab = profile.open_tab()
    profile.fill_storage()
    tab.finish_walk()
    pictures = {}
    for button, arrived in [("Walk again", "Study this"), ("I’ll remember it", "Stop 1"), ("That’s the glow", "Stop 2")]:
        tab.press(button)
        tab.see(arrived)
        for setting in settings:
            enlarge(tab, *setting)
            tab.evaluate("document.getElementById('move-on').scrollIntoView({block: 'nearest'})")
            expect_in_sight(tab, setting)
            picture = tab.evaluate("document.querySelector('canvas.street').getBoundingClientRect().toJSON()")
            assert pictures.setdefault(setting, picture) == picture, f"at {setting}, the picture moved"


def the_notice_of_a_failed_save_waits_until_the_walk_is_over(profile):
    tab = profile.open_tab()
    enlarge(tab, 24, 1280, 800)
    profile.fill_storage()
    tab.walk_to_stop(11)
    for button, words, is_shown in [
        ("That’s the glow", "You’re home.", False),
        ("Line them up", "Your eyes, after 1 walk", True),
        ("Walk again", "Study this glow.", False),
        ("Start over", "Give the coal back?", False),
        ("Give it back", "Borrow a coal", True),
    ]:
        tab.press(button)
        tab.see(words)
        has_notice = tab.shows("Your changes couldn't be saved on this device.")
        assert has_notice == is_shown, f"after {button}, the notice is {'hidden' if is_shown else 'shown'}"


run_cases(small_windows, any_window_and_size, the_notice_of_a_failed_save_waits_until_the_walk_is_over)
