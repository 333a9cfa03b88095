#!/usr/bin/env python3
# A high-contrast theme replaces every background color, but leaves the chart's shapes as they are.
from support.chromium import until
from support.samples import household
from support.tabs import run_cases


def the_charts_key_keeps_its_colors(profile):
    tab = profile.open_with_saved(household({"Me": 1}))
    tab.set_media("forced-colors", "active")
    tab.press("Your last walk")
    until("the chart is drawn", lambda: tab.evaluate("document.querySelector('.chart') !== null"))
    for part in ["forgetting", "push", "left"]:
        drawn = tab.evaluate(f"getComputedStyle(document.querySelector('.chart .{part}')).fill")
        key = tab.evaluate(f"getComputedStyle(document.querySelector('.legend .{part}')).backgroundColor")
        assert key == drawn, f"the chart draws {part} in {drawn}, but its key shows {key}"


run_cases(the_charts_key_keeps_its_colors)
