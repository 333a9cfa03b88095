#!/usr/bin/env python3
# A damaged notebook that nearly fills the browser's storage, so there's no room for a copy of it.
from support.samples import saved_walk
from support.tabs import run_cases


# The notebook is from before there were walkers, and its last walk is damaged.
def a_walk_is_added_and_everyone_is_erased(profile):
    tab = profile.open_with_saved({"walks": 8999 * [saved_walk()] + [7]}, is_hurried=False)
    tab.see("1 saved walk couldn’t be read")
    tab.walk_to_stop(11)
    for button in ["Back", "That’s the glow", "That’s the glow", "Line them up"]:
        tab.press(button)
    tab.see("Your eyes, after")
    assert len(tab.saved_walkers()[0]["notebook"]["walks"]) == 9000
    tab.press("Erase everyone")
    tab.press("Erase", within="dialog")
    tab.see("Borrow a coal")
    assert "level" not in tab.stored_text()


run_cases(a_walk_is_added_and_everyone_is_erased)
