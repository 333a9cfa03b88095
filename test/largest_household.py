#!/usr/bin/env python3
# A class of 30 with 290 walks each, in storage that's really full.
from support.chromium import until
from support.samples import household
from support.tabs import run_cases


def everyone_is_compared_and_one_is_removed(profile):
    tab = profile.open_with_saved(household({f"Pupil {id}.": 290 for id in range(30)}), is_hurried=False)
    profile.fill_storage()
    tab.reload()
    tab.press("Compare eyes")
    until("everyone is compared", lambda: len(tab.texts(".finding")) == 180)
    tab.press("Close")

    tab.press_in_list("Remove Pupil 0.")
    tab.see("Pupil 0. has 290 walks.")
    tab.press("Remove", within="dialog.confirm")
    until("she has gone", lambda: len(tab.saved_walkers()) == 29)
    assert all(len(walker["notebook"]["walks"]) == 290 for walker in tab.saved_walkers())
    assert "Pupil 0." not in tab.stored_text()


run_cases(everyone_is_compared_and_one_is_removed)
