#!/usr/bin/env python3
# The fresh "Me" who takes the only walker's place has a longer id, so she may need more room.
from support.chromium import until
from support.samples import household
from support.tabs import run_cases


def full_storage_refuses_her_removal_but_not_an_erasing(profile):
    [tab] = profile.open_tabs(household({"Ana": 0}), "Ana")
    profile.fill_storage()
    before = tab.stored_text()
    tab.press_in_list("Remove Ana")
    tab.press("Remove", within="dialog.confirm")
    tab.see("This browser wouldn’t save that, so nothing was changed.")
    assert tab.counts() == {"Ana": 0} and tab.stored_text() == before

    tab.erase_everyone()
    until("only Me is left", lambda: tab.counts() == {"Me": 0})
    assert "Ana" not in tab.stored_text()
    profile.expect_in_the_end({"Me": 0})


run_cases(full_storage_refuses_her_removal_but_not_an_erasing)
