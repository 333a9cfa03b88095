#!/usr/bin/env python3
# Walks that were finished while storage was really full, with other tabs open.
from support.samples import as_saved, household, saved_walk
from support.tabs import run_cases

CLASS = {name: 5 for name in ["Ana", "Ben", "Cy"] + [f"Pupil{number}" for number in range(27)]}
CLASS_WITHOUT_CY = {name: count for name, count in CLASS.items() if name != "Cy"}
TRACES_OF_CY = ["Cy", as_saved(saved_walk(2))]


# One of Cy's walks is damaged, and Ana's tab has one that it couldn't save. This gives Ben's tab.
def open_damaged_class(profile):
    saved = household(CLASS)
    saved["walkers"][2]["notebook"]["walks"][1]["stops"][3]["level"] = 101
    hers, his = profile.open_tabs(saved, "Ana", "Ben")
    profile.fill_storage()
    hers.finish_walk()
    profile.make_room()
    return his


def a_walk_in_another_tab_is_kept(profile):
    assert open_damaged_class(profile).finish_walk() == "Your eyes, after 6 walks"
    profile.expect_in_the_end({**CLASS, "Ana": 6, "Ben": 6, "Cy": 4})


def a_removal_in_another_tab_is_kept(profile):
    his = open_damaged_class(profile)
    assert all(trace in his.stored_text() for trace in TRACES_OF_CY)
    his.remove("Cy")
    profile.expect_in_the_end({**CLASS_WITHOUT_CY, "Ana": 6})
    assert not any(trace in his.stored_text() for trace in TRACES_OF_CY)


def a_renaming_in_another_tab_is_kept(profile):
    open_damaged_class(profile).rename("Cy", "Cyd")
    profile.expect_in_the_end({**CLASS_WITHOUT_CY, "Ana": 6, "Cyd": 4})


def a_tab_that_hears_late_undoes_nothing(profile):
    hers, his = profile.open_tabs(household({"Ana": 1, "Ben": 1, "Cy": 1}), "Ana", "Ben")
    profile.fill_storage()
    hers.finish_walk()
    profile.make_room()
    hers.hold_up()
    his.add("Dee")
    his.remove("Cy")
    profile.expect_in_the_end({"Ana": 2, "Ben": 1, "Dee": 0})


def finish_unsaved_walks(profile, *tabs):
    profile.fill_storage()
    for tab in tabs:
        tab.finish_walk()


def two_tabs_that_failed_lose_nothing_to_a_walk(profile):
    hers, his = profile.open_tabs(household({"Ana": 1, "Ben": 1}), "Ana", "Ben")
    finish_unsaved_walks(profile, hers, his)
    profile.make_room()
    assert hers.finish_walk() == "Your eyes, after 3 walks"
    profile.expect_in_the_end({"Ana": 3, "Ben": 2})


def two_tabs_that_failed_lose_nothing_to_a_removal(profile):
    hers, his, third = profile.open_tabs(household({"Ana": 1, "Ben": 1, "Cy": 9}), "Ana", "Ben", "Cy")
    finish_unsaved_walks(profile, hers, his)
    third.remove("Cy")
    profile.expect_in_the_end({"Ana": 2, "Ben": 2})


def a_removed_walkers_unsaved_walk_goes_to_nobody(profile):
    hers, his = profile.open_tabs(household({"Ana": 1, "Ben": 1}), "Ana", "Ben")
    finish_unsaved_walks(profile, hers)
    profile.make_room()
    his.remove("Ana")
    his.add("Ana")
    profile.expect_in_the_end({"Ben": 1, "Ana": 0})
    assert his.stored_text().count("target") == 1


def unsaved_walks_dont_block_a_removal(profile):
    [tab] = profile.open_tabs(household({"Me": 0, "Ben": 1, "Cy": 0}), "Me")
    finish_unsaved_walks(profile, tab, tab)
    for name in ["Ben", "Cy"]:
        tab.remove(name)
        assert name not in tab.stored_text()
    assert tab.counts() == {"Me": 2}
    profile.make_room()
    tab.finish_walk()
    profile.expect_in_the_end({"Me": 3})


run_cases(
    a_walk_in_another_tab_is_kept,
    a_removal_in_another_tab_is_kept,
    a_renaming_in_another_tab_is_kept,
    a_tab_that_hears_late_undoes_nothing,
    two_tabs_that_failed_lose_nothing_to_a_walk,
    two_tabs_that_failed_lose_nothing_to_a_removal,
    a_removed_walkers_unsaved_walk_goes_to_nobody,
    unsaved_walks_dont_block_a_removal,
)
