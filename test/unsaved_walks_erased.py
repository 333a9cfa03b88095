#!/usr/bin/env python3
# Whatever is stored, and whether or not there's room, an erasing takes another tab's unsaved walk.
from support.samples import household
from support.tabs import run_cases


def erasing_takes_every_unsaved_walk(saved, has_room):
    def case(profile):
        walker, eraser = profile.open_tabs(saved, "Me", "Me") if saved else (profile.open_tab(), profile.open_tab())
        profile.fill_storage()
        walker.finish_walk()
        if has_room:
            profile.make_room()
        eraser.erase_everyone()
        profile.make_room()
        eraser.add("Ben")
        profile.expect_in_the_end({"Me": 0, "Ben": 0})

    case.__name__ = f"erasing {str(saved)[:120]}, {'with' if has_room else 'without'} room"
    return case


# Only the last leaves enough room for the fresh "Me".
ERASED = [None, "unreadable", household({"Me": 0}), household({"Me": 1})]

run_cases(*(erasing_takes_every_unsaved_walk(saved, has_room) for saved in ERASED for has_room in [False, True]))
