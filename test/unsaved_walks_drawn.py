#!/usr/bin/env python3
# Three tabs take steps at random, as storage fills and empties. A plain model says what's right.
import itertools
import random

from support.tabs import household, run_cases

STEP_COUNT = 24
NAMES = (f"P{number:03}" for number in itertools.count())

# In characters. The first is enough for a newcomer, the next for one walk, and the last for all.
ROOMS = [200, 900, 1 << 20]


class Session:
    def __init__(self, profile, rng):
        self.profile, self.rng = profile, rng
        self.counts = {next(NAMES): count for count in [0, 1, 0, 2, 0]}
        saved = household(self.counts)
        if rng.random() < 0.5:
            saved["walkers"][1]["notebook"]["walks"].append("damaged")
        first, second, *_ = self.counts
        self.tabs = profile.open_tabs(saved, first, first, second)
        self.fill(None)

    def fill(self, _):
        self.profile.fill_storage()

    def make_room(self, _):
        self.profile.make_room(self.rng.choice(ROOMS))

    def walk(self, tab):
        [name] = tab.texts(".who bdi")
        before = tab.counts()[name]
        tab.finish_walk()
        self.counts[name] += 1
        assert before < tab.counts()[name]

    # Each of these changes has room, whatever the unsaved walks need.
    def add(self, tab):
        self.profile.make_room(ROOMS[0])
        name = next(NAMES)
        tab.add(name)
        self.counts[name] = 0

    def rename(self, tab):
        name, new_name = self.rng.choice(list(self.counts)), next(NAMES)
        self.profile.make_room(10)
        tab.rename(name, new_name)
        self.counts[new_name] = self.counts.pop(name)

    def remove(self, tab):
        if len(self.counts) == 1:
            return
        name = self.rng.choice(list(self.counts))
        tab.remove(name)
        del self.counts[name]
        assert name not in tab.stored_text()

    def take_step(self):
        tab, other = self.rng.sample(self.tabs, 2)
        step = self.rng.choice(4 * [self.walk] + 2 * [self.fill] + [self.make_room, self.add, self.rename, self.remove])
        if step == self.remove:
            other.hold_up()
        step(tab)
        self.profile.settle()
        for each in self.tabs:
            shown = each.counts()
            assert shown.keys() == self.counts.keys()
            assert all(shown[name] <= count for name, count in self.counts.items())

    def finish(self):
        self.profile.make_room()
        self.rename(self.rng.choice(self.tabs))
        self.profile.expect_in_the_end(self.counts)


def session(seed):
    def case(profile):
        drawn = Session(profile, random.Random(seed))
        for _ in range(STEP_COUNT):
            drawn.take_step()
        drawn.finish()

    case.__name__ = f"seed {seed}"
    return case


run_cases(*map(session, range(3)))
