# Three tabs take steps at random, as storage fills and empties. A plain model says what's right.
import collections
import itertools
import json
import random
import re

from .samples import household

STEP_COUNT = 14
NAMES = (f"P{number:03}" for number in itertools.count())

# The characters that are free at a step. 900 are enough for one walk.
ROOMS = [0, 0, 0, 900, 1 << 20]


# A walk is known by its levels. `held` has the earlier walks that may go either side of it.
Finished = collections.namedtuple("Finished", "levels tab held")


def levels_of(walk):
    return [walk["target"]] + [stop["level"] for stop in walk["stops"]]


def is_stored(finished):
    walks = re.findall(r'\{"target":[^\]]*\]\}', finished.tab.stored_text())
    return finished.levels in [levels_of(json.loads(walk)) for walk in walks]


class Session:
    def __init__(self, profile, rng):
        self.profile, self.rng, self.finished = profile, rng, []
        self.counts = {next(NAMES): count for count in [0, 1, 0, 2, 0]}
        saved = household(self.counts)
        if rng.random() < 0.5:
            saved["walkers"][1]["notebook"]["walks"].append("damaged")
        first, second, *_ = self.counts
        self.tabs = profile.open_tabs(saved, first, first, rng.choice([first, second]))

    def walk(self, tab):
        [name] = tab.texts(".who bdi")
        before = tab.counts()[name]
        held = [earlier for earlier in self.finished if earlier.tab != tab and not is_stored(earlier)]
        tab.finish_walk()
        finished = Finished([int(level) for level in tab.texts(".captions b")], tab, held)
        self.finished.append(finished._replace(held=[]) if is_stored(finished) else finished)
        self.counts[name] += 1
        assert before < tab.counts()[name]

    # Each of these changes has room, whatever the unsaved walks need.
    def add(self, tab):
        self.profile.make_room(200)
        name = next(NAMES)
        tab.add(name)
        self.counts[name] = 0

    def rename(self, tab):
        name, new_name = self.rng.choice(list(self.counts)), next(NAMES)
        self.profile.make_room(10)
        tab.rename(name, new_name)
        self.counts[new_name] = self.counts.pop(name)

    def remove(self, tab):
        if len(self.counts) == 1:
            return
        name = self.rng.choice(list(self.counts))
        tab.remove(name)
        del self.counts[name]
        assert name not in tab.stored_text()

    def take_step(self):
        self.profile.fill_storage()
        if room := self.rng.choice(ROOMS):
            self.profile.make_room(room)
        tab, other = self.rng.sample(self.tabs, 2)
        step = self.rng.choice(6 * [self.walk] + [self.add, self.rename, self.remove])
        if step == self.remove:
            other.hold_up()
        step(tab)
        self.profile.settle()
        for each in self.tabs:
            shown = each.counts()
            assert shown.keys() == self.counts.keys()
            assert all(shown[name] <= count for name, count in self.counts.items())

    def finish(self):
        self.profile.make_room()
        self.rename(self.rng.choice(self.tabs))
        self.profile.expect_in_the_end(self.counts)
        self.rename(self.rng.choice(self.tabs))
        self.profile.settle()
        for walker in self.tabs[0].saved_walkers():
            order = [levels_of(walk) for walk in walker["notebook"]["walks"]]
            assert len(order) == self.counts[walker["name"]]
            for earlier, later in itertools.combinations([it for it in self.finished if it.levels in order], 2):
                is_in_order = order.index(earlier.levels) < order.index(later.levels)
                assert is_in_order or earlier in later.held, "a walk is after one that she finished later"


def session(seed):
    def case(profile):
        drawn = Session(profile, random.Random(seed))
        for _ in range(STEP_COUNT):
            drawn.take_step()
        drawn.finish()

    case.__name__ = f"seed {seed}"
    return case
