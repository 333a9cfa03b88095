# What the scripts put in the browser's storage.
import json

BACKGROUNDS = ["plain", "alley", "doorway", "dark_stripe", "pale_stripe"]


def saved_walk(first_seed=0):
    stops = [{"background": BACKGROUNDS[at % 5], "seed": first_seed + at, "level": 30 + 4 * at} for at in range(11)]
    return {"target": 50, "stops": stops}


# `counts` has each one's name and number of walks. The first seed of each of her walks is her id.
def household(counts):
    return {"walkers": [
        {"id": id, "name": name, "notebook": {
            "walks": [saved_walk(id) for _ in range(count)], "damaged_count": 0, "is_unreadable": False}}
        for id, (name, count) in enumerate(counts.items())]}


# The text, just as the page would write it.
def as_saved(value):
    return json.dumps(value, separators=(",", ":"))
