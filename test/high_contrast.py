#!/usr/bin/env python3
# A high-contrast theme replaces every background color, but leaves the chart's shapes as they are.
from support.chromium import open_game, press, until

with open_game() as game:
    game.call("Emulation.setEmulatedMedia", features=[{"name": "forced-colors", "value": "active"}])
    press(game, "Your last walk")
    until("the chart is drawn", lambda: game.evaluate("document.querySelector('.chart') !== null"))
    for part in ["forgetting", "push", "left"]:
        drawn = game.evaluate(f"getComputedStyle(document.querySelector('.chart .{part}')).fill")
        key = game.evaluate(f"getComputedStyle(document.querySelector('.legend .{part}')).backgroundColor")
        assert key == drawn, f"the chart draws {part} in {drawn}, but its key shows {key}"
