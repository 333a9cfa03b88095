#!/usr/bin/env python3
# A damaged notebook that nearly fills the browser's storage, so there's no room for a copy of it.
from support.chromium import open_game, press, see

ENLARGE = """{
  const walks = Array(9000).fill(JSON.parse(localStorage.notebook).walks[0])
  walks[8999] = 7
  localStorage.notebook = JSON.stringify({walks})
}"""

with open_game() as game:
    see(game, "Your last walk")
    game.call("Page.addScriptToEvaluateOnNewDocument", source=ENLARGE)
    game.call("Page.reload")
    see(game, "1 saved walk couldn’t be read")
    stops = 10 * ["That’s the glow"] + ["Back"] + 2 * ["That’s the glow"]
    for button in ["Borrow a coal", "I’ll remember it", *stops, "Line them up"]:
        press(game, button)
    see(game, "Your eyes, after")
    assert game.evaluate("JSON.parse(localStorage.notebook).walkers[0].notebook.walks.length") == 9000
    press(game, "Erase everyone")
    press(game, "Erase", within="dialog")
    see(game, "Borrow a coal")
    assert "level" not in game.evaluate("JSON.stringify([localStorage, sessionStorage])")
