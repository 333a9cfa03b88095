#!/usr/bin/env python3
# A class of 30 with 290 walks each, in storage that's really full.
from support.chromium import open_game, press, see, until

ENLARGE = """{
  const walks = Array(290).fill(JSON.parse(localStorage.notebook).walks[0])
  const walkers = Array.from({length: 30}, (_, id) => ({id, name: `Pupil ${id}.`, notebook: {walks}}))
  localStorage.notebook = JSON.stringify({walkers})
  localStorage.filler = ''
  for (let size = 1 << 22; size > 0; size >>= 1) try { localStorage.filler += 'x'.repeat(size) } catch {}
}"""

COUNTS = "JSON.parse(localStorage.notebook).walkers.map(it => it.notebook.walks.length)"

with open_game() as game:
    see(game, "Your last walk")
    game.call("Page.addScriptToEvaluateOnNewDocument", source=ENLARGE)
    game.call("Page.reload")
    press(game, "Compare eyes")
    until("everyone is compared", lambda: game.evaluate("document.querySelectorAll('.finding').length") == 180)
    press(game, "Close")

    press(game, "Walker:")
    press(game, "Remove")
    see(game, "Pupil 0. has 290 walks.")
    press(game, "Remove", within="dialog.confirm")
    until("she has gone", lambda: game.evaluate(f"{COUNTS}.length") == 29)
    assert game.evaluate(f"{COUNTS}.every(count => count === 290)")
    assert not game.evaluate("JSON.stringify([localStorage, sessionStorage]).includes('Pupil 0.')")
