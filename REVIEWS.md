# Reviews

## 2027-01-09, at bb7e651
One bug was found. It needs storage that has been full, so it's rare, but it loses a walk without a word.

### Bug: a finished walk is lost after two tabs have each failed to save one
1. Ana and Ben have one walk each. Open two tabs, with Ana chosen in the first and Ben in the second.
2. Fill the browser's storage, from the console: `localStorage.filler = ''; for (let n = 1 << 22; n > 0; n >>= 1) try { localStorage.filler += 'x'.repeat(n) } catch {}`
3. Finish a walk in Ana's tab, and then one in Ben's. Neither can be saved, and each counts in its own tab.
4. Make room, by `localStorage.removeItem('filler')`.
5. Finish another walk in Ana's tab. Leave Ben's open, and don't touch it.

**The right answer** is that Ana has 3 walks and Ben has 2. README.md says that a walk that can't be saved "goes with the next save", and there was room for them all. Its limit about two tabs that save within milliseconds was accepted for two walks that finish at almost the same instant. Here one person did one thing.

**What it did:** Ana has 2 walks and Ben has 2, in both tabs and after a reload. The one that's gone is the walk that she has just finished. Its results are shown, with "Your eyes, after 2 walks" and no notice, and after a reload "Your last walk" is the one from step 3. This happened in 10 runs of 10 in Chromium, three at normal speed and the rest with a faster clock. If only Ben's tab has an unsaved walk, nothing is lost.

Making room by removing a walker in a third tab, in place of steps 4 and 5, loses a walk too. Ana and Ben should each have 2, and in 4 runs of 4 Ana had 1, even in her own tab.

### For the owner to decide
README.md allows both of these, so they aren't counted as bugs.
- **Going back often changes the next stop's background.** With two earlier walks, I left stop 1 at the glow and stop 2, a lamplit tile, 20 too bright. Stop 3 was a lamplit tile. I went back and left stop 2 at the glow, and stop 3 was then a pale awning stripe, with the same starting level. In a model of the rule, mending a slip changed the next scenery about half the time on a second or fourth walk, and 8% of the time on a first. So a player who dislikes a background can go back and try for another. SPEC.md's least certain kind calls for that, but the ticket says that going back mustn't be a way to fish.
- **One character that breaks the saved text's JSON hides the whole household.** With one level in one of Me's walks changed from `62` to `6x`, Ana and all four sound walks were gone too, leaving an empty "Me" and "Your saved notebook couldn’t be read." The next save sets such text aside, but the page has no way to get it back. That was accepted for one person's notebook, and can now cost a class of 30.

### What else was tried, with no bug found
All of it was on the built page, in Chromium, with real key, mouse and touch events.
- Ten random walks, with 49 goings back, against a separate model in exact fractions. Every background, starting level, saved level, average miss, average push, ± and "best walk yet" agreed.
- Backspace, Enter and the arrows during "Give the coal back?", including one that's asked on the way, and with nothing focused. Taps and long presses. Double clicks on "Remove" and "Erase everyone".
- Removing and erasing from another tab, while comparing, while a question is open, and while the first tab has gone to another page and comes back. No stored text kept a removed name, even one that had been typed in a field.
- Twelve kinds of odd or damaged walk, damaged names and ids, text cut short, and storage that's blocked altogether.
- Names with emoji, quotes, combining accents, half a surrogate pair and right-to-left marks. One that's only a zero-width space is accepted and looks blank, which the rule allows.
- "Compare eyes" with 30 walkers, and a stop's four buttons, in ten or more windows from 320 by 256 to 1280 by 800. The results of a walk whose levels are all 0 or 100.

The limits that the owner has already accepted for a reload, a frozen tab whose save had failed and a row of the ember's pixels weren't tried again.
