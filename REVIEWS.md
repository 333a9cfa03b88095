# Reviews

## 2027-01-09, at bb7e651
One bug was found. It needs storage that has been full, so it's rare, but it loses a walk without a word.

### Bug: a finished walk is lost after two tabs have each failed to save one
1. Ana and Ben have one walk each. Open two tabs, with Ana chosen in the first and Ben in the second.
2. Fill the browser's storage, from the console: `localStorage.filler = ''; for (let n = 1 << 22; n > 0; n >>= 1) try { localStorage.filler += 'x'.repeat(n) } catch {}`
3. Finish a walk in Ana's tab, and then one in Ben's. Neither can be saved, and each counts in its own tab.
4. Make room, by `localStorage.removeItem('filler')`.
5. Finish another walk in Ana's tab. Leave Ben's open, and don't touch it.

**The right answer** is that Ana has 3 walks and Ben has 2. README.md says that a walk that can't be saved "goes with the next save", and there was room for them all. Its limit about two tabs that save within milliseconds was accepted for two walks that finish at almost the same instant. Here one person did one thing.

**What it did:** Ana has 2 walks and Ben has 2, in both tabs and after a reload. The one that's gone is the walk that she has just finished. Its results are shown, with "Your eyes, after 2 walks" and no notice, and after a reload "Your last walk" is the one from step 3. This happened in 10 runs of 10 in Chromium, three at normal speed and the rest with a faster clock. If only Ben's tab has an unsaved walk, nothing is lost.

Making room by removing a walker in a third tab, in place of steps 4 and 5, loses a walk too. Ana and Ben should each have 2, and in 4 runs of 4 Ana had 1, even in her own tab.

### For the owner to decide
README.md allows both of these, so they aren't counted as bugs.
- **Going back often changes the next stop's background.** With two earlier walks, I left stop 1 at the glow and stop 2, a lamplit tile, 20 too bright. Stop 3 was a lamplit tile. I went back and left stop 2 at the glow, and stop 3 was then a pale awning stripe, with the same starting level. In a model of the rule, mending a slip changed the next scenery about half the time on a second or fourth walk, and 8% of the time on a first. So a player who dislikes a background can go back and try for another. SPEC.md's least certain kind calls for that, but the ticket says that going back mustn't be a way to fish.
- **One character that breaks the saved text's JSON hides the whole household.** With one level in one of Me's walks changed from `62` to `6x`, Ana and all four sound walks were gone too, leaving an empty "Me" and "Your saved notebook couldn’t be read." The next save sets such text aside, but the page has no way to get it back. That was accepted for one person's notebook, and can now cost a class of 30.

### What else was tried, with no bug found
All of it was on the built page, in Chromium, with real key, mouse and touch events.
- Ten random walks, with 49 goings back, against a separate model in exact fractions. Every background, starting level, saved level, average miss, average push, ± and "best walk yet" agreed.
- Backspace, Enter and the arrows during "Give the coal back?", including one that's asked on the way, and with nothing focused. Taps and long presses. Double clicks on "Remove" and "Erase everyone".
- Removing and erasing from another tab, while comparing, while a question is open, and while the first tab has gone to another page and comes back. No stored text kept a removed name, even one that had been typed in a field.
- Twelve kinds of odd or damaged walk, damaged names and ids, text cut short, and storage that's blocked altogether.
- Names with emoji, quotes, combining accents, half a surrogate pair and right-to-left marks. One that's only a zero-width space is accepted and looks blank, which the rule allows.
- "Compare eyes" with 30 walkers, and a stop's four buttons, in ten or more windows from 320 by 256 to 1280 by 800. The results of a walk whose levels are all 0 or 100.

The limits that the owner has already accepted for a reload, a frozen tab whose save had failed and a row of the ember's pixels weren't tried again.

## 2027-01-09, a second review, at 74f7144
Three more bugs were found. Each needs a walk that couldn't be saved, so they're rare, and none was found in ordinary play. The code is as the first review saw it, so its bug is still open. "Fill storage" and "make room" below are its steps 2 and 4.

### Bug 1: with a damaged notebook, one tab's unsaved walk undoes another tab's walk or removal
1. There are 30 walkers with five walks each, and the first three are Ana, Ben and Cy. One of Cy's saved levels is 101. Open two tabs, with Ana chosen in the first and Ben in the second.
2. Fill storage, finish a walk in Ana's tab, and make room. Leave her tab open, and don't touch it again.
3. Finish a walk in Ben's tab.

**The right answer** is that Ana and Ben have 6 walks each. There was room for both, and README.md says that a damaged walk costs no sound one. As in the first review, one person did one thing, so the limit about two tabs that save at once doesn't cover it.

**What it did:** Ben's results say "Your eyes, after 5 walks", with no notice, and after a reload Ana has 6 and he has 5. This happened in 11 runs of 12, including all four at normal speed. With only three walkers it happened in 2 of 4.

**A removal is undone too.** In place of step 3, remove Cy in Ben's tab, and say yes. Her name and walks should leave the browser. In 9 runs of 10 nothing was refused, but she was still saved with her four sound walks, also after a reload. Adding a walker to a household of three was undone in 1 run of 3.

Unlike the first review's bug, this needs only one tab to have failed, so check a fix against both. Nothing was lost in five runs without the damage, or in five without step 2.

### Bug 2: "Remove" is refused in full storage, once the tab has an unsaved walk
1. In one tab, add Ben, finish a walk as him, add Cy, and choose Me.
2. Fill storage, and finish two walks. The page says that they couldn't be saved.
3. Remove Ben, and say yes.

**The right answer** is that Ben leaves the browser, and the two walks go on counting in this tab. README.md says that removing works if storage is full, and it does if step 2's walks are left out. It allows a refusal where the browser won't save the change, but the browser has room for this one, which only shortens what's stored.

**What it did:** it said "This browser wouldn’t save that, so nothing was changed.", and Ben stayed. After just one unsaved walk, Ben can be removed, but Cy can't. A reload lets either be removed, and loses the unsaved walks. So removing fails just when someone would use it to make room.

### Bug 3: a walk that's saved late is put after newer ones
1. Open two tabs as Ana. Fill storage, finish a walk in the first, and make room. Mine had an average miss of 13.8.
2. Finish a walk in the second. Mine had 31.7.
3. Reload, and press "Your last walk".

**The right answer** is the walk with 31.7, which she finished last.

**What it did:** it showed the one with 13.8. Both walks were kept.

### For the owner to decide
- **One walk on a version from before there were walkers hides the whole household.** README.md says only that such a version can't read what this one saves. Me and Ben had a walk each. I served 28c45aa at the same address, as a rollback would, and finished a walk there. Back on today's version there was only Me, with that one walk and no notice. The household is under "notebook.unread", which the page can't bring back. An old tab that was merely left open through the upgrade did no harm, since its save was refused.
- **Doubled text can push the ember out of a small window.** At 320 by 568, with the browser's font size at 32, arriving at stop 2 scrolled most of the ember off the top, and "That’s the glow" was cut off. At size 24, and in four larger windows at 32, the ember stayed in sight. README.md says nothing about the size of text.

### What else was tried, with no bug found
All of it was on the built page, in Chromium, with real key and mouse events, and mostly with a faster clock.
- Sorting both tables of the results by their figures, with negative pushes and kinds that weren't met. All eight stops of "A second look", by keyboard.
- "Compare eyes" left open while another tab adds two walkers and finishes their walks. Which walker a fresh page has, after two tabs have chosen in turn.
- Renaming through an input method, and holding Enter down on "Remove". German and Arabic browsers.
- Killing the browser 2 and 70 seconds after a walk and a removal. Clearing the site's data under an open page, and then walking.
- A walk and a comparison with 8,500 saved walks, where the longest pause was 0.4 seconds. Ten walks running left no extra drawing loop behind.

Three things were too small to count. "Remove Ana?" keeps its old count of her walks if another tab finishes one while it's open. On a phone, the notice of a failed save covers half of "Back" and "That’s the glow" on the next walk, though it can be dismissed. Unreadable text of 2.9 million characters, which is too large to set aside, stops walks and removals from being saved, and the page says that they weren't.
