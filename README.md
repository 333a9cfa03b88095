# Carry the Ember Home

This is a short game that shows how badly your eyes measure light. You borrow a glowing coal and try to keep it just as bright all the way home, while alleys, doorways, awnings and tiled walls try to fool you. At the door, it tells you how much of each miss was plain forgetting, and how much was the scenery's push. A household or a class can share one browser, and compare eyes.

## Play one walk
The game is a web page written in Stet, whose pages are experimental. Run this command in the project's folder, and open http://127.0.0.1:8080.

    stet run

A walk takes about two minutes, and is best with the screen's automatic brightness turned off.

1. Press **Borrow a coal**, and study its glow against the plain wall. Then press **I’ll remember it**.
2. At each of 11 stops, the rain has changed the ember. Press **Shade** (← or ↓) or **Fan** (→ or ↑) until it has the glow that you remember. Hold one to go faster.
3. Press **That’s the glow** (Enter) to walk on. If you slipped, **Back** (Backspace) returns to the stop that you've just left.
4. At the door, press **Line them up** to see all your embers on one gray strip, with your results below.

For example, Ana borrows a coal at level 50, and leaves it at 54 at all three plain walls, so her forgetting is +4. At stop 2, in a dark alley, she leaves it at 46. That's a miss of −4, so the alley's push is −8. This command works out the push at each of her stops, and prints the second line.

    stet eval site/src/rules/samples.tests 'walk_of(50, [54, 46, 66, 51, 58, 54, 52, 56, 46, 66, 54]).readings().map(it => it.push)'
    walk_of(50, [54, 46, 66, 51, 58, 54, … , 54]).readings().map(it => it.push) => [0, -8, 12, -3, 4, 0, -2, 2, -8, 12, 0]

## What is proved, and what is only tested
**The game's rules are proved,** which means that they hold for every input. They say that the coal's image is never tinted, how a miss is split, which background comes next, when a verdict is given, what going back changes, which names are allowed, and who ranks first.

**Almost all of the page around them is only tested.** That includes giving the rules the right walker and walks, showing their answers, and saving them. So nothing proves that a finished walk reaches the browser's storage, or stays there when someone saves in another tab. Nor do the proofs rule out a panic, which is an error that stops an action partway.

    stet prove            # proves the claims
    stet test --scripts   # runs the tests, which need Chromium and Python 3

Each rule below is given once. Only the sentences from **Proved** up to **Tested**, or to the end of that item, are proved.

## The walk
- **The ember's level.** **Proved:** It's a whole number from 0 to 100. Fanning or shading moves it by one, up to those limits, and only at a stop. A higher level gives each spot of the coal a different color, with no channel darker. **Tested:** Clicks, keys and long presses do this, and keys do nothing between stops. A long press ends when it's let go or interrupted, or the window loses the focus.
- **Scenery never tints it.** **Proved:** Each pixel of the coal's image is wholly clear, or wholly opaque in the color for its level. **Tested:** The coal has its shape, and reaches the screen unchanged. Screenshots are compared on every background and at the door, at six pixel ratios from 0.9 to 3, and in motion at two.
- **Chance.** **Proved:** The borrowed glow is from 38 to 62, and nothing on the walk changes it. The ember starts each stop 8 to 24 levels from it, unless you've gone back there. The level that you last leave is recorded. A stop keeps its seed, which is the random number that its picture is made from. **Tested:** Each walk's glow, and each new stop's weather, seed and tie-break, are drawn afresh and fairly. The seed changes the picture.
- **Plain walls.** **Proved:** Stops 1, 6 and 11 are plain, and no others are. **Tested:** They have the gray of the first wall, and the strip has only that gray and the embers.
- **Scenery.** **Proved:** The patch behind the ember is no lighter than the plain wall for the three kinds that should make it look brighter, and no darker for the other three. That patch or those beside it differ from the wall by at least 40 out of 255. **Tested:** They're painted so, and those beside it are dark or pale as each illusion needs, which is all that tells the two tiles apart.
- **The next background** can be of the same kind twice running. **Proved:** A stop that isn't plain gets the most uncertain kind, going by each kind's pushes on the earlier walks and this one. A random number picks evenly among kinds that tie. A kind that you've never met comes first, and one whose pushes all agree is more certain than any with fewer stops.
- **Going back.** **Proved:** You can go back only from stops 2 to 11, and always can on first reaching one, so accepting stop 11 is final. You return to the last stop as you left it, and no other changes. You never go back twice running, or twice to one stop. **Tested:** "Back" isn't offered on the way, and does nothing during a question. The picture is the same, there's no second look at the borrowed glow, and nothing records that you went back.
- **Carrying on.** **Proved:** If your earlier walks haven't changed, the walk is then just as if you'd left the new level the first time. The next stop keeps its starting level, seed and tie-break, and forgets your fanning and shading. Its background is still the least certain kind, so your new level, or a walk finished in another tab, can change it.

## The results
The strip, the chart, the tables, the averages and the ± are only tested, against answers that were worked out by hand.

- **Forgetting** is your miss at the plain walls. **Proved:** Between two that you've left, it's the nearest whole level to the line between them. Past the latest, it's your miss there. Other stops never move it, and "Forgetting, by the door" is your miss at stop 11. **Tested:** The figure past the latest wall only steers the next background, and is never shown or saved.
- **A push** is negative if you left the ember dimmer, which means that the scenery made it look brighter. **Proved:** The push and the forgetting add up to the miss. If you leave every ember at one level, no scenery is blamed, and if you get every plain wall right, no forgetting is. No stop pushed you further than the "Strongest push". **Tested:** "A second look" says whether a push went its illusion's usual way.
- **Uncertainty** is the variance of a kind's average push. For n pushes it's (5² + Σ(push − average)²) / n². The 5 is an assumed scatter, which counts as one extra stop, so that a lucky pair doesn't settle it. The ± is four standard errors. **Proved:** Kinds are compared by this formula, without rounding.
- **Verdicts.** **Proved:** One is firm just when a kind has at least three stops, and its average push is strictly beyond four standard errors, without rounding. Failing that, two stops and two standard errors give a hint, which "could be chance". Either is "brighter" if you left the ember dimmer, and "dimmer" if you left it brighter.
- **False firm verdicts** were measured on 1,000 simulated players whom no scenery affects, and whose matches scatter normally by 5 levels. 2.8% had one after three walks and 5.9% after ten, and a test keeps both under 10%. The peak was 7.9%, after six. 14% saw one at some time in those ten walks, and 61% had a hint after three. When each kind pushed them 12 levels its usual way, 98% had a firm verdict after three walks.
- **"Compare eyes"** ranks walkers by their best walks. **Proved:** It lists just those who have finished a walk, once each, by lowest total miss and then in the order that they were added. A rank is one more than the number who have done better, so ties share one. A walk is "Your best walk yet" just when it has earlier ones, and its total is below them all. **Tested:** The total is the misses without their signs, so it ranks as the unrounded average miss would. The button is offered once two have finished a walk. "Close" and the backgrounds' names stay in sight as the list scrolls, and a firm verdict there is just "It looks brighter" or "It looks dimmer".

## Walkers
- **Each walker has a notebook,** and her figures, verdicts and backgrounds come from it alone. A newcomer is "Me". **Proved:** A notebook holds only finished walks.
- **The button with her name,** on the first screen and the results, opens the list where walkers are chosen, added, renamed and removed. Adding one chooses her. Each tab keeps its own choice, and a freshly loaded page has the one that was made last. **Proved:** Adding, renaming or removing one keeps the others as they were, and in order. A renamed one keeps her notebook.
- **Names.** **Proved:** A name is allowed just when, trimmed of any Unicode space, it has 1 to 20 code points and is nobody else's, ignoring the case of A to Z. A newcomer also needs there to be fewer than 30 walkers. Such a refusal changes nothing. **Tested:** The reason is given, and a name is shown as it was typed.
- **A walk belongs to whoever borrowed the coal,** and is recorded once. One that's given up isn't counted. If another tab removes her, it ends there, and the page says that it isn't counted. **Proved:** Recording a walk for a walker adds it to her notebook, keeps her other walks in order, and changes nobody else's. If she has been removed, nobody gets it.

## Saving
All of a browser's tabs share one saved household. The proofs here about what the page writes and deletes rely on Stet's experimental model of a page.

- **Only a person's change rewrites the household,** and each starts from the newest saved text, even in a tab that was frozen or whose save had failed. Adding, renaming or removing is refused, and changes nothing, if the browser won't save it. Unsaved walks never cause that. **Proved:** A tab that's following another's save never writes the household, and touches only the keys of late walks.
- **A walk that can't be saved** still counts in its tab, which says that it wasn't saved. It's stored within five seconds of the next save that has room for it, in whichever tab. It never costs another walk, or undoes a change.
- **A late walk** is one that its tab has stored by itself, under a key that begins "notebook.late.". Every tab counts it from there, until a later change moves it into the household. Her walks stay in the order that she finished them, even when several are late. **Proved:** It's added to its borrower's notebook just when that doesn't have it already. It goes last if the notebook hasn't changed. If walks have been added at the end since, it goes just before them, provided that none has the same sum of seeds as the walk before it.
- **"Remove"** takes her name and walks out of the browser, even those that are damaged, late or unsaved, along with all the text that was set aside. A tab that had her chosen moves to the earliest walker left, or to a fresh "Me". **"Erase everyone"** leaves only a fresh "Me", even if the browser refuses every write, in which case it tells other tabs by a channel. **Proved:** The page does neither until you've said yes. Erasing asks the browser to delete the household, every late walk and every copy that was set aside. A removal that isn't refused asks it to delete those copies, and spares no late walk that was read as hers. **Tested:** No stored text then holds her name or walks, declining removes nothing, and other tabs follow, even after a failed save.
- **A damaged walk,** which can't be read or breaks a rule, is left out whole. Each is checked as it's read. If a notebook isn't a list of walks at all, it's empty, and if none of the text can be read, there's only "Me". Her first screen and results say so, until she next finishes a walk. **Proved:** Once a notebook has been split into walks, every sound one is kept, unchanged and in order, and the rest are counted as damaged. **Tested:** The text is split rightly, undamaged text is read whole, and every figure and background is as for the sound walks alone.
- **A damaged name,** which can't be read, breaks a rule or repeats an earlier one, becomes the first of "Walker 1", "Walker 2" and so on that nobody has. If the text has more than 30 walkers, they're all kept, and no more can be added. **Proved:** She keeps her notebook, and a sound name stays unless an earlier walker has it.
- **Older text.** A notebook from before there were walkers becomes Me's. The next save sets damaged or older text aside, under "notebook.replaced" or "notebook.unread", which the page never reads.

Saving has these limits.
- A reload drops the walk that you're on, and any that the tab couldn't save, without asking.
- If people make two changes within a few milliseconds of each other, in two tabs, one may be lost.
- If two tabs each hold an unsaved walk of one walker, those two may go in either order.
- A late walk that's damaged is left out with no notice. If the walk before it is damaged, it goes last.
- Removing works in full storage, except that it can be refused for the only walker, if she has no saved walks. "Erase everyone" still works.
- A tab whose save had failed can miss an erasing or a removal, if it's frozen just then. It goes on showing those walkers until it next hears of a save, makes one or is reloaded.
- Text that's no longer valid JSON costs everyone's walks, even if one character broke it. If the first walker has a late walk then, "Me" gets that walk, and sees no notice of the damage. If the text is too large to set aside, nothing can be saved until it's erased.
- A version from before there were walkers can't read what this one saves, and finishing a walk there hides the household. One from before there were late walks doesn't count those, and deletes them when anyone is removed.

## Small windows and large text
None of this is proved.

- The picture and the buttons fit together in windows from 320 by 256 up, and the strip's embers are at least 20 pixels wide. The street and the strip come back after the browser's graphics restart.
- With the browser's font size up to 32, in a window of at least 320 by 568 either way up, the whole ember and all of a stop's buttons are in sight together, with their words whole.
- At any font size above the usual 16, the instructions may scroll, the icons and the title may go, and the notice of a failed save waits until the walk is over. At the usual size, that notice covers part of a phone's buttons until it's dismissed.

## Other limits
- This is a game, and not a calibrated experiment. Levels aren't equal steps of light, and the ember turns yellower as it brightens. The backgrounds follow known illusions, but their strength here hasn't been measured on people. The ± is rough, since stops that share a plain wall also share its error.
- The way back to a stop takes the usual time, and "Shade" and "Fan" lose their icons in the smallest windows.
- Where a canvas isn't a whole number of pixels tall, the browser may repeat or drop one row of the ember's pixels.
- That a shop's window suits its sign was only looked at.
- The game has been tried only in Chromium.

## The code
`stet run --watch` rebuilds the page as you edit. These are in site/src/, unless they say otherwise.

| Where | What it has |
|-|-|
| rules/ | The rules and their claims, with no vars or views. household.stet has the walkers and their names, household/placing.stet puts walks in order, and household/mending.stet reads damaged text. |
| app.stet, game.stet | The page's frame, and this tab's game. |
| saving.stet | A walk's way from unsaved, to late, to the household, and then changes to the walkers, erasing and following other tabs. |
| saved_household.stet, late_walks.stet | The two kinds of text that saving.stet reads and writes. |
| paint/, views/ | The painting on the canvas, and the markup. |
| site/layout.css | The layout of the frame and of a walk, in every size of window and text. |
| *.tests | The page tests, filed by subject. player.tests plays the game for them, and rules/samples.tests has their walks and saved text. |
| screen/ | The tests that read screenshots. They start a PNG decoder, so without `--scripts` they don't run, and `stet test` calls its result inconclusive. |
| test/, at the project's top | Scripts that drive Chromium itself, by support/tabs.py. They try a graphics restart, high contrast, large text, full storage, random steps in three tabs against a plain model, a damaged notebook of 9,000 walks and a class of 30. |

The page uses Stet's look, icons, dialog, shortcuts and data table. It has no slider, since a thumb's position would give the level away. The stop for "A second look" is picked by a plain select, because eight tabs wouldn't fit a phone, and its options need none of the markup that widgets/menus adds. The walkers are a plain list in a dialog, and not a menu or a combobox, since each row has its own buttons and can become a field. Notices aren't toasts, since they have to stay. The page draws the one about a failed save itself, since a slot's own wouldn't go when the walk is saved late.
