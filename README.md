# Carry the Ember Home

A short game about how badly eyes measure light. You borrow a glowing coal and study it against a plain wall. On the rainy walk home it's disturbed at each of 11 stops, and you fan or shade it back to the glow that you remember, while alleys, doorways, awnings and tiled walls try to fool you. At the door all your embers line up on one gray strip, and each miss is split into plain forgetting and the scenery's push. A household or a class can share one browser, and compare eyes.

    stet run --watch      # serves it at http://127.0.0.1:8080
    stet test --scripts   # runs the tests, which need Chromium and Python 3
    stet prove            # proves the claims

Press **Shade** (← or ↓) and **Fan** (→ or ↑), or hold one to go faster. **Enter** accepts the glow, and **Back** (Backspace) returns to the stop that you've just left. A walk takes about two minutes, and is best with the screen's automatic brightness turned off.

It's written in Stet, whose pages are experimental.

## How it measures
- **Forgetting** is your miss at the plain walls, which are stops 1, 6 and 11. Between two of them it's taken to change evenly, and is rounded to a whole level. On the walk that you're on, it's taken to have stayed as it was at your latest plain wall, until you've left the next. That stand-in only steers the choice of background, and is never shown or saved.
- **A background's push** is your miss there, less the forgetting. It's negative if you left the ember dimmer, which means that the scenery made it look brighter. "A second look" says whether a push went the way that its illusion usually pushes.
- **Uncertainty** is the variance of a kind's average push, over all your finished walks and the one that you're on. For n pushes it's (5² + Σ(push − average)²) / n². The 5 is an assumed scatter, which counts as one extra stop, so a lucky pair doesn't settle it. Kinds are compared without rounding. A kind that you've never met is the least certain of all, and chance breaks a tie. The same kind can come twice running.
- **The ±** is four standard errors. It's rough, since stops that share a plain wall also share its error.
- **A verdict** is firm once a kind has three stops and its average push is beyond the ±. Short of that, two stops and an average beyond half the ± give a hint, which "could be chance". "Beyond" is strict, and judged without rounding.
- **False firm verdicts** were measured on 1,000 simulated players whom no scenery affects, and whose matches scatter normally by 5 levels. 2.8% had one after three walks and 5.9% after ten, with a peak of 7.9% after six. 14% saw one at some time in those ten walks, and 61% had a hint after three. When each kind pushed them 12 levels its usual way, 98% had a firm verdict after three walks.

## Going back
- **"Back"** is offered at stops 2 to 11, and not on the way between them. You can go back to each stop once, and never twice running. Accepting stop 11 finishes the walk for good.
- **The stop is as you left it,** with the same picture and level. The level that you then accept replaces the old one, and nothing records that you went back.
- **Carrying on** is just as if you'd left that level the first time. The next stop keeps all that chance dealt it, which is the ember's starting level, the picture's seed and the number that breaks a tie. Any fanning or shading that you did there is forgotten.
- **Its background is still the least certain kind,** going by the levels that now count. So it can change, but only if your new level, or a walk that you've finished in another tab meanwhile, changes which kinds are least certain.

## Walkers
- **Each walker has a notebook** of her finished walks, which is kept in this browser. Her figures, verdicts and backgrounds come from it alone. A walk that's reloaded or given up isn't counted. A newcomer is "Me", and so is the owner of a notebook from before there were walkers.
- **The button with her name,** on the first screen and the results, opens the list where walkers are chosen, added, renamed and removed. Adding one chooses her. Each tab keeps its own choice, and a freshly loaded page has the one that was made last.
- **A name** is trimmed of any Unicode space, has 1 to 20 code points, and differs from the others, ignoring the case of A to Z. There are 30 walkers at most. Adding, renaming or removing is also refused if the browser won't save it. Unsaved walks never cause that.
- **A walk belongs to whoever borrowed the coal.** If another tab removes her, it ends there, and the page says that it isn't counted.
- **"Compare eyes"** ranks everyone who has finished a walk by her best, which has the lowest average miss, judged without rounding. Ties share a rank, in the order that they were added. A walk that strictly beats all her earlier ones is "Your best walk yet", unless it's her first. "Close" and the backgrounds' names stay in sight as the list scrolls, and a firm verdict there is just "It looks brighter" or "It looks dimmer".
- **"Remove"** takes her name and walks out of the browser, along with all the text that was set aside. A tab that had her chosen moves to the earliest walker left, or to a fresh "Me". **"Erase everyone"** leaves only a fresh "Me". Both ask first.
- **A damaged walk,** which can't be read or breaks a rule, is left out whole, and the sound ones count in their order. If a walker's notebook isn't a list of walks at all, it's empty, and if none of the saved text can be read, there's only "Me". Her first screen and results say so, until she next finishes a walk. The next save sets damaged or older text aside, under "notebook.replaced" or "notebook.unread", which the page never reads.
- **A damaged name,** which can't be read, breaks a rule or repeats an earlier one, becomes the first of "Walker 1", "Walker 2" and so on that nobody has. She keeps her walks. If saved text has more than 30 walkers, they're all kept, and no more can be added.

## When storage is full
- **A walk that can't be saved** still counts in its tab, which says that it wasn't saved. It goes with the next save that has room for it, in whichever tab, within five seconds. It's dropped if its borrower is removed, or everyone is erased.
- **It never costs another walk,** or undoes an adding, renaming, removal or erasing. Only a person's change rewrites the saved household. A tab that saves a walk by itself puts it under a key of its own, which begins "notebook.late.". Every tab counts it from there, until a later change moves it into the household.
- **It takes its place in the order that she finished her walks,** and those that are already saved keep theirs.

## Large text
With the browser's font size up to 32, in a window of at least 320 by 568 either way up, the whole ember and all of a stop's buttons are in sight together, with their words whole. At any size above the usual 16, the instructions may scroll, the icons and the title may go, and the notice of a failed save waits until the walk is over.

## Limits
- This is a game, and not a calibrated experiment. Levels aren't equal steps of light, and the ember turns yellower as it brightens. The backgrounds follow known illusions, but their strength here hasn't been measured on people.
- A reload drops the walk that you're on, and any that the tab couldn't save, without asking.
- The way back to a stop takes the usual time, and "Shade" and "Fan" lose their icons in the smallest windows.
- If people make two changes within a few milliseconds of each other, in two tabs, one may be lost.
- In full storage, removing the only walker can be refused if she has no saved walks. "Erase everyone" still works.
- If the saved text stops being valid JSON while the first walker has a late walk, "Me" gets that walk, and sees no notice of the damage.
- At the usual font size, the notice of a failed save covers part of a phone's buttons until it's dismissed.
- If two tabs each hold an unsaved walk of one walker, those two may go in either order.
- Saved text that's no longer valid JSON costs everyone's walks. If it's too large to set aside, nothing can be saved until it's erased.
- A late walk that's damaged before it moves into the household is left out with no notice. If the walk before it is damaged, it goes last.
- A tab whose save had failed can miss an erasing or a removal, if it's frozen just then. It goes on showing those walkers until it next hears of a save, makes one or is reloaded.
- A version from before there were walkers can't read what this one saves, and finishing a walk there hides the household. One from before there were late walks doesn't count those, and deletes them when anyone is removed.
- Where a canvas isn't a whole number of pixels tall, the browser may repeat or drop one row of the ember's pixels.
- It has been tried only in Chromium.

## Its rules
The proofs cover the game's rules, and hardly any of the page around them. **Unless a row says otherwise, it's only tested that the page gives the rules the right walker and walks, shows their answers, and saves them.** So nothing proves that a finished walk reaches the browser's storage, or stays there when someone saves in another tab.

| Rule | Proved | Only tested |
|-|-|-|
| The brightness is a whole-number level | A level is a whole number from 0 to 100. Fanning or shading moves it by one, up to those limits, and only at a stop. A higher level gives each spot of the coal a different color, with no channel darker. | That clicks, keys and long presses do this, and that keys do nothing on the way between stops. A long press ends when it's let go or interrupted, or the window loses the focus. |
| Scenery never tints the ember | Each pixel of the coal's image is either wholly clear, or wholly opaque in the color for its level, whatever the scenery. | The coal's shape, and that the image reaches the screen unchanged. Tests compare every pixel of the ember in screenshots, on every background and at the door, at six pixel ratios from 0.9 to 3, and in motion at two. |
| The glow is drawn for each walk | The glow is from 38 to 62, and nothing that you do on the walk changes it. | That it's drawn afresh for each walk, with each level as likely. |
| The ember is disturbed at each stop | It starts 8 to 24 levels from the borrowed glow, except at a stop that you've gone back to. The level that you last leave is the one that's recorded. | That the weather is drawn afresh for each new stop, with each strength and direction as likely. |
| Going back mends one stop, once | You can go back only from stops 2 to 11, and always can on first reaching one. You return to the last stop that you left, as you left it, and no other changes. You never go back twice running, twice to one stop, or to where you studied the coal. When you carry on, the walk is as if you'd left the new level the first time, provided that your earlier walks haven't changed. So the next ember starts where it did before, but its background may differ. | That the button and the key do this, and when they're offered. That they do nothing on the way or during a question. That the picture is painted the same, and that the way back gives no second look at the borrowed glow. |
| Every walk has plain stops | Stops 1, 6 and 11 of a finished walk are plain, and no others are. | That they're painted in the gray of the first wall, and that the strip has nothing on it but that gray and the embers. |
| Surroundings are generated, and push in different directions | The patch behind the ember is no lighter than the plain wall for the three kinds that should make it look brighter, and no darker for the other three. In every kind, that patch or those beside it differ from the wall by at least 40 out of 255. A stop keeps its seed, which is the random number that its picture is made from. | That the patches beside the ember are dark or pale as each illusion needs, which is all that tells the two tiles apart. That they're painted so, that each stop is dealt a new seed, and that the seed changes the picture. |
| The next background is the least certain kind | A stop that isn't plain gets the most uncertain kind, by the formula above, going by each kind's own pushes on the earlier walks and this one. A random number picks evenly among kinds that tie. A kind that you haven't met comes before any that you have, and one whose pushes all agree is more certain than any with fewer stops. | That the earlier walks are yours and nobody else's, and that the number is fairly drawn. |
| A push is told apart from forgetting | The two add up to the miss. Between two plain stops that you've left, forgetting is the nearest whole level to the line between them. Past the latest, it's your miss there. What you do at other stops never moves it. If you leave every ember at one level, no scenery is blamed, and if you get every plain wall right, no forgetting is. | What the strip, the chart and the tables show. They're compared with answers that were worked out by hand. |
| The results say no more than the stops do | A kind gets a firm verdict just when it has at least three stops and its average push is beyond four standard errors. Failing that, it gets a hint just when it has at least two stops and the average is beyond two standard errors. Either one is "brighter" if you left the ember dimmer, and "dimmer" if you left it brighter. No stop pushed you further than the "strongest push", and "forgetting, by the door" is your miss at stop 11. | The averages, the ± that's printed and drawn, and the words. That fewer than 1 in 10 of those simulated players have a false firm verdict after three walks, or after ten. |
| A walk counts only for its borrower | A notebook holds only finished walks. Recording one for a walker adds it to her notebook, keeps her other walks in their order, and changes nobody else's. If she has been removed, nobody gets it. | That it's recorded once, and for the walker who borrowed the coal. That her figures come from her own notebook. That each tab keeps its choice, and that two tabs keep each other's walks (but see Limits). |
| An unsaved walk undoes nothing | When a tab follows another's save, it never writes the saved household, and touches only the keys of late walks. A late walk isn't added to a notebook that already has it, and is added to its borrower's if that doesn't. | That it's saved once there's room, and moves into the household. That it never causes a refusal, and goes when its borrower does. Scripts try these in real tabs, with steps drawn at random and compared with a plain model. |
| A late walk keeps its place | A walk goes last if the notebook hasn't changed since she finished it. If walks have been added at the end since, it goes just before them, provided that none has the same sum of seeds as the walk before it. | The order when several late walks are waiting, in one tab or more. |
| Changing one walker leaves the others alone | Adding, renaming or removing one keeps every other walker as she was, and in order. A renamed one keeps her notebook. | That each change starts from the newest saved text, even in a tab that was frozen or whose save had failed, and that one that can't be saved changes nothing. |
| Names keep their rules | No two walkers share a name, ignoring the case of A to Z. A name is allowed just when, once trimmed, it has 1 to 20 code points and is nobody else's. A newcomer also needs there to be fewer than 30 walkers. A refusal for one of these reasons changes nothing. | The reasons that are given, and that a name is shown as it was typed. |
| The best walk ranks first | Just those who have finished a walk are listed, once each, by their lowest total miss and then in the order that they were added. A rank is one more than the number of walkers who have done better. A walk is her best yet just when she has earlier ones, and its total is below them all. | That a walk's total is its misses without their signs. What the tables show, when "Compare eyes" is offered, and what stays in sight as it scrolls. |
| A damaged walk costs no sound one | Once a damaged notebook has been split into walks, every sound one is kept, unchanged and in order, and the rest are counted as damaged. Mending a walker's name keeps her notebook, and a sound name stays unless an earlier walker has it. | Splitting the saved text into walkers and walks. That needs valid JSON, so text that's cut short, or has one character that breaks it, costs everyone's walks. That undamaged text is read whole, and that an older notebook becomes Me's. Which spare name is given. That every figure, and the next background, is as for the sound walks alone. The notice, who sees it, and when it goes. |
| Erasing and removing leave nothing behind | The page does neither until you've said yes to a question. Erasing asks the browser to delete the saved household, every late walk, and every copy that was set aside. A removal that isn't refused asks it to delete those copies, and spares no late walk that was read as hers. | That "Remove" takes out the walker whom it named, and saves the household without her. That no stored text then holds her name or walks, whether it was sound, damaged or unreadable. That erasing works even if the browser refuses every write, and removing if storage is full (but see Limits). That declining removes nothing, and that other tabs follow, even after a failed save. |
| A phone shows enough | Nothing. | That the strip's embers are at least 20 pixels wide, in windows from 320 up. That a shop's window suits its sign was only looked at. |
| The ember is in sight while you judge it | Nothing. | That the picture and the buttons fit the window together, in sizes drawn from 320 by 256 up, and with font sizes drawn from 17 to 32. That the street and the strip come back after the browser's graphics restart. |

The proofs don't rule out a panic, which is an error that stops an action partway. Those about erasing and removing rely on Stet's experimental model of a page. Each saved walk is checked against its rules at run time, as it's read.

## The code
- site/src/rules/ has the rules and their claims, with no vars or views.
- site/src/game.stet has this tab's state, saving.stet and late_walks.stet what all tabs share, and app.stet the page's frame.
- site/src/paint/ paints on the canvas, and site/src/views/ has the markup.
- site/src/screen/ has the tests that read screenshots. They start a small PNG decoder, so without `--scripts` they don't run, and `stet test` calls its result inconclusive.
- test/ has scripts that drive Chromium itself, for a graphics restart, a high-contrast theme, large text, unsaved walks in several tabs, a damaged notebook of 9,000 walks, which nearly fills its storage, and a class of 30 in storage that's full.

It uses Stet's look, icons, dialog, shortcuts and data table. It has no slider, on purpose, since a thumb's position would give the level away. The stop for "A second look" is picked by a plain select, because eight tabs wouldn't fit a phone, and its options need none of the markup that widgets/menus adds. The walkers are a plain list in a dialog, and not a menu or a combobox, since each row has its own buttons and can become a field. Notices aren't toasts, since they have to stay. The page draws the one about a failed save itself, since a slot's own wouldn't go when the walk is saved late.
