# Reviews

## 2027-01-08, at 8787cc0

This review looked where the one below didn't. It found three small bugs, all in how the page takes input or shows things, and none in the rules or the saves.

### What I tried

All of it was on the built page, in Chromium. Phones and touch were emulated.

- The map's zoom, by double click, double tap, pinch and drag, and picking cows and shade while zoomed in.
- Windows from 320 to 2560 pixels wide, phones on their side, dark mode and forced colors.
- The calendar, the sky and a cow's thoughts at each caption of a night.
- Leaving the page in mid-night and pressing Back, with and without a day played in another tab. Freezing the tab, quitting the browser and killing it.
- Opening a second tab, or silencing the bells in it, during a half-made plan, and playing in it while "Leave this week?" was up.
- 20 summers and 119 surprise weeks, played wholly by hints. Each summer opened five markets, each surprise week earned the blue, and no hint took half a second. In a separate model of the rules, each of those surprise weeks is won by its solution, and none by doing nothing.
- Hints on every morning of a summer in which I did nothing.
- About 165,000 random Fridays in that model, looking for one that's won only by leaving out the brush or the shade, which a hint's search never tries. There was none.

### Bugs

**1. Zooming in on a pasture takes away the shade that was chosen.**

- **Input.** In set week 1, brush Ember and shade the green, as the clue says. Double-click or double-tap the pond to zoom in. Let the day pass.
- **The right answer.** The green is still shaded, and the week is won, as it is after zooming by a pinch, or by a double click on the road or the green. Looking closer shouldn't change the plan.
- **What it did.** The map zoomed in, and no place was shaded. The week was lost, with "The market will have to wait." The sandpit takes the shade away too. The planner's button does go unpressed, but the green may by then be out of view. Undo gives back the day, without the shade.

**2. On a phone that's on its side, every caption is off the screen.**

- **Input.** At 844 by 390, pick set week 4, let the day pass, and then say good night. It's the same at 667 by 375 and 915 by 412, and in a desktop window of 960 by 540.
- **The right answer.** The captions can be read while the day or night is acted out, as they can at 390 by 664 or 1280 by 600. The ticket has the night begin with "The carters turn for home."
- **What it did.** The page scrolled so that the map filled the screen, with its top cut off. The caption and Skip ahead were below the bottom edge for the whole day and the whole night. A player has to scroll back down after each press, or read the Diary.

**3. A new day dawns with yesterday's date and weather.**

- **Input.** In set week 6, do nothing on Tuesday or Wednesday, and watch Wednesday night without skipping.
- **The right answer.** At "Thursday dawns sunny, and each cow ambles back to her spot.", the calendar marks Thursday and the map is sunny. README.md says that the calendar goes by the day's own weather, and the page shouldn't contradict its own caption.
- **What it did.** Day broke with Wednesday's gray cloud over the map, the calendar still marked cloudy Wednesday, and Duchess's panel said "Tomorrow she'll be fast asleep". All three stayed so for nearly four seconds, until the carts had stopped.

### For the owner to decide

1. **A hint can give up on a summer week that can still be won.** README.md says that the search can miss a plan. Start a summer, and do nothing until Tuesday morning of week 2. Old Tam said "I can't see a way from here. There may be one, but I'd undo a day or two." on 17 of 20 asks. When he did find a plan, it won on Friday. Asking again can help, but nothing tells the player so.
2. **A surprise week with no day played is thrown away without a question.** Get one, let a day pass, press Undo to try again, and pick set week 2. The surprise week can't be got back, and it's the same if the summer is on show. README.md says that the page asks before it throws an unfinished week away. It says that a summer is unfinished only from its first day, but doesn't say so of a week.
3. **A killed browser can lose a ribbon that the page has shown,** as README.md's limits allow. Killed a second after I won week 1, it came back without the win. Killed after eight seconds, or quit normally, it kept the win.

## 2027-01-08, at 0b38350

One small bug was found, and nothing wrong in the game's rules or the drive home.

### What I tried

All of it was on the built page, in Chromium.

- About 400 random turns in two tabs, through set weeks, surprise weeks and summers, with hints, Undo, replays and reloads. Every move, heart, score, bubble, cart, stall and market matched a separate model of README.md's rules.
- Every shorter play of each set week, in that model. None beats the week's own solution.
- Hints on 44 Thursday evenings that could still be won. Each found a plan.
- Every frame of a night that has three carts at the market and a cow behind one. No cart jumped or went tail first.
- Double clicks at four window sizes, the keyboard's focus, and two tabs playing a day at once.
- Storage that's full or refused, which the page reports, and a save from before summers, which opens.

### Bug

**A half-made plan is lost when another tab goes between the week and the summer.**

- **Input.** Open the page in two tabs. In the first, pick set week 4 and let Wednesday pass. Pair Agnes with Hazel and Custard with Fig, but don't say good night. In the second, press Weeks and "Start a summer", and then Weeks and week 4. Look at the first tab.
- **The right answer.** Agnes is still with Hazel, and Custard with Fig, as they are if the first tab makes that trip itself. README.md says "Going between those two loses nothing, not even a half-made plan", and that two tabs share one game. Nothing was played or reloaded.
- **What it did.** Both tabs have Agnes with Bramble and Custard with Duchess, and nothing says that the plan has gone. A morning's brush and shade are lost too. So is the plan if the first tab goes to the summer and the second comes back. No played day is lost.

### For the owner to decide

README.md names each of these gaps.

1. **A damaged save loses everything, and the page doesn't say so.** I won week 1, played a summer week, cut the last five characters off the save, and reloaded. The page showed a new week 1, with no ribbon, summer or message. The next day overwrote the save. Its text is kept as `progress.unread`, but the page offers no way back to it.
2. **A cart can leave after the herd has come in,** though the ticket has the carts go first. In set week 6, brush Ember, then next day brush Custard and shade the pond, and say good night. The flour cart waits for Ember, and leaves during "The herd comes in." That does keep SPEC.md's rule that carts wait for cows.
3. **The hay cart drives through the parked flour cart.** README.md says "brushes past", but for a moment one is almost on top of the other. In set week 8, brush Custard and shade the green, then brush Gertie, then brush Fig and shade the pond, and say good night.
4. **With reduced motion, carts jump from stop to stop,** though the ticket says that a cart never jumps.

One named gap didn't happen. A tab from before summers, built with today's Stet, didn't drop the summer or its ribbon. It said "Your changes couldn't be saved on this device."

### What's called proved

In a scratch copy, `stet prove` passed with each of these slips. I didn't run the tests on them.

- `Progress.apply` keeps a set week's winning day, but gives no ribbon.
- `save` takes the newest save for the one that was shown, so a tab that's behind plays in another's game.
- `Week.start` leaves out the week's friendships.
- Working out the drive home never ends if the flour cart has a cow behind it.
