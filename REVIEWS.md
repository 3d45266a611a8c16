# Reviews

## 2027-01-08, at 0b38350

One small bug was found, and nothing wrong in the game's rules or the drive home.

### What I tried

All of it was on the built page, in Chromium.

- About 400 random turns in two tabs, through set weeks, surprise weeks and summers, with hints, Undo, replays and reloads. Every move, heart, score, bubble, cart, stall and market matched a separate model of README.md's rules.
- Every shorter play of each set week, in that model. None beats the week's own solution.
- Hints on 44 Thursday evenings that could still be won. Each found a plan.
- Every frame of a night that has three carts at the market and a cow behind one. No cart jumped or went tail first.
- Double clicks at four window sizes, the keyboard's focus, and two tabs playing a day at once.
- Storage that's full or refused, which the page reports, and a save from before summers, which opens.

### Bug

**A half-made plan is lost when another tab goes between the week and the summer.**

- **Input.** Open the page in two tabs. In the first, pick set week 4 and let Wednesday pass. Pair Agnes with Hazel and Custard with Fig, but don't say good night. In the second, press Weeks and "Start a summer", and then Weeks and week 4. Look at the first tab.
- **The right answer.** Agnes is still with Hazel, and Custard with Fig, as they are if the first tab makes that trip itself. README.md says "Going between those two loses nothing, not even a half-made plan", and that two tabs share one game. Nothing was played or reloaded.
- **What it did.** Both tabs have Agnes with Bramble and Custard with Duchess, and nothing says that the plan has gone. A morning's brush and shade are lost too. So is the plan if the first tab goes to the summer and the second comes back. No played day is lost.

### For the owner to decide

README.md names each of these gaps.

1. **A damaged save loses everything, and the page doesn't say so.** I won week 1, played a summer week, cut the last five characters off the save, and reloaded. The page showed a new week 1, with no ribbon, summer or message. The next day overwrote the save. Its text is kept as `progress.unread`, but the page offers no way back to it.
2. **A cart can leave after the herd has come in,** though the ticket has the carts go first. In set week 6, brush Ember, then next day brush Custard and shade the pond, and say good night. The flour cart waits for Ember, and leaves during "The herd comes in." That does keep SPEC.md's rule that carts wait for cows.
3. **The hay cart drives through the parked flour cart.** README.md says "brushes past", but for a moment one is almost on top of the other. In set week 8, brush Custard and shade the green, then brush Gertie, then brush Fig and shade the pond, and say good night.
4. **With reduced motion, carts jump from stop to stop,** though the ticket says that a cart never jumps.

One named gap didn't happen. A tab from before summers, built with today's Stet, didn't drop the summer or its ribbon. It said "Your changes couldn't be saved on this device."

### What's called proved

In a scratch copy, `stet prove` passed with each of these slips. I didn't run the tests on them.

- `Progress.apply` keeps a set week's winning day, but gives no ribbon.
- `save` takes the newest save for the one that was shown, so a tab that's behind plays in another's game.
- `Week.start` leaves out the week's friendships.
- Working out the drive home never ends if the flour cart has a cow behind it.
