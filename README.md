# Where the Cows Lie Down

This is a puzzle about eight cows, their friendships and a blocked road. Market day is Saturday, and you have until Friday night to get every cow off the road. You can't push a cow, so you have to find the one whose change of habit will draw the others clear.

## Start the game

The game is a web page of HTML and SVG, written in Stet, and you need Node 22.15 or later to serve it. Run this in the project's folder, and then open http://127.0.0.1:8080.

    stet run --watch

## Win the first week

It's already Friday. Duchess is asleep in the crossroads, and Ember is lying in Mill Lane. A cow gives each place a score, and moves if one beats her own.

1. Pick Ember, on the map or in the diagram of friendships, to see her scores. Mill Lane is worth 5 to her, which is 3 for its sand and 2 for the road.
2. Under "Brush one cow", press **Ember**. She wants to keep her coat clean, so the lane drops to 2.
3. Under "Shade one place", press **Green**. It's now worth 4 to her, which is 2 for the shade and 2 for her friend Hazel. A bubble shows that she's tempted, but not who will follow her.
4. Press **Let the day pass**, and watch.

> Ember, freshly brushed, leaves Mill Lane for the green, drawn by the shade and Hazel.
>
> Duchess leaves the crossroads for the green, drawn by the shade, Ember and Hazel.
>
> Neighbors graze together, and grow fonder. Ember grooms Agnes, Duchess and Hazel.
>
> The carts roll in to market.
>
> You cleared the road in 1 day, and earn a blue ribbon.

You never touched Duchess. With Ember there too, the green was worth 6 to her, and the crossroads only 5.

## The rules

Each morning you may brush one cow and shade one pasture. Each evening you decide which two cows share each stall. Undo and Hint cost nothing, and the Diary says why each cow moved.

### Why a cow moves

| A place scores for | This much |
|-|-|
| Her favorite ground | 3 |
| The road | 2, but the lanes and the ford are -1 on a day when she's brushed |
| Shade | 1 if it's cloudy, 2 if it's sunny and 3 if it's scorching |
| Company | her hearts for each cow who's already there |

She moves if a place with room beats her own, and no two cows lie in one spot. The cow in the crossroads also needs a friend to be lying there as she gets up, though the friend may move on later. The cow with the most to gain goes first, and they all think again until none wants to move. A tie between cows goes by name, and one between places by their order in `village.stet`, which has the pastures first. Each morning a cow goes back to yesterday's spot.

### Friendships

Hearts are mutual, and grow only through time together. Two cows gain one for a day in the same place, or two if one was brushed and grooms the other. A night in one stall gives two. A friendship stops at five hearts, and fades only on a summer's weekends.

### Carts and winning

Three carts set out afresh each morning, and each goes up its own lane and over the crossroads. A cart always waits for a cow, and never goes back by day.

A week is won on the first day that ends with no cow in the road, even if one would come back the next day. It's lost if Friday doesn't end that way. Carts getting through isn't a win, since a cow can lie down behind one and they have to come again.

Weeks has eight set weeks, any number of surprise ones, and the summer. A set or surprise week earns a blue ribbon if you're as quick as its own solution, and a red one if you're slower. A surprise week may have a quicker solution than its own. A hint aims for the blue, and says so if it can only find the red. Nothing that you do costs a ribbon.

### The summer

The summer is open from the start. One herd begins as strangers, and plays five weeks from Monday to Friday.

| Week | In the crossroads | Closed | Weather |
|-|-|-|-|
| 1 | Duchess | nothing | sunny, scorching, sunny, scorching, scorching |
| 2 | Custard | the rickyard | scorching, sunny, scorching, sunny, scorching |
| 3 | Fig | the pond | sunny, scorching, scorching, scorching, sunny |
| 4 | Hazel | the sandpit | sunny, cloudy, scorching, sunny, scorching |
| 5 | Duchess | the green | sunny, scorching, sunny, scorching, scorching |

- On Monday, except for the cow in the crossroads, Bramble and Fig start at the ford, Custard and Gertie at Hay Lane, and Ember at Mill Lane. The rest are on the green, or in the sandpit when the green is closed.
- A closed pasture can't be shaded, and no cow goes there or is tempted by it.
- After each of the first four weeks, won or lost, "Next week" halves every friendship, rounding down. Days left over after a win add no hearts, and the stalls stay as they were on the last night played.
- Undo on a Monday morning returns to the end of the week before, and can go on to the summer's start. Playing a week again returns to its own Monday, and keeps the weeks before.
- A win opens that week's market and a loss misses it, but these weeks have no ribbons or day counts of their own. When the fifth ends, five markets earn a blue ribbon, and three or four a red. Weeks shows your best.
- Hints aim only to win the present week, and a neglected herd may make one impossible.

## How the page behaves

**The map.** You can zoom with a double click, a double tap, a pinch or the buttons, and none of those changes your choices. A single click on a pasture gives or takes away its shade, and so does each of two that are too slow to zoom.

**The panels.** A cow's scores show every part, with a -1 last in a dashed box. They mark a pasture that's closed, and the map shows why. A summer shows its week, its markets so far, and next week's closed pasture and cow in the crossroads. A market is marked once its last day has been acted out.

**A day's story.** Only a day that wins says "The carts roll in to market." or "The road is clear". If the road is empty between two moves of another day, the map says "0 cows in the road". The story ends by naming any cows who lie in a lane that its cart has passed. If a week is lost with every cart at the market, the verdict says that they have to come again.

**A night's story.** At "The carters turn for home.", each cart turns round and leaves by the road that it came by, at the same pace. It never fades, jumps or goes tail first. Those at the market take the crossroads one at a time: hay, apples, then flour. Next comes "The herd comes in." A cart with a cow behind it goes as far as it can and waits, and leaves during that caption, once the herd is in the barn. All are gone before the cows doze in pairs. A week's last day has no night, so its carts stay where they are.

The calendar, the map's weather and a cow's panel turn to the new day as its dawn is announced. Your choices open only when the story ends or is skipped.

**Small windows.** During a story, the whole map, the caption and Skip ahead fit together in any window of at least 667 by 375 or 320 by 568. The map shrinks if it has to, and in a short window the caption goes beside it. The page scrolls to the story as it begins, and again if the window is resized or turned. A story begins zoomed out, and your zoom comes back afterwards unless you've zoomed in again.

**Saving.** The browser keeps your ribbons, one set or surprise week, and the summer. Going between those two loses nothing, and a reload returns to the one that was on show. From the summer, picking the saved set week goes back to it as it was, even if it's over, and Weeks has a button for a saved surprise week.

The page asks before it throws either away unfinished, even if it isn't on show. A set week or a summer is unfinished from its first day until it ends. A surprise week can't be got back, so it's unfinished even with no day played.

**Second tabs.** Tabs share one save, and show the same game. If a tab has missed another's save, its next day, night, Undo or change of week only catches it up.

**Half-made plans.** A plan is the brush, shade or stalls that you've chosen but not played, with any cow who's waiting for a stallmate. Each tab has its own for the week and for the summer, whichever tab goes between them. A plan is dropped when its game is played on, undone or replaced, but the tab that pressed Undo gets back the choices that it undid.

## Limits

- Stet's pages are experimental, and this one has only been tried in Chromium.
- On a phone that's on its side, the choices and the verdict need a scroll.
- A hint's search can miss a solution, and it says so when it gives up.
- A reload forgets a plan, and a browser that's killed can lose its last minute of saves.
- A save that's damaged anywhere starts the season afresh, without its ribbons, though its text is kept as `progress.unread`.
- A tab only knows of another's doings by the save. So it keeps its plan if the other starts an unplayed summer afresh, or plays a day and undoes it while this one is frozen.
- A tab that's still running a version from before summers drops the summer and its ribbon when it saves, so reload it.
- Cows and carts go in straight lines. A cow may pass in front of another or of a waiting cart, or over a closed pasture, and a cart that leaves the market brushes past the parked flour cart.
- If the browser asks for reduced motion, carts and cows appear at each stop without sliding to it.

## What's proved and what's tested

`stet prove` checks the proofs, and `stet test` runs the tests, some of which need Chromium. To find the claims for the owner's own five rules, search `site/src/rules/` for "SPEC.md".

### Proved

These hold for any herd, friendships, weather and closed pasture.

- **Cows.** The rules for moving, spots and closed pastures hold, and the herd always stops moving. A day ends with the crossroads empty only if Duchess has a friend beside her. A night moves nobody, and leaves no brushing or shade.
- **Friendships.** Each pair gains exactly its hearts. A stall lists just the cows who share it, who are never more than two, and pairing two cows parts no pair that has neither. That a set or surprise week starts with its own friendships is only tested.
- **Carts and winning.** On the way to market, carts wait for cows and for nothing else, and never go back. A week is won or lost just as the rules say. A cow who's behind a cart holds it up the next morning. If held-up carts all get through, any cow still in the road is behind one.
- **The summer.** It begins with strangers, and its weekends, Undo, replays and count of markets follow the rules.
- **Ribbons and saving.** A day raises just the ribbon that it earns, and nothing lowers one. Playing one game leaves the other alone, an unfinished one is thrown away only if you agree, and a tab that's behind has its change refused. Only `save` and the cowbells' switch write to storage. It's only tested that `save` puts each change, such as a win, through these rules, along with the game that was really shown.
- **Plans.** One is dropped just when a save changes its own game, or its tab begins that game again. That the page passes each save to this rule is only tested.
- **Stories.** Each cow is at or on her way to her own spot or the barn, and no cart drives over a lying cow. At night and dawn, carts go a stop at a time, donkey first and at one pace, and those at the market leave in order. Each is home before the herd sets off unless a cow is in its way, and all are home by dark. The date turns just at the dawn's caption, only a win has the carts "roll in", and a day ends with a sentence for each cart that has cows behind it. Every story has a scene, but these claims would allow one with scenes left out.
- **Panics.** Working out a day, a night or its story never panics. That working out a story always ends is only tested.

No claim covers what the page draws, its style sheets, or the values that `state.stet` passes on. The claims take the tables of cows, places, carts and summer weeks as given.

### Checked as it runs

- A surprise week's or a hint's solution is played through before it's offered. It's proved that none loses, that a hint's leaves the days to spare that were asked for, and that the search ends without a panic. It isn't proved that one is found, or that the page offers what was found.
- A save is checked as it's read, so one with two cows in a spot or a berth, or with a sixth summer week, is refused.

### Only tested

- Each set week can be won, and is lost by doing nothing. The summer has the weeks above, and all five markets can be opened.
- Hints shade no closed pasture, and win each summer week after good ones. They earn the blue from each set week's start, and after any first day of week 4 that leaves it in reach.
- A reload changes no game, and older saves still open. Random summers are compared with a plain count of hearts and markets, and two tabs acting at random with a plain list of their plans.
- A story's scenes come in order, with the right words, and end as the game does. By day the cows walk one at a time, and hearts appear while a pair is together. It's dark while they doze, and they walk to the barn first. A trapped cart goes as far as it can, and one that's home is off the map.
- Spots don't overlap on the map, and a cart's track covers only its lane and the crossroads.
- The page draws and says what's described above, with each line, number and bubble in its place, by the story's own date and weather. Zooming is tried at random by mouse and emulated finger, and stories in the usual phones and in random windows, with whichever fonts Chromium has.

No test listens to the cowbells or watches a walk, a roll or a fade, since a page test finishes each transition at once. One reads `figures.css` to compare its times with the story's, and to see that no cart fades.

## The code

| In `site/src/` | What it has |
|-|-|
| `rules/` | The game, the week, the summer, plans and the search for solutions, with their claims and no vars or views |
| `state.stet` | The save, the game that's on show, and the plan that's being made |
| `story.stet`, `story/`, `scenes.stet`, `words.stet` | A day or a night as pictures, and the page's sentences |
| `ring.stet`, `bells.stet` | The diagram's order, and the sound |
| `art/`, `views/` | The drawings, and the parts of the page |
| `page_tests/` | The page's tests, with a file for each subject. Any test with a second tab goes in `two_tabs.tests` |

The page uses Stet's look, icons, dialog, extra/zoomable and extra/gestures. It leaves extra/sortable because a change of stalls is a swap and not an insertion, extra/data_table because a cow's scores are a ranked bar chart, and extra/undo because the saved steps are already a history that outlasts a reload. Tabs, tooltips, toasts and shortcuts had no job, since the panels all show at once and the planner has its own words.
