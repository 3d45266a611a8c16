# Where the Cows Lie Down

A puzzle about eight cows, their friendships and a blocked road. Market day is Saturday, and the carts can't get through. You can't push a cow, so you have to find the one whose change of habit will draw the others clear.

It's a web page of HTML and SVG, written in Stet. Stet's pages are experimental, and this one has only been tried in Chromium.

    stet run --watch    # serves it at http://127.0.0.1:8080, and needs Node 22.15 or later
    stet test           # some of the tests need Chromium
    stet prove

## How to play

- **Pick a cow,** on the map or in the diagram of friendships, to see what she thinks of each place.
- **In the morning,** brush one cow and shade one place. A bubble shows who's tempted to move, but not who will follow her. Then let the day pass.
- **In the evening,** decide who shares a stall.
- **Look closer** with a double click, a double tap, a pinch or the map's buttons, none of which changes your plan. A single click on a pasture gives or takes away its shade, and so does each of two that are too slow to zoom.
- **Clear the road by Friday night** for a ribbon. It's blue if you're as quick as the week's own solution. In a surprise week, there may be a quicker one.

While a day or a night is acted out, the whole map, the caption and Skip ahead are on the screen together, in any window of at least 667 by 375 or at least 320 by 568. The map shrinks if it has to, and in a short window the caption goes beside it. A story begins zoomed out, and your zoom comes back afterwards unless you've zoomed in again. The page scrolls to the story as it begins, and again if the window is resized or the phone is turned.

There are eight set weeks, any number of surprise ones, and a summer of five weeks with one herd. Undo and Hint cost nothing, and the Diary says why each cow moved. In a set or surprise week, a hint aims for the blue ribbon, and says so if its plan only earns the red.

The browser keeps your ribbons, one set or surprise week, and the summer. Going between those two loses nothing, and a reload returns to the one that was on show. The page asks before it throws either away unfinished, even if that one isn't on show. A set week is unfinished from its first day until it's won or lost. A surprise week can't be got back, so it's unfinished even with no day played. Two tabs share one game, and show the same one of the two. If a tab has missed the other's save, its next day, night, Undo or change of week only catches it up.

Each tab has its own half-made plan for the week, and another for the summer, whichever tab goes between them. A plan is the brush, the shade or the stalls, with any cow who's waiting for a stallmate. It isn't saved or shared, and it's dropped when its game is played on, undone or replaced. The tab that pressed Undo gets back the choices that it undid.

## The rules

A cow scores each place by adding up:

| | |
|-|-|
| Her favorite ground | 3 |
| The road | 2, but the lanes and the ford are -1 on a day when she's brushed |
| Shade | 1 if it's cloudy, 2 if it's sunny and 3 if it's scorching |
| Company | her hearts for each cow who's already there |

Her scores show every one of these parts, and a -1 comes after the others in a dashed box.

She moves if a place with room beats her own. The cow in the crossroads also needs a friend to be lying there as she gets up, though the friend may move on later that day. The cow with the most to gain goes first, and then they all think again. A tie between cows goes by name, and one between places goes by their order in `village.stet`, which has the pastures first. Each morning a cow goes back to yesterday's spot, and the carts set out afresh.

Two cows gain a heart for a day in the same place, or two if one was brushed and grooms the other. A night in one stall gives two. Bonds stop at five hearts, and fade only on a summer's weekends.

A week is won on the first day that ends with no cow in the road, even if one would come back the next day. Carts getting through isn't a win, since a cow can lie down behind one and they have to come again.

Only a day that wins is told with "The carts roll in to market." or "The road is clear". If the road is empty between two moves of any other day, the map says "0 cows in the road". A day's story ends by naming any cows who lie in a lane that its cart has passed. If a week is lost with every cart at the market, the verdict says that they have to come again.

## The night

A night begins with "The carters turn for home." Each cart turns round and drives off the map by the road that it came by, at the same pace. Those at the market go over the crossroads one at a time: hay, then apples, then flour. Next comes "The herd comes in.", and no cart is left by the time the cows doze in pairs. A cart never fades, jumps or goes tail first. A day that ends a week has no night, so its carts stay where they are.

The calendar, the map's weather and a cow's panel are the evening's until the caption says that the new day dawns, and that day's from then on. Your choices open only when the story ends or is skipped.

**Carts wait for a cow on the way home too.** If one has lain down behind a cart, in its lane or in the crossroads, the cart turns round with the others, goes as far as it can, and waits. It drives off once the herd is in the barn, while the caption is still "The herd comes in." This is the only time that a cart leaves after the herd, and it's because going first would take it over her.

## The summer

It's in Weeks, and open from the start. One herd begins as strangers, and plays five weeks from Monday to Friday by the rules above.

| Week | In the crossroads | Closed | Weather |
|-|-|-|-|
| 1 | Duchess | nothing | sunny, scorching, sunny, scorching, scorching |
| 2 | Custard | the rickyard | scorching, sunny, scorching, sunny, scorching |
| 3 | Fig | the pond | sunny, scorching, scorching, scorching, sunny |
| 4 | Hazel | the sandpit | sunny, cloudy, scorching, sunny, scorching |
| 5 | Duchess | the green | sunny, scorching, sunny, scorching, scorching |

- **Mondays.** Except for the cow in the crossroads, Bramble and Fig start at the ford, Custard and Gertie at Hay Lane, Ember at Mill Lane, and the rest on the green, or in the sandpit when the green is closed.
- **A closed pasture** can't be shaded all week, and no cow goes there or is tempted by it. Her scores mark it "closed", and the map shows why.
- **Weekends.** After each of the first four weeks, won or lost, "Next week" halves every friendship, rounding down. Days left over after a win add no hearts, and the stalls stay as they were on the last night played.
- **Looking ahead.** The page shows which week it is, which markets have opened or been missed, and who'll be in the crossroads and what will be closed next week. A market is marked as soon as its week's last day has been acted out.
- **Going back.** Undo on a Monday morning returns to the end of the week before, and can go on to the summer's start. Playing a week again returns to its own Monday, and keeps the weeks before.
- **The ribbon.** A summer's weeks have no ribbons or day counts of their own. When the fifth ends, five markets earn a blue ribbon, and three or four a red. Weeks shows the best ever earned.
- **Hints** aim only to win the present week. A neglected herd may make a week impossible.
- **Leaving.** A summer is unfinished from its first day until its fifth week ends. While it's on show, picking the saved set week goes back to that week as it was, even if it's over, and Weeks has a button to go back to a saved surprise week.

## Limits

- A reload forgets the brush, shade or stalls that haven't been played yet. A browser that's killed can lose its last minute of saves. A save that's damaged anywhere starts the season afresh, without its ribbons, though its text is kept as `progress.unread`.
- A tab only knows of another's doings by the save. So it keeps its plan if the other starts an unplayed summer afresh, or plays a day and undoes it while this one is frozen.
- A tab that's still running a version from before summers drops the summer and its ribbon when it saves, so reload any such tab.
- On a phone that's on its side, the choices and the verdict need a scroll.
- A walking cow is drawn in a straight line, so she may pass in front of another or of a waiting cart, or over a closed pasture.
- Carts go in straight lines too, so one that leaves the market brushes past the flour cart that's parked there.
- If the browser asks for reduced motion, carts and cows appear at each stop without sliding to it.

## What's proved

These hold for any herd, friendships, weather and closed pasture. The claims are in `site/src/rules/`, and most are on `Game.play`, which every day and night goes through.

- **Spots.** No two cows lie in one spot, and no stall holds more than two. The cows listed in a stall are the ones who share it, and pairing two cows parts no pair that has neither of them.
- **Moves.** A day makes just the moves that the rules above give, by those scores, in that order and with both kinds of tie. It ends when no cow wants to move, by that morning's bonds. A night moves nobody.
- **The crossroads.** A cow leaves it only for a place where a friend of hers is lying just then. A day never ends with it empty unless Duchess has a friend beside her.
- **A closed pasture.** No cow ever lies in one or wishes to move to it, and a day that shades it is refused. In a summer, that's the one that `almanac.stet` gives for the week.
- **The herd always stops moving,** and working out a day or a night never panics.
- **Bonds.** A day or a night gives each pair exactly the hearts above, and none to a pair who spent it apart. Bonds are mutual. That a set or surprise week starts with its own friendships is only tested.
- **Carts.** No cart drives over a place where a cow lies, or goes back by day. On every morning and evening, a cart that isn't at the market has a cow just ahead of it.
- **Cows behind a cart.** A cow counts as behind a cart just when she lies in a lane that it has passed, and the cart waits for her the next morning. If a held-up cart gets through, and so do the others, any cow who's still in the road is behind one.
- **The week.** A day wins just when it leaves the road clear, and the week is lost just when Friday doesn't. A night brings the next morning, with no brushing or shade left over.
- **A summer's hearts.** The herd begins as strangers, and each day and night goes through `Game.play`. A weekend comes only after one of the first four weeks has ended. It halves each friendship once, rounding down, and keeps the stalls. Undo gives back the very summer that there was, and playing a week again gives back its Monday.
- **A summer's markets.** This week's is opened just when the week is won, and missed just when it's lost. No day, night or replay changes an earlier week's, a weekend changes none, and each counts once.
- **Ribbons.** No day, night, Undo, new week or new summer costs a ribbon. The end of a summer's fifth week raises the summer's ribbon, to blue for five markets or red for three or four. The rule for a set week raises its ribbon to the color earned, and changes no other. That a win on the page goes through that rule is only tested.
- **The saved week and summer.** Neither is thrown away unfinished unless the player has agreed, and that includes a surprise week with no day played. Playing either, or going between them, leaves the other's days and nights as they were. A change is refused if the saved game isn't the one that the player was shown.
- **Half-made plans.** A save keeps the plan for a game that it leaves as it was, and drops the plan for one that it changes. So going between the week and the summer keeps both, and nothing that's done to one game drops the other's. That the page passes each save to this rule, its own or another tab's, is only tested, by two tabs that act at random.

The items on ribbons and on the saved week and summer share a gap. Claims in `app.stet` say that only `save` and the cowbells' switch write to the browser's storage, and that the player is asked before `save` is told to throw a game away. It's only tested that `save` then puts each change through the rules, along with the game that was really shown.

A day or a night is acted out as a list of scenes, each with a caption. These are proved of that list, in `story.stet` and `scenes.stet`.

- Each cow is at a spot that the rules gave her, or on her way to it, and so never at another's. The exception is the barn door, where they all go at night.
- On its way to market, a cart drives over no place where a cow is lying.
- All night and at dawn, starting where it stood, a cart either stands still or goes one stop along its road, at the usual pace and facing the way that it's going. It goes over no place where a cow lies, unless the whole herd is indoors.
- Going home, the carts take the crossroads one at a time. Those at the market go in order: hay, apples, flour.
- A cart is home before the cows set off for the barn, unless a cow is lying on its road home. All three are home whenever it's dark.
- A day's scenes all have its date. A night's have the evening's until the dawn's caption, and the next day's from there on. That the calendar, the map's weather and a cow's panel go by that date is only tested, and so is the caption's wording.
- Only a day that wins has the caption "The carts roll in to market."
- A day's story ends with a sentence for each cart that has cows behind it, in the carts' order. How it's worded, with the cows' names, is only tested.
- Every day and night has at least one scene, and working them out never panics. That working them out always ends is only tested.

No claim covers what the page draws, its style sheets, or the values that `state.stet` passes on. The claims take the tables of cows, places, carts and summer weeks as given. Those on scenes would allow a story with some scenes left out.

## What's checked as it runs

- A surprise week has a solution, and the plan behind a hint wins, because each plan is played through before it's offered. It's proved that `find_surprise`, `find_solution` and `resume` return no plan that loses, that the last two leave the days to spare that they're asked to, and that `find_solution` ends without a panic. It isn't proved that they find anything, or that the page offers what they found.
- A save is checked as it's read, so one with two cows in a spot or a berth, or with a sixth summer week, is refused.

## What's only tested

- That each set week can be won, and is lost by doing nothing.
- That the almanac has the Mondays, closed pastures and weather above, and that all five markets can be opened.
- That a summer is the same after a reload, and that a save from before summers opens with its days and ribbons. Random summers, with Undo, replays and reloads, are compared with a plain count of their hearts and markets.
- That a hint's search shades no closed pasture, and that the hints win each summer week after good ones.
- That a surprise week or a hint's plan is found. The hint's search can miss a plan, and it says so when it gives up.
- That the hints earn the blue ribbon. That's tested from the start of each set week, and after each way to brush and shade on week 4's first day that leaves it in reach.
- That a story's scenes come in order and end as the game does. By day the cows walk one at a time, and hearts appear while a pair is together.
- That a night's captions are the ones above, that it's dark while the cows doze, and that they've walked to the barn before they're indoors.
- That a cart that's home is off the edge of the map, that one with a cow behind it goes as far as it can before it waits, and that no style in `figures.css` fades a cart.
- That no other sentence says that a cow is behind a cart, and that the carts' news and the verdict say when they got through without a win. That's tested for every way to brush and shade, on each morning of set weeks that are played at random.
- That the rest of the page shows a win's words and colors only on a day that wins.
- That each bond's line and number are between its own two cows, that a bubble is over the cow who's tempted, and that the planner, the calendar and the scores go by the day's own weather.
- That the parts of a score are side by side, each with room for its number.
- That a story is all on the screen. That's tried in the usual sizes of phone and in random windows, with whichever fonts Chromium has.
- That zooming and dragging the map leave the plan alone. Random ways of doing so are tried, by mouse and by an emulated finger.
- That spots don't overlap on the map, and that a cart's track covers only its lane and the crossroads.
- That the page gives and keeps its ribbons, and that a tab that's behind only catches up.
- All that the page draws and says, with Undo, saving and a second tab.

A page test finishes each CSS transition at once, so no test watches a walk, a roll or a fade. One compares a walk's and a roll's times in `figures.css` with the story's. No test listens to the cowbells.

## The code

| In `site/src/` | |
|-|-|
| `rules/` | The game, the weeks, the summer, half-made plans and the search for winning ones, with no vars or views |
| `state.stet` | The saved steps, and the choices that are being made |
| `scenes.stet`, `story.stet`, `words.stet` | A game as pictures and sentences |
| `ring.stet`, `bells.stet` | The diagram's order, and the sound |
| `art/`, `views/` | The drawings, and the parts of the page |

It uses Stet's look, icons, dialog, extra/zoomable and extra/gestures. These parts might have fitted, and were left:

- extra/sortable inserts a row into a list. A stall always has exactly two cows, so a change there is a swap.
- extra/data_table is for rows that people sort and filter. A cow's scores are a bar chart, which is always ranked.
- extra/undo keeps copies in memory. The saved steps are already a history, which outlasts a reload.
- Tabs, tooltips, toasts and shortcuts had no job, since the panels all show at once and the planner has its own words.
