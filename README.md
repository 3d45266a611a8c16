# Where the Cows Lie Down

A puzzle about eight cows, their friendships and a blocked road. Market day is Saturday, and the carts can't get through. You can't push a cow, so you have to find the one whose change of habit will draw the others clear.

It's a web page of HTML and SVG, written in Stet. Stet's pages are experimental, and this one has only been tried in Chromium.

    stet run --watch    # serves it at http://127.0.0.1:8080, and needs Node 22.15 or later
    stet test           # some of the tests need Chromium
    stet prove

## How to play

- **Pick a cow,** on the map or in the diagram of friendships, to see what she thinks of each place.
- **In the morning,** brush one cow and shade one place. A bubble shows who's tempted to move, but not who will follow her. Then let the day pass.
- **In the evening,** decide who shares a stall.
- **Clear the road by Friday night** for a ribbon. It's blue if you're as quick as the week's own solution, which may not be the quickest there is.

There are eight set weeks, and any number of surprise ones. Undo and Hint cost nothing, the Diary says why each cow moved, and the browser keeps your progress.

## The rules

A cow scores each place by adding up:

| | |
|-|-|
| Her favorite ground | 3 |
| The road | 2, but the lanes and the ford are -1 on a day when she's brushed |
| Shade | 1 if it's cloudy, 2 if it's sunny and 3 if it's scorching |
| Company | her hearts for each cow who's already there |

She moves if a place with room beats her own. The cow with the most to gain goes first, and then they all think again. A tie between cows goes by name, and one between places goes by their order in `village.stet`, which has the pastures first. Each morning a cow goes back to yesterday's spot, and the carts set out afresh.

Two cows gain a heart for a day in the same place, or two if one was brushed and grooms the other. A night in one stall gives two. Bonds stop at five hearts, and never fade.

## What's proved

These are claims in `site/src/rules/`.

- No two cows lie in one spot, and no stall holds more than two.
- A cow chooses a move only to a free spot that scores higher than her own, and passes over no better one that's open to her. A day leaves no cow wanting to move, by that morning's bonds.
- A cow in the crossroads chooses only a place where a friend of hers is lying.
- A day or a night changes a bond only if the pair spent it in one place or one stall. Then the bond grows, unless it's full. Bonds are mutual.
- No cart drives over a place where a cow lies, and a cart with a clear way gets to market.
- A day wins the week just when it leaves the road clear.
- A surprise week has a solution, and the plan behind a hint wins.
- Playing a day or a night never costs a ribbon.

## What's only tested

- The numbers in the rules above, which cow goes first, and that a day makes no moves but those that the cows chose.
- That the herd always stops moving. The proofs are about days that end. `settle` explains why they all do, and a test checks that argument on generated friendships.
- That each set week can be won, and is lost by doing nothing.
- That the hint finds a plan. Its search can miss one, and it says so when it gives up.
- All that the page draws and says, with Undo, saving and a second tab. A cow who's walking is drawn in a straight line, so she may pass in front of another, or of a cart.

No test listens to the cowbells.

## The code

| In `site/src/` | |
|-|-|
| `rules/` | The game, the weeks and the search for plans, with no vars or views |
| `state.stet` | The saved steps, and the choices that are being made |
| `scenes.stet`, `story.stet`, `words.stet` | A game as pictures and sentences |
| `ring.stet`, `bells.stet` | The diagram's order, and the sound |
| `art/`, `views/` | The drawings, and the parts of the page |

It uses Stet's look, icons, dialog and extra/zoomable. These parts might have fitted, and were left:

- extra/sortable inserts a row into a list. A stall always has exactly two cows, so a change there is a swap.
- extra/data_table is for rows that people sort and filter. A cow's scores are a bar chart, which is always ranked.
- extra/undo keeps copies in memory. The saved steps are already a history, which outlasts a reload.
- Tabs, tooltips, toasts and shortcuts had no job, since the panels all show at once and the planner has its own words.
