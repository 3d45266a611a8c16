// Reads back what's drawn on the map, and picks things on it.
import test_tabs { BrowserTab, css, wait }
import ../art/layout
import ../rules/carts { Cart }
import ../rules/cows { Cow }
import ../rules/game { Game }
import ../rules/resting { Care, pastures, wish }
import ../rules/season { set_weeks }
import ../rules/village { Place }
import ./helpers { chosen_tiles, open_week, pass_day, pass_night, position, read, style }

with test_tabs

test "the map shows where each cow lies, and where each cart waits for her" {
  set_time_limit(2m)
  tab = open_week(1)
  expect tab.texts(css(".sign .ground"))[..2] == ["clover, fits 4", "straw, fits 3"]
  expect style(tab, "[aria-label='The hay cart waits for Duchess.']").contains("462px 354px")
  expect style(tab, "[aria-label='The flour cart waits for Ember.']").contains("1120px 630px")
  expect style(tab, "[aria-label='Duchess, at the crossroads']").contains("596px 414px")
  pass_day(tab, ["Brush Ember"])
  expect style(tab, "[aria-label='The flour cart waits for Duchess.']").contains("744px 472px")
  expect style(tab, "[aria-label='Ember, at the sandpit']").contains("1030px 372px")
}

test "a cow or a pasture can be picked on the map" {
  tab = open_week(1)
  tab.click("Fig, at the pond")
  expect read(tab, ".thoughts h2") == "Fig loves mud"
  tab.click(css(".pasture-sandpit"))
  expect chosen_tiles(tab) == "Sandpit"
  expect tab.count(css(".pasture-sandpit.shaded")) == 1
}

// A page test can't read a color, so this reads the style sheets.
const figure_styles: Str = embed "../views/figures.css"
const cow_styles: Str = embed "../art/cow.css"

test "the cow who's picked has the only halo, and every cow keeps her own coat" {
  tab = open_week(1)
  tab.click("Fig, at the pond")
  expect read(tab, ".cow[aria-pressed=true]:has(.halo) .name") == "Fig"
  expect figure_styles.contains(".halo \{ fill: transparent;")
  expect figure_styles.contains(`.cow[aria-pressed="true"] .halo { fill: #`)
  for cow in Cow.all {
    expect read(tab, ".cow:has(.coat-{cow.name}) .name") == cow.title
    expect cow_styles.contains(".coat-{cow.name} \{ --coat: #")
  }
}

test "a click on a pasture in the evening doesn't shade it" {
  tab = open_week(3)
  pass_day(tab, [])
  tab.click(css(".pasture-sandpit"))
  pass_night(tab, [])
  expect tab.count(css(".shaded")) == 0
}

test "a tempted cow daydreams, but the friend who'd follow her doesn't yet" {
  tab = open_week(1)
  expect read(tab, ".daydream") == ""
  tab.click("Brush Ember")
  expect tab.count(css("[aria-label^='Ember, at'] .shine")) == 3
  expect read(tab, ".daydream") == "Sandpit?"
  tab.click("Shade the green")
  expect read(tab, ".daydream") == "Green?"
  expect tab.attribute(css(".trail path"), "d") == "M874 518L528 676"
}

test "the one bubble is over Ember at Mill Lane, and not over the sandpit that tempts her" {
  set_time_limit(2m)
  tab = open_week(1)
  tab.click("Brush Ember")
  wait(1s)
  expect read(tab, ".daydream") == "Sandpit?"
  (bubble, ember) =
    (tab.bounding_box(css(".daydream rect")), tab.bounding_box("Ember, at Mill Lane"))
  expect ember.x < bubble.x + bubble.width / 2.0 < ember.x + ember.width
  expect bubble.y < ember.y < bubble.y + 2.0 * bubble.height
  expect position(tab, css(".daydream")) == layout.Point { x: 874, y: 528 }
}

// Checks that each tempted cow, and no other, has a bubble at her spot and a trail to her wish.
fn expect_temptations(tab: BrowserTab, morning: Game, care: Care) {
  moves = Cow.all.filter_map(cow => wish(morning.herd, morning.conditions(care), cow))
  expect (tab.count(css(".daydream")), tab.count(css(".trail"))) == (moves.size, moves.size)
  for move in moves {
    (from, to) = (layout.of_spot(morning.herd.spot(move.cow)), layout.of_spot(move.to))
    bubble = css(".daydream[aria-label='{move.cow.title} is tempted by {move.to.place.phrase}']")
    expect (position(tab, bubble), tab.texts(bubble)) == (from, ["{move.to.place.title}?"])
    path = "path[d='M{from.x} {from.y - 10}L{to.x} {to.y - 10}']"
    expect tab.count(css(".trail {path} + ellipse[cx='{to.x}'][cy='{to.y - 10}']")) == 1
  }
}

test "each bubble, trail, shine and parasol is where it belongs, whatever is planned or picked" {
  set_time_limit(3m)
  number = each(4, 8)
  puzzle = set_weeks[number - 1].puzzle
  steps = puzzle.solution[..each(0, 2)]
  tab = open_week(number, steps)
  for at, brushed in Cow.all {
    shaded = pastures[at % pastures.size]
    for label in ["Brush {brushed.title}", "Shade {shaded.phrase}"] { tab.click(label) }
    tab.press_in("About {Cow.all[(at + 3) % Cow.all.size].title}", "enter")
    expect_temptations(tab, puzzle.start().after(steps), Care { brushed, shaded })
    expect read(tab, ".cow:has(.shine) .name") == brushed.title
    expect position(tab, css(".pasture.shaded > ellipse")) == layout.middle(shaded)
    expect position(tab, css(".pasture > g")) == layout.parasol(shaded)
  }
}

test "an evening's bubbles are tomorrow's, and each cow, cart and sign is at its own place" {
  set_time_limit(3m)
  (number, bubbles) = each((3, 1), (4, 0), (6, 0), (8, 1))
  puzzle = set_weeks[number - 1].puzzle
  tab = open_week(number, puzzle.solution[..1])
  evening = puzzle.start().after(puzzle.solution[..1])
  expect tab.count(css(".daydream")) == bubbles
  expect_temptations(tab, evening.after([:night(evening.stalls)]), Care {})
  for cow in Cow.all {
    at = layout.of_spot(evening.herd.spot(cow))
    expect style(tab, ".cow[aria-label^='{cow.title},']").contains(" {at.x}px {at.y}px")
  }

  for cart in Cart.all {
    at = layout.of_cart(cart, evening.carts[Int(cart)])
    expect style(tab, ".cart[aria-label^='The {cart.title}']").contains(" {at.x}px {at.y}px")
  }

  for place in Place.all {
    expect position(tab, css(".sign", showing: place.title)) == layout.sign(place)
  }
}
