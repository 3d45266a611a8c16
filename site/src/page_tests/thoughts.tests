// Reads back what the selected cow thinks of each place.
import codec
import test_tabs { BrowserTab, css, wait }
import ../rules/herd { Herd }
import ../rules/puzzle { Puzzle }
import ../rules/samples { bonds_of }
import ../rules/village { Place }
import ./helpers { hearts, open_surprise, open_week, pass_day, pass_night, read, style }

with test_tabs

test "a cow's places are ranked, and follow the brush and the shade" {
  tab = open_week(1)
  tab.click("About Ember")
  expect read(tab, ".thoughts li b") == "5 | 4 | 3 | 2 | 2 | 2 | 0 | 0"
  expect tab.texts(css(".thoughts .place"))[..3] == ["Mill Lane here", "Crossroads full", "Sandpit"]
  expect tab.is_visible("She's content at Mill Lane, unless another cow moves.")
  tab.click("Brush Ember")
  tab.click("Shade the green")
  expect read(tab, ".about-mill_lane :is(.ground, .road, b)") == "3 | -1 | 2"
  expect read(tab, ".about-green :is(.shade, .friends, b)") == "2 | 2 | 4"
  expect style(tab, ".about-sandpit .ground").contains("--worth: 3")
  expect tab.is_visible("She's tempted to leave Mill Lane for the green.")
}

test "in the evening, the figures are tomorrow's, and the night bears them out" {
  tab = open_week(3)
  pass_day(tab, ["Brush Ember"])
  tab.click("About Ember")
  expect tab.is_visible("Tomorrow she'll be tempted to leave the sandpit for Mill Lane.")
  expect hearts(tab, "Duchess and Hazel") == "2"
  tab.click("Pair Duchess")
  tab.click("Pair Hazel")
  expect (hearts(tab, "Duchess and Hazel"), tab.count(css(".tie.tonight"))) == ("4", 4)
  pass_night(tab, [])
  expect (hearts(tab, "Duchess and Hazel"), tab.count(css(".tie.tonight"))) == ("4", 0)
  expect hearts(tab, "Custard and Duchess") == ""
}

// Checks that a row's parts are side by side and clear of its total, each with room for its number.
fn expect_legible(tab: BrowserTab, row: Str) {
  var edge = tab.bounding_box(css("{row} .bar")).x
  for at, worth in tab.texts(css("{row} .part")) {
    box = tab.bounding_box(css("{row} .part:nth-child({at + 1})"))
    expect box.x >= edge - 0.1 and box.width >= 7.0 * F64(worth.size) + 2.0
    edge = box.x + box.width
  }

  expect edge <= tab.bounding_box(css("{row} b")).x + 0.1
}

test "a -1 doesn't hide a friendship of one heart" {
  set_time_limit(2m)
  tab = open_week(2)
  tab.click("Brush Hazel")
  wait(1s)
  expect read(tab, ".about-mill_lane :is(.friends, .road, b)") == "1 | -1 | 0"
  expect_legible(tab, ".about-mill_lane")
}

test "the smallest parts can be read beside the longest bar, even on a phone" {
  set_time_limit(2m)
  friendships = bonds_of([
    (:fig, :agnes, 5), (:fig, :hazel, 5), (:fig, :gertie, 5), (:fig, :ember, 1),
    (:fig, :bramble, 5),
  ]).friendships()
  herd = Herd.lying_in([:green, :ford, :hay_lane, :crossroads, :mill_lane, :ford, :green, :green])
    else panic("they fit")
  tab = open_surprise(Puzzle { herd, friendships, forecast: [:cloudy], solution: [] })
  tab.resize(each(360, 1280), 740)
  for label in ["Brush Fig", "Shade the green"] { tab.click(label) }
  wait(1s)
  expect tab.texts(css(".thoughts .part"))[..5] == ["1", "15", "3", "5", "-1"]
  for place in Place.all { expect_legible(tab, ".about-{place.name}") }
}

// A page test can't tell what's behind some text, so this reads the style sheet.
const bar_styles: Str = embed "../views/thoughts.css"

test "every score is written on one plain, pale color" {
  backgrounds = bar_styles.split_text("background")[1..].map(rest => rest.cut(';').0)
  expect backgrounds.size >= 5
  for background in backgrounds {
    expect background.starts_with(": #")
    color = codec.from_hex(background.trim_prefix(": #")) else []
    expect color.size == 3 and color.all(channel => channel >= 120)
  }
}
