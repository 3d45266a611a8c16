// Reads back the diagram, and what the selected cow thinks.
import codec
import json
import test_tabs { BrowserTab, css, wait }
import ../art/layout { Point }
import ./helpers { hearts, open_surprise, open_week, pass_day, pass_night, position, read, style }
import ../rules/bonds { Bond }
import ../rules/cows { Cow }
import ../rules/herd { Herd }
import ../rules/progress { Progress }
import ../rules/samples { bonds_of }
import ../rules/season { chapters }
import ../rules/village { Place }
import ../rules/week { Week }

with test_tabs

test "the diagram has a line for each friendship, and marks the cows in the road" {
  tab = open_week(2)
  expect tab.count(css(".tie")) == 4
  expect (hearts(tab, "Duchess and Gertie"), hearts(tab, "Ember and Hazel")) == ("3", "1")
  expect read(tab, ".node.in-road") == "Custard | Duchess | Ember | Gertie"
  expect tab.attribute(css(".tie.hers"), "stroke-width") == "6"
  tab.press_in("About Ember", "enter")
  expect read(tab, ".count.hers text") == "3 | 1"
}

test "a line runs between the two cows whose bond it is" {
  tab = open_week(2)
  ends = ["About Duchess", "About Gertie"].map(
    cow => (tab.attribute(cow, "transform") else "").replace("translate(", "").replace(")", "")
  )
  expect tab.attribute(css(".tie.hers"), "d") == "M{ends[0]}L{ends[1]}"
}

fn distance(a: Point, b: Point) -> F64 { F64((a.x - b.x).pow(2) + (a.y - b.y).pow(2)).sqrt() }

// Picks each cow in turn, and checks that the diagram shows these bonds and no others.
fn expect_diagram(tab: BrowserTab, bonds: [Bond]) {
  for picked in Cow.all {
    tab.press_in("About {picked.title}", "enter")
    expect (tab.count(css(".tie")), tab.count(css(".count"))) == (bonds.size, bonds.size)
    expect read(tab, ".node[aria-pressed=true]") == picked.title
    nodes = Cow.all.map(cow => position(tab, css(".node", text: cow.title)))
    for bond in bonds {
      (from, to) = (nodes[Int(bond.a)], nodes[Int(bond.b)])
      whose = if picked == bond.a or picked == bond.b { ".hers" } else { ":not(.hers)" }
      line = css(".tie{whose}[d='M{from.x} {from.y}L{to.x} {to.y}']")
      expect tab.attribute(line, "stroke-width") == "{2 * bond.hearts}"

      number = css(".count{whose}[aria-label^='{bond.a.title} and {bond.b.title}:']")
      expect tab.texts(number) == ["{bond.hearts}"]
      expect is_along(position(tab, number), from, to)
    }
  }
}

// Whether a point is on a line, give or take rounding, and outside the cow's circle at each end.
fn is_along(at: Point, from: Point, to: Point) -> Bool {
  area = (to.x - from.x) * (at.y - from.y) - (to.y - from.y) * (at.x - from.x)
  length = distance(from, to)
  F64(area.abs()) / length < 1.5 and [from, to].all(end => 25.0 < distance(at, end) < length)
}

test "the second week's numbers are on their own lines, whichever cow is picked" {
  expect_diagram(open_week(2), [
    Bond { a: :bramble, b: :fig, hearts: 3 },
    Bond { a: :duchess, b: :gertie, hearts: 3 },
    Bond { a: :ember, b: :gertie, hearts: 3 },
    Bond { a: :ember, b: :hazel, hearts: 1 },
  ])
}

test "every bond has its own line and number, by morning, by evening and after a win" {
  set_time_limit(3m)
  number = each(4, 7)
  week = chapters[number - 1].week
  steps = week.solution[..each(1, 2, week.solution.size)]
  tab = open_week(number, steps)

  // An evening's diagram shows the bonds as they'll be after the night.
  game = week.start().after(steps)
  expect_diagram(tab, game.after([:night(game.stalls)]).bonds.friendships())
}

test "all 28 bonds have their own lines and numbers, even those that cross the center" {
  set_time_limit(2m)
  friendships = Cow.all.flat_map(a => Cow.all[Int(a) + 1..].map(b => Bond {
    a,
    b,
    hearts: 1 + (Int(a) + Int(b)) % 5,
  }))

  expect_diagram(open_surprise(Week { ..chapters[0].week, friendships }), friendships)
}

test "a cow's places are ranked, and follow the brush and the shade" {
  tab = open_week(1)
  tab.click("About Ember")
  expect read(tab, ".thoughts li b") == "5 | 4 | 3 | 2 | 2 | 2 | 0 | 0"
  expect tab.texts(css(".thoughts .place"))[..3] == ["Mill Lane here", "Crossroads full", "Sandpit"]
  expect tab.is_visible("She's content at Mill Lane, unless another cow moves.")
  tab.click("Brush Ember")
  tab.click("Shade the green")
  expect read(tab, ".about-mill_lane :is(.ground, .road, b)") == "3 | -1 | 2"
  expect read(tab, ".about-green :is(.shade, .friends, b)") == "2 | 2 | 4"
  expect style(tab, ".about-sandpit .ground").contains("--worth: 3")
  expect tab.is_visible("She's tempted to leave Mill Lane for the green.")
}

test "in the evening, the figures are tomorrow's, and the night bears them out" {
  tab = open_week(3)
  pass_day(tab, ["Brush Ember"])
  tab.click("About Ember")
  expect tab.is_visible("Tomorrow she'll be tempted to leave the sandpit for Mill Lane.")
  expect hearts(tab, "Duchess and Hazel") == "2"
  tab.click("Pair Duchess")
  tab.click("Pair Hazel")
  expect (hearts(tab, "Duchess and Hazel"), tab.count(css(".tie.tonight"))) == ("4", 4)
  pass_night(tab, [])
  expect (hearts(tab, "Duchess and Hazel"), tab.count(css(".tie.tonight"))) == ("4", 0)
  expect hearts(tab, "Custard and Duchess") == ""
}

// Checks that a row's parts are side by side and clear of its total, each with room for its number.
fn expect_legible(tab: BrowserTab, row: Str) {
  var edge = tab.bounding_box(css("{row} .bar")).x
  for at, worth in tab.texts(css("{row} .part")) {
    box = tab.bounding_box(css("{row} .part:nth-child({at + 1})"))
    expect box.x >= edge - 0.1 and box.width >= 7.0 * F64(worth.size) + 2.0
    edge = box.x + box.width
  }

  expect edge <= tab.bounding_box(css("{row} b")).x + 0.1
}

test "a -1 doesn't hide a friendship of one heart" {
  set_time_limit(2m)
  tab = open_week(2)
  tab.click("Brush Hazel")
  wait(1s)
  expect read(tab, ".about-mill_lane :is(.friends, .road, b)") == "1 | -1 | 0"
  expect_legible(tab, ".about-mill_lane")
}

test "the smallest parts can be read beside the longest bar, even on a phone" {
  set_time_limit(2m)
  friendships = bonds_of([
    (:fig, :agnes, 5), (:fig, :hazel, 5), (:fig, :gertie, 5), (:fig, :ember, 1),
    (:fig, :bramble, 5),
  ]).friendships()
  herd = Herd.lying_in([:green, :ford, :hay_lane, :crossroads, :mill_lane, :ford, :green, :green])
    else panic("they fit")
  tab = open_surprise(Week { herd, friendships, forecast: [:cloudy], solution: [] })
  tab.resize(each(360, 1280), 740)
  for label in ["Brush Fig", "Shade the green"] { tab.click(label) }
  wait(1s)
  expect tab.texts(css(".thoughts .part"))[..5] == ["1", "15", "3", "5", "-1"]
  for place in Place.all { expect_legible(tab, ".about-{place.name}") }
}

// A page test can't tell what's behind some text, so this reads the style sheet.
const bar_styles: Str = embed "../views/thoughts.css"

test "every score is written on one plain, pale color" {
  backgrounds = bar_styles.split_text("background")[1..].map(rest => rest.cut(';').0)
  expect backgrounds.size >= 5
  for background in backgrounds {
    expect background.starts_with(": #")
    color = codec.from_hex(background.trim_prefix(": #")) else []
    expect color.size == 3 and color.all(channel => channel >= 120)
  }
}
