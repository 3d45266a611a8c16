// Reads back the diagram, and what the selected cow thinks.
import codec
import test_tabs { css }
import ./helpers { hearts, open_week, pass_day, pass_night, read, style }

with test_tabs

test "the diagram has a line for each friendship, and marks the cows in the road" {
  tab = open_week(2)
  expect tab.count(css(".tie")) == 4
  expect (hearts(tab, "Duchess and Gertie"), hearts(tab, "Ember and Hazel")) == ("3", "1")
  expect read(tab, ".node.in-road") == "Custard | Duchess | Ember | Gertie"
  expect tab.attribute(css(".tie.hers"), "stroke-width") == "6"
  tab.press_in("About Ember", "enter")
  expect read(tab, ".count.hers text") == "3 | 1"
}

test "a line runs between the two cows whose bond it is" {
  tab = open_week(2)
  ends = ["About Duchess", "About Gertie"].map(
    cow => (tab.attribute(cow, "transform") else "").replace("translate(", "").replace(")", "")
  )
  expect tab.attribute(css(".tie.hers"), "d") == "M{ends[0]}L{ends[1]}"
}

test "a cow's places are ranked, and follow the brush and the shade" {
  tab = open_week(1)
  tab.click("About Ember")
  expect read(tab, ".thoughts li b") == "5 | 4 | 3 | 2 | 2 | 2 | 0 | 0"
  expect tab.texts(css(".thoughts .place"))[..3] == ["Mill Lane here", "Crossroads full", "Sandpit"]
  expect tab.is_visible("She's content at Mill Lane, unless another cow moves.")
  tab.click("Brush Ember")
  tab.click("Shade the green")
  expect read(tab, ".about-mill_lane :is(.ground, .road, b)") == "3 | -1 | 2"
  expect read(tab, ".about-green :is(.shade, .friends, b)") == "2 | 2 | 4"
  expect style(tab, ".about-sandpit .ground").contains("--worth: 3")
  expect tab.is_visible("She's tempted to leave Mill Lane for the green.")
}

test "in the evening, the figures are tomorrow's, and the night bears them out" {
  tab = open_week(3)
  pass_day(tab, ["Brush Ember"])
  tab.click("About Ember")
  expect tab.is_visible("Tomorrow she'll be tempted to leave the sandpit for Mill Lane.")
  expect hearts(tab, "Duchess and Hazel") == "2"
  tab.click("Pair Duchess")
  tab.click("Pair Hazel")
  expect (hearts(tab, "Duchess and Hazel"), tab.count(css(".tie.tonight"))) == ("4", 4)
  pass_night(tab, [])
  expect (hearts(tab, "Duchess and Hazel"), tab.count(css(".tie.tonight"))) == ("4", 0)
  expect hearts(tab, "Custard and Duchess") == ""
}

// A page test can't tell what's behind some text, so this reads the style sheet.
const bar_styles: Str = embed "views/thoughts.css"

test "every score is written on one plain, pale color" {
  backgrounds = bar_styles.split_text("background")[1..].map(rest => rest.cut(';').0)
  expect backgrounds.size >= 5
  for background in backgrounds {
    expect background.starts_with(": #")
    color = codec.from_hex(background.trim_prefix(": #")) else []
    expect color.size == 3 and color.all(channel => channel >= 120)
  }
}
