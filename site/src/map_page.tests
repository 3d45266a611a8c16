import test_tabs { css, wait }
import ./helpers { open_week, pass_day, pass_night, read, style }

with test_tabs

test "the map shows where each cow lies, and where each cart waits for her" {
  set_time_limit(2m)
  tab = open_week(1)
  expect tab.texts(css(".sign .ground"))[..2] == ["clover, fits 4", "straw, fits 3"]
  expect style(tab, "[aria-label='The hay cart waits for Duchess.']").contains("462px 354px")
  expect style(tab, "[aria-label='The flour cart waits for Ember.']").contains("1120px 630px")
  expect style(tab, "[aria-label='Duchess, at the crossroads']").contains("596px 414px")
  pass_day(tab, ["Brush Ember"])
  expect style(tab, "[aria-label='The flour cart waits for Duchess.']").contains("744px 472px")
  expect style(tab, "[aria-label='Ember, at the sandpit']").contains("1030px 372px")
}

test "a cow or a pasture can be picked on the map" {
  tab = open_week(1)
  tab.click("Fig, at the pond")
  expect read(tab, ".thoughts h2") == "Fig loves mud"
  tab.click(css(".pasture-sandpit"))
  expect read(tab, ".tile[aria-pressed=true]") == "Sandpit"
  expect tab.count(css(".pasture-sandpit.shaded")) == 1
}

test "a click on a pasture in the evening doesn't shade it" {
  tab = open_week(3)
  pass_day(tab, [])
  tab.click(css(".pasture-sandpit"))
  pass_night(tab, [])
  expect tab.count(css(".shaded")) == 0
}

test "a tempted cow daydreams, but the friend who'd follow her doesn't yet" {
  tab = open_week(1)
  expect read(tab, ".daydream") == ""
  tab.click("Brush Ember")
  expect tab.count(css("[aria-label^='Ember, at'] .shine")) == 3
  expect read(tab, ".daydream") == "Sandpit?"
  tab.click("Shade the green")
  expect read(tab, ".daydream") == "Green?"
  expect tab.attribute(css(".trail path"), "d") == "M874 518L528 676"
}

test "a zoom button keeps the keyboard's focus when it can go no further" {
  set_time_limit(2m)
  tab = open_week(1)
  tab.press_in("Zoom in", "enter")
  button = each("Zoom in", "Zoom out", "Show all")
  tab.press_in(button, "enter")
  wait(1s)
  expect tab.is_visible(button) and tab.is_focused(button)
  tab.press("tab")
  expect not tab.is_visible(button)
}
