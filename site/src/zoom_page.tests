// Looks around the map, which must leave the plan alone.
import test_tabs { BrowserTab, css, wait }
import ./helpers { open_week, pass_day, read }

with test_tabs

fn plan(tab: BrowserTab) -> Text { read(tab, ".tile[aria-pressed=true]") }

fn is_zoomed_in(tab: BrowserTab) -> Bool { tab.is_visible("Show all") }

test "zooming in on a pasture leaves the plan that wins the first week" {
  set_time_limit(2m)
  tab = open_week(1)
  is_phone = each(false, true)
  if is_phone { tab.resize(390, 800) }
  for label in ["Brush Ember", "Shade the green"] { tab.click(label) }
  if is_phone {
    for _ in 0..2 { tab.tap(css(".pasture-sandpit")) }
  } else {
    tab.double_click(css(".pasture-pond"))
  }

  wait(1s)
  expect is_zoomed_in(tab)
  expect plan(tab) == "Ember | Green"
  pass_day(tab, [])
  expect read(tab, ".verdict p") == "You cleared the road in 1 day, and earn a blue ribbon."
}

test "a single click still gives and takes away the shade once the map is zoomed in" {
  set_time_limit(2m)
  tab = open_week(1)
  tab.double_click(css(".pasture-pond"))
  expect is_zoomed_in(tab) and plan(tab) == ""
  for shaded in ["Pond", ""] {
    wait(1s)
    tab.click(css(".pasture-pond"))
    expect is_zoomed_in(tab) and plan(tab) == shaded
  }
}
