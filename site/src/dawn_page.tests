// Watches the page turn from one day to the next.
import test_tabs { BrowserTab, becomes_true, css, wait }
import ./helpers { open_week, pass_day, pass_night, read }

with test_tabs

fn caption(tab: BrowserTab) -> Text { read(tab, ".narration p") }

// The day that the calendar marks, and the weather on the map.
fn today(tab: BrowserTab) -> Text {
  weather = ["cloudy", "sunny", "scorching"].filter(name => tab.count(css(".map.{name}")) == 1)
  "{read(tab, "[aria-current=date] b")} {weather.join(" ")}"
}

test "Thursday's date, weather and thoughts come with its dawn, and the choices after its carts" {
  set_time_limit(2m)
  tab = open_week(6)
  pass_day(tab, [])
  pass_night(tab, [])
  pass_day(tab, [])
  tab.click("Say good night")
  expect becomes_true(10s, () => caption(tab).starts_with("They doze"))
  while caption(tab).starts_with("They doze") {
    expect today(tab) == "Wed cloudy"
    expect read(tab, ".thoughts header p").starts_with("Tomorrow she'll be fast asleep")
    wait(200ms)
  }

  expect caption(tab) == "Thursday dawns sunny, and each cow ambles back to her spot."
  while caption(tab) != "" {
    expect today(tab) == "Thu sunny"
    expect read(tab, ".thoughts header p")
      == "She's fast asleep, and will get up only for company she likes."
    expect not tab.is_visible("Brush Fig") and tab.is_disabled("Hint")
    expect tab.count(css(".pasture.open")) == 0
    wait(200ms)
  }

  expect tab.is_visible("Brush Fig") and tab.count(css(".pasture.open")) == 4
}
