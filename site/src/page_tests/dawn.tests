// Watches the page turn from one day to the next.
import random
import test_tabs { BrowserTab, becomes_true, css, wait }
import ./helpers { caption, open_summer, open_week, pass_day, pass_night, read, today }
import ../rules/samples { good_weeks, monday_following }
import ../rules/search { random_cow }

with test_tabs

// The day that the calendar marks, and the weather on the map.
fn day_and_weather(tab: BrowserTab) -> Text {
  weather = ["cloudy", "sunny", "scorching"].filter(name => tab.count(css(".map.{name}")) == 1)
  "{today(tab)} {weather.join(" ")}"
}

test "Thursday's date, weather and thoughts come with its dawn, and the choices after its carts" {
  set_time_limit(2m)
  tab = open_week(6)
  pass_day(tab, [])
  pass_night(tab, [])
  pass_day(tab, [])
  tab.click("Say good night")
  expect becomes_true(10s, () => caption(tab).starts_with("They doze"))
  while caption(tab).starts_with("They doze") {
    expect day_and_weather(tab) == "Wed cloudy"
    expect read(tab, ".thoughts header p").starts_with("Tomorrow she'll be fast asleep")
    wait(200ms)
  }

  expect caption(tab) == "Thursday dawns sunny, and each cow ambles back to her spot."
  while caption(tab) != "" {
    expect day_and_weather(tab) == "Thu sunny"
    expect read(tab, ".thoughts header p")
      == "She's fast asleep, and will get up only for company she likes."
    expect not tab.is_visible("Brush Fig") and tab.is_disabled("Hint")
    expect tab.count(css(".pasture.open")) == 0
    wait(200ms)
  }

  expect tab.is_visible("Brush Fig") and tab.count(css(".pasture.open")) == 4
}

fn thoughts(tab: BrowserTab) -> Text { read(tab, ".thoughts :is(header p, li)") }

// Watches a night, and returns the day and weather that its caption announces.
fn watch_night(tab: BrowserTab) -> Text {
  evening = (day_and_weather(tab), thoughts(tab))
  tab.click("Say good night")
  while not caption(tab).contains(" dawns ") {
    expect caption(tab) != "" and (day_and_weather(tab), thoughts(tab)) == evening
    wait(700ms)
  }

  words = caption(tab).replace(",", "").split_text(" ")
  (announced, morning) = ("{words[0].first_bytes(3)} {words[2]}", thoughts(tab))
  loop {
    expect (day_and_weather(tab), thoughts(tab)) == (announced, morning)
    if caption(tab) == "" { return announced }
    wait(700ms)
  }
}

test "all through any week's stories, the page has the day and weather that last dawned" {
  set_time_limit(3m)
  number = each(3, 4, 6, 7, 8, 9)
  var rng = random.new(number)
  tab = if number <= 8 { open_week(number) } else { open_summer(monday_following(good_weeks[..3])) }
  var due = day_and_weather(tab)
  loop {
    for label in ["Brush {random_cow(edit rng).title}", "Let the day pass"] { tab.click(label) }
    while caption(tab) != "" {
      expect day_and_weather(tab) == due
      wait(700ms)
    }

    if not tab.is_visible("Say good night") { break }
    for _ in 0..2 { tab.click("Pair {random_cow(edit rng).title}") }
    due = watch_night(tab)
  }

  expect due.starts_with("Fri")
}
