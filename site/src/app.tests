import test_tabs { css, open_tab, wait }
import ./rules/season { chapters }
import ./page_tests/helpers { chosen_tiles, open_week, pass_day, pass_night, read, today }

with test_tabs

test "the page opens on the first week" {
  tab = open_tab("/")
  expect read(tab, ".introduction h2") == "Week 1: Let Sleeping Cows Lie"
  expect (tab.count(css(".cow")), tab.count(css(".cart"))) == (8, 3)
  expect read(tab, ".road-report") == "2 cows in the road"
}

test "doing what the first clue says wins the week" {
  set_time_limit(2m)
  tab = open_tab("/")
  pass_day(tab, ["Brush Ember", "Shade the green"])
  expect read(tab, ".road-report") == "The road is clear"
  expect read(tab, ".verdict p") == "You cleared the road in 1 day, and earn a blue ribbon."
  tab.click("Next week")
  expect read(tab, ".introduction h2") == "Week 2: A Friend of a Friend"
  expect chosen_tiles(tab) == ""
}

test "a lost week names the cows in the road, and Friday can be tried again" {
  tab = open_tab("/")
  pass_day(tab, ["Brush Fig", "Shade the pond"])
  expect read(tab, ".verdict p") == "Friday is over, with Duchess and Ember still in the road."
  tab.click("Try Friday again")
  expect chosen_tiles(tab) == "Fig | Pond"
  expect tab.is_disabled("Undo")
}

test "there's one brush and one parasol, and a second press puts each away" {
  tab = open_tab("/")
  for label in ["Brush Fig", "Brush Agnes", "Shade the pond", "Shade the green"] {
    tab.click(label)
  }

  expect chosen_tiles(tab) == "Agnes | Green"
  for label in ["Brush Agnes", "Shade the green"] { tab.click(label) }
  expect chosen_tiles(tab) == ""
}

test "the right stallmate wins the third week, after the wrong one is undone" {
  tab = open_week(3)
  expect read(tab, ".calendar small") == "shade +1 | shade +2 | market"
  expect today(tab) == "Thu"
  pass_day(tab, [])
  pass_night(tab, [])
  expect today(tab) == "Fri"
  pass_day(tab, ["Brush Ember", "Shade the green"])
  expect read(tab, ".road-report") == "1 cow in the road"
  for _ in 0..2 { tab.click("Undo") }
  pass_night(tab, ["Duchess", "Hazel"])
  pass_day(tab, ["Brush Ember", "Shade the green"])
  expect read(tab, ".verdict p") == "You cleared the road in 2 days, and earn a blue ribbon."
}

test "the calendar shows each day's own weather" {
  tab = open_week(6)
  expect read(tab, ".calendar li:has([aria-label=cloudy]) b") == "Tue | Wed | Fri"
  expect read(tab, ".calendar li:has([aria-label=sunny]) b") == "Thu"
}

test "the planner gives today's worth of shade" {
  tab = open_week(3)
  expect read(tab, "[aria-label=Shade] h3 small") == "+1 today"
  pass_day(tab, [])
  pass_night(tab, [])
  expect read(tab, "[aria-label=Shade] h3 small") == "+2 today"
}

test "each morning, every part of the page goes by that day's weather" {
  set_time_limit(3m)
  number = each(3, 6, 7, 8)
  forecast = chapters[number - 1].week.forecast
  weekdays = ["Monday", "Tuesday", "Wednesday", "Thursday", "Friday"]
  tab = open_week(number)
  for day, weather in forecast {
    weekday = weekdays[5 - forecast.size + day]
    worth = match weather {
      :cloudy => 1
      :sunny => 2
      :scorching => 3
    }

    if day > 0 {
      pass_day(tab, [])
      pass_night(tab, [])
      tab.click("Diary")
      expect read(tab, ".diary:last-of-type p").contains("{weekday} dawns {weather.name},")
      tab.click("Close")
    }

    expect read(tab, "[aria-label=Shade] h3 small") == "+{worth} today"
    expect read(tab, "[aria-current=date] :is(b, small)")
      == "{weekday.first_bytes(3)} | shade +{worth}"
    expect tab.count(css("[aria-current=date] [aria-label={weather.name}]")) == 1
    expect (tab.count(css(".calendar .past")), tab.count(css(".map.{weather.name}"))) == (day, 1)
    tab.click("Shade the pond")
    expect read(tab, ".thoughts .part.shade") == "{worth}"
    expect read(tab, "[aria-label=Shade] h3 small") == "+{worth} today"
    tab.click("Shade the pond")
  }
}

test "the cows keep last night's stalls until they're changed" {
  tab = open_week(4)
  pass_day(tab, [])
  pass_night(tab, ["Agnes", "Hazel"])
  pass_day(tab, [])
  expect read(tab, "[aria-label='Stall 1'] .tile") == "Agnes | Hazel"
}

test "a half-made pair is dropped by Escape, or by picking the same cow again" {
  tab = open_week(3)
  pass_day(tab, [])
  tab.click("Pair Agnes")
  expect tab.is_visible("Now pick a stallmate for Agnes.")
  if each(true, false) { tab.press("escape") } else { tab.click("Pair Agnes") }
  tab.click("Pair Duchess")
  tab.click("Pair Hazel")
  expect read(tab, ".stall .tile")
    == "Agnes | Bramble | Hazel | Duchess | Ember | Fig | Gertie | Custard"
}

test "the longest week fits a phone, and its map can be tapped when zoomed" {
  set_time_limit(2m)
  tab = open_week(8)
  tab.resize(360, 740)
  expect not tab.overflows_horizontally(css("html"))
  pass_day(tab, ["Brush Fig"])
  expect not tab.overflows_horizontally(css("html"))
  tab.click("Zoom in")
  tab.click("Duchess, at the crossroads")
  expect read(tab, ".thoughts h2") == "Duchess loves cobbles"
}

test "a double click passes only one day" {
  set_time_limit(2m)
  tab = open_week(8)
  tab.double_click("Let the day pass")
  wait(10s)
  expect today(tab) == "Mon"
  expect tab.is_visible("Say good night")
}

test "random clicks never break the page" {
  set_time_limit(3m)
  open_week(4).run_random_steps(60)
}
