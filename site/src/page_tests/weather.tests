// The calendar, and each other part of the page that goes by the day's weather.
import test_tabs { css }
import ../rules/season { set_weeks }
import ./helpers { open_week, pass_day, pass_night, read }

with test_tabs

test "the calendar shows each day's own weather" {
  tab = open_week(6)
  expect read(tab, ".calendar li:has([aria-label=cloudy]) b") == "Tue | Wed | Fri"
  expect read(tab, ".calendar li:has([aria-label=sunny]) b") == "Thu"
}

test "the planner gives today's worth of shade" {
  tab = open_week(3)
  expect read(tab, "[aria-label=Shade] h3 small") == "+1 today"
  pass_day(tab, [])
  pass_night(tab, [])
  expect read(tab, "[aria-label=Shade] h3 small") == "+2 today"
}

test "each morning, every part of the page goes by that day's weather" {
  set_time_limit(3m)
  number = each(3, 6, 7, 8)
  forecast = set_weeks[number - 1].puzzle.forecast
  weekdays = ["Monday", "Tuesday", "Wednesday", "Thursday", "Friday"]
  tab = open_week(number)
  for day, weather in forecast {
    weekday = weekdays[5 - forecast.size + day]
    worth = match weather {
      :cloudy => 1
      :sunny => 2
      :scorching => 3
    }

    if day > 0 {
      pass_day(tab, [])
      pass_night(tab, [])
      tab.click("Diary")
      expect read(tab, ".diary:last-of-type p").contains("{weekday} dawns {weather.name},")
      tab.click("Close")
    }

    expect read(tab, "[aria-label=Shade] h3 small") == "+{worth} today"
    expect read(tab, "[aria-current=date] :is(b, small)")
      == "{weekday.first_bytes(3)} | shade +{worth}"
    expect tab.count(css("[aria-current=date] [aria-label={weather.name}]")) == 1
    expect (tab.count(css(".calendar .past")), tab.count(css(".map.{weather.name}"))) == (day, 1)
    tab.click("Shade the pond")
    expect read(tab, ".thoughts .part.shade") == "{worth}"
    expect read(tab, "[aria-label=Shade] h3 small") == "+{worth} today"
    tab.click("Shade the pond")
  }
}
