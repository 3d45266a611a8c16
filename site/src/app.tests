import test_tabs { css, open_tab, wait }
import ./page_tests/helpers {
  chosen_tiles, open_saved, open_week, pass_day, pass_night, read, saved_week, today,
}
import ./rules/season { chapters }

with test_tabs

test "the page opens on the first week" {
  tab = open_tab("/")
  expect read(tab, ".introduction h2") == "Week 1: Let Sleeping Cows Lie"
  expect (tab.count(css(".cow")), tab.count(css(".cart"))) == (8, 3)
  expect read(tab, ".road-report") == "2 cows in the road"
}

test "doing what the first clue says wins the week" {
  set_time_limit(2m)
  tab = open_tab("/")
  pass_day(tab, ["Brush Ember", "Shade the green"])
  expect read(tab, ".road-report") == "The road is clear"
  expect read(tab, ".verdict p") == "You cleared the road in 1 day, and earn a blue ribbon."
  tab.click("Next week")
  expect read(tab, ".introduction h2") == "Week 2: A Friend of a Friend"
  expect chosen_tiles(tab) == ""
}

test "a lost week names the cows in the road, and Friday can be tried again" {
  tab = open_tab("/")
  pass_day(tab, ["Brush Fig", "Shade the pond"])
  expect read(tab, ".verdict p") == "Friday is over, with Duchess and Ember still in the road."
  tab.click("Try Friday again")
  expect chosen_tiles(tab) == "Fig | Pond"
  expect tab.is_disabled("Undo")
}

test "there's one brush and one parasol, and a second press puts each away" {
  tab = open_tab("/")
  for label in ["Brush Fig", "Brush Agnes", "Shade the pond", "Shade the green"] {
    tab.click(label)
  }

  expect chosen_tiles(tab) == "Agnes | Green"
  for label in ["Brush Agnes", "Shade the green"] { tab.click(label) }
  expect chosen_tiles(tab) == ""
}

test "the right stallmate wins the third week, after the wrong one is undone" {
  tab = open_week(3)
  expect read(tab, ".calendar small") == "shade +1 | shade +2 | market"
  expect today(tab) == "Thu"
  pass_day(tab, [])
  pass_night(tab, [])
  expect today(tab) == "Fri"
  pass_day(tab, ["Brush Ember", "Shade the green"])
  expect read(tab, ".road-report") == "1 cow in the road"
  for _ in 0..2 { tab.click("Undo") }
  pass_night(tab, ["Duchess", "Hazel"])
  pass_day(tab, ["Brush Ember", "Shade the green"])
  expect read(tab, ".verdict p") == "You cleared the road in 2 days, and earn a blue ribbon."
}

test "the calendar shows each day's own weather" {
  tab = open_week(6)
  expect read(tab, ".calendar li:has([aria-label=cloudy]) b") == "Tue | Wed | Fri"
  expect read(tab, ".calendar li:has([aria-label=sunny]) b") == "Thu"
}

test "the planner gives today's worth of shade" {
  tab = open_week(3)
  expect read(tab, "[aria-label=Shade] h3 small") == "+1 today"
  pass_day(tab, [])
  pass_night(tab, [])
  expect read(tab, "[aria-label=Shade] h3 small") == "+2 today"
}

test "each morning, every part of the page goes by that day's weather" {
  set_time_limit(3m)
  number = each(3, 6, 7, 8)
  forecast = chapters[number - 1].week.forecast
  weekdays = ["Monday", "Tuesday", "Wednesday", "Thursday", "Friday"]
  tab = open_week(number)
  for day, weather in forecast {
    weekday = weekdays[5 - forecast.size + day]
    worth = match weather {
      :cloudy => 1
      :sunny => 2
      :scorching => 3
    }

    if day > 0 {
      pass_day(tab, [])
      pass_night(tab, [])
      tab.click("Diary")
      expect read(tab, ".diary:last-of-type p").contains("{weekday} dawns {weather.name},")
      tab.click("Close")
    }

    expect read(tab, "[aria-label=Shade] h3 small") == "+{worth} today"
    expect read(tab, "[aria-current=date] :is(b, small)")
      == "{weekday.first_bytes(3)} | shade +{worth}"
    expect tab.count(css("[aria-current=date] [aria-label={weather.name}]")) == 1
    expect (tab.count(css(".calendar .past")), tab.count(css(".map.{weather.name}"))) == (day, 1)
    tab.click("Shade the pond")
    expect read(tab, ".thoughts .part.shade") == "{worth}"
    expect read(tab, "[aria-label=Shade] h3 small") == "+{worth} today"
    tab.click("Shade the pond")
  }
}

test "the cows keep last night's stalls until they're changed" {
  tab = open_week(4)
  pass_day(tab, [])
  pass_night(tab, ["Agnes", "Hazel"])
  pass_day(tab, [])
  expect read(tab, "[aria-label='Stall 1'] .tile") == "Agnes | Hazel"
}

test "a half-made pair is dropped by Escape, or by picking the same cow again" {
  tab = open_week(3)
  pass_day(tab, [])
  tab.click("Pair Agnes")
  expect tab.is_visible("Now pick a stallmate for Agnes.")
  if each(true, false) { tab.press("escape") } else { tab.click("Pair Agnes") }
  tab.click("Pair Duchess")
  tab.click("Pair Hazel")
  expect read(tab, ".stall .tile")
    == "Agnes | Bramble | Hazel | Duchess | Ember | Fig | Gertie | Custard"
}

test "a week in progress outlasts a reload, and another tab follows it" {
  set_time_limit(2m)
  tab = open_week(3)
  other = open_tab("/")
  other.click("Brush Fig")
  pass_day(tab, ["Brush Ember"])
  pass_night(tab, [])
  tab.reload()
  for window in [tab, other] {
    expect read(window, "[aria-current=date] b, .road-report") == "Fri | 1 cow in the road"
    expect chosen_tiles(window) == ""
  }
}

test "whatever a tab was in the middle of, it follows another's save as a fresh tab would" {
  set_time_limit(5m)
  tab = open_week(4)
  fresh = open_tab("/")
  is_evening = each(false, true)
  if is_evening { pass_day(tab, []) }

  // A tab keeps its selected cow, so this ends on the one that a fresh tab starts with.
  for name in ["Agnes", "Fig", "Duchess"] {
    tab.click(if is_evening { "Pair {name}" } else { "Brush {name}" })
  }

  has_hint = each(false, true)
  if has_hint { tab.click("Hint") }
  fresh.store(:local, "progress", saved_week(3, chapters[2].week.solution[..each(1, 2, 3)]))
  fresh.reload()
  if has_hint and fresh.is_enabled("Hint") { fresh.click("Hint") }
  wait(1s)
  expect tab.screen() == fresh.screen()
}

test "a tab that missed another's save catches up, and doesn't play or undo in that game" {
  tab = open_week(6)
  pass_day(tab, [])
  pass_night(tab, [])
  number = each(6, 8)
  theirs = saved_week(number, chapters[number - 1].week.solution[..4])
  tab.store(:local, "progress", theirs, is_heard: false)
  tab.click(each("Let the day pass", "Undo"))
  wait(1s)
  expect tab.stored(:local, "progress") == theirs
  expect tab.screen() == open_tab("/").screen()
}

test "Next week, in a tab that missed a save, doesn't wipe the other tab's week" {
  tab = open_week(5)
  pass_day(tab, ["Brush Ember", "Shade the pond"])
  theirs = saved_week(6, chapters[5].week.solution[..4])
  tab.store(:local, "progress", theirs, is_heard: false)
  tab.click("Next week")
  expect tab.stored(:local, "progress") == theirs
  expect read(tab, ".introduction h2, [aria-current=date] b") == "Thu | Week 6: Gray Skies"
}

test "a week of several days can be played and undone when the browser won't save it" {
  tab = open_week(3)
  tab.set_storage_full(true)
  pass_day(tab, [])
  pass_night(tab, [])
  tab.click("Undo")
  pass_night(tab, ["Duchess", "Hazel"])
  pass_day(tab, ["Brush Ember", "Shade the green"])
  expect read(tab, ".verdict p") == "You cleared the road in 2 days, and earn a blue ribbon."
}

test "the game can be played when the browser won't save it" {
  tab = open_week(1)
  tab.set_storage_full(true)
  pass_day(tab, ["Brush Ember", "Shade the green"])
  expect read(tab, ".road-report") == "The road is clear"
}

test "a game that was saved before there were summers opens with its days and ribbons" {
  saved = `{"choice":{"chapter":3},"steps":[{"day":{"brushed":"bramble","shaded":"rickyard"}},`
    + `{"night":{"berths":[0,7,2,3,4,5,6,1]}}],"ribbons":["blue","unearned","red","unearned",`
    + `"unearned","unearned","unearned","unearned"]}`
  tab = open_saved(saved)
  expect read(tab, ".introduction h2, [aria-current=date] b") == "Thu | Week 4: Heat Wave"
  pass_day(tab, [])
  expect read(tab, "[aria-label='Stall 1'] .tile") == "Agnes | Hazel"
  tab.click("Weeks")
  expect read(tab, ".chapter:has(.ribbon-blue) b") == "1. Let Sleeping Cows Lie"
  expect read(tab, ".chapter:has(.ribbon-red) b") == "3. Stallmates"
}

test "a damaged save starts the season afresh" {
  tab = open_week(3)
  tab.store(:local, "progress", each("moo", `{"choice":{"chapter":99}}`))
  tab.reload()
  expect read(tab, ".introduction h2") == "Week 1: Let Sleeping Cows Lie"
}

test "the longest week fits a phone, and its map can be tapped when zoomed" {
  set_time_limit(2m)
  tab = open_week(8)
  tab.resize(360, 740)
  expect not tab.overflows_horizontally(css("html"))
  pass_day(tab, ["Brush Fig"])
  expect not tab.overflows_horizontally(css("html"))
  tab.click("Zoom in")
  tab.click("Duchess, at the crossroads")
  expect read(tab, ".thoughts h2") == "Duchess loves cobbles"
}

test "a double click passes only one day" {
  set_time_limit(2m)
  tab = open_week(8)
  tab.double_click("Let the day pass")
  wait(10s)
  expect today(tab) == "Mon"
  expect tab.is_visible("Say good night")
}

test "random clicks never break the page" {
  set_time_limit(3m)
  open_week(4).run_random_steps(60)
}
