// The claims on Progress can't stop the page from saving a whole new one, so these look for that.
import json
import test_tabs { BrowserTab, css, open_tab, wait }
import ./helpers { open_week, pass_day, read, week_button }
import ../rules/progress { Progress }
import ../rules/season { chapters }

with test_tabs

fn win_second_week() -> BrowserTab {
  tab = open_week(2)
  pass_day(tab, ["Brush Custard", "Shade the sandpit"])
  tab
}

fn weeks_with_ribbons(tab: BrowserTab) -> Text {
  tab.reload()
  tab.click("Weeks")
  read(tab, ".chapter:has(.ribbon-blue) b")
}

test "a ribbon outlasts each way of leaving its week" {
  set_time_limit(2m)
  tab = win_second_week()
  way = each("Undo", "Play it again", "Next week", "Surprise me", week_button(8))
  if tab.count(way) == 0 { tab.click("Weeks") }
  tab.click(way)
  wait(2s)
  expect tab.is_visible("Let the day pass")
  expect weeks_with_ribbons(tab) == "2. A Friend of a Friend"
}

test "a tab that hasn't heard of another tab's ribbon doesn't erase it" {
  tab = win_second_week()
  var theirs = json.decode<Progress>(tab.stored(:local, "progress") else "")
  theirs.begin(:chapter(0))
  theirs.play(chapters[0].week.solution[0])
  tab.store(:local, "progress", json.encode(theirs), is_heard: false)
  tab.click(each("Undo", "Play it again", "Next week"))
  expect weeks_with_ribbons(tab) == "1. Let Sleeping Cows Lie | 2. A Friend of a Friend"
}

test "a win keeps its ribbon when another tab undoes it while it's being acted out" {
  tab = open_week(1)
  other = open_tab("/")
  for label in ["Brush Ember", "Shade the green", "Let the day pass"] { tab.click(label) }
  wait(2s)
  other.click("Undo")
  wait(2s)
  expect tab.is_visible("Ember, at Mill Lane") and tab.is_visible("Let the day pass")
  expect weeks_with_ribbons(tab) == "1. Let Sleeping Cows Lie"
}
