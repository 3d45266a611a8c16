// The claims on Progress can't stop the page from saving a whole new one, so these look for that.
import test_tabs { wait }
import ./helpers { open_week, pass_day, week_button, weeks_with_ribbons }

with test_tabs

test "a ribbon outlasts each way of leaving its week" {
  set_time_limit(2m)
  tab = open_week(2)
  pass_day(tab, ["Brush Custard", "Shade the sandpit"])
  way = each("Undo", "Play it again", "Next week", "Surprise me", week_button(8))
  if tab.count(way) == 0 { tab.click("Weeks") }
  tab.click(way)
  wait(2s)
  expect tab.is_visible("Let the day pass")
  expect weeks_with_ribbons(tab) == "2. A Friend of a Friend"
}
