import test_tabs { css, wait }
import ./helpers { open_week, pass_day, pass_night, read }

with test_tabs

test "the list of weeks shows each one's size and ribbon, and starts any of them" {
  tab = open_week(2)
  pass_day(tab, ["Brush Custard", "Shade the sandpit"])
  tab.click("Weeks")
  expect read(tab, ".chapter:has(.ribbon-blue) b") == "2. A Friend of a Friend"
  expect tab.texts(css(".chapter small"))[7] == "7 cows to move, 5 days"
  tab.click(css("li:nth-child(4) > .chapter"))
  expect read(tab, ".introduction h2") == "Week 4: Heat Wave"
  expect tab.count(css("dialog")) == 0
}

test "picking the week that's under way doesn't restart it" {
  tab = open_week(3)
  pass_day(tab, [])
  tab.click("Weeks")
  tab.click(css(".chapter[aria-current=true]"))
  expect tab.is_visible("Say good night")
}

test "a surprise week is the same after a reload" {
  tab = open_week(1)
  tab.click("Weeks")
  tab.click("Surprise me")
  wait(2s)
  expect read(tab, ".introduction h2") == "A Surprise Week"
  expect tab.count(css("dialog")) == 0
  before = tab.screen()
  tab.reload()
  expect tab.screen() == before
}

test "closing the list calls off a surprise week" {
  tab = open_week(1)
  for label in ["Weeks", "Surprise me", "Close"] { tab.click(label) }
  wait(2s)
  expect read(tab, ".introduction h2") == "Week 1: Let Sleeping Cows Lie"
}
