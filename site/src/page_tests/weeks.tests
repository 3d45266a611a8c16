// Picking a week or the summer in Weeks, and the question before either is thrown away.
import test_tabs { BrowserTab, css, wait }
import ../rules/samples { good_weeks, idle_week, monday_following, summer_of }
import ../rules/season { set_weeks }
import ./helpers {
  chosen_tiles, open_summer, open_surprise, open_week, pass_day, pass_days, pick_in_weeks, read,
  showing, week_button,
}

with test_tabs

test "the list of weeks shows each one's size and ribbon, and starts any of them" {
  tab = open_week(2)
  pass_day(tab, ["Brush Custard", "Shade the sandpit"])
  tab.click("Weeks")
  expect read(tab, ".set-week:has(.ribbon-blue) b") == "2. A Friend of a Friend"
  expect tab.texts(css(".set-week small"))[7] == "7 cows to move, 5 days"
  tab.click(week_button(4))
  expect read(tab, ".introduction h2") == "Week 4: Heat Wave"
  expect tab.count(css("dialog")) == 0
}

test "picking the week that's under way doesn't restart it" {
  tab = open_week(3)
  pass_day(tab, [])
  tab.click("Weeks")
  tab.click(css(".set-week[aria-current=true]"))
  expect tab.is_visible("Say good night")
}

test "picking the week that's been won starts it again unasked, and keeps its ribbon" {
  tab = open_week(1)
  pass_day(tab, ["Brush Ember", "Shade the green"])
  expect read(tab, ".thoughts :is(h2, header p)")
    == "Ember loves sand | She ended the week at the green."
  pick_in_weeks(tab, week_button(1))
  expect showing(tab) == "Week 1: Let Sleeping Cows Lie, Fri morning"
  expect (read(tab, ".road-report"), chosen_tiles(tab)) == ("2 cows in the road", "")
  expect read(tab, ".thoughts h2") == "Duchess loves cobbles"
  tab.click("Weeks")
  expect read(tab, ".set-week:has(.ribbon-blue) b") == "1. Let Sleeping Cows Lie"
}

test "going to another week picks the cow who begins it in the crossroads" {
  tab = open_summer(summer_of(good_weeks[..1]))
  for label in ["About Fig", "Next week"] { tab.click(label) }
  expect read(tab, ".thoughts h2") == "Custard loves straw"
  tab.click("About Fig")
  expect read(tab, ".thoughts h2") == "Fig loves mud"
  pick_in_weeks(tab, week_button(3))
  expect read(tab, ".thoughts h2") == "Duchess loves cobbles"
  pick_in_weeks(tab, "Go on with the summer")
  expect read(tab, ".thoughts h2") == "Custard loves straw"
}

test "a week that's under way is kept unless the player agrees to leave it" {
  tab = open_week(6)
  pass_day(tab, ["Brush Fig"])
  for label in ["Pair Agnes", "Pair Hazel"] { tab.click(label) }
  (screen, saved) = (tab.screen(), tab.stored(:local, "progress"))
  pick_in_weeks(tab, each("Surprise me", week_button(2)))
  expect tab.stored(:local, "progress") == saved
  if each(true, false) { tab.click("Keep playing") } else { tab.press("escape") }
  expect (tab.screen(), tab.stored(:local, "progress")) == (screen, saved)
  expect tab.is_focused("Weeks")
}

test "agreeing to leave a week begins the one that was picked, even in the middle of a day" {
  tab = open_week(6)
  (pick, title) =
    each((css(".surprise button"), "A Surprise Week"), (week_button(3), "Week 3: Stallmates"))
  for label in ["Let the day pass", "Weeks"] { tab.click(label) }
  tab.click(pick)
  wait(1s)
  tab.click("Leave it")
  expect read(tab, ".introduction h2") == title
  expect tab.is_visible("Let the day pass") and tab.is_disabled("Undo")
}

test "closing the list calls off a surprise week" {
  tab = open_week(1)
  for label in ["Weeks", "Surprise me", "Close"] { tab.click(label) }
  wait(2s)
  expect read(tab, ".introduction h2") == "Week 1: Let Sleeping Cows Lie"
}

test "a surprise week's introduction gives its solution's days, and not the days that it has" {
  tab = open_surprise(set_weeks[3].puzzle)
  expect read(tab, ".calendar b") == "Wed | Thu | Fri | Sat"
  expect read(tab, ".introduction p")
    == "The herd has made new friends. Clear the road in 2 days for a blue ribbon."
}

test "going between a week and the summer asks nothing, but throwing either away does" {
  set_time_limit(2m)
  tab = open_week(4)
  pass_day(tab, [])
  pick_in_weeks(tab, "Start a summer")
  pass_day(tab, [])
  tab.reload()
  expect showing(tab) == "Summer, Week 1 of 5, Mon evening"
  for (target, question) in [
    (week_button(2), "Leave set week 4 unfinished?"),
    ("Surprise me", "Leave set week 4 unfinished?"),
    ("Start afresh", "Leave your summer for a new one?"),
  ] {
    pick_in_weeks(tab, target)
    expect showing(tab) == question
    tab.click("Keep playing")
    expect showing(tab) == "Summer, Week 1 of 5, Mon evening"
  }

  pick_in_weeks(tab, week_button(4))
  expect showing(tab) == "Week 4: Heat Wave, Wed evening"
  tab.reload()
  expect showing(tab) == "Week 4: Heat Wave, Wed evening"
  pick_in_weeks(tab, "Start afresh")
  expect showing(tab) == "Leave your summer for a new one?"
  tab.click("Keep playing")
  pick_in_weeks(tab, "Go on with the summer")
  expect showing(tab) == "Summer, Week 1 of 5, Mon evening"
}

test "agreeing to throw away the one that isn't on show keeps the other" {
  set_time_limit(2m)
  tab = open_summer(monday_following(good_weeks[..1]))
  pick_in_weeks(tab, week_button(4))
  pass_day(tab, [])
  pick_in_weeks(tab, "Go on with the summer")
  pick_in_weeks(tab, week_button(6))
  tab.click("Leave it")
  pass_day(tab, [])
  pick_in_weeks(tab, "Go on with the summer")
  expect showing(tab) == "Summer, Week 2 of 5, Mon morning"
  pick_in_weeks(tab, week_button(6))
  pick_in_weeks(tab, "Start afresh")
  tab.click("Leave it")
  expect showing(tab) == "Summer, Week 1 of 5, Mon morning"
  pick_in_weeks(tab, week_button(6))
  expect showing(tab) == "Week 6: Gray Skies, Tue evening"
}

fn warning(tab: BrowserTab) -> Text { read(tab, "[role=alertdialog] p") }

test "a surprise week that's undone to its start is kept unless the player agrees to leave it" {
  set_time_limit(2m)
  tab = open_week(1)
  pick_in_weeks(tab, "Surprise me")
  pass_day(tab, [])
  pick_in_weeks(tab, week_button(2))
  expect warning(tab) == "You'll lose the days that you've played in it, but not your ribbons."
  for label in ["Keep playing", "Undo"] { tab.click(label) }
  surprise = tab.screen()
  pick_in_weeks(tab, week_button(2))
  expect showing(tab) == "Leave this week?"
  expect warning(tab) == "You'll lose this surprise week, but not your ribbons."
  tab.click("Keep playing")
  expect tab.screen() == surprise
  pick_in_weeks(tab, week_button(2))
  tab.click("Leave it")
  expect showing(tab) == "Week 2: A Friend of a Friend, Fri morning"
  pick_in_weeks(tab, week_button(3))
  expect showing(tab) == "Week 3: Stallmates, Thu morning"
}

test "an unplayed surprise week can be left for the summer, but isn't replaced unasked from there" {
  set_time_limit(2m)
  tab = open_week(1)
  pick_in_weeks(tab, "Surprise me")
  tab.reload()
  surprise = tab.screen()
  pick_in_weeks(tab, "Start a summer")
  expect showing(tab) == "Summer, Week 1 of 5, Mon morning"
  pick_in_weeks(tab, "Surprise me")
  expect showing(tab) == "Leave your surprise week unfinished?"
  expect warning(tab) == "You'll lose this surprise week, but not your ribbons."
  tab.click("Keep playing")
  pick_in_weeks(tab, "Go back to your surprise week")
  expect tab.screen() == surprise
}

test "a surprise week that's lost is left unasked, unless it's been started again" {
  tab = open_surprise(set_weeks[2].puzzle)
  pass_days(tab, idle_week[..2])
  starts_again = each(false, true)
  if starts_again {
    tab.click("Start the week again")
    expect showing(tab) == "A Surprise Week, Thu morning"
  }

  pick_in_weeks(tab, week_button(2))
  expect (showing(tab), warning(tab))
    == if starts_again {
      ("Leave this week?", "You'll lose this surprise week, but not your ribbons.")
    } else {
      ("Week 2: A Friend of a Friend, Fri morning", "")
    }
}

test "a summer is unfinished at the end of its fourth week, but not of its fifth" {
  weeks = each(4, 5)
  tab = open_summer(summer_of(good_weeks[..weeks]))
  pick_in_weeks(tab, "Start afresh")
  expect tab.is_visible("Leave it") == (weeks == 4)
}

test "a surprise week, or a set week that's over, is as it was after a visit to the summer" {
  set_time_limit(2m)
  tab = open_week(1)
  is_surprise = each(true, false)
  if is_surprise { pick_in_weeks(tab, "Surprise me") }
  pass_day(tab, [])
  before = tab.screen()
  pick_in_weeks(tab, "Start a summer")
  pass_day(tab, [])
  pick_in_weeks(tab, if is_surprise { "Go back to your surprise week" } else { week_button(1) })
  expect tab.screen() == before
}
