// Choosing the brush, the shade and the stalls, and how long a half-made plan lasts.
import test_tabs { open_tab, wait }
import ./helpers {
  chosen_tiles, open_week, pass_day, pass_night, pick_in_weeks, read, today, week_button,
}

with test_tabs

test "there's one brush and one parasol, and a second press puts each away" {
  tab = open_tab("/")
  for label in ["Brush Fig", "Brush Agnes", "Shade the pond", "Shade the green"] {
    tab.click(label)
  }

  expect chosen_tiles(tab) == "Agnes | Green"
  for label in ["Brush Agnes", "Shade the green"] { tab.click(label) }
  expect chosen_tiles(tab) == ""
}

test "the right stallmate wins the third week, after the wrong one is undone" {
  tab = open_week(3)
  expect read(tab, ".calendar small") == "shade +1 | shade +2 | market"
  expect today(tab) == "Thu"
  pass_day(tab, [])
  pass_night(tab, [])
  expect today(tab) == "Fri"
  pass_day(tab, ["Brush Ember", "Shade the green"])
  expect read(tab, ".road-report") == "1 cow in the road"
  for _ in 0..2 { tab.click("Undo") }
  pass_night(tab, ["Duchess", "Hazel"])
  pass_day(tab, ["Brush Ember", "Shade the green"])
  expect read(tab, ".verdict p") == "You cleared the road in 2 days, and earn a blue ribbon."
}

test "the cows keep last night's stalls until they're changed" {
  tab = open_week(4)
  pass_day(tab, [])
  pass_night(tab, ["Agnes", "Hazel"])
  pass_day(tab, [])
  expect read(tab, "[aria-label='Stall 1'] .tile") == "Agnes | Hazel"
}

test "a half-made pair is dropped by Escape, or by picking the same cow again" {
  tab = open_week(3)
  pass_day(tab, [])
  tab.click("Pair Agnes")
  expect tab.is_visible("Now pick a stallmate for Agnes.")
  if each(true, false) { tab.press("escape") } else { tab.click("Pair Agnes") }
  tab.click("Pair Duchess")
  tab.click("Pair Hazel")
  expect read(tab, ".stall .tile")
    == "Agnes | Bramble | Hazel | Duchess | Ember | Fig | Gertie | Custard"
}

test "a double click passes only one day" {
  set_time_limit(2m)
  tab = open_week(8)
  tab.double_click("Let the day pass")
  wait(10s)
  expect today(tab) == "Mon"
  expect tab.is_visible("Say good night")
}

test "reading the rules or an empty diary leaves a half-made plan as it was" {
  tab = open_week(1)
  tab.click("Brush Fig")
  tab.click("Rules")
  expect tab.is_visible("Each cow picks her own spot")
  tab.press("escape")
  tab.click("Diary")
  expect read(tab, "dialog p").starts_with("Nothing has happened yet.")
  tab.click("Close")
  expect chosen_tiles(tab) == "Fig"
}

test "a half-made plan waits for its own game, and is dropped if that's left for another" {
  set_time_limit(2m)
  tab = open_week(4)
  for label in ["Brush Fig", "Shade the rickyard"] { tab.click(label) }
  pick_in_weeks(tab, "Start a summer")
  expect chosen_tiles(tab) == ""
  pass_day(tab, [])
  for label in ["Pair Agnes", "Pair Hazel"] { tab.click(label) }
  pick_in_weeks(tab, week_button(4))
  expect chosen_tiles(tab) == "Fig | Rickyard"
  pick_in_weeks(tab, "Go on with the summer")
  expect read(tab, "[aria-label='Stall 1'] .tile") == "Agnes | Hazel"
  pick_in_weeks(tab, week_button(6))
  expect chosen_tiles(tab) == ""
}

test "starting an unplayed summer afresh drops its plan, and not the week's" {
  tab = open_week(4)
  tab.click("Brush Fig")
  pick_in_weeks(tab, "Start a summer")
  tab.click("Brush Agnes")
  pick_in_weeks(tab, "Start afresh")
  expect chosen_tiles(tab) == ""
  pick_in_weeks(tab, week_button(4))
  expect chosen_tiles(tab) == "Fig"
}
