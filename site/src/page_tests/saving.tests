// Goes between a summer and the week that's saved beside it, in one tab and in two.
import random
import test_tabs { BrowserTab, css, open_tab, wait }
import ./helpers {
  chosen_tiles, open_summer, open_week, pass_day, pass_days, pass_night, pick_in_weeks, read,
  saved_summer, today, week_button,
}
import ../rules/resting { pastures }
import ../rules/samples { good_weeks, idle_week, monday_following, summer_of }
import ../rules/search { random_cow }

with test_tabs

// What's on show, or the question that's being asked.
fn showing(tab: BrowserTab) -> Text {
  if tab.is_visible("Leave it") { return read(tab, "[role=alertdialog] h2") }
  time = if tab.is_visible("Say good night") { "evening" } else { "morning" }
  "{read(tab, ".introduction h2")}, {today(tab)} {time}"
}

test "going between a week and the summer asks nothing, but throwing either away does" {
  set_time_limit(2m)
  tab = open_week(4)
  pass_day(tab, [])
  pick_in_weeks(tab, "Start a summer")
  pass_day(tab, [])
  tab.reload()
  expect showing(tab) == "Summer, Week 1 of 5, Mon evening"
  for (target, question) in [
    (week_button(2), "Leave set week 4 unfinished?"),
    ("Surprise me", "Leave set week 4 unfinished?"),
    ("Start afresh", "Leave your summer for a new one?"),
  ] {
    pick_in_weeks(tab, target)
    expect showing(tab) == question
    tab.click("Keep playing")
    expect showing(tab) == "Summer, Week 1 of 5, Mon evening"
  }

  pick_in_weeks(tab, week_button(4))
  expect showing(tab) == "Week 4: Heat Wave, Wed evening"
  tab.reload()
  expect showing(tab) == "Week 4: Heat Wave, Wed evening"
  pick_in_weeks(tab, "Start afresh")
  expect showing(tab) == "Leave your summer for a new one?"
  tab.click("Keep playing")
  pick_in_weeks(tab, "Go on with the summer")
  expect showing(tab) == "Summer, Week 1 of 5, Mon evening"
}

test "agreeing to throw away the one that isn't on show keeps the other" {
  set_time_limit(2m)
  tab = open_summer(monday_following(good_weeks[..1]))
  pick_in_weeks(tab, week_button(4))
  pass_day(tab, [])
  pick_in_weeks(tab, "Go on with the summer")
  pick_in_weeks(tab, week_button(6))
  tab.click("Leave it")
  pass_day(tab, [])
  pick_in_weeks(tab, "Go on with the summer")
  expect showing(tab) == "Summer, Week 2 of 5, Mon morning"
  pick_in_weeks(tab, week_button(6))
  pick_in_weeks(tab, "Start afresh")
  tab.click("Leave it")
  expect showing(tab) == "Summer, Week 1 of 5, Mon morning"
  pick_in_weeks(tab, week_button(6))
  expect showing(tab) == "Week 6: Gray Skies, Tue evening"
}

fn warning(tab: BrowserTab) -> Text { read(tab, "[role=alertdialog] p") }

test "a surprise week that's undone to its start is kept unless the player agrees to leave it" {
  set_time_limit(2m)
  tab = open_week(1)
  pick_in_weeks(tab, "Surprise me")
  pass_day(tab, [])
  pick_in_weeks(tab, week_button(2))
  expect warning(tab) == "You'll lose the days that you've played in it, but not your ribbons."
  for label in ["Keep playing", "Undo"] { tab.click(label) }
  surprise = tab.screen()
  pick_in_weeks(tab, week_button(2))
  expect showing(tab) == "Leave this week?"
  expect warning(tab) == "You'll lose this surprise week, but not your ribbons."
  tab.click("Keep playing")
  expect tab.screen() == surprise
  pick_in_weeks(tab, week_button(2))
  tab.click("Leave it")
  expect showing(tab) == "Week 2: A Friend of a Friend, Fri morning"
  pick_in_weeks(tab, week_button(3))
  expect showing(tab) == "Week 3: Stallmates, Thu morning"
}

test "an unplayed surprise week can be left for the summer, but isn't replaced unasked from there" {
  set_time_limit(2m)
  tab = open_week(1)
  pick_in_weeks(tab, "Surprise me")
  tab.reload()
  surprise = tab.screen()
  pick_in_weeks(tab, "Start a summer")
  expect showing(tab) == "Summer, Week 1 of 5, Mon morning"
  pick_in_weeks(tab, "Surprise me")
  expect showing(tab) == "Leave your surprise week unfinished?"
  expect warning(tab) == "You'll lose this surprise week, but not your ribbons."
  tab.click("Keep playing")
  pick_in_weeks(tab, "Go back to your surprise week")
  expect tab.screen() == surprise
}

test "a summer is unfinished at the end of its fourth week, but not of its fifth" {
  weeks = each(4, 5)
  tab = open_summer(summer_of(good_weeks[..weeks]))
  pick_in_weeks(tab, "Start afresh")
  expect tab.is_visible("Leave it") == (weeks == 4)
}

test "a surprise week, or a set week that's over, is as it was after a visit to the summer" {
  set_time_limit(2m)
  tab = open_week(1)
  is_surprise = each(true, false)
  if is_surprise { pick_in_weeks(tab, "Surprise me") }
  pass_day(tab, [])
  before = tab.screen()
  pick_in_weeks(tab, "Start a summer")
  pass_day(tab, [])
  pick_in_weeks(tab, if is_surprise { "Go back to your surprise week" } else { week_button(1) })
  expect tab.screen() == before
}

test "a half-made plan waits for its own game, and is dropped if that's left for another" {
  set_time_limit(2m)
  tab = open_week(4)
  for label in ["Brush Fig", "Shade the rickyard"] { tab.click(label) }
  pick_in_weeks(tab, "Start a summer")
  expect chosen_tiles(tab) == ""
  pass_day(tab, [])
  for label in ["Pair Agnes", "Pair Hazel"] { tab.click(label) }
  pick_in_weeks(tab, week_button(4))
  expect chosen_tiles(tab) == "Fig | Rickyard"
  pick_in_weeks(tab, "Go on with the summer")
  expect read(tab, "[aria-label='Stall 1'] .tile") == "Agnes | Hazel"
  pick_in_weeks(tab, week_button(6))
  expect chosen_tiles(tab) == ""
}

test "starting an unplayed summer afresh drops its plan, and not the week's" {
  tab = open_week(4)
  tab.click("Brush Fig")
  pick_in_weeks(tab, "Start a summer")
  tab.click("Brush Agnes")
  pick_in_weeks(tab, "Start afresh")
  expect chosen_tiles(tab) == ""
  pick_in_weeks(tab, week_button(4))
  expect chosen_tiles(tab) == "Fig"
}

test "a tab that missed a visit to the summer keeps its plan as it catches up" {
  tab = open_week(1)
  tab.click("Brush Fig")
  tab.store(:local, "progress", saved_summer(summer_of([idle_week])), is_heard: false)
  tab.click("Let the day pass")
  expect read(tab, ".introduction h2") == "Summer, Week 1 of 5"
  pick_in_weeks(tab, week_button(1))
  expect chosen_tiles(tab) == "Fig"
}

fn stalls(tab: BrowserTab) -> Text { read(tab, ".stall .tile").replace(" | ", " ") }

test "a tab keeps its own stalls while another visits the summer, until that one plays on" {
  set_time_limit(2m)
  (first, second) = (open_week(4), open_tab("/"))
  pass_day(first, [])
  for name in ["Agnes", "Hazel", "Custard", "Fig"] { first.click("Pair {name}") }
  for target in ["Start a summer", week_button(4)] { pick_in_weeks(second, target) }
  expect stalls(first) == "Agnes Hazel Custard Fig Ember Duchess Gertie Bramble"
  expect stalls(second).starts_with("Agnes Bramble")
  pass_night(second, [])
  pass_day(second, [])
  expect stalls(first).starts_with("Agnes Bramble")
}

test "a tab keeps a plan for the week and one for the summer, while another goes between them" {
  set_time_limit(2m)
  (first, second) = (open_week(4), open_tab("/"))
  for label in ["Brush Fig", "Shade the rickyard"] { first.click(label) }
  pick_in_weeks(first, "Start a summer")
  first.click("Brush Agnes")
  pick_in_weeks(second, week_button(4))
  expect chosen_tiles(first) == "Fig | Rickyard"
  pick_in_weeks(second, "Start a summer")
  expect chosen_tiles(first) == "Agnes"
  expect chosen_tiles(second) == ""
}

fn plan(tab: BrowserTab) -> Text { "{chosen_tiles(tab)}; {stalls(tab)}" }

// Picks a cow for a stall, or else a cow to brush and a place to shade.
fn add_to_plan(tab: BrowserTab, edit rng: random.Rng) {
  cow = random_cow(edit rng).title
  if tab.is_visible("Say good night") { return tab.click("Pair {cow}") }
  for label in ["Brush {cow}", "Shade {pastures[rng.below(4)].phrase}"] { tab.click(label) }
}

fn button(tab: BrowserTab, labels: [Str]) -> Text? {
  labels.first_where(label => tab.is_visible(label)).map(label => "{label}")
}

// The model has each tab's plans as its player left them. Where there's none, the tab has to look
// like a third, in which nothing is ever chosen.
test "whatever two tabs do, each keeps its plan for a game just until that game changes" {
  set_time_limit(3m)
  var rng = random.new(each(0..8))
  tabs = [open_week(8), open_tab("/")]
  idle = open_tab("/")
  var kept = Map<(Int, Bool), Text>(), week = 8, is_summer = false
  for _ in 0..80 {
    who = rng.below(2)
    tab = tabs[who]
    go = button(tab, ["Let the day pass", "Say good night"])
    match rng.below(12) {
      0..=4 if go is not none => {
        add_to_plan(tab, edit rng)
        kept[(who, is_summer)] = plan(tab)
      }
      5 | 6 if go is some(label) => {
        tab.click(label)
        if rng.below(2) == 0 { tab.click("Skip ahead") } else { wait(60s) }
        kept.retain((key, _) => key.1 != is_summer)
      }
      7 if tab.is_enabled("Undo") => {
        tab.click("Undo")
        kept.retain((key, _) => key.1 != is_summer)
        kept[(who, is_summer)] = plan(tab)
      }
      8 => {
        (week, is_summer) = (if week == 8 { 7 } else { 8 }, false)
        pick_in_weeks(tab, week_button(week))
        if tab.is_visible("Leave it") { tab.click("Leave it") }
        kept.retain((key, _) => key.1)
      }
      9 if is_summer and tab.is_enabled("Undo") => {
        pick_in_weeks(tab, "Start afresh")
        tab.click("Leave it")
        kept.retain((key, _) => not key.1)
      }
      else => {
        tab.click("Weeks")
        to_summer = button(tab, ["Start a summer", "Go on with the summer"]) else panic("one shows")
        tab.click(if is_summer { week_button(week) } else { to_summer })
        is_summer = not is_summer
      }
    }

    for at, shown in tabs {
      expect plan(shown) == (kept.get((at, is_summer)) else plan(idle))
    }
  }
}

test "two tabs take turns at one summer, and each shows what a reload would" {
  set_time_limit(2m)
  tabs = [open_week(1), open_tab("/")]
  pick_in_weeks(tabs[0], "Start a summer")
  for day in 0..3 {
    if day > 0 { pass_night(tabs[0], []) }
    pass_days(tabs[1], good_weeks[0][day..day + 1])
  }

  tabs[0].click("Next week")
  tabs[1].click("Undo")
  tabs[0].click("Next week")
  for tab in [tabs[0], tabs[1], open_tab("/")] {
    expect read(tab, ".count text") == "2 | 1 | 1 | 1 | 2 | 2 | 2 | 2"
    expect read(tab, ".market-opened b") == "1"
  }

  pick_in_weeks(tabs[1], week_button(3))
  expect showing(tabs[0]) == "Week 3: Stallmates, Thu morning"
}

test "a tab that missed a save only catches up, even if the other has ended the next week too" {
  set_time_limit(2m)
  tab = open_summer(summer_of([idle_week]))
  theirs = saved_summer(each(monday_following([idle_week]), summer_of([idle_week, idle_week])))
  tab.store(:local, "progress", theirs, is_heard: false)
  tab.click(each("Next week", "Undo", "Start the week again"))
  expect read(tab, ".introduction h2") == "Summer, Week 2 of 5"
  expect tab.screen() == open_tab("/").screen()
  expect tab.stored(:local, "progress") == theirs
}

test "agreeing to start afresh doesn't throw away what another tab has played since" {
  tab = open_summer(summer_of([idle_week]))
  pick_in_weeks(tab, "Start afresh")
  theirs = saved_summer(monday_following(good_weeks[..2]))
  tab.store(:local, "progress", theirs, is_heard: each(true, false))
  tab.click("Leave it")
  expect tab.stored(:local, "progress") == theirs
}

test "random clicks never break a summer" {
  set_time_limit(3m)
  open_summer(summer_of(good_weeks[..3])).run_random_steps(60)
}
