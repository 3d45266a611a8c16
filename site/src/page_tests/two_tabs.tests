// Everything that involves a second tab, whether or not this one hears of its save.
import json
import random
import test_tabs { BrowserTab, open_tab, wait }
import ../rules/progress { Progress }
import ../rules/resting { pastures }
import ../rules/samples { good_weeks, idle_week, make, monday_following, summer_of }
import ../rules/search { random_cow }
import ../rules/season { set_weeks }
import ./helpers {
  chosen_tiles, open_summer, open_week, pass_day, pass_days, pass_night, pick_in_weeks, read,
  saved_summer, saved_surprise, saved_week, showing, week_button, weeks_with_ribbons,
}

with test_tabs

test "a week in progress outlasts a reload, and another tab follows it" {
  set_time_limit(2m)
  tab = open_week(3)
  other = open_tab("/")
  other.click("Brush Fig")
  pass_day(tab, ["Brush Ember"])
  pass_night(tab, [])
  tab.reload()
  for window in [tab, other] {
    expect read(window, "[aria-current=date] b, .road-report") == "Fri | 1 cow in the road"
    expect chosen_tiles(window) == ""
  }
}

test "whatever a tab was in the middle of, it follows another's save as a fresh tab would" {
  set_time_limit(5m)
  tab = open_week(4)
  fresh = open_tab("/")
  is_evening = each(false, true)
  if is_evening { pass_day(tab, []) }

  // A tab keeps its selected cow, so this ends on the one that a fresh tab starts with.
  for name in ["Agnes", "Fig", "Duchess"] {
    tab.click(if is_evening { "Pair {name}" } else { "Brush {name}" })
  }

  has_hint = each(false, true)
  if has_hint { tab.click("Hint") }
  fresh.store(:local, "progress", saved_week(3, set_weeks[2].puzzle.solution[..each(1, 2, 3)]))
  fresh.reload()
  if has_hint and fresh.is_enabled("Hint") { fresh.click("Hint") }
  wait(1s)
  expect tab.screen() == fresh.screen()
}

test "two tabs take turns at one summer, and each shows what a reload would" {
  set_time_limit(2m)
  tabs = [open_week(1), open_tab("/")]
  pick_in_weeks(tabs[0], "Start a summer")
  for day in 0..3 {
    if day > 0 { pass_night(tabs[0], []) }
    pass_days(tabs[1], good_weeks[0][day..day + 1])
  }

  tabs[0].click("Next week")
  tabs[1].click("Undo")
  tabs[0].click("Next week")
  for tab in [tabs[0], tabs[1], open_tab("/")] {
    expect read(tab, ".count text") == "2 | 1 | 1 | 1 | 2 | 2 | 2 | 2"
    expect read(tab, ".market-opened b") == "1"
  }

  pick_in_weeks(tabs[1], week_button(3))
  expect showing(tabs[0]) == "Week 3: Stallmates, Thu morning"
}

test "a hint closes when another tab ends the week" {
  tab = open_week(1)
  tab.click("Hint")
  pass_day(open_tab("/"), ["Brush Ember", each("Shade the green", "Shade the pond")])
  wait(1s)
  expect read(tab, "dialog") == ""
}

test "a tab that missed another's save catches up, and doesn't play or undo in that game" {
  tab = open_week(6)
  pass_day(tab, [])
  pass_night(tab, [])
  number = each(6, 8)
  theirs = saved_week(number, set_weeks[number - 1].puzzle.solution[..4])
  tab.store(:local, "progress", theirs, is_heard: false)
  tab.click(each("Let the day pass", "Undo"))
  wait(1s)
  expect tab.stored(:local, "progress") == theirs
  expect tab.screen() == open_tab("/").screen()
}

test "Next week, in a tab that missed a save, doesn't wipe the other tab's week" {
  tab = open_week(5)
  pass_day(tab, ["Brush Ember", "Shade the pond"])
  theirs = saved_week(6, set_weeks[5].puzzle.solution[..4])
  tab.store(:local, "progress", theirs, is_heard: false)
  tab.click("Next week")
  expect tab.stored(:local, "progress") == theirs
  expect read(tab, ".introduction h2, [aria-current=date] b") == "Thu | Week 6: Gray Skies"
}

test "a tab that missed a save only catches up, even if the other has ended the next week too" {
  set_time_limit(2m)
  tab = open_summer(summer_of([idle_week]))
  theirs = saved_summer(each(monday_following([idle_week]), summer_of([idle_week, idle_week])))
  tab.store(:local, "progress", theirs, is_heard: false)
  tab.click(each("Next week", "Undo", "Start the week again"))
  expect read(tab, ".introduction h2") == "Summer, Week 2 of 5"
  expect tab.screen() == open_tab("/").screen()
  expect tab.stored(:local, "progress") == theirs
}

test "Surprise me can be pressed again after it has only caught the tab up" {
  puzzle = set_weeks[7].puzzle
  tab = open_week(8, puzzle.solution)
  tab.store(:local, "progress", saved_surprise(puzzle, puzzle.solution), is_heard: false)
  for _ in 0..2 {
    tab.click("Surprise me")
    wait(2s)
  }

  expect tab.is_visible("Let the day pass")
}

test "agreeing to leave a week doesn't throw away what another tab has played since" {
  tab = open_week(6)
  pass_day(tab, [])
  tab.click("Weeks")
  tab.click(week_button(2))
  theirs = saved_week(8, set_weeks[7].puzzle.solution[..4])
  tab.store(:local, "progress", theirs, is_heard: each(true, false))
  tab.click("Leave it")
  expect tab.stored(:local, "progress") == theirs
}

test "agreeing to start afresh doesn't throw away what another tab has played since" {
  tab = open_summer(summer_of([idle_week]))
  pick_in_weeks(tab, "Start afresh")
  theirs = saved_summer(monday_following(good_weeks[..2]))
  tab.store(:local, "progress", theirs, is_heard: each(true, false))
  tab.click("Leave it")
  expect tab.stored(:local, "progress") == theirs
}

test "a tab that hasn't heard of another tab's ribbon doesn't erase it" {
  tab = open_week(2)
  pass_day(tab, ["Brush Custard", "Shade the sandpit"])
  var theirs = json.decode<Progress>(tab.stored(:local, "progress") else "")
  make(edit theirs, :begin_week(:set(0)))
  make(edit theirs, :play(set_weeks[0].puzzle.solution[0]))
  tab.store(:local, "progress", json.encode(theirs), is_heard: false)
  tab.click(each("Undo", "Play it again", "Next week"))
  expect weeks_with_ribbons(tab) == "1. Let Sleeping Cows Lie | 2. A Friend of a Friend"
}

test "a win keeps its ribbon when another tab undoes it while it's being acted out" {
  tab = open_week(1)
  other = open_tab("/")
  for label in ["Brush Ember", "Shade the green", "Let the day pass"] { tab.click(label) }
  wait(2s)
  other.click("Undo")
  wait(2s)
  expect tab.is_visible("Ember, at Mill Lane") and tab.is_visible("Let the day pass")
  expect weeks_with_ribbons(tab) == "1. Let Sleeping Cows Lie"
}

test "a tab that missed a visit to the summer keeps its plan as it catches up" {
  tab = open_week(1)
  tab.click("Brush Fig")
  tab.store(:local, "progress", saved_summer(summer_of([idle_week])), is_heard: false)
  tab.click("Let the day pass")
  expect read(tab, ".introduction h2") == "Summer, Week 1 of 5"
  pick_in_weeks(tab, week_button(1))
  expect chosen_tiles(tab) == "Fig"
}

fn stalls(tab: BrowserTab) -> Text { read(tab, ".stall .tile").replace(" | ", " ") }

test "a tab keeps its own stalls while another visits the summer, until that one plays on" {
  set_time_limit(2m)
  (first, second) = (open_week(4), open_tab("/"))
  pass_day(first, [])
  for name in ["Agnes", "Hazel", "Custard", "Fig"] { first.click("Pair {name}") }
  for target in ["Start a summer", week_button(4)] { pick_in_weeks(second, target) }
  expect stalls(first) == "Agnes Hazel Custard Fig Ember Duchess Gertie Bramble"
  expect stalls(second).starts_with("Agnes Bramble")
  pass_night(second, [])
  pass_day(second, [])
  expect stalls(first).starts_with("Agnes Bramble")
}

test "a tab keeps a plan for the week and one for the summer, while another goes between them" {
  set_time_limit(2m)
  (first, second) = (open_week(4), open_tab("/"))
  for label in ["Brush Fig", "Shade the rickyard"] { first.click(label) }
  pick_in_weeks(first, "Start a summer")
  first.click("Brush Agnes")
  pick_in_weeks(second, week_button(4))
  expect chosen_tiles(first) == "Fig | Rickyard"
  pick_in_weeks(second, "Start a summer")
  expect chosen_tiles(first) == "Agnes"
  expect chosen_tiles(second) == ""
}

fn plan(tab: BrowserTab) -> Text { "{chosen_tiles(tab)}; {stalls(tab)}" }

// Picks a cow for a stall, or else a cow to brush and a place to shade.
fn add_to_plan(tab: BrowserTab, edit rng: random.Rng) {
  cow = random_cow(edit rng).title
  if tab.is_visible("Say good night") { return tab.click("Pair {cow}") }
  for label in ["Brush {cow}", "Shade {pastures[rng.below(4)].phrase}"] { tab.click(label) }
}

fn button(tab: BrowserTab, labels: [Str]) -> Text? {
  labels.first_where(label => tab.is_visible(label)).map(label => "{label}")
}

// The model has each tab's plans as its player left them. Where there's none, the tab has to look
// like a third, in which nothing is ever chosen.
test "whatever two tabs do, each keeps its plan for a game just until that game changes" {
  set_time_limit(3m)
  var rng = random.new(each(0..8))
  tabs = [open_week(8), open_tab("/")]
  idle = open_tab("/")
  var kept = Map<(Int, Bool), Text>(), week = 8, is_summer = false
  for _ in 0..80 {
    who = rng.below(2)
    tab = tabs[who]
    go = button(tab, ["Let the day pass", "Say good night"])
    match rng.below(12) {
      0..=4 if go is not none => {
        add_to_plan(tab, edit rng)
        kept[(who, is_summer)] = plan(tab)
      }
      5 | 6 if go is some(label) => {
        tab.click(label)
        if rng.below(2) == 0 { tab.click("Skip ahead") } else { wait(60s) }
        kept.retain((key, _) => key.1 != is_summer)
      }
      7 if tab.is_enabled("Undo") => {
        tab.click("Undo")
        kept.retain((key, _) => key.1 != is_summer)
        kept[(who, is_summer)] = plan(tab)
      }
      8 => {
        (week, is_summer) = (if week == 8 { 7 } else { 8 }, false)
        pick_in_weeks(tab, week_button(week))
        if tab.is_visible("Leave it") { tab.click("Leave it") }
        kept.retain((key, _) => key.1)
      }
      9 if is_summer and tab.is_enabled("Undo") => {
        pick_in_weeks(tab, "Start afresh")
        tab.click("Leave it")
        kept.retain((key, _) => not key.1)
      }
      else => {
        tab.click("Weeks")
        to_summer = button(tab, ["Start a summer", "Go on with the summer"]) else panic("one shows")
        tab.click(if is_summer { week_button(week) } else { to_summer })
        is_summer = not is_summer
      }
    }

    for at, shown in tabs {
      expect plan(shown) == (kept.get((at, is_summer)) else plan(idle))
    }
  }
}
