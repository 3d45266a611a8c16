import json
import test_tabs { BrowserTab, css, open_tab, wait }
import ./helpers {
  chosen_tiles, follow_hints, open_surprise, open_week, pass_day, pass_night, pick_in_weeks, read,
  saved_surprise, saved_week, week_button,
}
import ../rules/cows { Cow }
import ../rules/game { Step }
import ../rules/herd { Herd }
import ../rules/progress { Progress }
import ../rules/resting { Care, pastures }
import ../rules/samples { bonds_of, every_pairing }
import ../rules/season { chapters }
import ../rules/stalls { Stalls }
import ../rules/week { Week }

with test_tabs

test "the list of weeks shows each one's size and ribbon, and starts any of them" {
  tab = open_week(2)
  pass_day(tab, ["Brush Custard", "Shade the sandpit"])
  tab.click("Weeks")
  expect read(tab, ".chapter:has(.ribbon-blue) b") == "2. A Friend of a Friend"
  expect tab.texts(css(".chapter small"))[7] == "7 cows to move, 5 days"
  tab.click(week_button(4))
  expect read(tab, ".introduction h2") == "Week 4: Heat Wave"
  expect tab.count(css("dialog")) == 0
}

test "picking the week that's under way doesn't restart it" {
  tab = open_week(3)
  pass_day(tab, [])
  tab.click("Weeks")
  tab.click(css(".chapter[aria-current=true]"))
  expect tab.is_visible("Say good night")
}

test "a week that's under way is kept unless the player agrees to leave it" {
  tab = open_week(6)
  pass_day(tab, ["Brush Fig"])
  for label in ["Pair Agnes", "Pair Hazel"] { tab.click(label) }
  (screen, saved) = (tab.screen(), tab.stored(:local, "progress"))
  pick_in_weeks(tab, each("Surprise me", week_button(2)))
  expect tab.stored(:local, "progress") == saved
  if each(true, false) { tab.click("Keep playing") } else { tab.press("escape") }
  expect (tab.screen(), tab.stored(:local, "progress")) == (screen, saved)
  expect tab.is_focused("Weeks")
}

test "agreeing to leave a week begins the one that was picked, even in the middle of a day" {
  tab = open_week(6)
  (pick, title) =
    each((css(".surprise button"), "A Surprise Week"), (week_button(3), "Week 3: Stallmates"))
  for label in ["Let the day pass", "Weeks"] { tab.click(label) }
  tab.click(pick)
  wait(1s)
  tab.click("Leave it")
  expect read(tab, ".introduction h2") == title
  expect tab.is_visible("Let the day pass") and tab.is_disabled("Undo")
}

test "agreeing to leave a week doesn't throw away what another tab has played since" {
  tab = open_week(6)
  pass_day(tab, [])
  tab.click("Weeks")
  tab.click(week_button(2))
  theirs = saved_week(8, chapters[7].week.solution[..4])
  tab.store(:local, "progress", theirs, is_heard: each(true, false))
  tab.click("Leave it")
  expect tab.stored(:local, "progress") == theirs
}

test "a surprise week is the same after a reload" {
  tab = open_week(1)
  pick_in_weeks(tab, "Surprise me")
  expect read(tab, ".introduction h2") == "A Surprise Week"
  expect tab.count(css("dialog")) == 0
  before = tab.screen()
  tab.reload()
  expect tab.screen() == before
}

test "Surprise me can be pressed again after it has only caught the tab up" {
  week = chapters[7].week
  tab = open_week(8, week.solution)
  tab.store(:local, "progress", saved_surprise(week, week.solution), is_heard: false)
  for _ in 0..2 {
    tab.click("Surprise me")
    wait(2s)
  }

  expect tab.is_visible("Let the day pass")
}

test "closing the list calls off a surprise week" {
  tab = open_week(1)
  for label in ["Weeks", "Surprise me", "Close"] { tab.click(label) }
  wait(2s)
  expect read(tab, ".introduction h2") == "Week 1: Let Sleeping Cows Lie"
}

test "a hint names a cow, and changes nothing unless it's asked to" {
  tab = open_week(1)
  tab.click("Hint")
  expect read(tab, ".saying") == "“Keep your eye on Ember. I'd have her at the green today.”"
  tab.click("I'll work it out")
  expect chosen_tiles(tab) == ""
}

test "following the hints earns every week's blue ribbon" {
  set_time_limit(3m)
  tab = open_week(each(1..9))
  follow_hints(tab)
  expect tab.count(css(".ending .ribbon-blue")) == 1
}

test "following the hints wins a surprise week, which gives no set week a ribbon" {
  set_time_limit(2m)
  tab = open_week(1)
  pick_in_weeks(tab, "Surprise me")
  week = json.decode<Progress>(tab.stored(:local, "progress") else "").choice.week()
  expect week.forecast.size == 4 and week.start().after(week.solution).phase == :won
  follow_hints(tab)
  expect tab.count(css(".ending .ribbon-blue")) == 1
  tab.click("Weeks")
  expect tab.count(css(".chapter .ribbon-unearned")) == 8
}

test "with a night and a day left for the blue ribbon, the hints earn it whenever any play could" {
  set_time_limit(5m)
  days = Cow.all.flat_map(brushed => pastures.map(shaded => Step.day(Care { brushed, shaded })))
  first = days[each(0..days.size)]
  evening = chapters[3].week.start().after([first])
  can_win = every_pairing()
    .any(stalls => days.any(day => evening.after([:night(stalls), day]).phase == :won))
  if not can_win { return }
  tab = open_week(4, [first])
  follow_hints(tab)
  expect tab.count(css(".ending .ribbon-blue")) == 1
}

test "the hints keep the blue ribbon after a good first day that isn't the solution's" {
  set_time_limit(2m)
  tab = open_week(4)
  pass_day(tab, ["Brush Bramble", "Shade the pond"])
  follow_hints(tab)
  expect read(tab, ".verdict p") == "You cleared the road in 2 days, and earn a blue ribbon."
}

// This week came from `invent`. Its solution wins early, and the spare steps would win more slowly.
test "the hints don't skip to a slower part of a surprise week's solution" {
  set_time_limit(2m)
  tab = open_surprise(Week {
    herd: Herd.lying_in([:pond, :pond, :hay_lane, :crossroads, :hay_lane, :pond, :rickyard, :green])
      else panic("they fit"),
    friendships: bonds_of([
      (:agnes, :bramble, 2), (:agnes, :fig, 2), (:bramble, :duchess, 1), (:bramble, :ember, 2),
      (:bramble, :fig, 4), (:bramble, :hazel, 1), (:custard, :duchess, 4), (:custard, :ember, 3),
      (:duchess, :hazel, 1),
    ]).friendships(),
    forecast: [:scorching, :scorching, :scorching, :cloudy],
    solution: [
      :day(Care { brushed: :gertie, shaded: :sandpit }),
      :night(json.decode<Stalls>(`{"berths":[2,1,6,0,3,7,5,4]}`)),
      :day(Care { brushed: :fig, shaded: :sandpit }),
      :night(json.decode<Stalls>(`{"berths":[0,5,4,1,6,7,2,3]}`)),
      :day(Care { brushed: :gertie, shaded: :green }),
    ],
  })

  follow_hints(tab)
  expect read(tab, ".verdict p") == "You cleared the road in 1 day, and earn a blue ribbon."
}

test "the hints find a new way after two wasted days, which is too slow for the blue" {
  set_time_limit(2m)
  tab = open_week(8)
  pass_day(tab, [])
  pass_night(tab, ["Agnes", "Duchess"])
  pass_day(tab, [])
  follow_hints(tab)
  expect read(tab, ".verdict p").ends_with("and earn a red ribbon. Do it in 3 for the blue.")
}

test "a hint says so when its plan is too slow for the blue ribbon, and only then" {
  set_time_limit(2m)
  tab = open_week(4)
  is_wasted = each(true, false)
  pass_day(tab, if is_wasted { [] } else { ["Shade the pond"] })
  tab.click("Hint")
  wait(1s)
  expect tab.is_visible("Set up tonight for me")
  expect tab.has_text(css("dialog"), "His plan earns the red ribbon.") == is_wasted
}

test "the cowman admits it when he sees no way" {
  tab = open_week(3)
  pass_day(tab, [])
  pass_night(tab, [])
  tab.click("Hint")
  wait(1s)
  expect read(tab, ".saying").contains("I can't see a way")
}

test "a hint's stalls replace a half-made pair" {
  tab = open_week(3)
  pass_day(tab, [])
  for label in ["Pair Duchess", "Hint", "Set up tonight for me"] { tab.click(label) }
  expect read(tab, ".choice small").starts_with("Pick two cows")
  expect read(tab, "[aria-label='Stall 2'] .tile") == "Hazel | Duchess"
}

test "a hint closes when another tab ends the week" {
  tab = open_week(1)
  tab.click("Hint")
  pass_day(open_tab("/"), ["Brush Ember", each("Shade the green", "Shade the pond")])
  wait(1s)
  expect read(tab, "dialog") == ""
}

test "the diary tells each day and night, and forgets one that's undone" {
  tab = open_week(3)
  pass_day(tab, ["Brush Ember"])
  pass_night(tab, ["Duchess", "Hazel"])
  pass_day(tab, [])
  tab.click("Undo")
  tab.click("Diary")
  expect read(tab, ".diary h3") == "Thursday | Thursday night"
  lines = tab.texts(css(".diary p"))
  expect lines[0] == "Ember, freshly brushed, leaves Mill Lane for the sandpit, drawn by the sand."
  expect lines[3..5] == ["The carters turn for home.", "The herd comes in."]
  expect lines[5].ends_with("Hazel with Duchess, Ember with Fig and Gertie with Custard.")
  expect lines[6].starts_with("Friday dawns sunny")
}

test "reading the rules or an empty diary leaves a half-made plan as it was" {
  tab = open_week(1)
  tab.click("Brush Fig")
  tab.click("Rules")
  expect tab.is_visible("Each cow picks her own spot")
  tab.press("escape")
  tab.click("Diary")
  expect read(tab, "dialog p").starts_with("Nothing has happened yet.")
  tab.click("Close")
  expect chosen_tiles(tab) == "Fig"
}

test "the page of rules gives the numbers that the claims do" {
  tab = open_week(1)
  tab.click("Rules")
  rules = read(tab, ".lesson p")
  for phrase in [
    "3 for her favorite ground, 2 for the road, 1 to 3 for shade",
    "worth -1 to her, and not 2",
    "the same place adds 1 heart, or 2 if",
    "one stall adds 2. Bonds stop at 5",
  ] {
    expect rules.contains(phrase)
  }
}

test "the page of rules says that the carts come every day, and what wins" {
  tab = open_week(1)
  tab.click("Rules")
  expect read(tab, ".lesson p")
    .starts_with("The carts come every day, and only a day that ends with no cow in the road wins.")
}

test "the page of rules explains the summer, and when bonds fade" {
  tab = open_week(1)
  tab.click("Rules")
  rules = read(tab, ".lesson p")
  expect not rules.contains("never fade")
  for phrase in [
    "They fade only on a summer's weekends.",
    "halves every friendship, rounding down",
    "A closed pasture can't be shaded all week",
    "five markets earn a blue ribbon, and three or four a red",
    "Monday morning returns to the end of the week before",
    "saved beside your set or surprise week",
  ] {
    expect rules.contains(phrase)
  }
}

test "silenced cowbells stay silenced" {
  tab = open_tab("/")
  tab.click("Silence the cowbells")
  tab.reload()
  expect tab.is_visible("Hear the cowbells")
}
