// Plays a summer: its weekends, markets, closed pastures and ribbon.
import test_tabs { BrowserTab, css, wait }
import ../art/layout
import ../rules/resting { Care, pastures }
import ../rules/samples { care, good_weeks, idle_week, monday_following, summer_of }
import ./helpers { hearts, open_summer, open_week, pass_day, pass_days, pass_night, position, read }

with test_tabs

fn friendships(tab: BrowserTab) -> Text { read(tab, ".count text").replace(" | ", " ") }

test "a summer begins with strangers, and Undo and Next week cross its first weekend exactly" {
  set_time_limit(2m)
  tab = open_week(1)
  for label in ["Weeks", "Start a summer"] { tab.click(label) }
  expect read(tab, ".introduction h2") == "Summer, Week 1 of 5"
  expect (friendships(tab), read(tab, ".road-report")) == ("", "6 cows in the road")
  expect tab.is_disabled("Undo")
  pass_days(tab, good_weeks[0])
  expect read(tab, ".verdict > *") == "The market can open! | You cleared the road on Wednesday."
  expect tab.count(css(".ending .rosette")) == 0
  expect friendships(tab) == "4 3 3 3 5 4 1 5 4"
  won = tab.screen()

  tab.click("Next week")
  expect read(tab, ".introduction h2") == "Summer, Week 2 of 5"
  expect friendships(tab) == "2 1 1 1 2 2 2 2" and hearts(tab, "Duchess and Gertie") == ""
  expect tab.is_visible("Custard, at the crossroads")
  expect read(tab, ".cow[aria-label$='Hay Lane'] .name") == "Gertie"
  expect read(tab, ".cow[aria-label$='the green'] .name") == "Agnes | Duchess | Hazel"
  monday = tab.screen()

  tab.click("Undo")
  expect tab.screen() == won
  tab.click("Next week")
  expect tab.screen() == monday
  pass_days(tab, idle_week)
  expect read(tab, ".verdict h3") == "The market will have to wait."
  tab.click("Start the week again")
  expect tab.screen() == monday
}

test "Undo goes back through every week to the summer's start" {
  set_time_limit(2m)
  tab = open_summer(monday_following(good_weeks[..2]))
  for _ in 0..12 { tab.click("Undo") }
  expect tab.is_disabled("Undo") and friendships(tab) == ""
  expect read(tab, ".introduction h2, [aria-current=date] b") == "Mon | Summer, Week 1 of 5"
}

test "a week that was won can be played again from its own Monday" {
  tab = open_summer(summer_of(good_weeks[..2]))
  tab.click("Play the week again")
  expect read(tab, ".introduction h2, [aria-current=date] b") == "Mon | Summer, Week 2 of 5"
  expect friendships(tab) == "2 1 1 1 2 2 2 2"
}

test "the barn is as it was on the last night of the week before" {
  tab = open_summer(summer_of([good_weeks[0][..2]]))
  pass_night(tab, ["Agnes", "Hazel"])
  pass_days(tab, good_weeks[0][2..])
  tab.click("Next week")
  expect ["Agnes and Hazel", "Agnes and Bramble", "Bramble and Gertie"].map(
    pair => hearts(tab, pair)
  ) == ["2", "1", "1"]
  pass_day(tab, [])
  expect read(tab, "[aria-label='Stall 1'] .tile") == "Agnes | Hazel"
  expect read(tab, "[aria-label='Stall 4'] .tile") == "Gertie | Bramble"
}

test "the fifth week's verdict counts the markets, gives the ribbon and offers a new summer" {
  set_time_limit(3m)
  (good, ribbon) = each((5, "blue"), (4, "red"), (3, "red"), (2, "unearned"))
  weeks = good_weeks[..good] + List.filled(5 - good, idle_week)
  tab = open_summer(monday_following(weeks[..4]))
  expect read(tab, ".cow[aria-label$='the sandpit'] .name") == "Agnes | Hazel"
  pass_days(tab, weeks[4])
  expect read(tab, ".verdict h3") == "You opened {good} of 5 markets."
  expect read(tab, ".verdict p").ends_with("The summer earns a {ribbon} ribbon.") == (good > 2)
  expect tab.count(css(".ending .ribbon-{ribbon}")) == if good > 2 { 1 } else { 0 }
  expect not tab.is_visible("Next week")
  tab.click("Start a new summer")
  expect read(tab, ".introduction h2") == "Summer, Week 1 of 5" and friendships(tab) == ""
  tab.reload()
  tab.click("Weeks")
  expect tab.count(css(".summer .ribbon-{ribbon}")) == 1
  expect tab.count(css(".set-week .ribbon-unearned")) == 8
}

test "Weeks still shows a blue ribbon after a summer that earns none" {
  set_time_limit(3m)
  tab = open_week(1)
  for label in ["Weeks", "Start a summer"] { tab.click(label) }
  for weeks in [good_weeks, good_weeks[..2] + List.filled(3, idle_week)] {
    if tab.is_visible("Start a new summer") { tab.click("Start a new summer") }
    for week, days in weeks {
      if week > 0 { tab.click("Next week") }
      pass_days(tab, days)
    }
  }

  expect read(tab, ".verdict h3") == "You opened 2 of 5 markets."
  expect tab.count(css(".ending .rosette")) == 0
  tab.click("Weeks")
  expect tab.count(css(".summer .ribbon-blue")) == 1
}

test "a double click on Next week passes one weekend, and no day" {
  set_time_limit(2m)
  tab = open_summer(summer_of(good_weeks[..1]))
  tab.double_click("Next week")
  wait(30s)
  expect friendships(tab) == "2 1 1 1 2 2 2 2" and tab.is_visible("Let the day pass")
}

test "each week's closed pasture says why, can't be shaded, and is marked in a cow's scores" {
  set_time_limit(2m)
  (week, name, why) = each(
    (1, "", ""),
    (2, "rickyard", "haymaking"),
    (3, "pond", "the duck show"),
    (4, "sandpit", "sandcastles"),
    (5, "green", "the fête"),
  )
  tab = open_summer(monday_following(good_weeks[..week - 1]))
  for _ in ["Monday", "Tuesday"] {
    expect tab.count(css(".closure")) == if week == 1 { 0 } else { 1 }
    for pasture in pastures {
      is_closed = pasture.name == name
      expect tab.is_disabled("Shade {pasture.phrase}") == is_closed
      expect tab.count(css(".pasture-{pasture.name}.open")) == if is_closed { 0 } else { 1 }
      expect (read(tab, ".about-{pasture.name} small") == "closed") == is_closed
      if not is_closed { continue }
      expect read(tab, ".closure text") == "Closed for | {why}"
      expect position(tab, css(".closure")) == layout.middle(pasture)
    }

    pass_day(tab, [])
    pass_night(tab, [])
  }
}

test "a brushed Ember isn't tempted by the closed sandpit, and stays at Mill Lane" {
  tab = open_summer(monday_following(good_weeks[..3]))
  tab.click("Brush Ember")
  expect tab.count(css(".daydream[aria-label^=Ember]")) == 0
  expect tab.count(css(".daydream[aria-label^=Hazel]")) == 1
  expect read(tab, ".thoughts h2, .about-sandpit .place") == "Ember loves sand | Sandpit closed"
  pass_day(tab, [])
  expect tab.is_visible("Ember, at Mill Lane")
  tab.click("Diary")
  moves = tab.texts(css(".diary p")).filter(line => line.contains(" leaves "))
  expect moves.map(line => "{line.cut(',').0}")
    == ["Hazel leaves the crossroads for the green", "Duchess leaves the green for the crossroads"]
}

test "the page says which week it is, how each market went and what next week brings" {
  set_time_limit(2m)
  rally: List<Care> = [care(:custard, :pond), care(:custard, :green), care(:fig, :sandpit)]
  weeks = [idle_week, rally, idle_week, idle_week]
  (week, markets, next) = each(
    (
      1,
      "to come | to come | to come | to come",
      "Custard will be in the crossroads, and the rickyard",
    ),
    (2, "missed | to come | to come | to come", "Fig will be in the crossroads, and the pond"),
    (3, "missed | opened | to come | to come", "Hazel will be in the crossroads, and the sandpit"),
    (4, "missed | opened | missed | to come", "Duchess will be in the crossroads, and the green"),
    (5, "missed | opened | missed | missed", ""),
  )
  tab = open_summer(monday_following(weeks[..week - 1]))
  expect read(tab, ".introduction h2") == "Summer, Week {week} of 5"
  expect read(tab, ".markets [aria-current=step] b") == "{week}"
  expect read(tab, ".markets small") == "{markets} | to come"
  expect read(tab, ".next-week") == if week == 5 { "" } else { "Next week, {next} will be closed." }
}

test "a market is marked once its last day has been acted out, and only while that day stands" {
  (days, outcome) = each((good_weeks[0], "opened"), (idle_week, "missed"))
  tab = open_summer(summer_of([days]))
  for label in ["Undo", "Let the day pass"] {
    tab.click(label)
    wait(1s)
    expect read(tab, ".markets li:not(.market-to_come)") == ""
  }

  for label in ["Skip ahead", "Next week", "Undo", "Next week"] {
    tab.click(label)
    expect read(tab, ".markets li:not(.market-to_come) :is(b, small)") == "1 | {outcome}"
  }
}

test "random clicks never break a summer" {
  set_time_limit(3m)
  open_summer(summer_of(good_weeks[..3])).run_random_steps(60)
}
