// Reads the Diary.
import test_tabs { css }
import ../rules/samples { care, good_weeks, monday_following }
import ./helpers { open_summer, open_week, pass_day, pass_days, pass_night, read }

with test_tabs

test "the diary tells each day and night, and forgets one that's undone" {
  tab = open_week(3)
  pass_day(tab, ["Brush Ember"])
  pass_night(tab, ["Duchess", "Hazel"])
  pass_day(tab, [])
  tab.click("Undo")
  tab.click("Diary")
  expect read(tab, ".diary h3") == "Thursday | Thursday night"
  lines = tab.texts(css(".diary p"))
  expect lines[0] == "Ember, freshly brushed, leaves Mill Lane for the sandpit, drawn by the sand."
  expect lines[3..5] == ["The carters turn for home.", "The herd comes in."]
  expect lines[5].ends_with("Hazel with Duchess, Ember with Fig and Gertie with Custard.")
  expect lines[6].starts_with("Friday dawns sunny")
}

test "the Diary says that a cow goes back to her lane for a good scratch" {
  tab = open_week(3)
  pass_days(tab, [care(:ember, none), care(none, none)])
  tab.click("Diary")
  expect tab.texts(css(".diary:last-of-type > *"))[..2]
    == ["Friday", "Ember leaves the sandpit for Mill Lane, drawn by the sand and a good scratch."]
}

test "the Diary says that a brushed cow goes back to the crossroads for its warmth" {
  tab = open_week(8)
  pass_days(tab, [care(:fig, :green), care(:custard, :rickyard), care(:duchess, :green)])
  tab.click("Diary")
  expect read(tab, ".diary:last-of-type h3") == "Wednesday"
  expect tab.texts(css(".diary:last-of-type p"))[1]
    == "Duchess, freshly brushed, leaves Mill Lane for the crossroads, "
      + "drawn by the cobbles and the warmth."
}

test "the Diary begins with the weekend, except in the first week, and tells only this week" {
  weeks = each(0, 1, 4)
  tab = open_summer(monday_following(good_weeks[..weeks]))
  for days in ["", "Monday"] {
    if days != "" { pass_day(tab, []) }
    tab.click("Diary")
    expect (tab.texts(css("dialog :is(h3, p)"))[0]
        == "Over the weekend, every friendship fades by half.")
      == (weeks > 0)
    expect read(tab, ".diary h3") == days
    tab.click("Close")
  }
}
