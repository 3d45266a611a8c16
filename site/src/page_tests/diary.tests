// Reads the Diary.
import test_tabs { css }
import ../rules/samples { good_weeks, monday_following }
import ./helpers { open_summer, open_week, pass_day, pass_night, read }

with test_tabs

test "the diary tells each day and night, and forgets one that's undone" {
  tab = open_week(3)
  pass_day(tab, ["Brush Ember"])
  pass_night(tab, ["Duchess", "Hazel"])
  pass_day(tab, [])
  tab.click("Undo")
  tab.click("Diary")
  expect read(tab, ".diary h3") == "Thursday | Thursday night"
  lines = tab.texts(css(".diary p"))
  expect lines[0] == "Ember, freshly brushed, leaves Mill Lane for the sandpit, drawn by the sand."
  expect lines[3..5] == ["The carters turn for home.", "The herd comes in."]
  expect lines[5].ends_with("Hazel with Duchess, Ember with Fig and Gertie with Custard.")
  expect lines[6].starts_with("Friday dawns sunny")
}

test "the Diary begins with the weekend, except in the first week, and tells only this week" {
  weeks = each(0, 1, 4)
  tab = open_summer(monday_following(good_weeks[..weeks]))
  for days in ["", "Monday"] {
    if days != "" { pass_day(tab, []) }
    tab.click("Diary")
    expect (tab.texts(css("dialog :is(h3, p)"))[0]
        == "Over the weekend, every friendship fades by half.")
      == (weeks > 0)
    expect read(tab, ".diary h3") == days
    tab.click("Close")
  }
}
