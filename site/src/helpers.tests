// Steps that the page tests share.
import json
import test_tabs { BrowserTab, css, open_tab }
import ./art/layout { Point }
import ./rules/game { Step }
import ./rules/progress { ChapterIndex, Progress }
import ./rules/resting { Care }
import ./rules/summer { Summer }

// Opens the page at the start of a week, counting from 1 as the page does. The bells are off, since
// sound needs a real browser, which is slower.
pub fn open_week(number: Int) -> BrowserTab {
  tab = open_tab("/")
  tab.store(:local, "bells", "false")
  tab.store(:local, "progress", saved_week(number, []))
  tab
}

// What the browser holds once these steps of a week have been played.
pub fn saved_week(number: Int, steps: [Step]) -> Text {
  var progress = Progress()
  progress.begin(:chapter(ChapterIndex(number - 1)))
  for step in steps { progress.play(step) }
  json.encode(progress)
}

// Opens the page with this summer on show.
pub fn open_summer(summer: Summer) -> BrowserTab {
  tab = open_week(1)
  tab.store(:local, "progress", saved_summer(summer))
  tab
}

pub fn saved_summer(summer: Summer) -> Text {
  json.encode(json.decode<Progress>("\{\"summer\":{json.encode(summer)},\"shows_summer\":true}"))
}

// Plays these days, and the nights between them with the stalls left alone.
pub fn pass_days(tab: BrowserTab, days: [Care]) {
  for day, care in days {
    if day > 0 { pass_night(tab, []) }
    if care.brushed is some(cow) { tab.click("Brush {cow.title}") }
    if care.shaded is some(pasture) { tab.click("Shade {pasture.phrase}") }
    pass_day(tab, [])
  }
}

pub fn pass_day(tab: BrowserTab, choices: [Str]) {
  for choice in choices { tab.click(choice) }
  tab.click("Let the day pass")
  tab.click("Skip ahead")
}

pub fn pass_night(tab: BrowserTab, picks: [Str]) {
  for name in picks { tab.click("Pair {name}") }
  tab.click("Say good night")
  tab.click("Skip ahead")
}

pub fn read(tab: BrowserTab, selector: Str) -> Text { tab.texts(css(selector)).join(" | ") }

// Reads the number in the diagram's heart for a pair such as "Agnes and Fig".
pub fn hearts(tab: BrowserTab, pair: Str) -> Text {
  read(tab, ".count[aria-label^='{pair}:'] text")
}

pub fn style(tab: BrowserTab, selector: Str) -> Text {
  tab.attribute(css(selector), "style") else ""
}

// Where an element of a drawing has been put by its `transform`.
pub fn position(tab: BrowserTab, target: Str) -> Point {
  transform = tab.attribute(target, "transform") else ""
  numbers = transform.trim_prefix("translate(").trim_suffix(")").split_text(" ")
  [x, y] = numbers.filter_map(number => number.to_int()) else panic("{target} is at {transform}")
  Point { x, y }
}
