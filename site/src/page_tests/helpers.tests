// What the page tests share. A helper that only one file needs stays in that file.
import json
import test_tabs { BrowserTab, css, open_blank_tab, wait }
import ../art/layout { Point }
import ../rules/game { Step }
import ../rules/progress { Progress }
import ../rules/puzzle { Puzzle }
import ../rules/resting { Care }
import ../rules/samples { make }
import ../rules/summer { Summer }
import ../rules/week { SetWeekIndex, WeekKind }

// Opens the page on a set week, counting from 1 as the page does, with these steps played.
pub fn open_week(number: Int, steps: [Step] = []) -> BrowserTab {
  open_saved(saved_week(number, steps))
}

pub fn open_surprise(puzzle: Puzzle) -> BrowserTab { open_saved(saved_surprise(puzzle, [])) }

pub fn open_summer(summer: Summer) -> BrowserTab { open_saved(saved_summer(summer)) }

// The bells are off, since sound needs a real browser, which is slower.
pub fn open_saved(save: Str) -> BrowserTab {
  tab = open_blank_tab()
  tab.store(:local, "bells", "false")
  tab.store(:local, "progress", save)
  tab.visit("/")
  tab
}

// What the browser holds once these steps of a set week have been played.
pub fn saved_week(number: Int, steps: [Step]) -> Text {
  saved_after(:set(SetWeekIndex(number - 1)), steps)
}

pub fn saved_surprise(puzzle: Puzzle, steps: [Step]) -> Text {
  saved_after(:surprise(puzzle), steps)
}

fn saved_after(kind: WeekKind, steps: [Step]) -> Text {
  var progress = Progress()
  make(edit progress, :begin_week(kind))
  for step in steps { make(edit progress, :play(step)) }
  json.encode(progress)
}

pub fn saved_summer(summer: Summer) -> Text {
  json.encode(json.decode<Progress>("\{\"summer\":{json.encode(summer)},\"shows_summer\":true}"))
}

pub fn pass_day(tab: BrowserTab, choices: [Str]) {
  for choice in choices { tab.click(choice) }
  tab.click("Let the day pass")
  tab.click("Skip ahead")
}

pub fn pass_night(tab: BrowserTab, picks: [Str]) {
  for name in picks { tab.click("Pair {name}") }
  tab.click("Say good night")
  tab.click("Skip ahead")
}

// Plays these days, and the nights between them with the stalls left alone.
pub fn pass_days(tab: BrowserTab, days: [Care]) {
  start_last_day(tab, days)
  tab.click("Skip ahead")
}

// The same, but it leaves the last day being acted out.
pub fn start_last_day(tab: BrowserTab, days: [Care]) {
  for day, care in days {
    if day > 0 {
      tab.click("Skip ahead")
      pass_night(tab, [])
    }

    if care.brushed is some(cow) { tab.click("Brush {cow.title}") }
    if care.shaded is some(pasture) { tab.click("Shade {pasture.phrase}") }
    tab.click("Let the day pass")
  }
}

// It waits long enough for a surprise week to be made up.
pub fn pick_in_weeks(tab: BrowserTab, target: Str) {
  tab.click("Weeks")
  tab.click(target)
  wait(2s)
}

pub fn week_button(number: Int) -> Text { css("li:nth-child({number}) > .set-week") }

// Does as the cowman says until the week ends, and returns the text of each hint.
pub fn follow_hints(tab: BrowserTab) -> ignorable List<Text> {
  var hints = List<Text>()
  while not tab.is_disabled("Hint") {
    is_morning = tab.is_visible("Let the day pass")
    tab.click("Hint")
    wait(1s)
    hints.push(read(tab, "dialog"))
    tab.click(if is_morning { "Set up today for me" } else { "Set up tonight for me" })
    if is_morning { pass_day(tab, []) } else { pass_night(tab, []) }
  }

  hints
}

pub fn read(tab: BrowserTab, selector: Str) -> Text { tab.texts(css(selector)).join(" | ") }

// It's empty unless a day or a night is being acted out.
pub fn caption(tab: BrowserTab) -> Text { read(tab, ".narration p") }

// The brush and the shade that are chosen, or the cow who's waiting for a stallmate.
pub fn chosen_tiles(tab: BrowserTab) -> Text { read(tab, ".tile[aria-pressed=true]") }

// The day that the calendar marks, such as "Thu".
pub fn today(tab: BrowserTab) -> Text { read(tab, "[aria-current=date] b") }

// What's on show, or the question that's being asked.
pub fn showing(tab: BrowserTab) -> Text {
  if tab.is_visible("Leave it") { return read(tab, "[role=alertdialog] h2") }
  time = if tab.is_visible("Say good night") { "evening" } else { "morning" }
  "{read(tab, ".introduction h2")}, {today(tab)} {time}"
}

// Reloads the page, and lists the set weeks that have a blue ribbon.
pub fn weeks_with_ribbons(tab: BrowserTab) -> Text {
  tab.reload()
  tab.click("Weeks")
  read(tab, ".set-week:has(.ribbon-blue) b")
}

// Reads the number in the diagram's heart for a pair such as "Agnes and Fig".
pub fn hearts(tab: BrowserTab, pair: Str) -> Text {
  read(tab, ".count[aria-label^='{pair}:'] text")
}

pub fn style(tab: BrowserTab, selector: Str) -> Text {
  tab.attribute(css(selector), "style") else ""
}

// Where an element of a drawing has been put by its `transform`.
pub fn position(tab: BrowserTab, target: Str) -> Point {
  transform = tab.attribute(target, "transform") else ""
  numbers = transform.trim_prefix("translate(").trim_suffix(")").split_text(" ")
  [x, y] = numbers.filter_map(number => number.to_int()) else panic("{target} is at {transform}")
  Point { x, y }
}
