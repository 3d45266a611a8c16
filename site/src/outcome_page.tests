// What the page says about how a day ended.
import test_tabs { BrowserTab, css, wait }
import ./helpers { open_week, pass_day, pass_night, read }

with test_tabs

// Plays these days with the stalls left alone, and leaves the last of them being acted out.
fn start_last_day(week: Int, days: [List<Text>]) -> BrowserTab {
  tab = open_week(week)
  for day, choices in days {
    if day > 0 {
      tab.click("Skip ahead")
      pass_night(tab, [])
    }

    for choice in choices { tab.click(choice) }
    tab.click("Let the day pass")
  }

  tab
}

// Watches to the end of the day, and returns each thing that this part of the page says meanwhile.
fn watch(tab: BrowserTab, selector: Str) -> List<Text> {
  var said = List<Text>()
  while tab.is_visible("Skip ahead") {
    text = read(tab, selector)
    if said.last() != text { said.push(text) }
    wait(500ms)
  }

  said
}

// Watches to the end of the day, which the Diary has to tell in the same words.
fn last_words(tab: BrowserTab, count: Int) -> List<Text> {
  said = watch(tab, ".narration p")
  tab.click("Diary")
  expect tab.texts(css(".diary:last-of-type p")) == said
  tab.click("Close")
  said[said.size - count..]
}

test "a day that wins ends with the carts rolling in" {
  tab = start_last_day(1, [["Brush Ember", "Shade the green"]])
  expect last_words(tab, 1) == ["The carts roll in to market."]
}

test "a Friday when every cart gets through, with a cow behind one, isn't told as a win" {
  tab = start_last_day(4, [
    ["Shade the green"],
    ["Shade the sandpit"],
    ["Shade the rickyard", "Brush Bramble"],
  ])
  expect last_words(tab, 1) == ["The carts get through today, but the road isn't clear."]
  expect read(tab, ".verdict h3") == "The market will have to wait."
}

test "a road that's empty for a moment isn't called clear" {
  tab = start_last_day(4, [
    ["Brush Agnes", "Shade the rickyard"],
    ["Brush Ember", "Shade the rickyard"],
    ["Brush Bramble", "Shade the pond"],
  ])
  reports = watch(tab, ".road-report")
  expect reports.has("0 cows in the road") and not reports.has("The road is clear")
  expect read(tab, ".verdict h3") == "The market will have to wait."
}
