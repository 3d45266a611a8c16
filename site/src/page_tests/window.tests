// Fits the page, and its stories, in phones and in windows of many sizes.
import random
import test_tabs { BrowserTab, css, open_blank_tab, wait }
import ../rules/samples { good_weeks, idle_week, summer_of }
import ./helpers { caption, open_summer, open_week, pass_day, read }

with test_tabs

fn expect_all_on_screen(tab: BrowserTab, width: Int, height: Int) {
  parts = tab.bounding_boxes(css(".map, .narration p, .narration button"))
  expect parts.size == 3
  for at, part in parts {
    expect part.x >= 0.0 and part.x + part.width <= F64(width)
    expect part.y >= 0.0 and part.y + part.height <= F64(height)
    expect not parts[..at].any(other => other.overlaps(part))
  }
}

// Presses a button that begins a story, and returns its captions. Each has to be on the screen.
fn watch_on_screen(tab: BrowserTab, button: Str, width: Int, height: Int) -> List<Text> {
  tab.click(button)
  var said = List<Text>()
  loop {
    now = caption(tab)
    if now == "" { return said }
    if said.last() != now {
      expect_all_on_screen(tab, width, height)
      said.push(now)
    }

    wait(700ms)
  }
}

test "the map, each caption and Skip ahead are on screen together, even on a phone's side" {
  set_time_limit(3m)
  (width, height) =
    each((844, 390), (667, 375), (915, 412), (960, 540), (320, 568), (390, 664), (1280, 600))
  tab = open_week(4)
  tab.resize(width, height)
  expect not watch_on_screen(tab, "Let the day pass", width, height).is_empty()
  expect watch_on_screen(tab, "Say good night", width, height).first()
    == "The carters turn for home."
}

// Each side is often the least that's allowed, and seldom huge.
fn any_window(edit rng: random.Rng) -> (Int, Int) {
  (width, height) = if rng.below(2) == 0 { (667, 375) } else { (320, 568) }
  spare = [1, 120, 400, 2000]
  (width + rng.below(spare[rng.below(4)]), height + rng.below(spare[rng.below(4)]))
}

// With two cows in each lane, week 8's news of the carts is about as long as a caption gets.
test "in any window, a story is all on screen, even if the map was zoomed or the phone is turned" {
  set_time_limit(3m)
  var rng = random.new(each(0..4))
  tab = open_week(8)
  for _ in 0..6 {
    (width, height) = any_window(edit rng)
    tab.resize(width, height)
    if rng.below(2) == 0 and tab.is_visible("Zoom in") { tab.click("Zoom in") }
    expect not watch_on_screen(tab, "Let the day pass", width, height).is_empty()
    expect watch_on_screen(tab, "Say good night", width, height).any(said => said.size > 120)
    for label in ["Undo", "Say good night"] { tab.click(label) }
    (new_width, new_height) = any_window(edit rng)
    tab.resize(new_width, new_height)
    wait(100ms)
    expect_all_on_screen(tab, new_width, new_height)
    for _ in 0..2 { tab.click("Undo") }
  }
}

test "the player's own zoom comes back after a story, unless they've zoomed in during it" {
  set_time_limit(2m)
  tab = open_week(4)
  whole = tab.bounding_box(css(".map")).width
  for _ in 0..2 { tab.click("Zoom in") }
  tab.click("Let the day pass")
  zooms_again = each(false, true)
  if zooms_again { tab.click("Zoom in") }
  wait(30s)
  scale = tab.bounding_box(css(".map")).width / whole
  expect scale.round() == if zooms_again { 2.0 } else { 3.0 }
}

test "a phone's player can scroll away from a story, though that hides the address bar" {
  set_time_limit(2m)
  tab = open_blank_tab()
  tab.add_touch_screen()
  tab.resize(390, 664)
  tab.visit("/")
  tab.click("Let the day pass")
  tab.scroll_by(css(".narration"), 0.0, 600.0)
  tab.resize(390, 720)
  wait(2s)
  expect caption(tab) != "" and tab.bounding_box(css(".map")).y < 0.0
  tab.resize(844, 390)
  wait(100ms)
  expect_all_on_screen(tab, 844, 390)
}

test "the longest week fits a phone, and its map can be tapped when zoomed" {
  set_time_limit(2m)
  tab = open_week(8)
  tab.resize(360, 740)
  expect not tab.overflows_horizontally(css("html"))
  pass_day(tab, ["Brush Fig"])
  expect not tab.overflows_horizontally(css("html"))
  tab.click("Zoom in")
  tab.click("Duchess, at the crossroads")
  expect read(tab, ".thoughts h2") == "Duchess loves cobbles"
}

test "a summer fits a phone, on a Monday, at a verdict and in Weeks" {
  set_time_limit(2m)
  tab = open_summer(summer_of([good_weeks[0], idle_week]))
  tab.resize(360, 740)
  expect not tab.overflows_horizontally(css("html"))
  tab.click("Next week")
  expect not tab.overflows_horizontally(css("html"))
  tab.click("Weeks")
  expect not tab.overflows_horizontally(css("dialog"))
}
