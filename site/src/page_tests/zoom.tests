// Looks around the map, which must leave the plan alone.
import random
import test_tabs { BrowserTab, css, wait }
import ../art/layout { Point }
import ../rules/resting { pastures }
import ./helpers { chosen_tiles, open_week, pass_day, read }

with test_tabs

fn is_zoomed_in(tab: BrowserTab) -> Bool { tab.is_visible("Show all") }

test "zooming in on a pasture leaves the plan that wins the first week" {
  set_time_limit(2m)
  tab = open_week(1)
  is_phone = each(false, true)
  if is_phone { tab.resize(390, 800) }
  for label in ["Brush Ember", "Shade the green"] { tab.click(label) }
  if is_phone {
    for _ in 0..2 { tab.tap(css(".pasture-sandpit")) }
  } else {
    tab.double_click(css(".pasture-pond"))
  }

  wait(1s)
  expect is_zoomed_in(tab)
  expect chosen_tiles(tab) == "Ember | Green"
  pass_day(tab, [])
  expect read(tab, ".verdict p") == "You cleared the road in 1 day, and earn a blue ribbon."
}

test "a single click still gives and takes away the shade once the map is zoomed in" {
  set_time_limit(2m)
  tab = open_week(1)
  tab.double_click(css(".pasture-pond"))
  expect is_zoomed_in(tab) and chosen_tiles(tab) == ""
  for shaded in ["Pond", ""] {
    wait(1s)
    tab.click(css(".pasture-pond"))
    expect is_zoomed_in(tab) and chosen_tiles(tab) == shaded
  }
}

fn press(tab: BrowserTab, target: Str, x: F64, y: F64, is_finger: Bool) {
  if is_finger {
    tab.finger_down(target, x, y)
    tab.finger_up()
  } else {
    tab.point_at(target, x, y)
    tab.pointer_down()
    tab.pointer_up()
  }
}

fn above(point: Point, height: Int) -> Point { Point { ..point, y: point.y - height } }

test "a double click leaves the plan, even if only one of its clicks is on a pasture" {
  set_time_limit(3m)
  tab = open_week(1)
  (is_finger, shaded) = (each(false, true), each(pastures[0], pastures[3]))
  for label in ["Brush Ember", "Shade {shaded.phrase}"] { tab.click(label) }

  // The parasol counts as a part of its pasture, and the first click on it takes it away.
  edges = pastures.map(pasture => above(layout.middle(pasture), 78))
    + [above(layout.parasol(shaded), 105), above(layout.parasol(shaded), 126)]
  for edge in edges {
    for drift in [-8, 8] {
      for y in [edge.y - drift, edge.y + drift] {
        wait(150ms)
        press(tab, css(".map"), F64(edge.x), F64(y), is_finger)
      }

      expect is_zoomed_in(tab) and chosen_tiles(tab) == "Ember | {shaded.title}"
      wait(1s)
      tab.click("Show all")
      wait(1s)
    }
  }
}

test "a drag isn't taken for the first half of a double tap, wherever it ends" {
  set_time_limit(2m)
  tab = open_week(1)
  tab.click("Shade the green")
  if each(true, false) {
    tab.finger_down(css(".map"), 100.0, 400.0)
    tab.finger_move(css(".map"), 240.0, 400.0)
    tab.finger_up()
  } else {
    tab.drag("Zoom in", css("h1"))
  }

  for _ in 0..2 { press(tab, css(".map"), 240.0, 400.0, true) }
  expect is_zoomed_in(tab) and chosen_tiles(tab) == "Green"
}

type Look = double_click | drag | pinch | button

// Looks around from a random point of a phone's map, clear of the count of cows and the buttons.
fn look_around(tab: BrowserTab, look: Look, edit rng: random.Rng) {
  (frame, is_finger) = (css(".frame"), rng.below(2) == 0)
  (x, y) = (F64(rng.between(20, 320)), F64(rng.between(30, 180)))
  far_x = if x < 170.0 { x + 60.0 } else { x - 60.0 }
  match look {
    :double_click => for _ in 0..2 { press(tab, frame, x, y, is_finger) }
    :drag if is_finger => {
      tab.finger_down(frame, x, y)
      tab.finger_move(frame, far_x, y)
      tab.finger_up()
    }
    :drag => {
      tab.point_at(frame, x, y)
      tab.pointer_down()
      tab.point_at(frame, far_x, y)
      tab.pointer_up()
    }
    :pinch => {
      tab.finger_down(frame, x, y)
      tab.finger_down(frame, far_x, y, finger: 2)
      tab.finger_move(frame, far_x + F64(rng.between(-40, 40)), y, finger: 2)
      for finger in [2, 1] { tab.finger_up(finger: finger) }
    }
    :button => {
      buttons = ["Zoom in", "Zoom out", "Show all"].filter(label => tab.is_visible(label))
      tab.double_click(buttons[rng.below(buttons.size)])
    }
  }
}

// Opening a tab in Chromium is slow, so each run draws many looks from one seed.
test "no way of looking around the map changes the plan" {
  set_time_limit(3m)
  var rng = random.new(each(0..4))
  tab = open_week(1)
  tab.resize(390, 800)
  for label in ["Brush Ember", "Shade the green"] { tab.click(label) }
  for _ in 0..50 {
    look_around(tab, Look.all[rng.below(Look.all.size)], edit rng)
    expect chosen_tiles(tab) == "Ember | Green"
    wait(Duration.from_ms(rng.between(0, 800)))
  }
}

test "a zoom button keeps the keyboard's focus when it can go no further" {
  set_time_limit(2m)
  tab = open_week(1)
  tab.press_in("Zoom in", "enter")
  button = each("Zoom in", "Zoom out", "Show all")
  tab.press_in(button, "enter")
  wait(1s)
  expect tab.is_visible(button) and tab.is_focused(button)
  tab.press("tab")
  expect not tab.is_visible(button)
}
