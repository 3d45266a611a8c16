// Watches a day being acted out, and interrupts it.
import test_tabs { BrowserTab, css, role, wait }
import ./helpers { caption, chosen_tiles, hearts, open_week, read, style }

with test_tabs

fn start_winning_day() -> BrowserTab {
  tab = open_week(1)
  for label in ["Brush Ember", "Shade the green", "Let the day pass"] { tab.click(label) }
  tab
}

test "the cows move one at a time, then bonds grow, and then the carts roll" {
  tab = start_winning_day()
  wait(2s)
  expect caption(tab).starts_with("Ember, freshly brushed, leaves Mill Lane")
  expect read(tab, ".road-report") == "1 cow in the road"
  expect tab.is_visible(role(:img, "The hay cart waits for Duchess."))
  expect hearts(tab, "Duchess and Ember") == "2"
  wait(4s)
  expect (hearts(tab, "Duchess and Ember"), hearts(tab, "Duchess and Hazel")) == ("4", "3")
  expect not tab.is_visible("The market can open!")
  expect tab.count(css(".festival")) == 0
  wait(10s)
  expect tab.count(css(".festival")) == 1
  expect tab.is_visible("The market can open!")
  expect tab.count(css(".cart[aria-label$='gets to market.']")) == 3
}

test "each cow walks to a spot of her own" {
  set_time_limit(2m)
  tab = start_winning_day()
  wait(1s)
  expect read(tab, ".cow:has(.pose-walking) .name") == "Ember"
  expect style(tab, ".cow:has(.pose-walking)").contains("528px 686px")
  wait(2s)
  expect read(tab, ".cow:has(.pose-walking) .name") == "Duchess"
  expect style(tab, ".cow:has(.pose-walking)").contains("668px 682px")
}

test "Undo in the middle of a day stops it for good" {
  tab = start_winning_day()
  wait(2s)
  tab.click("Undo")
  wait(30s)
  expect tab.is_visible("Ember, at Mill Lane")
  expect chosen_tiles(tab) == "Ember | Green"
}

test "the parasol can't be moved once the day has begun" {
  tab = start_winning_day()
  tab.click(css(".pasture-sandpit"))
  expect tab.count(css(".pasture-green.shaded")) == 1
}

// A figure that was kept would slide to its new place, over whatever is in the way. A test can't
// see that, but it can tell that the figures were replaced, since the one that had the focus is
// gone.
test "a jump in time draws the figures afresh" {
  tab = start_winning_day()
  tab.focus("Fig, at the pond")
  wait(8s)
  expect tab.is_focused("Fig, at the pond")
  tab.fire_event(each("Undo", "Skip ahead"), "click")
  expect not tab.is_focused("Fig, at the pond")
}
