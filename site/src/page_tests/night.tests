// Watches the carts go home.
import test_tabs { BrowserTab, becomes_true, css, wait }
import ./helpers { caption, open_week, pass_day, pass_days, pass_night, read, style, today }
import ../rules/carts { Cart }
import ../rules/samples { good_weeks }

with test_tabs

const turning = "The carters turn for home."
const coming_in = "The herd comes in."

// Where each cart is drawn and which way it faces, in the order hay, apples and flour.
fn carts(tab: BrowserTab) -> Text {
  Cart.all
    .map(cart => {
      selector = ".cart[aria-label^='The {cart.title}']"
      at = style(tab, selector).trim_prefix("translate: ").trim_suffix(";").replace("px", "")
      if tab.count(css("{selector} .mirrored")) == 1 { "{at} left" } else { "{at} right" }
    })
    .join(", ")
}

const waiting_at_the_lanes = "80 194 right, 80 630 right, 1120 630 left"
const off_the_map = "-90 122 left, -90 702 left, 1290 702 right"

// Says good night, and returns each way that the carts are drawn until the herd comes in.
fn watch_them_leave(tab: BrowserTab) -> List<Text> {
  tab.click("Say good night")
  var seen = List<Text>()
  while caption(tab) == turning {
    now = carts(tab)
    if seen.last() != now { seen.push(now) }
    expect read(tab, ".cow:has(.pose-sleeping) .name")
      == read(tab, ".cow[aria-label$='the crossroads'] .name")
    expect tab.count(css(".pose-walking, .away")) == 0
    wait(350ms)
  }

  expect caption(tab) == coming_in and tab.count(css(".cow .pose-walking")) == 8
  seen
}

fn wait_for_morning(tab: BrowserTab) {
  expect becomes_true(20s, () => tab.is_visible("Let the day pass"))
}

test "carts at the ends of their lanes turn and drive off, and are back in the morning" {
  set_time_limit(2m)
  tab = open_week(4)
  pass_day(tab, [])
  expect carts(tab) == waiting_at_the_lanes
  expect watch_them_leave(tab) == ["80 194 left, 80 630 left, 1120 630 right", off_the_map]
  wait_for_morning(tab)
  expect (today(tab), carts(tab)) == ("Thu", waiting_at_the_lanes)
}

test "carts that are waiting for Duchess go back down their own lanes while she sleeps" {
  set_time_limit(2m)
  tab = open_week(3)
  pass_day(tab, ["Brush Ember", "Shade the sandpit"])
  expect tab.count(css(".cart[aria-label$='waits for Duchess.']")) == 3
  expect read(tab, ".cow:has(.pose-sleeping) .name") == "Duchess"
  expect watch_them_leave(tab) == [
    "462 354 left, 456 472 left, 744 472 right",
    "80 194 left, 80 630 left, 1120 630 right",
    off_the_map,
  ]
}

const two_at_the_market = "80 194 right, 1104 252 right, 962 254 right"

fn get_two_carts_to_market() -> BrowserTab {
  tab = open_week(4)
  pass_day(tab, ["Brush Ember", "Shade the pond"])
  expect carts(tab) == two_at_the_market
  tab
}

test "carts leave the market one at a time, and are gone when the cows doze" {
  set_time_limit(2m)
  tab = get_two_carts_to_market()
  expect watch_them_leave(tab) == [
    "80 194 left, 1104 252 left, 962 254 left",
    "-90 122 left, 600 412 left, 962 254 left",
    "-90 122 left, 456 472 left, 600 412 left",
    "-90 122 left, 80 630 left, 744 472 right",
    "-90 122 left, -90 702 left, 1120 630 right",
    off_the_map,
  ]
  expect becomes_true(2s, () => caption(tab).starts_with("They doze in pairs"))
  map = tab.bounding_box(css(".map"))
  for cart in Cart.all {
    box = tab.bounding_box(css(".cart[aria-label='The {cart.title} is at home.']"))
    expect box.x + box.width < map.x or box.x > map.x + map.width
  }
}

test "the Diary has the carters leave, and then the herd come in" {
  set_time_limit(2m)
  tab = get_two_carts_to_market()
  pass_night(tab, [])
  tab.click("Diary")
  expect tab.texts(css(".diary:last-of-type > *")) == [
    "Wednesday night",
    "The carters turn for home.",
    "The herd comes in.",
    "They doze in pairs: Agnes with Bramble, Custard with Duchess, Ember with Fig and "
      + "Gertie with Hazel.",
    "Thursday dawns scorching, and each cow ambles back to her spot.",
    "The hay cart waits for Custard and Gertie. The apple cart gets to market. "
      + "The flour cart gets to market.",
  ]
}

test "Skip ahead, a reload and Undo work while a cart is on its way home" {
  set_time_limit(3m)
  (interruption, day, button) = each(
    ("Skip ahead", "Thu", "Let the day pass"),
    ("reload", "Thu", "Let the day pass"),
    ("Undo", "Wed", "Say good night"),
  )
  tab = get_two_carts_to_market()
  tab.click("Say good night")
  expect becomes_true(5s, () => carts(tab).contains("456 472 left"))
  if interruption == "reload" { tab.reload() } else { tab.click(interruption) }
  for _ in 0..2 {
    expect (today(tab), carts(tab)) == (day, two_at_the_market)
    expect tab.is_visible(button)
    wait(1s)
  }
}

test "in a summer the carts drive home each night, but stay at the market after a win" {
  set_time_limit(2m)
  tab = open_week(1)
  for label in ["Weeks", "Start a summer"] { tab.click(label) }
  for day in 0..2 {
    pass_days(tab, good_weeks[0][day..day + 1])
    expect watch_them_leave(tab).last() == off_the_map
    wait_for_morning(tab)
  }

  for label in ["Brush Custard", "Shade the rickyard", "Let the day pass"] { tab.click(label) }
  wait(60s)
  expect carts(tab) == "1040 192 right, 1104 252 right, 962 254 right"
  tab.click("Next week")
  expect (today(tab), caption(tab)) == ("Mon", "")
  expect carts(tab) == waiting_at_the_lanes
}

test "the carts stay where they are when a week is lost" {
  set_time_limit(2m)
  tab = open_week(1)
  tab.click("Let the day pass")
  wait(30s)
  expect read(tab, ".verdict h3") == "The market will have to wait."
  expect carts(tab) == "462 354 right, 456 472 right, 1120 630 left"
  tab.click("Diary")
  expect read(tab, ".diary h3") == "Friday" and not read(tab, ".diary p").contains(turning)
}
