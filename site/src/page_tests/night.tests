// Watches a night: the carts going home, the herd in the barn, and the dawn.
import random
import test_tabs { BrowserTab, becomes_true, css, role, wait }
import ../rules/carts { Cart }
import ../rules/samples { good_weeks, monday_following }
import ../rules/search { random_cow }
import ./helpers {
  caption, open_summer, open_week, pass_day, pass_days, pass_night, read, style, today,
}

with test_tabs

const turning = "The carters turn for home."
const coming_in = "The herd comes in."

// Where each cart is drawn and which way it faces, in the order hay, apples and flour.
fn carts(tab: BrowserTab) -> Text {
  Cart.all
    .map(cart => {
      selector = ".cart[aria-label^='The {cart.title}']"
      at = style(tab, selector).trim_prefix("translate: ").trim_suffix(";").replace("px", "")
      if tab.count(css("{selector} .mirrored")) == 1 { "{at} left" } else { "{at} right" }
    })
    .join(", ")
}

const waiting_at_the_lanes = "80 194 right, 80 630 right, 1120 630 left"
const off_the_map = "-90 122 left, -90 702 left, 1290 702 right"

// Says good night, and returns each way that the carts are drawn until the herd comes in.
fn watch_them_leave(tab: BrowserTab) -> List<Text> {
  tab.click("Say good night")
  var seen = List<Text>()
  while caption(tab) == turning {
    now = carts(tab)
    if seen.last() != now { seen.push(now) }
    expect read(tab, ".cow:has(.pose-sleeping) .name")
      == read(tab, ".cow[aria-label$='the crossroads'] .name")
    expect tab.count(css(".pose-walking, .away")) == 0
    wait(350ms)
  }

  expect caption(tab) == coming_in and tab.count(css(".cow .pose-walking")) == 8
  seen
}

fn wait_for_morning(tab: BrowserTab) {
  expect becomes_true(20s, () => tab.is_visible("Let the day pass"))
}

test "carts at the ends of their lanes turn and drive off, and are back in the morning" {
  set_time_limit(2m)
  tab = open_week(4)
  pass_day(tab, [])
  expect carts(tab) == waiting_at_the_lanes
  expect watch_them_leave(tab) == ["80 194 left, 80 630 left, 1120 630 right", off_the_map]
  wait_for_morning(tab)
  expect (today(tab), carts(tab)) == ("Thu", waiting_at_the_lanes)
}

test "carts that are waiting for Duchess go back down their own lanes while she sleeps" {
  set_time_limit(2m)
  tab = open_week(3)
  pass_day(tab, ["Brush Ember", "Shade the sandpit"])
  expect tab.count(css(".cart[aria-label$='waits for Duchess.']")) == 3
  expect read(tab, ".cow:has(.pose-sleeping) .name") == "Duchess"
  expect watch_them_leave(tab) == [
    "462 354 left, 456 472 left, 744 472 right",
    "80 194 left, 80 630 left, 1120 630 right",
    off_the_map,
  ]
}

const two_at_the_market = "80 194 right, 1104 252 right, 962 254 right"

fn get_two_carts_to_market() -> BrowserTab {
  tab = open_week(4)
  pass_day(tab, ["Brush Ember", "Shade the pond"])
  expect carts(tab) == two_at_the_market
  tab
}

test "carts leave the market one at a time, and are gone when the cows doze" {
  set_time_limit(2m)
  tab = get_two_carts_to_market()
  expect watch_them_leave(tab) == [
    "80 194 left, 1104 252 left, 962 254 left",
    "-90 122 left, 600 412 left, 962 254 left",
    "-90 122 left, 456 472 left, 600 412 left",
    "-90 122 left, 80 630 left, 744 472 right",
    "-90 122 left, -90 702 left, 1120 630 right",
    off_the_map,
  ]
  expect becomes_true(2s, () => caption(tab).starts_with("They doze in pairs"))
  map = tab.bounding_box(css(".map"))
  for cart in Cart.all {
    box = tab.bounding_box(css(".cart[aria-label='The {cart.title} is at home.']"))
    expect box.x + box.width < map.x or box.x > map.x + map.width
  }
}

test "the Diary has the carters leave, and then the herd come in" {
  set_time_limit(2m)
  tab = get_two_carts_to_market()
  pass_night(tab, [])
  tab.click("Diary")
  expect tab.texts(css(".diary:last-of-type > *")) == [
    "Wednesday night",
    "The carters turn for home.",
    "The herd comes in.",
    "They doze in pairs: Agnes with Bramble, Custard with Duchess, Ember with Fig and "
      + "Gertie with Hazel.",
    "Thursday dawns scorching, and each cow ambles back to her spot.",
    "The hay cart waits for Custard and Gertie. The apple cart gets to market. "
      + "The flour cart gets to market.",
  ]
}

test "Skip ahead, a reload and Undo work while a cart is on its way home" {
  set_time_limit(3m)
  (interruption, day, button) = each(
    ("Skip ahead", "Thu", "Let the day pass"),
    ("reload", "Thu", "Let the day pass"),
    ("Undo", "Wed", "Say good night"),
  )
  tab = get_two_carts_to_market()
  tab.click("Say good night")
  expect becomes_true(5s, () => carts(tab).contains("456 472 left"))
  if interruption == "reload" { tab.reload() } else { tab.click(interruption) }
  for _ in 0..2 {
    expect (today(tab), carts(tab)) == (day, two_at_the_market)
    expect tab.is_visible(button)
    wait(1s)
  }
}

test "in a summer the carts drive home each night, but stay at the market after a win" {
  set_time_limit(2m)
  tab = open_week(1)
  for label in ["Weeks", "Start a summer"] { tab.click(label) }
  for day in 0..2 {
    pass_days(tab, good_weeks[0][day..day + 1])
    expect watch_them_leave(tab).last() == off_the_map
    wait_for_morning(tab)
  }

  for label in ["Brush Custard", "Shade the rickyard", "Let the day pass"] { tab.click(label) }
  wait(60s)
  expect carts(tab) == "1040 192 right, 1104 252 right, 962 254 right"
  tab.click("Next week")
  expect (today(tab), caption(tab)) == ("Mon", "")
  expect carts(tab) == waiting_at_the_lanes
}

test "the carts stay where they are when a week is lost" {
  set_time_limit(2m)
  tab = open_week(1)
  tab.click("Let the day pass")
  wait(30s)
  expect read(tab, ".verdict h3") == "The market will have to wait."
  expect carts(tab) == "462 354 right, 456 472 right, 1120 630 left"
  tab.click("Diary")
  expect read(tab, ".diary h3") == "Friday" and not read(tab, ".diary p").contains(turning)
}

test "the cows spend the night in the barn, and are back in their spots by morning" {
  tab = open_week(3)
  pass_day(tab, [])
  tab.click("Say good night")
  wait(5s)
  expect (tab.count(css(".cow.away")), read(tab, ".road-report")) == (8, "")
  wait(10s)
  expect (tab.count(css(".cow.away")), read(tab, ".road-report")) == (0, "2 cows in the road")
}

test "a cart with a cow behind it turns round, and waits until she's in the barn" {
  set_time_limit(2m)
  tab = open_week(6)
  pass_day(tab, ["Brush Ember"])
  pass_night(tab, [])
  pass_day(tab, ["Brush Custard", "Shade the pond"])
  flour_cart = ".cart[aria-label^='The flour cart']"
  faces_left = "{flour_cart} .mirrored"
  expect tab.is_visible("Ember, at Mill Lane")
  expect tab.count(css(faces_left)) == 1 and style(tab, flour_cart).contains("744px 472px")
  tab.click("Say good night")
  expect becomes_true(5s, () => caption(tab) == "The herd comes in.")
  expect tab.count(css(faces_left)) == 0 and style(tab, flour_cart).contains("744px 472px")
  expect tab.count(css(".cart[aria-label$='is at home.']")) == 2
  expect tab.is_visible(role(:img, "The flour cart is on its way home."))
  expect becomes_true(2s, () => style(tab, flour_cart).contains("1120px 630px"))
  expect (tab.count(css(".cow.away")), read(tab, ".road-report")) == (8, "")
  expect becomes_true(1s, () => style(tab, flour_cart).contains("1290px 702px"))
  expect caption(tab) == "The herd comes in."
  wait(10s)
  expect tab.count(css(faces_left)) == 1 and style(tab, flour_cart).contains("1120px 630px")
}

// The day that the calendar marks, and the weather on the map.
fn day_and_weather(tab: BrowserTab) -> Text {
  weather = ["cloudy", "sunny", "scorching"].filter(name => tab.count(css(".map.{name}")) == 1)
  "{today(tab)} {weather.join(" ")}"
}

test "Thursday's date, weather and thoughts come with its dawn, and the choices after its carts" {
  set_time_limit(2m)
  tab = open_week(6)
  pass_day(tab, [])
  pass_night(tab, [])
  pass_day(tab, [])
  tab.click("Say good night")
  expect becomes_true(10s, () => caption(tab).starts_with("They doze"))
  while caption(tab).starts_with("They doze") {
    expect day_and_weather(tab) == "Wed cloudy"
    expect read(tab, ".thoughts header p").starts_with("Tomorrow she'll be fast asleep")
    wait(200ms)
  }

  expect caption(tab) == "Thursday dawns sunny, and each cow ambles back to her spot."
  while caption(tab) != "" {
    expect day_and_weather(tab) == "Thu sunny"
    expect read(tab, ".thoughts header p")
      == "She's fast asleep, and will get up only for company she likes."
    expect not tab.is_visible("Brush Fig") and tab.is_disabled("Hint")
    expect tab.count(css(".pasture.open")) == 0
    wait(200ms)
  }

  expect tab.is_visible("Brush Fig") and tab.count(css(".pasture.open")) == 4
}

fn thoughts(tab: BrowserTab) -> Text { read(tab, ".thoughts :is(header p, li)") }

// Watches a night, and returns the day and weather that its caption announces.
fn watch_night(tab: BrowserTab) -> Text {
  evening = (day_and_weather(tab), thoughts(tab))
  tab.click("Say good night")
  while not caption(tab).contains(" dawns ") {
    expect caption(tab) != "" and (day_and_weather(tab), thoughts(tab)) == evening
    wait(700ms)
  }

  words = caption(tab).replace(",", "").split_text(" ")
  (announced, morning) = ("{words[0].first_bytes(3)} {words[2]}", thoughts(tab))
  loop {
    expect (day_and_weather(tab), thoughts(tab)) == (announced, morning)
    if caption(tab) == "" { return announced }
    wait(700ms)
  }
}

test "all through any week's stories, the page has the day and weather that last dawned" {
  set_time_limit(3m)
  number = each(3, 4, 6, 7, 8, 9)
  var rng = random.new(number)
  tab = if number <= 8 { open_week(number) } else { open_summer(monday_following(good_weeks[..3])) }
  var due = day_and_weather(tab)
  loop {
    for label in ["Brush {random_cow(edit rng).title}", "Let the day pass"] { tab.click(label) }
    while caption(tab) != "" {
      expect day_and_weather(tab) == due
      wait(700ms)
    }

    if not tab.is_visible("Say good night") { break }
    for _ in 0..2 { tab.click("Pair {random_cow(edit rng).title}") }
    due = watch_night(tab)
  }

  expect due.starts_with("Fri")
}
