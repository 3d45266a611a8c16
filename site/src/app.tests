// The page as a whole. Every other page test is in page_tests/, in the file for its subject.
import test_tabs { becomes_true, css, open_tab }
import ./page_tests/helpers { caption, chosen_tiles, open_week, pass_day, read }

with test_tabs

test "the page opens on the first week" {
  tab = open_tab("/")
  expect read(tab, ".introduction h2") == "Week 1: Let Sleeping Cows Lie"
  expect (tab.count(css(".cow")), tab.count(css(".cart"))) == (8, 3)
  expect read(tab, ".road-report") == "2 cows in the road"
}

test "doing what the first introduction says wins the week" {
  set_time_limit(2m)
  tab = open_tab("/")
  pass_day(tab, ["Brush Ember", "Shade the green"])
  expect read(tab, ".road-report") == "The road is clear"
  expect read(tab, ".verdict p") == "You cleared the road in 1 day, and earn a blue ribbon."
  tab.click("Next week")
  expect read(tab, ".introduction h2") == "Week 2: A Friend of a Friend"
  expect chosen_tiles(tab) == ""
}

const readme: Str = embed "../../README.md"

test "README.md's example runs as it's shown" {
  tab = open_week(1)
  tab.click("About Ember")
  expect read(tab, ".about-mill_lane :is(.ground, .road, b)") == "3 | 2 | 5"
  tab.click("Brush Ember")
  expect read(tab, ".about-mill_lane b") == "2"
  tab.click("Shade the green")
  expect read(tab, ".about-green :is(.shade, .friends, b)") == "2 | 2 | 4"
  expect read(tab, ".daydream") == "Green?"
  for label in ["About Duchess", "Let the day pass"] { tab.click(label) }
  expect becomes_true(5s, () => caption(tab).starts_with("Duchess leaves"))
  expect read(tab, ":is(.about-green, .about-crossroads) b") == "6 | 5"
  for label in ["Skip ahead", "Diary"] { tab.click(label) }
  expect tab.texts(css(".diary p")) + tab.texts(css(".verdict p"))
    == readme.lines().filter_map(line => line.strip_prefix("> ").map(quote => "{quote}"))
}

test "random clicks never break the page" {
  set_time_limit(3m)
  open_week(4).run_random_steps(60)
}
