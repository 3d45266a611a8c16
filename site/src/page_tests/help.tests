// Reads the page of rules.
import test_tabs
import ./helpers { open_week, read }

with test_tabs

test "the page of rules gives the numbers that the claims do" {
  tab = open_week(1)
  tab.click("Rules")
  rules = read(tab, ".lesson p")
  for phrase in [
    "3 for her favorite ground, 2 for the road, 1 to 3 for shade",
    "worth -1 to her, and not 2",
    "the same place adds 1 heart, or 2 if",
    "one stall adds 2. Bonds stop at 5",
  ] {
    expect rules.contains(phrase)
  }
}

test "the page of rules says that the carts come every day, and what wins" {
  tab = open_week(1)
  tab.click("Rules")
  expect read(tab, ".lesson p")
    .starts_with("The carts come every day, and only a day that ends with no cow in the road wins.")
}

test "the page of rules explains the summer, and when bonds fade" {
  tab = open_week(1)
  tab.click("Rules")
  rules = read(tab, ".lesson p")
  expect not rules.contains("never fade")
  for phrase in [
    "They fade only on a summer's weekends.",
    "halves every friendship, rounding down",
    "A closed pasture can't be shaded all week",
    "five markets earn a blue ribbon, and three or four a red",
    "Monday morning returns to the end of the week before",
    "saved beside your set or surprise week",
  ] {
    expect rules.contains(phrase)
  }
}
