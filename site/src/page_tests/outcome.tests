// What the page says about how a day ended, and the verdict on a week.
import test_tabs { BrowserTab, css, open_tab, role, wait }
import ../rules/game { Game, Step }
import ../rules/samples { care, every_care, idle_week }
import ../rules/season { set_weeks }
import ../rules/stalls { Stalls }
import ../story
import ./helpers { chosen_tiles, open_week, pass_day, pass_days, read, showing, start_last_day }

with test_tabs

// Watches to the end of the day, and returns each thing that this part of the page says meanwhile.
fn watch(tab: BrowserTab, selector: Str) -> List<Text> {
  var said = List<Text>()
  while tab.is_visible("Skip ahead") {
    text = read(tab, selector)
    if said.last() != text { said.push(text) }
    wait(500ms)
  }

  said
}

// Watches to the end of the day, which the Diary has to tell in the same words.
fn last_words(tab: BrowserTab, count: Int) -> List<Text> {
  said = watch(tab, ".narration p")
  tab.click("Diary")
  expect tab.texts(css(".diary:last-of-type p")) == said
  tab.click("Close")
  said[said.size - count..]
}

test "a day that wins ends with the carts rolling in" {
  tab = open_week(1)
  start_last_day(tab, [care(:ember, :green)])
  expect last_words(tab, 1) == ["The carts roll in to market."]
}

test "a Friday when every cart gets through, with a cow behind one, isn't told as a win" {
  tab = open_week(4)
  start_last_day(tab, [care(none, :green), care(none, :sandpit), care(:bramble, :rickyard)])
  expect last_words(tab, 2) == [
    "The carts get through today, but the road isn't clear.",
    "Ember has lain down at Mill Lane, behind the flour cart, and will block it tomorrow.",
  ]
  expect read(tab, ".verdict h3") == "The market will have to wait."
  expect read(tab, ".verdict p")
    == "Friday is over, with Ember still in the road. "
      + "The carts got through today, but they have to come again on Saturday."
}

test "each cart with cows behind it gets a sentence, and then the evening comes" {
  tab = open_week(4)
  start_last_day(tab, [care(:ember, :rickyard), care(:bramble, :pond)])
  expect last_words(tab, 3) == [
    "The carts get through today, but the road isn't clear.",
    "Custard and Gertie have lain down at Hay Lane, behind the hay cart, and will block it tomorrow.",
    "Ember has lain down at Mill Lane, behind the flour cart, and will block it tomorrow.",
  ]
  expect tab.is_visible("Say good night")
}

test "a cow behind a cart is named when no cart moves, and cows ahead of one aren't" {
  tab = open_week(6)
  start_last_day(tab, [care(:ember, none), care(:custard, :pond)])
  said = last_words(tab, 2)
  expect said[1]
    == "Ember has lain down at Mill Lane, behind the flour cart, and will block it tomorrow."
  expect said[0].starts_with("Neighbors graze together")
  expect tab.is_visible(role(:img, "The flour cart waits for Duchess."))
  expect tab.is_visible(role(:img, "The hay cart waits for Custard and Gertie."))
}

test "a road that's empty for a moment isn't called clear" {
  tab = open_week(4)
  start_last_day(tab, [care(:agnes, :rickyard), care(:ember, :rickyard), care(:bramble, :pond)])
  reports = watch(tab, ".road-report")
  expect reports.has("0 cows in the road") and not reports.has("The road is clear")
  expect read(tab, ".verdict h3") == "The market will have to wait."
}

type Sign = carts_get_through | road_empties

// Finds steps whose last day looks like a win in this way, and is one or not as asked.
fn find_day(game: Game, sign: Sign, wins: Bool, days: Int) -> List<Step>? {
  for chosen in every_care() {
    after = game.after([:day(chosen)])
    if (after.phase == :won) == wins and shows_sign(game, :day(chosen), sign) {
      return [:day(chosen)]
    }

    if days == 1 or after.is_over() { continue }
    rest = find_day(after.after([:night(Stalls())]), sign, wins, days - 1) else continue
    return [Step.day(chosen), Step.night(Stalls())] + rest
  }

  none
}

fn shows_sign(game: Game, step: Step, sign: Sign) -> Bool {
  story.retell(game, step).any(beat => match sign {
    :carts_get_through => beat.scene.carts.all(stop => stop == :market)
    :road_empties => beat.scene.herd.is_clear_of_the_road()
  })
}

const winning_words: List<Text> = [
  "The road is clear",
  "The carts roll in to market.",
  "The market can open!",
  "You cleared",
]

test "however close a day comes, a win's words and colors show only if it wins" {
  set_time_limit(3m)
  (week, sign, wins) = each(
    (2, Sign.road_empties, true),
    (4, Sign.carts_get_through, true),
    (each(4, 7, 8), each(Sign.carts_get_through, Sign.road_empties), false),
  )
  steps =
    find_day(set_weeks[week - 1].puzzle.start(), sign, wins, 3) else panic("there's such a day")
  tab = open_week(week, steps)

  // Undo puts the last day's choices back, ready to be played.
  for label in ["Undo", "Let the day pass"] { tab.click(label) }
  var seen = Set<Text>()
  for _ in 0..60 {
    wait(500ms)
    screen = tab.screen()
    for words in winning_words {
      if screen.contains(words) { seen.add(words) }
    }

    for mark in [".road-report.clear", ".festival"] {
      if tab.count(css(mark)) > 0 { seen.add(mark) }
    }
  }

  expect not tab.is_visible("Skip ahead")
  expect seen.size == if wins { winning_words.size + 2 } else { 0 }
}

test "a lost week names the cows in the road, and Friday can be tried again" {
  tab = open_tab("/")
  pass_day(tab, ["Brush Fig", "Shade the pond"])
  expect read(tab, ".verdict p") == "Friday is over, with Duchess and Ember still in the road."
  tab.click("Try Friday again")
  expect chosen_tiles(tab) == "Fig | Pond"
  expect tab.is_disabled("Undo")
}

test "a lost week of one day offers only to try Friday again" {
  tab = open_week(1)
  pass_day(tab, [])
  expect read(tab, ".ending button") == "Try Friday again"
}

test "a longer week that's lost can also be started again, with no question" {
  tab = open_week(3)
  pass_days(tab, idle_week[..2])
  expect read(tab, ".ending button") == "Start the week again | Try Friday again"
  tab.click("Start the week again")
  expect showing(tab) == "Week 3: Stallmates, Thu morning" and tab.is_disabled("Undo")
}

test "a win in the last set week offers a surprise week next" {
  tab = open_week(8, set_weeks[7].puzzle.solution)
  expect read(tab, ".ending button") == "Play it again | Surprise me"
}
