// What one tab keeps in the browser, and what it does if that is refused, old or damaged.
import test_tabs { css, open_tab, wait }
import ../rules/samples { care }
import ./helpers {
  open_saved, open_week, pass_day, pass_night, pick_in_weeks, read, showing, start_last_day,
}

with test_tabs

test "a surprise week is the same after a reload" {
  tab = open_week(1)
  pick_in_weeks(tab, "Surprise me")
  expect read(tab, ".introduction h2") == "A Surprise Week"
  expect tab.count(css("dialog")) == 0
  before = tab.screen()
  tab.reload()
  expect tab.screen() == before
}

test "silenced cowbells stay silenced" {
  tab = open_tab("/")
  tab.click("Silence the cowbells")
  tab.reload()
  expect tab.is_visible("Hear the cowbells")
}

test "a reload in the middle of a day shows how it ended" {
  tab = open_week(1)
  start_last_day(tab, [care(:ember, :green)])
  wait(1s)
  tab.reload()
  expect tab.is_visible("The market can open!")
}

test "a week of several days can be played and undone when the browser won't save it" {
  tab = open_week(3)
  tab.set_storage_full(true)
  pass_day(tab, [])
  pass_night(tab, [])
  tab.click("Undo")
  pass_night(tab, ["Duchess", "Hazel"])
  pass_day(tab, ["Brush Ember", "Shade the green"])
  expect read(tab, ".verdict p") == "You cleared the road in 2 days, and earn a blue ribbon."
}

test "the game can be played when the browser won't save it" {
  tab = open_week(1)
  tab.set_storage_full(true)
  pass_day(tab, ["Brush Ember", "Shade the green"])
  expect read(tab, ".road-report") == "The road is clear"
}

// Browsers hold these very texts, so they have to be read and written alike whatever the code calls
// their parts.
const set_week_save = `{"choice":{"chapter":2},"steps":[{"day":{"brushed":"ember"}}],`

const surprise_week_save = `{"choice":{"invented":{"herd":{"spots":[{"place":"green","number":0},`
  + `{"place":"pond","number":0},{"place":"rickyard","number":0},{"place":"crossroads","number":0},`
  + `{"place":"mill_lane","number":0},{"place":"pond","number":1},{"place":"rickyard","number":1},`
  + `{"place":"green","number":1}]},"friendships":[{"a":"agnes","b":"hazel","hearts":2}],`
  + `"forecast":["cloudy","sunny"],"solution":[]}},"steps":[{"day":{"shaded":"pond"}}],`

const rest_of_save = `"ribbons":["blue","unearned","red","unearned","unearned","unearned",`
  + `"unearned","unearned"],"summer":{"past":[],"steps":[{"day":{}}]},"summer_ribbon":"red",`

test "a save is read, and written back, under the names that it has always had" {
  (week, title) =
    each((set_week_save, "Week 3: Stallmates"), (surprise_week_save, "A Surprise Week"))
  tab = open_saved(week + rest_of_save + `"shows_summer":false}`)
  expect showing(tab) == "{title}, Thu evening"
  pick_in_weeks(tab, "Go on with the summer")
  expect showing(tab) == "Summer, Week 1 of 5, Mon evening"
  expect tab.stored(:local, "progress") == week + rest_of_save + `"shows_summer":true}`
}

test "a game that was saved before there were summers opens with its days and ribbons" {
  saved = `{"choice":{"chapter":3},"steps":[{"day":{"brushed":"bramble","shaded":"rickyard"}},`
    + `{"night":{"berths":[0,7,2,3,4,5,6,1]}}],"ribbons":["blue","unearned","red","unearned",`
    + `"unearned","unearned","unearned","unearned"]}`
  tab = open_saved(saved)
  expect read(tab, ".introduction h2, [aria-current=date] b") == "Thu | Week 4: Heat Wave"
  pass_day(tab, [])
  expect read(tab, "[aria-label='Stall 1'] .tile") == "Agnes | Hazel"
  tab.click("Weeks")
  expect read(tab, ".set-week:has(.ribbon-blue) b") == "1. Let Sleeping Cows Lie"
  expect read(tab, ".set-week:has(.ribbon-red) b") == "3. Stallmates"
}

test "a damaged save starts the season afresh" {
  tab = open_week(3)
  tab.store(:local, "progress", each("moo", `{"choice":{"chapter":99}}`))
  tab.reload()
  expect read(tab, ".introduction h2") == "Week 1: Let Sleeping Cows Lie"
}
