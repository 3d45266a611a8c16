import ./resting { Care, wish }
import ./samples { bonds_of, care, good_weeks, idle_week, monday_following, play_days, summer_of }

fn markets(summer: Summer) -> List<Market> { List.filled_by(5, week => summer.market(week)) }

test "strangers make friends in the first week, and a weekend halves each friendship" {
  expect Summer().game().bonds.friendships() == []
  expect Summer().game().herd.in_the_road().size == 6
  var summer = summer_of(good_weeks[..1])
  expect (summer.game().phase, summer.game().weekday(summer.game().day)) == (:won, "Wednesday")
  expect summer.game().bonds == bonds_of([
    (:agnes, :bramble, 4), (:agnes, :hazel, 3), (:bramble, :ember, 3), (:bramble, :fig, 3),
    (:custard, :duchess, 5), (:custard, :gertie, 4), (:duchess, :gertie, 1), (:ember, :fig, 5),
    (:gertie, :hazel, 4),
  ])
  expect summer.next_week()
  expect summer.game().bonds == bonds_of([
    (:agnes, :bramble, 2), (:agnes, :hazel, 1), (:bramble, :ember, 1), (:bramble, :fig, 1),
    (:custard, :duchess, 2), (:custard, :gertie, 2), (:ember, :fig, 2), (:gertie, :hazel, 2),
  ])
  expect not summer.play(:day(care(none, :rickyard)))
}

test "the stalls of a week's last night are kept over the weekend" {
  var summer = summer_of([good_weeks[0][..2]]), stalls = Stalls()
  stalls.pair(:agnes, :hazel)
  summer.play(:night(stalls))
  summer.play(:day(good_weeks[0][2]))
  expect summer.game().phase == :won and summer.next_week()
  bonds = summer.game().bonds
  expect (bonds.between(:agnes, :hazel), bonds.between(:agnes, :bramble)) == (2, 1)
  expect bonds.between(:bramble, :gertie) == 1
  summer.play(:day(Care {}))
  expect summer.game().stalls == stalls and stalls.are_shared(:bramble, :gertie)
}

test "a brushed Ember stays at Mill Lane when the sandpit is closed" {
  monday = monday_following(good_weeks[..3]).game()
  expect wish(monday.herd, monday.conditions(care(:ember, none)), :ember) is none
  expect monday.moves(care(:ember, none)).map(move => (move.cow, move.to.place))
    == [(:hazel, :green), (:duchess, :crossroads)]
}

test "each good week is won on its last day, and a week of doing nothing is lost" {
  good = each(0..=5)
  var summer = summer_of(good_weeks[..good] + List.filled(5 - good, idle_week))
  expect markets(summer) == List.filled(good, Market.opened) + List.filled(5 - good, Market.missed)
  expect summer.is_over() and summer.markets_opened() == good
  expect not summer.next_week()
}

test "a lost week's friendships are kept too, and the next week can still be won" {
  var summer = monday_following([idle_week])
  expect markets(summer) == [:missed, :to_come, :to_come, :to_come, :to_come]
  expect summer.game().bonds == bonds_of([
    (:agnes, :bramble, 2), (:agnes, :hazel, 2), (:bramble, :fig, 2), (:custard, :duchess, 2),
    (:custard, :gertie, 2), (:ember, :fig, 2), (:gertie, :hazel, 2),
  ])
  play_days(edit summer, [care(:custard, :pond), care(:custard, :green), care(:fig, :sandpit)])
  expect markets(summer) == [:missed, :opened, :to_come, :to_come, :to_come]
  expect not summer.is_over()
}

test "there's no weekend until the week has ended" {
  var summer = summer_of([idle_week[..each(0..5)]])
  expect not summer.next_week() and summer.week_index() == 0
}

test "a saved summer is refused if it has a sixth week" {
  expect json.try_decode<Summer>(`{"past":[[],[],[],[]],"steps":[]}`) is not none
  expect json.try_decode<Summer>(`{"past":[[],[],[],[],[]],"steps":[]}`) is none
}

test "Undo on a Monday returns to the end of the week before, and can go on to the start" {
  monday = monday_following(good_weeks[..2])
  var summer = copy monday
  expect summer.undo() and summer == summer_of(good_weeks[..2])
  expect summer.next_week() and summer == monday
  for _ in 0..12 { expect summer.undo() }
  expect summer == Summer() and not summer.undo()
}

test "playing a week again returns to its own Monday, but not while it's unfinished" {
  var summer = summer_of([good_weeks[0], idle_week])
  expect summer.replay() and summer == monday_following(good_weeks[..1])
  expect markets(summer) == [:opened, :to_come, :to_come, :to_come, :to_come]
  summer.play(:day(Care {}))
  expect not summer.replay() and summer.steps.size == 1
}

// A plain version, which counts the hearts and markets as it goes, and keeps a copy for each Undo.
data Tally { hearts: List<Int>, stalls: Stalls, past: List<Market>, is_monday: Bool }

fn Tally.add(edit self, gain: fn(Cow, Cow) -> Int) {
  for a in Cow.all {
    for b in Cow.all {
      at = 8 * Int(a) + Int(b)
      if a != b { @hearts[at] = min(@hearts[at] + gain(a, b), 5) }
    }
  }

  @is_monday = false
}

type Whim = go_on(Care, Cow, Cow) | go_back | play_again | reload

// Each whim is followed by the good weeks' next step, so that a summer gets far, and has some wins.
test "however a summer is played, undone, replayed and reloaded, no heart or market goes astray" (
  whims: [Whim; 60],
) {
  var summer = Summer()
  var history: List<Tally> = [
    Tally { hearts: List.filled(64, 0), stalls: Stalls(), past: [], is_monday: true },
  ]
  for whim in whims {
    match whim {
      :go_on(chosen, host, guest) => go_on(edit summer, edit history, chosen, host, guest)
      :go_back => if summer.undo() { history.truncate(history.size - 1) }
      :play_again => if summer.replay() {
        while not history[history.size - 1].is_monday { history.truncate(history.size - 1) }
      }
      :reload => summer = json.decode<Summer>(json.encode(summer))
    }

    expect_tally(summer, history[history.size - 1])
    good = good_weeks[summer.week_index()].get(summer.game().day) else Care {}
    go_on(edit summer, edit history, good, :agnes, :agnes)
    expect_tally(summer, history[history.size - 1])
  }
}

fn go_on(edit summer: Summer, edit history: List<Tally>, chosen: Care, host: Cow, guest: Cow) {
  var tally = history[history.size - 1]
  match summer.game().phase {
    :morning => {
      if not summer.play(:day(chosen)) { return }
      herd = summer.game().herd
      tally.add((a, b) => match chosen.brushed {
        _ if herd.place(a) != herd.place(b) => 0
        some(cow) if cow == a or cow == b => 2
        else => 1
      })
    }
    :evening => {
      tally.stalls.pair(host, guest)
      stalls = copy tally.stalls
      expect summer.play(:night(stalls))
      tally.add((a, b) => if stalls.are_shared(a, b) { 2 } else { 0 })
    }
    :won | :lost => {
      tally.past.push(if summer.game().herd.is_clear_of_the_road() { :opened } else { :missed })
      expect summer.next_week() == (tally.past.size < 5)
      if tally.past.size == 5 { return }
      tally.hearts = tally.hearts.map(hearts => hearts / 2)
      tally.is_monday = true
    }
  }

  history.push(tally)
}

fn expect_tally(summer: Summer, tally: Tally) {
  game = summer.game()
  expect Cow.all.flat_map(a => Cow.all.map(b => Int(game.bonds.between(a, b)))) == tally.hearts
  expect game.stalls == tally.stalls
  expect markets(summer)[..summer.week_index()] == tally.past
  expect summer.markets_opened()
    == tally.past.count(market => market == :opened) + if game.phase == :won { 1 } else { 0 }
  closed = ["nothing", "rickyard", "pond", "sandpit", "green"][tally.past.size]
  expect Cow.all.all(cow => game.herd.place(cow).name != closed)
}
