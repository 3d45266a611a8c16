import ./resting { Care, wish }
import ./samples { bonds_of, care, good_weeks, idle_week, monday_following, play_days, summer_of }

fn markets(summer: Summer) -> List<Market> { List.filled_by(5, week => summer.market(week)) }

test "strangers make friends in the first week, and a weekend halves each friendship" {
  expect Summer().game().bonds.friendships() == []
  expect Summer().game().herd.in_the_road().size == 6
  var summer = summer_of(good_weeks[..1])
  expect (summer.game().phase, summer.game().weekday(summer.game().day)) == (:won, "Wednesday")
  expect summer.game().bonds == bonds_of([
    (:agnes, :bramble, 4), (:agnes, :hazel, 3), (:bramble, :ember, 3), (:bramble, :fig, 3),
    (:custard, :duchess, 5), (:custard, :gertie, 4), (:duchess, :gertie, 1), (:ember, :fig, 5),
    (:gertie, :hazel, 4),
  ])
  expect summer.next_week()
  expect summer.game().bonds == bonds_of([
    (:agnes, :bramble, 2), (:agnes, :hazel, 1), (:bramble, :ember, 1), (:bramble, :fig, 1),
    (:custard, :duchess, 2), (:custard, :gertie, 2), (:ember, :fig, 2), (:gertie, :hazel, 2),
  ])
  expect not summer.play(:day(care(none, :rickyard)))
}

test "the stalls of a week's last night are kept over the weekend" {
  var summer = summer_of([good_weeks[0][..2]]), stalls = Stalls()
  stalls.pair(:agnes, :hazel)
  summer.play(:night(stalls))
  summer.play(:day(good_weeks[0][2]))
  expect summer.game().phase == :won and summer.next_week()
  bonds = summer.game().bonds
  expect (bonds.between(:agnes, :hazel), bonds.between(:agnes, :bramble)) == (2, 1)
  expect bonds.between(:bramble, :gertie) == 1
  summer.play(:day(Care {}))
  expect summer.game().stalls == stalls and stalls.are_shared(:bramble, :gertie)
}

test "a brushed Ember stays at Mill Lane when the sandpit is closed" {
  monday = monday_following(good_weeks[..3]).game()
  expect wish(monday.herd, monday.conditions(care(:ember, none)), :ember) is none
  expect monday.moves(care(:ember, none)).map(move => (move.cow, move.to.place))
    == [(:hazel, :green), (:duchess, :crossroads)]
}

test "each good week is won on its last day, and a week of doing nothing is lost" {
  good = each(0..=5)
  var summer = summer_of(good_weeks[..good] + List.filled(5 - good, idle_week))
  expect markets(summer) == List.filled(good, Market.opened) + List.filled(5 - good, Market.missed)
  expect summer.is_over() and summer.markets_opened() == good
  expect not summer.next_week()
}

test "a lost week's friendships are kept too, and the next week can still be won" {
  var summer = monday_following([idle_week])
  expect markets(summer) == [:missed, :to_come, :to_come, :to_come, :to_come]
  expect summer.game().bonds == bonds_of([
    (:agnes, :bramble, 2), (:agnes, :hazel, 2), (:bramble, :fig, 2), (:custard, :duchess, 2),
    (:custard, :gertie, 2), (:ember, :fig, 2), (:gertie, :hazel, 2),
  ])
  play_days(edit summer, [care(:custard, :pond), care(:custard, :green), care(:fig, :sandpit)])
  expect markets(summer) == [:missed, :opened, :to_come, :to_come, :to_come]
  expect not summer.is_over()
}

test "there's no weekend until the week has ended" {
  var summer = summer_of([idle_week[..each(0..5)]])
  expect not summer.next_week() and summer.week() == 0
}

test "a saved summer is refused if it has a sixth week" {
  expect json.try_decode<Summer>(`{"past":[[],[],[],[]],"steps":[]}`) is not none
  expect json.try_decode<Summer>(`{"past":[[],[],[],[],[]],"steps":[]}`) is none
}
