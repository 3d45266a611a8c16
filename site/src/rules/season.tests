test "every set week's solution wins, in the days that its ribbon asks for" {
  for week in set_weeks {
    expect week.puzzle.start().after(week.puzzle.solution).phase == :won
  }

  expect set_weeks.map(week => week.puzzle.par()) == [1, 1, 2, 2, 1, 3, 3, 3]
}

test "every set week starts settled, and is lost by a player who does nothing" {
  var game = set_weeks[each(0..set_week_count)].puzzle.start()
  expect game.herd.place(:duchess) == :crossroads
  expect game.after([:day(Care {})]).herd == game.herd
  while not game.is_over() { game = game.after([:day(Care {}), :night(Stalls())]) }
  expect game.phase == :lost
}
