test "every chapter's solution wins, in the days that its ribbon asks for" {
  for chapter in chapters {
    expect chapter.week.start().after(chapter.week.solution).phase == :won
  }

  expect chapters.map(chapter => chapter.week.par()) == [1, 1, 2, 2, 1, 3, 3, 3]
}

test "every chapter starts settled, and is lost by a player who does nothing" {
  var game = chapters[each(0..chapter_count)].week.start()
  expect game.herd.place(:duchess) == :crossroads
  expect game.after([:day(Care {})]).herd == game.herd
  while not game.is_over() { game = game.after([:day(Care {}), :night(Stalls())]) }
  expect game.phase == :lost
}
