test "a surprise week starts with a blocked road and a settled herd, and has a day to spare" {
  puzzles = List.filled_by(20, seed => seed).filter_map(seed => find_surprise(seed))
  expect puzzles.size >= 4
  for puzzle in puzzles {
    game = puzzle.start()
    expect game.herd.has_cow_in(:crossroads)
    expect game.after([:day(Care {})]).herd == game.herd
    expect puzzle.par() < puzzle.forecast.size
    expect json.try_decode<Puzzle>(json.encode(puzzle)) == puzzle
  }
}
