test "an invented week starts with a blocked road and a settled herd, and has a day to spare" {
  weeks = List.filled_by(20, seed => seed).filter_map(seed => invent(seed))
  expect weeks.size >= 4
  for week in weeks {
    game = week.start()
    expect game.herd.has_cow_in(:crossroads)
    expect game.after([:day(Care {})]).herd == game.herd
    expect week.par() < week.forecast.size
    expect json.try_decode<Week>(json.encode(week)) == week
  }
}
