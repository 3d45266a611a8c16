test "each Monday's cows lie where the almanac says" {
  expect almanac.map(week => Cow.all.map(cow => week.herd.place(cow))) == [
    [:green, :ford, :hay_lane, :crossroads, :mill_lane, :ford, :hay_lane, :green],
    [:green, :ford, :crossroads, :green, :mill_lane, :ford, :hay_lane, :green],
    [:green, :ford, :hay_lane, :green, :mill_lane, :crossroads, :hay_lane, :green],
    [:green, :ford, :hay_lane, :green, :mill_lane, :ford, :hay_lane, :crossroads],
    [:sandpit, :ford, :hay_lane, :crossroads, :mill_lane, :ford, :hay_lane, :sandpit],
  ]
}

test "each week has its own closed pasture and weather" {
  expect almanac.map(week => week.closed?.title else "nothing")
    == ["nothing", "Rickyard", "Pond", "Sandpit", "Green"]
  expect almanac.map(week => week.forecast.map(weather => weather.name).join(", ")) == [
    "sunny, scorching, sunny, scorching, scorching",
    "scorching, sunny, scorching, sunny, scorching",
    "sunny, scorching, scorching, scorching, sunny",
    "sunny, cloudy, scorching, sunny, scorching",
    "sunny, scorching, sunny, scorching, scorching",
  ]
}
