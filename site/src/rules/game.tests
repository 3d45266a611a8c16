import ./samples { bonds_of, sample_herd }

fn strangers() -> Game { Game(sample_herd(), bonds_of([]), [:cloudy, :scorching]) }

test "a day adds a heart to cows who lie together, or two if one of them was brushed" {
  game = strangers().after([:day(Care { brushed: :hazel })])
  expect game.phase == :evening
  expect game.bonds == bonds_of([(:agnes, :hazel, 2), (:bramble, :fig, 1), (:custard, :gertie, 1)])
}

test "a cow who leaves in the morning gains nothing with the one that she left" {
  game = strangers().after([:day(Care { brushed: :fig })])
  expect game.herd.place(:fig) == :pond
  expect game.bonds.between(:fig, :bramble) == 0
}

test "a night adds two hearts to stallmates, and brings the next day" {
  evening = strangers().after([:day(Care { brushed: :hazel })])
  morning = evening.after([:night(Stalls())])
  expect morning.bonds.between(:agnes, :bramble) == 2
  expect morning.bonds.between(:bramble, :custard) == 0
  expect (evening.weekday(evening.day), evening.weather()) == ("Thursday", :cloudy)
  expect (morning.weekday(morning.day), morning.weather()) == ("Friday", :scorching)
  expect morning.herd == evening.herd and morning.care == Care {}
}

test "a brushing wears off, so a cow with no company goes back to the road" {
  game = strangers().after([:day(Care { brushed: :ember })])
  expect game.herd.place(:ember) == :sandpit
  expect game.after([:night(Stalls()), :day(Care {})]).herd.place(:ember) == :mill_lane
}

test "the game is lost if Friday ends with a cow in the road" {
  var game = strangers().after([:day(Care {}), :night(Stalls()), :day(Care {})])
  expect game.phase == :lost
  expect not game.play(:night(Stalls()))
}

test "the game is won when the last cow leaves the road" {
  bonds = bonds_of([
    (:bramble, :fig, 2), (:custard, :gertie, 2), (:ember, :agnes, 5), (:duchess, :hazel, 4),
  ])
  game = Game(Herd.on_favorite_ground(), bonds, [:sunny])
  expect game.after([:day(Care {})]).phase == :lost
  expect game.after([:day(Care { shaded: :green })]).phase == :won
}

test "a day that shades the closed pasture is refused" {
  morning = Game(sample_herd(), bonds_of([]), [:scorching], closed: :pond)
  var game = copy morning
  expect not game.play(:day(Care { brushed: :fig, shaded: :pond }))
  expect game == morning
  expect game.play(:day(Care { brushed: :fig, shaded: :sandpit }))
  expect game.herd.place(:fig) == :sandpit
}
