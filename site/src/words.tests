import ./rules/samples { bonds_of, sample_herd }

test "a move's reasons name even a slight friend, and no stranger" {
  bonds = bonds_of([(:ember, :hazel, 1)])
  today = Conditions { bonds, weather: :scorching, care: Care { brushed: :ember, shaded: :green } }
  move = wish(sample_herd(), today, :ember) else panic("the green beats her lane")
  expect move_report(sample_herd(), today, move)
    == "Ember, freshly brushed, leaves Mill Lane for the green, drawn by the shade and Hazel."
}

test "only the cow in the crossroads is said to be asleep" {
  today = Conditions { bonds: bonds_of([]), weather: :sunny, care: Care {} }
  expect Cow.all.filter(cow => thought(sample_herd(), today, cow, :morning).contains("fast asleep"))
    == [:duchess]
}

test "a cart that's held up is reported, even when the others get through" {
  herd = Herd.lying_in([:green, :ford, :rickyard, :green, :sandpit, :ford, :rickyard, :green])
    else panic("they fit")
  expect traffic_report(Game(herd, bonds_of([]), [:sunny]))
    == "The hay cart gets to market. The apple cart waits for Bramble and Fig. "
      + "The flour cart gets to market."
}
