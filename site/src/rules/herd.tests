import ./samples { sample_herd }

test "a herd knows who lies where" {
  herd = sample_herd()
  expect herd.cows_in(:green) == [:agnes, :hazel]
  expect herd.in_the_road() == [:bramble, :custard, :duchess, :ember, :fig, :gertie]
  expect herd.free_spot(:green) == Spot { place: :green, number: 2 }
  expect herd.free_spot(:crossroads) is none
}

test "a cow who moves leaves her spot free" {
  var herd = sample_herd()
  herd.move(:agnes, Spot { place: :pond, number: 1 })
  expect herd.cows_in(:pond) == [:agnes]
  expect herd.free_spot(:green) == Spot { place: :green, number: 0 }
}

test "a herd is refused just when a place is overfull" (places: [Place; 8]) {
  fits = Place.all.all(place => places.count(other => other == place) <= place.room)
  match Herd.lying_in(places) {
    some(herd) => expect fits and Cow.all.all(cow => herd.place(cow) == places[Int(cow)])
    none => expect not fits
  }
}

expect Herd.lying_in([:green]) is none

test "a saved herd is refused if two cows have one spot, or a place has no such spot" {
  saved = json.encode(sample_herd())
  expect json.try_decode<Herd>(saved) == sample_herd()
  damaged = saved.replace(`"ford","number":1`, each(`"ford","number":0`, `"ford","number":2`))
  expect json.try_decode<Herd>(damaged) is none
}
