// A herd, and choices for it, that the tests share.
import ./bonds { Bond, Bonds, Hearts }
import ./cows { Cow }
import ./herd { Herd }
import ./progress { Change, Progress }
import ./resting { Care, Pasture, pastures }
import ./stalls { Stalls }
import ./summer { Summer }

// This is how strangers settle. Agnes and Hazel are on the green, and each of the other six is on
// the stretch of road that has her favorite ground.
pub fn sample_herd() -> Herd {
  Herd.lying_in([:green, :ford, :hay_lane, :crossroads, :mill_lane, :ford, :hay_lane, :green])
    else panic("the sample herd fits")
}

pub fn bonds_of(friends: [(Cow, Cow, Hearts)]) -> Bonds {
  Bonds(friends.map(((a, b, hearts)) => Bond { a, b, hearts }))
}

// Each of the 45 ways to spend a morning, with the brush, the parasol, both or neither.
pub fn every_care() -> List<Care> {
  cows = Cow.all.map(cow => some(cow)) + [none]
  places = pastures.map(pasture => some(pasture)) + [none]
  cows.flat_map(brushed => places.map(shaded => Care { brushed, shaded }))
}

expect Set.of(every_care()).size == 45

// Each of the 105 ways to pair off the herd.
pub fn every_pairing() -> List<Stalls> { pairings(Stalls(), Cow.all) }

fn pairings(stalls: Stalls, unpaired: [Cow]) -> List<Stalls> {
  host = unpaired.first() else return [stalls]
  unpaired[1..].flat_map(guest => {
    var next = stalls
    next.pair(host, guest)
    pairings(next, unpaired[1..].filter(cow => cow != guest))
  })
}

expect Set.of(every_pairing()).size == 105

pub fn care(brushed: Cow?, shaded: Pasture?) -> Care { Care { brushed, shaded } }

// These days win each week of a summer, if they're played in order with the stalls left alone.
pub const good_weeks: List<List<Care>> = [
  [care(none, none), care(:ember, :pond), care(:custard, :rickyard)],
  [care(:custard, :green), care(:bramble, :pond), care(:gertie, :sandpit)],
  [care(none, none), care(:fig, :sandpit), care(:custard, :rickyard)],
  [care(:custard, :rickyard), care(none, none), care(:ember, :green), care(:fig, :rickyard)],
  [care(none, :pond), care(:custard, :rickyard), care(:ember, :sandpit)],
]

pub const idle_week: List<Care> = List.filled(5, Care {})

// Plays these days, and the nights between them with the stalls left alone.
pub fn play_days(edit summer: Summer, days: [Care]) {
  for day, chosen in days {
    if day > 0 { expect summer.play(:night(summer.game().stalls)) }
    expect summer.play(:day(chosen))
  }
}

// A summer at the end of these weeks. If the last has no days, that's its Monday morning.
pub fn summer_of(weeks: [List<Care>]) -> Summer {
  var summer = Summer()
  for week, days in weeks {
    if week > 0 { expect summer.next_week() }
    play_days(edit summer, days)
  }

  summer
}

// A summer on the Monday morning after these weeks.
pub fn monday_following(weeks: [List<Care>]) -> Summer { summer_of(weeks + [List<Care>()]) }

// Makes a change that has to be taken, as a tab that's up to date would.
pub fn make(edit progress: Progress, change: Change) {
  expect progress.apply(change, copy progress)
}
