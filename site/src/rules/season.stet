// The eight set weeks. The later ones were picked from many surprise weeks.
import ./bonds { Bond, Hearts }
import ./cows { Cow }
import ./game { Forecast, Step }
import ./herd { Herd }
import ./puzzle { Puzzle }
import ./resting { Care, Pasture }
import ./stalls { Stalls }
import ./village { Place }

pub data SetWeek { title: Text, introduction: Text, puzzle: Puzzle }

pub const set_week_count = 8

pub const set_weeks: [SetWeek; set_week_count] = [
  SetWeek {
    title: "Let Sleeping Cows Lie",
    introduction: "Duchess is asleep in the crossroads. She likes Ember and Hazel, but won't get up "
      + "for just one of them. Brush Ember off the lane, and shade the green.",
    puzzle: puzzle_of(
      [:sunny],
      [:green, :pond, :rickyard, :crossroads, :mill_lane, :pond, :rickyard, :green],
      [
        (:agnes, :hazel, 2), (:bramble, :fig, 3), (:custard, :gertie, 3), (:duchess, :ember, 2),
        (:duchess, :hazel, 2), (:ember, :hazel, 2),
      ],
      [day(:ember, :green)],
    ),
  },
  SetWeek {
    title: "A Friend of a Friend",
    introduction: "Duchess follows Gertie, and Gertie follows someone else. On a day this hot, shade "
      + "alone can start them off, so save the brush for whoever is left out.",
    puzzle: puzzle_of(
      [:scorching],
      [:green, :pond, :hay_lane, :crossroads, :mill_lane, :pond, :hay_lane, :green],
      [(:bramble, :fig, 3), (:duchess, :gertie, 3), (:ember, :gertie, 3), (:ember, :hazel, 1)],
      [day(:custard, :sandpit)],
    ),
  },
  SetWeek {
    title: "Stallmates",
    introduction: "Duchess doesn't like anyone well enough to get up. A night in the right stall could "
      + "change that.",
    puzzle: puzzle_of(
      [:cloudy, :sunny],
      [:green, :pond, :rickyard, :crossroads, :mill_lane, :pond, :rickyard, :green],
      [
        (:agnes, :hazel, 2), (:bramble, :fig, 2), (:custard, :gertie, 3), (:duchess, :hazel, 2),
        (:ember, :fig, 1),
      ],
      [
        day(:ember, :sandpit),
        night([(:agnes, :bramble), (:duchess, :hazel), (:ember, :fig), (:gertie, :custard)]),
        day(:ember, :green),
      ],
    ),
  },
  SetWeek {
    title: "Heat Wave",
    introduction: "Six cows are stretched out on the road. A brushing wears off overnight, and only "
      + "good company keeps a cow from coming back.",
    puzzle: puzzle_of(
      [:scorching, :scorching, :scorching],
      [:green, :ford, :hay_lane, :crossroads, :mill_lane, :ford, :hay_lane, :green],
      [
        (:agnes, :duchess, 3), (:bramble, :custard, 2), (:bramble, :duchess, 3),
        (:duchess, :fig, 4), (:fig, :gertie, 2),
      ],
      [
        day(:bramble, :rickyard),
        night([(:fig, :ember), (:gertie, :duchess), (:hazel, :agnes), (:bramble, :custard)]),
        day(:gertie, :sandpit),
      ],
    ),
  },
  SetWeek {
    title: "The Last Minute",
    introduction: "You lost track of the days, and it's Friday. The cow who needs the brush may not be "
      + "the one who leads the others.",
    puzzle: puzzle_of(
      [:scorching],
      [:green, :ford, :rickyard, :crossroads, :mill_lane, :ford, :rickyard, :green],
      [
        (:bramble, :duchess, 4), (:custard, :ember, 4), (:custard, :gertie, 4), (:duchess, :fig, 2),
        (:fig, :gertie, 2),
      ],
      [day(:ember, :pond)],
    ),
  },
  SetWeek {
    title: "Gray Skies",
    introduction: "Nobody walks far for shade under a cloud. This week is won in the barn.",
    puzzle: puzzle_of(
      [:cloudy, :cloudy, :sunny, :cloudy],
      [:green, :pond, :hay_lane, :crossroads, :mill_lane, :pond, :hay_lane, :green],
      [
        (:agnes, :custard, 1), (:agnes, :hazel, 3), (:bramble, :fig, 4), (:custard, :duchess, 3),
        (:duchess, :hazel, 2), (:fig, :hazel, 1),
      ],
      [
        day(:fig, :sandpit),
        night([(:custard, :duchess), (:hazel, :agnes), (:ember, :fig), (:bramble, :gertie)]),
        day(:ember, :pond),
        night([(:ember, :fig), (:agnes, :gertie), (:custard, :bramble), (:duchess, :hazel)]),
        day(:gertie, :rickyard),
      ],
    ),
  },
  SetWeek {
    title: "Hardly Speaking",
    introduction: "There's been a falling-out, and few friendships are left. Mind the ones that grow on"
      + " the road.",
    puzzle: puzzle_of(
      [:scorching, :sunny, :scorching, :scorching],
      [:green, :ford, :hay_lane, :crossroads, :mill_lane, :ford, :hay_lane, :green],
      [(:bramble, :ember, 2), (:bramble, :gertie, 3), (:custard, :duchess, 1), (:custard, :fig, 2)],
      [
        day(:gertie, :pond),
        night([(:custard, :ember), (:hazel, :duchess), (:gertie, :agnes), (:fig, :bramble)]),
        day(:gertie, :green),
        night([(:duchess, :custard), (:bramble, :hazel), (:ember, :agnes), (:fig, :gertie)]),
        day(:ember, :rickyard),
      ],
    ),
  },
  SetWeek {
    title: "The Harvest Fair",
    introduction: "It's the biggest market of the year, and seven cows are in the road. Only Agnes has "
      + "any sense.",
    puzzle: puzzle_of(
      [:scorching, :sunny, :scorching, :sunny, :sunny],
      [:green, :ford, :hay_lane, :crossroads, :mill_lane, :ford, :hay_lane, :mill_lane],
      [
        (:custard, :duchess, 4), (:duchess, :ember, 4), (:ember, :hazel, 3), (:fig, :gertie, 1),
        (:gertie, :hazel, 1),
      ],
      [
        day(:bramble, :rickyard),
        night([(:duchess, :ember), (:agnes, :fig), (:hazel, :gertie), (:bramble, :custard)]),
        day(:bramble, :pond),
        night([(:agnes, :duchess), (:hazel, :ember), (:gertie, :fig), (:custard, :bramble)]),
        day(:ember, :green),
      ],
    ),
  },
]

fn puzzle_of(
  take forecast: Forecast,
  places: [Place],
  friends: [(Cow, Cow, Hearts)],
  take solution: List<Step>,
) -> Puzzle {
  Puzzle {
    herd: Herd.lying_in(places) else panic("a set week's herd has to fit"),
    friendships: friends.map(((a, b, hearts)) => Bond { a, b, hearts }),
    forecast,
    solution,
  }
}

fn day(brushed: Cow, shaded: Pasture) -> Step { :day(Care { brushed, shaded }) }

fn night(pairs: [(Cow, Cow)]) -> Step {
  var stalls = Stalls()
  for pair in pairs { stalls.pair(pair.0, pair.1) }
  :night(stalls)
}
