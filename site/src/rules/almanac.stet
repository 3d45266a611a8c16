// What each week of a summer has in store.
import ./cows { Cow }
import ./game { Forecast }
import ./herd { Herd }
import ./resting { Pasture }
import ./village { Place }

pub const week_count = 5

// `herd` is how the cows lie on Monday morning, with `sleeper` in the crossroads.
pub data SummerWeek { sleeper: Cow, closed: Pasture?, forecast: Forecast, herd: Herd }
  where Cow.all.all(cow => closed != herd.place(cow))

pub const almanac: [SummerWeek; week_count] = [
  week_of(:duchess, none, [:sunny, :scorching, :sunny, :scorching, :scorching]),
  week_of(:custard, :rickyard, [:scorching, :sunny, :scorching, :sunny, :scorching]),
  week_of(:fig, :pond, [:sunny, :scorching, :scorching, :scorching, :sunny]),
  week_of(:hazel, :sandpit, [:sunny, :cloudy, :scorching, :sunny, :scorching]),
  week_of(:duchess, :green, [:sunny, :scorching, :sunny, :scorching, :scorching]),
]

fn week_of(sleeper: Cow, closed: Pasture?, take forecast: Forecast) -> SummerWeek {
  herd = Herd.lying_in(Cow.all.map(cow => monday_place(cow, sleeper, closed)))
    else panic("a Monday's herd has to fit")
  SummerWeek { sleeper, closed, forecast, herd }
}

fn monday_place(cow: Cow, sleeper: Cow, closed: Pasture?) -> Place {
  match cow {
    _ if cow == sleeper => :crossroads
    :bramble | :fig => :ford
    :custard | :gertie => :hay_lane
    :ember => :mill_lane
    _ if closed == Place.green => :sandpit
    else => :green
  }
}
