// Whichever of the saved week and the summer the page is showing.
import ./almanac { almanac }
import ./cows { Cow }
import ./game { Game, Step }
import ./progress { Progress, Ribbon, ribbon_for, ribbon_for_summer }
import ./puzzle { Puzzle }
import ./summer { Summer }
import ./week { Week }

pub type OnShow = week(Week) | summer(Summer)

pub fn OnShow.of(progress: Progress) -> OnShow {
  if progress.shows_summer { :summer(progress.summer) } else { :week(progress.week()) }
}

// The first morning of the present week.
pub fn OnShow.start(self) -> Game {
  match self {
    :week(week) => week.puzzle().start()
    :summer(summer) => summer.monday()
  }
}

// The steps since that morning.
pub fn OnShow.steps(self) -> List<Step> {
  match self {
    :week(week) => week.steps
    :summer(summer) => summer.steps
  }
}

pub fn OnShow.has_begun(self) -> Bool {
  match self {
    :week(week) => week.has_begun()
    :summer(summer) => summer.has_begun()
  }
}

// A summer's week has no puzzle, and so no solution to start from or to match for a ribbon.
pub fn OnShow.puzzle(self) -> Puzzle? {
  match self {
    :week(week) => week.puzzle()
    :summer(_) => none
  }
}

// The ribbon that's earned if the present week ends in this game. Only the last of a summer's weeks
// can bring one, which is for all five.
pub fn OnShow.ribbon(self, game: Game) -> Ribbon {
  match self {
    :week(week) => ribbon_for(game, week.puzzle())
    :summer(summer) => ribbon_for_summer(summer)
  }
}

// The cow who's picked for the player on coming to this week.
pub fn OnShow.first_cow(self) -> Cow {
  match self {
    :week(_) => :duchess
    :summer(summer) => almanac[summer.week_index()].sleeper
  }
}
