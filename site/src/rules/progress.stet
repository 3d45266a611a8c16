// What's kept between visits. It holds the player's steps and not their results, so every game
// that's shown has been played by the rules.
import json { Json }
import ./game { Game, Step }
import ./season { chapter_count, chapters }
import ./week { Week }

pub type ChapterIndex = Int where 0 <= it < chapter_count

pub type Choice = chapter(ChapterIndex) | invented(Week)
pub Choice is Json

// A win earns a red ribbon, or a blue one if it's as quick as the week's own solution.
pub type Ribbon = unearned | red | blue
pub Ribbon is Json

pub data Progress is Json {
  choice: Choice = :chapter(0),
  steps: List<Step> = [],
  ribbons: [Ribbon; chapter_count] = [Ribbon.unearned; chapter_count],
}

pub fn Choice.week(self) -> Week {
  match self {
    :chapter(index) => chapters[index].week
    :invented(week) => week
  }
}

pub fn ribbon_for(game: Game, week: Week) -> Ribbon {
  if game.phase != :won { :unearned } else if game.day < week.par() { :blue } else { :red }
}

// Returns false, and changes nothing, if it isn't the time for this step.
pub fn Progress.play(edit self, step: Step) -> ignorable Bool {
  claim terminates
  claim never panics

  // Playing a week again never costs a ribbon.
  claim every index in 0..chapter_count { Int(@ribbons[index]) >= Int(old @ribbons[index]) }

  week = @choice.week()
  var game = week.start().after(@steps)
  if not game.play(step) { return false }
  @steps.push(step)
  earned = ribbon_for(game, week)
  if @choice is :chapter(index) and Int(earned) > Int(@ribbons[index]) { @ribbons[index] = earned }
  true
}

pub fn Progress.begin(edit self, choice: Choice) {
  @choice = choice
  @steps = []
}
