// What's kept between visits. It holds the player's steps and not their results, so every game
// that's shown has been played by the rules.
import json { Json }
import ./game { Game, Step, after_plays_each_step }
import ./season { chapter_count, chapters }
import ./week { Week }

pub type ChapterIndex = Int where 0 <= it < chapter_count

pub type Choice = chapter(ChapterIndex) | invented(Week)
pub Choice is Json

// A win earns a red ribbon, or a blue one if it's as quick as the week's own solution.
pub type Ribbon = unearned | red | blue
pub Ribbon is Json

// Other files can't write these fields, so the page changes them only by the methods below.
pub type Progress {
  pub readonly choice: Choice = :chapter(0),
  pub readonly steps: List<Step> = [],
  pub readonly ribbons: [Ribbon; chapter_count] = [Ribbon.unearned; chapter_count],
}
  // Nothing that the player does costs a ribbon.
  claim every method {
    every index in 0..chapter_count { Int(@ribbons[index]) >= Int(old @ribbons[index]) }
  }

  // That goes by the order of Ribbon's cases, so this says it by their names.
  claim every method {
    every index in 0..chapter_count {
      match old @ribbons[index] {
        :blue => @ribbons[index] == :blue
        :red => @ribbons[index] != :unearned
        :unearned => true
      }
    }
  }

pub Progress is Json

pub fn Progress.new() -> Progress { Progress {} }

pub fn Choice.week(self) -> Week {
  match self {
    :chapter(index) => chapters[index].week
    :invented(week) => week
  }
}

pub fn ribbon_for(game: Game, week: Week) -> Ribbon {
  claim (result == :unearned) == (game.phase != :won)
  claim if game.phase == :won {
    (result == :blue) == (game.day <= week.start().after(week.solution).day)
  }

  if game.phase != :won { :unearned } else if game.day < week.par() { :blue } else { :red }
}

fn Progress.game(self) -> Game { @choice.week().start().after(@steps) }

// Whether there are days played that a new week would throw away unfinished.
pub fn Progress.is_under_way(self) -> Bool {
  claim result == (@steps.size > 0 and @game().phase is :morning | :evening)

  not @steps.is_empty() and not @game().is_over()
}

pub type Change = play(Step) | undo | begin(Choice)

// A tab can miss another's save, and a change is only meant for the game that the player was shown.
// Returns false if it wasn't made.
pub fn Progress.apply(edit self, change: Change, shown: Progress) -> Bool {
  spec is_shown = old @choice == shown.choice and old @steps == shown.steps
  claim result
    == (is_shown and match change {
      :play(step) => old @game().phase == if step is :day(_) { :morning } else { :evening }
      :undo => not shown.steps.is_empty()
      :begin(_) => true
    })

  claim if not result { self == old self }
  claim if result {
    match change {
      :play(step) => @choice == shown.choice and @steps == shown.steps + [step]
      :undo => @choice == shown.choice and @steps == shown.steps[..shown.steps.size - 1]
      :begin(choice) => @choice == choice and @steps.is_empty()
    }
  }

  if @choice != shown.choice or @steps != shown.steps { return false }
  match change {
    :play(step) => @play(step)
    :undo => @undo() is not none
    :begin(choice) => {
      @begin(choice)
      true
    }
  }
}

// Returns false, and changes nothing, if it isn't the time for this step.
pub fn Progress.play(edit self, step: Step) -> ignorable Bool {
  claim terminates
  claim never panics

  // A step is kept just when the game takes it.
  claim result == (old @game().phase == if step is :day(_) { :morning } else { :evening })
  claim if result {
    @steps == old @steps + [step] and @choice == old @choice
  } else {
    identical(self, old self)
  }

  // A set week's ribbon rises to the one that its game has earned, and no other week's changes.
  claim every index in 0..chapter_count {
    if result and @choice == :chapter(index) {
      Int(@ribbons[index])
        == max(Int(old @ribbons[index]), Int(ribbon_for(@game(), @choice.week())))
    } else {
      @ribbons[index] == old @ribbons[index]
    }
  }

  week = @choice.week()
  var game = week.start().after(@steps)
  if not game.play(step) { return false }
  @steps.push(step)
  proof after_plays_each_step(week.start(), @steps)
  prove @steps[..@steps.size - 1] == old @steps
  earned = ribbon_for(game, week)
  if @choice is :chapter(index) and Int(earned) > Int(@ribbons[index]) { @ribbons[index] = earned }
  true
}

pub fn Progress.begin(edit self, choice: Choice) {
  claim @choice == choice and @steps.is_empty() and @ribbons == old @ribbons

  @choice = choice
  @steps = []
}

// Takes back the last step, and returns it.
fn Progress.undo(edit self) -> Step? {
  claim @choice == old @choice and @ribbons == old @ribbons
  claim match result {
    some(step) => old @steps == @steps + [step]
    none => old @steps.is_empty() and @steps.is_empty()
  }

  @steps.pop()
}
