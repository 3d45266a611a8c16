// A set or surprise week. Like a summer, it holds only the player's steps, and its game is worked
// out from those.
import json { Json }
import ./game { Game, Step, after_plays_each_step }
import ./puzzle { Puzzle }
import ./season { set_week_count, set_weeks }

pub type SetWeekIndex = Int where 0 <= it < set_week_count

pub type WeekKind = set(SetWeekIndex) | surprise(Puzzle)

pub type Week { pub readonly kind: WeekKind = :set(0), pub readonly steps: List<Step> = [] }

// Players' saves have the names that these had at first, so the quoted ones can't change.
pub Week is Json { kind as "choice" }

pub WeekKind is Json {
  set as "chapter"
  surprise as "invented"
}

pub fn Week.new(take kind: WeekKind) -> Week { Week { kind } }

pub fn Week.puzzle(self) -> Puzzle {
  match @kind {
    :set(index) => set_weeks[index].puzzle
    :surprise(puzzle) => puzzle
  }
}

pub fn Week.game(self) -> Game { @puzzle().start().after(@steps) }

pub fn Week.has_begun(self) -> Bool { not @steps.is_empty() }

// A set week with no day played isn't unfinished, since it can be picked again.
pub fn Week.is_unfinished(self) -> Bool {
  claim result
    == ((@steps.size > 0 or @kind is not :set(_)) and @game().phase is :morning | :evening)

  (@kind is :surprise(_) or @has_begun()) and not @game().is_over()
}

// Returns the game after the step. It's none, and nothing changes, if it isn't the time for that.
pub fn Week.play(edit self, step: Step) -> Game? {
  claim terminates
  claim never panics

  // A step is kept just when the game takes it.
  claim (result is not none)
    == (old @game().phase == if step is :day(_) { :morning } else { :evening })
  claim match result {
    some(game) => @steps == old @steps + [step] and @kind == old @kind and game == @game()
    none => identical(self, old self)
  }

  var game = @game()
  if not game.play(step) { return none }
  @steps.push(step)
  proof after_plays_each_step(@puzzle().start(), @steps)
  prove @steps[..@steps.size - 1] == old @steps
  game
}

// Takes back the last day or night. Returns false at the week's start.
pub fn Week.undo(edit self) -> Bool {
  claim result == (old @steps.size > 0) and @kind == old @kind
  claim @steps == if result { old @steps[..@steps.size - 1] } else { old @steps }

  @steps.pop() is not none
}
