// What's kept between visits. It holds the player's steps and not their results, so every game
// that's shown has been played by the rules.
import json { Json }
import ./game { Game, Step, after_plays_each_step }
import ./puzzle { Puzzle }
import ./season { set_week_count, set_weeks }
import ./summer { Summer, comes_just_after }

pub type SetWeekIndex = Int where 0 <= it < set_week_count

pub type WeekKind = set(SetWeekIndex) | surprise(Puzzle)

// Saves have the names that these cases had at first, and have to keep them.
pub WeekKind is Json {
  set as "chapter"
  surprise as "invented"
}

// A win earns a red ribbon, or a blue one if it's as quick as the week's own solution.
pub type Ribbon = unearned | red | blue
pub Ribbon is Json

// Other files can't write these fields, so the page changes them only by the methods below. The
// first three are about the set or surprise week, and the summer is kept beside it.
pub type Progress {
  pub readonly kind: WeekKind = :set(0),
  pub readonly steps: List<Step> = [],
  pub readonly ribbons: [Ribbon; set_week_count] = [Ribbon.unearned; set_week_count],
  pub readonly summer: Summer = Summer(),
  pub readonly summer_ribbon: Ribbon = :unearned,
  pub readonly shows_summer: Bool = false,
}
  // Nothing that the player does costs a ribbon.
  claim every method {
    every index in 0..set_week_count { is_no_worse(@ribbons[index], old @ribbons[index]) }
  }

  claim every method { is_no_worse(@summer_ribbon, old @summer_ribbon) }

// The code ranks ribbons by the order of their cases, so this goes by their names.
spec fn is_no_worse(ribbon: Ribbon, than: Ribbon) -> Bool {
  match than {
    :blue => ribbon == :blue
    :red => ribbon != :unearned
    :unearned => true
  }
}

// A save says "choice" for which kind of week it has.
pub Progress is Json { kind as "choice" }

pub fn Progress.new() -> Progress { Progress {} }

pub fn WeekKind.puzzle(self) -> Puzzle {
  match self {
    :set(index) => set_weeks[index].puzzle
    :surprise(puzzle) => puzzle
  }
}

pub fn ribbon_for(game: Game, puzzle: Puzzle) -> Ribbon {
  claim (result == :unearned) == (game.phase != :won)
  claim if game.phase == :won {
    (result == :blue) == (game.day <= puzzle.start().after(puzzle.solution).day)
  }

  if game.phase != :won { :unearned } else if game.day < puzzle.par() { :blue } else { :red }
}

pub fn ribbon_for_summer(summer: Summer) -> Ribbon {
  spec has_ended = summer.past.size == 4 and summer.game().phase is :won | :lost
  claim (result == :blue) == (has_ended and summer.markets_opened() == 5)
  claim (result == :red) == (has_ended and 3 <= summer.markets_opened() <= 4)

  if not summer.is_over() { return :unearned }
  match summer.markets_opened() {
    5 => :blue
    3 | 4 => :red
    else => :unearned
  }
}

fn Progress.game(self) -> Game { @kind.puzzle().start().after(@steps) }

// Whether the week is unfinished. A set week with no day played isn't, since it can be picked
// again.
pub fn Progress.is_under_way(self) -> Bool {
  claim result
    == ((@steps.size > 0 or @kind is not :set(_)) and @game().phase is :morning | :evening)

  (@kind is :surprise(_) or not @steps.is_empty()) and not @game().is_over()
}

// `play` and `undo` are for whichever game is on show, and the last two only for a summer that is.
pub type Change =
  | play(Step)
  | undo
  | begin(WeekKind)
  | begin_summer
  | show_week
  | show_summer
  | next_week
  | replay_week

// Whether a change would throw away a week or a summer that's unfinished.
pub fn Progress.would_abandon(self, change: Change) -> Bool {
  claim result == match change {
    :begin(_) => @is_under_way()
    :begin_summer => (@summer.past.size > 0 or @summer.steps.size > 0)
      and (@summer.past.size < 4 or @summer.game().phase is :morning | :evening)
    else => false
  }

  match change {
    :begin(_) => @is_under_way()
    :begin_summer => @summer.has_begun() and not @summer.is_over()
    else => false
  }
}

// A tab can miss another's save, and a change is only meant for the game that the player was shown.
// Returns false if it wasn't made.
pub fn Progress.apply(edit self, change: Change, shown: Progress) -> Bool {
  spec is_shown = has_same_week(old self, shown)
    and old @summer == shown.summer
    and old @shows_summer == shown.shows_summer
  claim result
    == (is_shown and match change {
      :play(step) if shown.shows_summer => old @summer.game().allows(step)
      :play(step) => old @game().phase == if step is :day(_) { :morning } else { :evening }
      :undo if shown.shows_summer => shown.summer.has_begun()
      :undo => not shown.steps.is_empty()
      :next_week => shown.shows_summer and old @summer.game().is_over() and shown.summer.week() < 4
      :replay_week => shown.shows_summer and old @summer.game().is_over()
      :begin(_) | :begin_summer | :show_week | :show_summer => true
    })

  claim if not result { self == old self }

  // A surprise week can't be got back, so any change that loses one before it's over is asked
  // about.
  claim if old @kind is :surprise(_) and old @game().phase is :morning | :evening {
    @kind == old @kind or shown.would_abandon(change)
  }

  // The week changes only if it's on show, or another is begun.
  claim if result {
    match change {
      :play(step) if not shown.shows_summer =>
        @kind == shown.kind and @steps == shown.steps + [step]
      :undo if not shown.shows_summer =>
        @kind == shown.kind and @steps == shown.steps[..shown.steps.size - 1]
      :begin(kind) => @kind == kind and @steps.is_empty()
      else => has_same_week(self, shown) and @ribbons == old @ribbons
    }
  }

  // So does the summer.
  claim if result {
    match change {
      :play(step) if shown.shows_summer =>
        @summer.past == shown.summer.past and @summer.steps == shown.summer.steps + [step]
      :undo if shown.shows_summer => comes_just_after(shown.summer, @summer)
      :next_week => @summer.steps.is_empty() and comes_just_after(@summer, shown.summer)
      :replay_week => @summer.past == shown.summer.past and @summer.steps.is_empty()
      :begin_summer => not @summer.has_begun()
      else => @summer == shown.summer
    }
  }

  claim if result {
    @shows_summer == match change {
      :begin(_) | :show_week => false
      :begin_summer | :show_summer => true
      else => shown.shows_summer
    }
  }

  // The summer's ribbon rises to the one that a day of it earns, and nothing else changes it.
  claim if result and shown.shows_summer and change is :play(_) {
    Int(@summer_ribbon) == max(Int(old @summer_ribbon), Int(ribbon_for_summer(@summer)))
  } else {
    @summer_ribbon == old @summer_ribbon
  }

  if @kind != shown.kind or @steps != shown.steps { return false }
  if @summer != shown.summer or @shows_summer != shown.shows_summer { return false }
  match change {
    :play(step) => return if @shows_summer { @play_summer(step) } else { @play(step) }
    :undo => return if @shows_summer { @summer.undo() } else { @undo() is not none }
    :next_week => return @shows_summer and @summer.next_week()
    :replay_week => return @shows_summer and @summer.replay()
    :begin(kind) => @begin(kind)
    :begin_summer => (@summer, @shows_summer) = (Summer(), true)
    :show_week => @shows_summer = false
    :show_summer => @shows_summer = true
  }

  true
}

spec fn has_same_week(a: Progress, b: Progress) -> Bool { a.kind == b.kind and a.steps == b.steps }

fn Progress.play_summer(edit self, step: Step) -> Bool {
  if not @summer.play(step) { return false }
  earned = ribbon_for_summer(@summer)
  if Int(earned) > Int(@summer_ribbon) { @summer_ribbon = earned }
  true
}

// Returns false, and changes nothing, if it isn't the time for this step.
pub fn Progress.play(edit self, step: Step) -> ignorable Bool {
  claim terminates
  claim never panics

  // A step is kept just when the game takes it.
  claim result == (old @game().phase == if step is :day(_) { :morning } else { :evening })
  claim if result {
    @steps == old @steps + [step] and @kind == old @kind
  } else {
    identical(self, old self)
  }

  // A set week's ribbon rises to the one that its game has earned, and no other week's changes.
  claim every index in 0..set_week_count {
    if result and @kind == :set(index) {
      Int(@ribbons[index])
        == max(Int(old @ribbons[index]), Int(ribbon_for(@game(), @kind.puzzle())))
    } else {
      @ribbons[index] == old @ribbons[index]
    }
  }

  puzzle = @kind.puzzle()
  var game = puzzle.start().after(@steps)
  if not game.play(step) { return false }
  @steps.push(step)
  proof after_plays_each_step(puzzle.start(), @steps)
  prove @steps[..@steps.size - 1] == old @steps
  earned = ribbon_for(game, puzzle)
  if @kind is :set(index) and Int(earned) > Int(@ribbons[index]) { @ribbons[index] = earned }
  true
}

pub fn Progress.begin(edit self, kind: WeekKind) {
  claim @kind == kind and @steps.is_empty() and @ribbons == old @ribbons

  @kind = kind
  @steps = []
  @shows_summer = false
}

// Takes back the last step, and returns it.
fn Progress.undo(edit self) -> Step? {
  claim @kind == old @kind and @ribbons == old @ribbons
  claim match result {
    some(step) => old @steps == @steps + [step]
    none => old @steps.is_empty() and @steps.is_empty()
  }

  @steps.pop()
}
