// What's kept between visits. It holds the player's steps and not their results, so every game
// that's shown has been played by the rules.
import format
import json { Json }
import ./game { Game, Step }
import ./puzzle { Puzzle }
import ./season { set_week_count }
import ./summer { Summer, comes_just_after }
import ./week { Week, WeekKind }

// A win earns a red ribbon, or a blue one if it's as quick as the week's own solution.
pub type Ribbon = unearned | red | blue
pub Ribbon is Json

// A week and a summer, each with its ribbons. Other files can't write these fields, so the page
// changes them only by `apply`. The week is flat because saves from before summers have its members
// at their top, and so every save does.
pub type Progress {
  flat_week: format.Flat<Week> = format.Flat(Week(:set(0))),
  pub readonly ribbons: [Ribbon; set_week_count] = [Ribbon.unearned; set_week_count],
  pub readonly summer: Summer = Summer(),
  pub readonly summer_ribbon: Ribbon = :unearned,
  pub readonly shows_summer: Bool = false,
}
  // Nothing that the player does costs a ribbon.
  claim every method {
    every index in 0..set_week_count { is_no_worse(@ribbons[index], old @ribbons[index]) }
  }

  claim every method { is_no_worse(@summer_ribbon, old @summer_ribbon) }

// The code ranks ribbons by the order of their cases, so this goes by their names.
spec fn is_no_worse(ribbon: Ribbon, than: Ribbon) -> Bool {
  match than {
    :blue => ribbon == :blue
    :red => ribbon != :unearned
    :unearned => true
  }
}

pub Progress is Json

pub fn Progress.new() -> Progress { Progress {} }

pub fn Progress.week(self) -> read Week { @flat_week.value }

pub fn ribbon_for(game: Game, puzzle: Puzzle) -> Ribbon {
  claim (result == :unearned) == (game.phase != :won)
  claim if game.phase == :won {
    (result == :blue) == (game.day <= puzzle.start().after(puzzle.solution).day)
  }

  if game.phase != :won { :unearned } else if game.day < puzzle.par() { :blue } else { :red }
}

pub fn ribbon_for_summer(summer: Summer) -> Ribbon {
  spec has_ended = summer.past.size == 4 and summer.game().phase is :won | :lost
  claim (result == :blue) == (has_ended and summer.markets_opened() == 5)
  claim (result == :red) == (has_ended and 3 <= summer.markets_opened() <= 4)

  if not summer.is_over() { return :unearned }
  match summer.markets_opened() {
    5 => :blue
    3 | 4 => :red
    else => :unearned
  }
}

// `play` and `undo` are for whichever game is on show, and the last two only for a summer that is.
pub type Change =
  | play(Step)
  | undo
  | begin_week(WeekKind)
  | begin_summer
  | show_week
  | show_summer
  | next_week
  | replay_week

// Whether a change would throw away a week or a summer that's unfinished.
pub fn Progress.would_abandon(self, change: Change) -> Bool {
  claim result
    == ((change is :begin_week(_) and @week().is_unfinished())
      or (change == :begin_summer and @summer.is_unfinished()))

  match change {
    :begin_week(_) => @week().is_unfinished()
    :begin_summer => @summer.is_unfinished()
    else => false
  }
}

// A tab can miss another's save, and a change is only meant for the game that the player was shown.
// Returns false if it wasn't made.
pub fn Progress.apply(edit self, change: Change, shown: Progress) -> Bool {
  spec is_shown = old @week() == shown.week()
    and old @summer == shown.summer
    and old @shows_summer == shown.shows_summer
  claim result
    == (is_shown and match change {
      :play(step) if shown.shows_summer => old @summer.game().allows(step)
      :play(step) => old @week().game().phase == if step is :day(_) { :morning } else { :evening }
      :undo if shown.shows_summer => shown.summer.has_begun()
      :undo => not shown.week().steps.is_empty()
      :next_week =>
        shown.shows_summer and old @summer.game().is_over() and shown.summer.week_index() < 4
      :replay_week => shown.shows_summer and old @summer.game().is_over()
      :begin_week(_) | :begin_summer | :show_week | :show_summer => true
    })

  claim if not result { self == old self }

  // A surprise week can't be got back, so any change that loses one before it's over is asked
  // about.
  claim if old @week().kind is :surprise(_) and old @week().game().phase is :morning | :evening {
    @week().kind == old @week().kind or shown.would_abandon(change)
  }

  // The week changes only if it's on show, or another is begun.
  claim if result {
    (week, was) = (@week(), shown.week())
    match change {
      :play(step) if not shown.shows_summer =>
        week.kind == was.kind and week.steps == was.steps + [step]
      :undo if not shown.shows_summer =>
        week.kind == was.kind and week.steps == was.steps[..was.steps.size - 1]
      :begin_week(kind) => week.kind == kind and week.steps.is_empty()
      else => week == was
    }
  }

  // So does the summer.
  claim if result {
    match change {
      :play(step) if shown.shows_summer =>
        @summer.past == shown.summer.past and @summer.steps == shown.summer.steps + [step]
      :undo if shown.shows_summer => comes_just_after(shown.summer, @summer)
      :next_week => @summer.steps.is_empty() and comes_just_after(@summer, shown.summer)
      :replay_week => @summer.past == shown.summer.past and @summer.steps.is_empty()
      :begin_summer => not @summer.has_begun()
      else => @summer == shown.summer
    }
  }

  claim if result {
    @shows_summer == match change {
      :begin_week(_) | :show_week => false
      :begin_summer | :show_summer => true
      else => shown.shows_summer
    }
  }

  // A set week's ribbon rises to the one that a day of it earns, and nothing else changes it.
  claim every index in 0..set_week_count {
    if result and not shown.shows_summer and change is :play(_) and @week().kind == :set(index) {
      Int(@ribbons[index])
        == max(Int(old @ribbons[index]), Int(ribbon_for(@week().game(), @week().puzzle())))
    } else {
      @ribbons[index] == old @ribbons[index]
    }
  }

  // So does the summer's.
  claim if result and shown.shows_summer and change is :play(_) {
    Int(@summer_ribbon) == max(Int(old @summer_ribbon), Int(ribbon_for_summer(@summer)))
  } else {
    @summer_ribbon == old @summer_ribbon
  }

  if @week() != shown.week() or @summer != shown.summer { return false }
  if @shows_summer != shown.shows_summer { return false }
  match change {
    :play(step) => return if @shows_summer { @play_summer(step) } else { @play_week(step) }
    :undo => return if @shows_summer { @summer.undo() } else { @flat_week.value.undo() }
    :next_week => return @shows_summer and @summer.next_week()
    :replay_week => return @shows_summer and @summer.replay()
    :begin_week(kind) => (@flat_week.value, @shows_summer) = (Week(kind), false)
    :begin_summer => (@summer, @shows_summer) = (Summer(), true)
    :show_week => @shows_summer = false
    :show_summer => @shows_summer = true
  }

  true
}

fn Progress.play_week(edit self, step: Step) -> Bool {
  claim terminates
  claim never panics

  game = @flat_week.value.play(step) else return false
  if @week().kind is :set(index) {
    @ribbons[index] = better(@ribbons[index], ribbon_for(game, @week().puzzle()))
  }

  true
}

fn Progress.play_summer(edit self, step: Step) -> Bool {
  if not @summer.play(step) { return false }
  @summer_ribbon = better(@summer_ribbon, ribbon_for_summer(@summer))
  true
}

fn better(a: Ribbon, b: Ribbon) -> Ribbon {
  if Int(a) > Int(b) { a } else { b }
}
