// Five weeks with one herd. A summer holds only the player's steps, and its hearts and markets are
// worked out from those, so there's no count that going back could leave wrong.
import json { Json }
import ./almanac { almanac, week_count }
import ./bonds { Bonds }
import ./cows { Cow }
import ./game { Game, Step, after_plays_each_step }
import ./stalls { Stalls }

pub type Market = to_come | opened | missed

// `past` has the steps of each week that's been left behind, and `steps` has this week's.
pub type Summer { pub readonly past: List<List<Step>> = [], pub readonly steps: List<Step> = [] }
  claim @past.size < week_count

pub Summer is Json

pub fn Summer.new() -> Summer {
  // The herd begins as strangers.
  claim every a: Cow {
    every b: Cow { result.game().bonds.between(a, b) == 0 }
  }

  claim result.past.is_empty() and result.steps.is_empty()

  Summer {}
}

// Which of the five weeks it is, counting from 0.
pub fn Summer.week_index(self) -> Int { @past.size }

pub fn Summer.monday(self) -> Game {
  spec due = almanac[@past.size]
  claim result.herd == due.herd and result.forecast == due.forecast and result.closed == due.closed
  claim result.day == 0 and result.phase == :morning

  monday_after(@past)
}

pub fn Summer.game(self) -> Game {
  // No cow lies in the pasture that the almanac closes this week.
  claim every cow: Cow { almanac[@past.size].closed != result.herd.place(cow) }

  @monday().after(@steps)
}

fn monday_after(past: [List<Step>]) -> Game {
  proved require past.size < week_count
  claim terminates
  claim never panics
  claim identical(result, monday_due(past))

  var game = monday_of(0, Bonds([]), Stalls())
  for week, steps in past {
    end = game.after(steps)
    game = monday_of(week + 1, end.bonds.halved(), end.stalls)
  }

  game
}

// This says each Monday in terms of the one before, which is how the proofs need it.
spec fn monday_due(past: [List<Step>]) -> Game {
  require past.size < week_count

  last = past.last() else return monday_of(0, Bonds([]), Stalls())
  end = monday_due(past[..past.size - 1]).after(last)
  monday_of(past.size, end.bonds.halved(), end.stalls)
}

fn monday_of(week: Int, bonds: Bonds, stalls: Stalls) -> Game {
  proved require 0 <= week < week_count

  Game(
    almanac[week].herd,
    bonds,
    almanac[week].forecast,
    closed: almanac[week].closed,
    stalls: stalls,
  )
}

pub fn Summer.has_begun(self) -> Bool { not @past.is_empty() or not @steps.is_empty() }

pub fn Summer.is_over(self) -> Bool { @week_index() + 1 == week_count and @game().is_over() }

pub fn Summer.is_unfinished(self) -> Bool {
  claim result
    == ((@past.size > 0 or @steps.size > 0)
      and (@past.size < 4 or @game().phase is :morning | :evening))

  @has_begun() and not @is_over()
}

pub fn Summer.market(self, week: Size) -> Market {
  claim if week > @past.size { result == :to_come }
  claim if week == @past.size {
    (result == :opened) == (@game().phase == :won)
      and (result == :missed) == (@game().phase == :lost)
  }

  if week > @week_index() { return :to_come }
  end = if week == @week_index() { @game() } else { monday_after(@past[..week]).after(@past[week]) }
  match end.phase {
    :won => :opened
    :lost => :missed
    :morning | :evening => :to_come
  }
}

pub fn Summer.markets_opened(self) -> Int {
  // Each week's market counts once.
  claim result == [0, 1, 2, 3, 4].count(week => @market(week) == :opened)

  List.filled_by(week_count, week => @market(week)).count(market => market == :opened)
}

// Returns false, and changes nothing, if the game doesn't take this step.
pub fn Summer.play(edit self, step: Step) -> ignorable Bool {
  claim terminates
  claim never panics
  claim result == old @game().allows(step)
  claim if result { @past == old @past and @steps == old @steps + [step] } else { self == old self }
  claim if result { comes_just_after(self, old self) }

  // The step is played on the game as it was, so the claims of `Game.play` say what hearts it adds.
  claim @game() == old @game().after([step])
  claim every week in 0..@past.size { @market(week) == old @market(week) }

  var game = @game()
  if not game.play(step) { return false }
  @steps.push(step)
  proof after_plays_each_step(@monday(), @steps)
  prove @steps[..@steps.size - 1] == old @steps
  true
}

// Passes a weekend. Returns false unless one of the first four weeks has just ended.
pub fn Summer.next_week(edit self) -> ignorable Bool {
  claim terminates
  claim never panics
  claim result == (old @game().phase is :won | :lost and old @past.size < 4)
  claim if result {
    @past == old @past + [old @steps] and @steps.is_empty()
  } else {
    self == old self
  }

  claim if result { comes_just_after(self, old self) }

  // Each friendship is halved just once, rounding down, and the stalls are left as they were.
  claim every a: Cow {
    every b: Cow {
      if result {
        @game().bonds.between(a, b) == old @game().bonds.between(a, b) / 2
      }
    }
  }

  claim @game().stalls == old @game().stalls

  // No market is gained or lost.
  claim every week in 0..week_count { @market(week) == old @market(week) }

  if not @game().is_over() or @week_index() + 1 == week_count { return false }
  @past.push(replace(edit @steps, []))
  prove @past[..@past.size - 1] == old @past
  true
}

// Takes back the last day, night or weekend. Returns false at the summer's start.
pub fn Summer.undo(edit self) -> ignorable Bool {
  claim terminates
  claim never panics
  claim result == old @has_begun()
  claim if not result { self == old self }
  claim if result { comes_just_after(old self, self) }

  if @steps.pop() is not none { return true }
  @steps = @past.pop() else return false
  true
}

// Whether one more day, night or weekend is all that `later` has.
pub spec fn comes_just_after(later: Summer, earlier: Summer) -> Bool {
  match later.steps.last() {
    some(step) => later.past == earlier.past and later.steps == earlier.steps + [step]
    none => later.past == earlier.past + [earlier.steps]
  }
}

// Goes back to the Monday of a week that has ended. Returns false if it hasn't.
pub fn Summer.replay(edit self) -> ignorable Bool {
  claim result == (old @game().phase is :won | :lost)
  claim if result { @past == old @past and @steps.is_empty() } else { self == old self }
  claim if result { @game() == old @monday() }
  claim every week in 0..@past.size { @market(week) == old @market(week) }

  if not @game().is_over() { return false }
  @steps = []
  true
}

// A summer comes just after only one other. So Undo gives back the very summer that there was, and
// with it the same hearts, stalls and markets.
pub proof fn undo_is_exact(later: Summer, before: Summer, undone: Summer) {
  claim if comes_just_after(later, before) and comes_just_after(later, undone) { undone == before }
}
