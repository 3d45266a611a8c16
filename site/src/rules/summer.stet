// Five weeks with one herd. A summer holds only the player's steps, and its hearts and markets are
// worked out from those, so there's no count that going back could leave wrong.
import json { Json }
import ./almanac { almanac, week_count }
import ./bonds { Bonds }
import ./cows { Cow }
import ./game { Game, Step }
import ./stalls { Stalls }

pub type Market = to_come | opened | missed

// `past` has the steps of each week that's been left behind, and `steps` has this week's.
pub type Summer { pub readonly past: List<List<Step>> = [], pub readonly steps: List<Step> = [] }
  claim @past.size < week_count

pub Summer is Json

pub fn Summer.new() -> Summer {
  // The herd begins as strangers.
  claim every a: Cow {
    every b: Cow { result.game().bonds.between(a, b) == 0 }
  }

  claim result.past.is_empty() and result.steps.is_empty()

  Summer {}
}

// Which week it is, counting from 0.
pub fn Summer.week(self) -> Int { @past.size }

pub fn Summer.monday(self) -> Game { monday_after(@past) }

pub fn Summer.game(self) -> Game { @monday().after(@steps) }

fn monday_after(past: [List<Step>]) -> Game {
  require past.size < week_count

  var game = monday_of(0, Bonds([]), Stalls())
  for week, steps in past {
    end = game.after(steps)
    game = monday_of(week + 1, end.bonds.halved(), end.stalls)
  }

  game
}

fn monday_of(week: Int, bonds: Bonds, stalls: Stalls) -> Game {
  Game(
    almanac[week].herd,
    bonds,
    almanac[week].forecast,
    closed: almanac[week].closed,
    stalls: stalls,
  )
}

pub fn Summer.has_begun(self) -> Bool { not @past.is_empty() or not @steps.is_empty() }

pub fn Summer.is_over(self) -> Bool { @week() + 1 == week_count and @game().is_over() }

pub fn Summer.market(self, week: Size) -> Market {
  if week > @week() { return :to_come }
  end = if week == @week() { @game() } else { monday_after(@past[..week]).after(@past[week]) }
  match end.phase {
    :won => :opened
    :lost => :missed
    :morning | :evening => :to_come
  }
}

pub fn Summer.markets_opened(self) -> Int {
  List.filled_by(week_count, week => @market(week)).count(market => market == :opened)
}

// Returns false, and changes nothing, if the game doesn't take this step.
pub fn Summer.play(edit self, step: Step) -> ignorable Bool {
  claim result == old @game().allows(step)
  claim if result { @past == old @past and @steps == old @steps + [step] } else { self == old self }

  var game = @game()
  if not game.play(step) { return false }
  @steps.push(step)
  true
}

// Passes a weekend. Returns false unless one of the first four weeks has just ended.
pub fn Summer.next_week(edit self) -> ignorable Bool {
  claim result == (old @game().phase is :won | :lost and old @past.size < 4)
  claim if result {
    @past == old @past + [old @steps] and @steps.is_empty()
  } else {
    self == old self
  }

  // Each friendship is halved just once, rounding down, and the stalls are left as they were.
  claim every a: Cow {
    every b: Cow {
      if result {
        @game().bonds.between(a, b) == old @game().bonds.between(a, b) / 2
      }
    }
  }

  claim @game().stalls == old @game().stalls

  if not @game().is_over() or @week() + 1 == week_count { return false }
  @past.push(replace(edit @steps, []))
  true
}

// Takes back the last day, night or weekend. Returns false at the summer's start.
pub fn Summer.undo(edit self) -> ignorable Bool {
  claim result == old @has_begun()
  claim if not result { self == old self }
  claim if result { comes_just_after(old self, self) }

  if @steps.pop() is not none { return true }
  @steps = @past.pop() else return false
  true
}

// Whether one more day, night or weekend is all that `later` has.
pub spec fn comes_just_after(later: Summer, earlier: Summer) -> Bool {
  match later.steps.last() {
    some(step) => later.past == earlier.past and later.steps == earlier.steps + [step]
    none => later.past == earlier.past + [earlier.steps]
  }
}

// Goes back to the Monday of a week that has ended. Returns false if it hasn't.
pub fn Summer.replay(edit self) -> ignorable Bool {
  claim result == (old @game().phase is :won | :lost)
  claim if result { @past == old @past and @steps.is_empty() } else { self == old self }
  claim if result { @game() == old @monday() }

  if not @game().is_over() { return false }
  @steps = []
  true
}

// Undo gives back the very summer that there was, and so its hearts, stalls and markets too.
pub proof fn undo_is_exact(summer: Summer, step: Step) {
  claim if summer.game().allows(step) { undone(played(summer, step)) == summer }
  claim if summer.game().is_over() and not summer.is_over() { undone(rested(summer)) == summer }
}

spec fn played(summer: Summer, step: Step) -> Summer {
  var next = summer
  next.play(step)
  next
}

spec fn rested(summer: Summer) -> Summer {
  var next = summer
  next.next_week()
  next
}

spec fn undone(summer: Summer) -> Summer {
  var next = summer
  next.undo()
  next
}
