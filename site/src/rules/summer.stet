// Five weeks with one herd. A summer holds only the player's steps, and its hearts and markets are
// worked out from those, so there's no count that going back could leave wrong.
import json { Json }
import ./almanac { almanac, week_count }
import ./bonds { Bonds }
import ./cows { Cow }
import ./game { Game, Step }
import ./stalls { Stalls }

pub type Market = to_come | opened | missed

// `past` has the steps of each week that's been left behind, and `steps` has this week's.
pub type Summer { pub readonly past: List<List<Step>> = [], pub readonly steps: List<Step> = [] }
  claim @past.size < week_count

pub Summer is Json

pub fn Summer.new() -> Summer {
  // The herd begins as strangers.
  claim every a: Cow {
    every b: Cow { result.game().bonds.between(a, b) == 0 }
  }

  claim result.past.is_empty() and result.steps.is_empty()

  Summer {}
}

// Which week it is, counting from 0.
pub fn Summer.week(self) -> Int { @past.size }

pub fn Summer.monday(self) -> Game { monday_after(@past) }

pub fn Summer.game(self) -> Game { @monday().after(@steps) }

fn monday_after(past: [List<Step>]) -> Game {
  require past.size < week_count

  var game = monday_of(0, Bonds([]), Stalls())
  for week, steps in past {
    end = game.after(steps)
    game = monday_of(week + 1, end.bonds.halved(), end.stalls)
  }

  game
}

fn monday_of(week: Int, bonds: Bonds, stalls: Stalls) -> Game {
  Game(
    almanac[week].herd,
    bonds,
    almanac[week].forecast,
    closed: almanac[week].closed,
    stalls: stalls,
  )
}

pub fn Summer.has_begun(self) -> Bool { not @past.is_empty() or not @steps.is_empty() }

pub fn Summer.is_over(self) -> Bool { @week() + 1 == week_count and @game().is_over() }

pub fn Summer.market(self, week: Size) -> Market {
  if week > @week() { return :to_come }
  end = if week == @week() { @game() } else { monday_after(@past[..week]).after(@past[week]) }
  match end.phase {
    :won => :opened
    :lost => :missed
    :morning | :evening => :to_come
  }
}

pub fn Summer.markets_opened(self) -> Int {
  List.filled_by(week_count, week => @market(week)).count(market => market == :opened)
}

// Returns false, and changes nothing, if the game doesn't take this step.
pub fn Summer.play(edit self, step: Step) -> ignorable Bool {
  claim result == old @game().allows(step)
  claim if result { @past == old @past and @steps == old @steps + [step] } else { self == old self }

  var game = @game()
  if not game.play(step) { return false }
  @steps.push(step)
  true
}

// Passes a weekend. Returns false unless one of the first four weeks has just ended.
pub fn Summer.next_week(edit self) -> ignorable Bool {
  claim result == (old @game().phase is :won | :lost and old @past.size < 4)
  claim if result {
    @past == old @past + [old @steps] and @steps.is_empty()
  } else {
    self == old self
  }

  // Each friendship is halved just once, rounding down, and the stalls are left as they were.
  claim every a: Cow {
    every b: Cow {
      if result {
        @game().bonds.between(a, b) == old @game().bonds.between(a, b) / 2
      }
    }
  }

  claim @game().stalls == old @game().stalls

  if not @game().is_over() or @week() + 1 == week_count { return false }
  @past.push(replace(edit @steps, []))
  true
}
