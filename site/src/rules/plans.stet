// The choices that a player has made but not yet played. They belong to one tab, and aren't saved.
import ./cows { Cow }
import ./game { Step }
import ./progress { Change, Progress }
import ./resting { Care }
import ./stalls { Stalls }

// `stalls` is none until the player changes last night's. `host` is the cow who's been picked in
// the barn, and is waiting for a stallmate.
pub data Plan { care: Care = Care {}, stalls: Stalls? = none, host: Cow? = none }

pub fn Plan.of(step: Step) -> Plan {
  match step {
    :day(care) => Plan { care }
    :night(stalls) => Plan { stalls }
  }
}

// A plan for each of the two games in `seen`, which is the last save that this tab knows of.
pub type Plans { seen: Progress, week: Plan = Plan {}, summer: Plan = Plan {} }

pub fn Plans.new(seen: Progress) -> Plans { Plans { seen } }

pub fn Plans.on_show(self) -> Plan {
  if @seen.shows_summer { @summer } else { @week }
}

pub fn Plans.choose(edit self, plan: Plan) {
  claim @on_show() == plan and @seen == old @seen
  claim if @seen.shows_summer { @week == old @week } else { @summer == old @summer }

  if @seen.shows_summer { @summer = plan } else { @week = plan }
}

// Takes in a save from this tab or another, and drops the plan for any game that it has changed.
pub fn Plans.follow(edit self, saved: Progress) {
  claim @week == if saved.week() == old @seen.week() { old @week } else { Plan {} }
  claim @summer == if saved.summer == old @seen.summer { old @summer } else { Plan {} }
  claim @seen == saved

  if saved.week() != @seen.week() { @week = Plan {} }
  if saved.summer != @seen.summer { @summer = Plan {} }
  @seen = saved
}

// Only the claim below calls this. It can't be a spec function, since `apply` isn't proved to end.
fn following(plans: Plans, change: Change) -> Plans {
  var saved = plans.seen, next = plans
  _ = saved.apply(change, plans.seen)
  next.follow(saved)
  next
}

// Going between the games costs neither its plan, and nothing that's done to one costs the other's.
pub proof fn only_its_own_game_drops_a_plan(plans: Plans, change: Change) {
  spec next = following(plans, change)
  claim match change {
    :show_week | :show_summer => next.week == plans.week and next.summer == plans.summer
    _ if next.seen.shows_summer => next.week == plans.week
    else => next.summer == plans.summer
  }
}
