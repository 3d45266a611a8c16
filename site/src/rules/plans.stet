// The choices that a player has made but not yet played. They belong to one tab, and aren't saved.
import ./cows { Cow }
import ./game { Step }
import ./progress { Change, Progress }
import ./resting { Care }
import ./stalls { Stalls }

// `stalls` is none until the player changes last night's. `host` is the cow who's been picked in
// the barn, and is waiting for a stallmate.
pub data Plan { care: Care = Care {}, stalls: Stalls? = none, host: Cow? = none }

pub fn Plan.of(step: Step) -> Plan {
  match step {
    :day(care) => Plan { care }
    :night(stalls) => Plan { stalls }
  }
}

// A plan for each of the two games in `seen`, which is the last save that this tab knows of.
pub type Plans { seen: Progress, week: Plan = Plan {}, summer: Plan = Plan {} }

pub fn Plans.new(seen: Progress) -> Plans { Plans { seen } }

pub fn Plans.on_show(self) -> Plan {
  if @seen.shows_summer { @summer } else { @week }
}

pub fn Plans.choose(edit self, plan: Plan) {
  claim @on_show() == plan and @seen == old @seen
  claim if @seen.shows_summer { @week == old @week } else { @summer == old @summer }

  if @seen.shows_summer { @summer = plan } else { @week = plan }
}

// Takes in a save from this tab or another, and drops the plan for any game that it has changed. A
// game with no day played is saved just the same when it's begun again, so only the tab that made
// the change can tell that.
pub fn Plans.follow(edit self, saved: Progress, own_change: read Change? = none) {
  spec is_same_week = saved.week() == old @seen.week() and own_change is not some(:begin_week(_))
  spec is_same_summer = saved.summer == old @seen.summer and own_change is not some(:begin_summer)
  claim @week == if is_same_week { old @week } else { Plan {} }
  claim @summer == if is_same_summer { old @summer } else { Plan {} }
  claim @seen == saved

  if saved.week() != @seen.week() or own_change is some(:begin_week(_)) { @week = Plan {} }
  if saved.summer != @seen.summer or own_change is some(:begin_summer) { @summer = Plan {} }
  @seen = saved
}

// Only the claim below calls this. It can't be a spec function, since `apply` isn't proved to end.
fn following(plans: Plans, change: Change, is_own: Bool) -> Plans {
  var saved = plans.seen, next = plans
  _ = saved.apply(change, plans.seen)
  next.follow(saved, own_change: if is_own { change } else { none })
  next
}

// Going between the games costs neither its plan, and nothing that's done to one costs the other's.
pub proof fn only_its_own_game_drops_a_plan(plans: Plans, change: Change, is_own: Bool) {
  spec next = following(plans, change, is_own)
  claim match change {
    :show_week | :show_summer => next.week == plans.week and next.summer == plans.summer
    _ if next.seen.shows_summer => next.week == plans.week
    else => next.summer == plans.summer
  }
}
