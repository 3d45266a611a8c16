// The game that's on the page, and the choices that the player is still making.
import storage
import widgets/dialog
import ./bells
import ./rules/almanac { almanac }
import ./rules/cows { Cow }
import ./rules/game { Game, Step }
import ./rules/plans { Plan, Plans }
import ./rules/progress { Change, Progress }
import ./rules/resting { Appeal, Care, Conditions, Move, Pasture, appeal, wish }
import ./rules/summer { Market }
import ./rules/village { Place }
import ./scenes
import ./story { Beat }
import ./words

live saved = storage.slot("progress", Progress(), on.outside_change: catch_up())

pub live kind = @saved.value.week().kind
pub live puzzle = @saved.value.week().puzzle()
pub live ribbons = @saved.value.ribbons
pub live summer = @saved.value.summer
pub live summer_ribbon = @saved.value.summer_ribbon
pub live is_summer = @saved.value.shows_summer

// The first morning of the week that's on show, and the steps since.
pub live start = if @is_summer { @summer.monday() } else { @puzzle.start() }
pub live steps = if @is_summer { @summer.steps } else { @saved.value.week().steps }
pub live can_go_back = if @is_summer { @summer.has_begun() } else { not @steps.is_empty() }

// A step is saved at once, and then acted out. The page has the game from before it until that's
// over, or a new day dawns.
data Playback { before: Game, step: Step, beat: Beat }

var playback: Playback? = none

live saved_game = @start.after(@steps)

pub live game = match @playback {
  some(Playback { before, beat, .. }) if beat.scene.day == before.day => before
  else => @saved_game
}

pub live scene = @playback?.beat.scene else scenes.still(@game)
pub live caption = @playback?.beat.caption
pub live is_acting_out = @playback is not none
pub live is_players_turn = @playback is none and not @game.is_over()

// The road can be empty between two moves of a day that doesn't win.
pub live is_road_cleared = @saved_game.phase == :won and @scene.herd.is_clear_of_the_road()

// This counts the jumps in time, after which the figures are drawn afresh and don't slide about.
pub var jumps = 0

var plans = Plans(@saved.value)

// A step's own choices stay on show while it's acted out.
live plan = if @playback is some(playback) { Plan.of(playback.step) } else { @plans.on_show() }

pub live care = @plan.care
pub live host = @plan.host

// The cows keep last night's stalls unless the player changes them.
pub live stalls = @plan.stalls else @game.stalls

pub var selected = Cow.duchess

// What the cows will weigh up when they next move, given the player's plans so far.
pub live outlook = match @game.phase {
  :morning => Conditions { ..@game.conditions(@care), bonds: @scene.bonds }
  :evening => @game.after([:night(@stalls)]).conditions(Care {})
  :won | :lost => @game.conditions(@game.care)
}

// The moves that cows would make as things stand. What follows from those is for the player to see.
pub live temptations: List<Move> = if @is_players_turn {
  Cow.all.filter_map(cow => wish(@game.herd, @outlook, cow))
} else {
  []
}

pub live can_give_care = @is_players_turn and @game.phase == :morning
pub live shown_care = @outlook.care

pub fn appeal_of(place: Place) -> Appeal { appeal(@scene.herd, @outlook, @selected, place) }

// This week's market isn't given away while its last day is still being acted out.
pub fn market(number: Int) -> Market {
  if @playback is not none and number == @summer.week_index() {
    :to_come
  } else {
    @summer.market(number)
  }
}

pub fn select(cow: Cow) { @selected = cow }

pub fn toggle_brush(cow: Cow) {
  brushed = if @care.brushed == cow { none } else { cow }
  @plans.choose(Plan { care: Care { ..@care, brushed } })
  select(cow)
}

pub fn shade(pasture: Pasture?) {
  if @can_give_care {
    @plans.choose(Plan { care: Care { ..@care, shaded: pasture } })
  }
}

pub fn toggle_shade(pasture: Pasture) {
  shade(if @care.shaded == pasture { none } else { pasture })
}

pub fn pick_for_stall(cow: Cow) {
  if @host is some(first) {
    var changed = @stalls
    changed.pair(first, cow)
    @plans.choose(Plan { stalls: changed })
  } else {
    @plans.choose(Plan { ..@plan, host: cow })
  }
}

pub fn drop_host() { @plans.choose(Plan { ..@plan, host: none }) }

// If the game that was shown isn't the saved one, this changes nothing, and the tab catches up.
fn save(change: Change, shown: Progress) -> Bool {
  is_made = @saved.change(it => it.apply(change, shown))
  @plans.follow(@saved.value)
  is_made
}

fn catch_up() {
  @plans.follow(@saved.value)
  jump_to_present()
}

pub action play(step: Step) {
  skip if running

  before = @game
  if not save(:play(step), @saved.value) { return }
  for beat in story.retell(before, step) {
    @playback = Playback { before, step, beat }
    if beat.bell is some(cow) { bells.ring(cow) }
    await sleep(beat.duration)
  }

  @playback = none
}

// Takes back the last day, night or weekend, and restores any choices that were made for it.
pub fn go_back() {
  undone = @steps.last()
  if not save(:undo, @saved.value) { return }
  jump_to_present()
  if undone is some(step) { prepare(step) }
}

// Fills in the player's choices for a step, without playing it.
pub fn prepare(step: Step) { @plans.choose(Plan.of(step)) }

// Goes to another week, or between the saved week and the summer.
pub action go(change: Change) {
  skip if running

  // The answer is about this game, and not one that another tab saves while the question is up.
  shown = @saved.value
  if shown.would_abandon(change) {
    (question, lost) = words.leaving(shown, change)
    agrees = await dialog.confirm(
      question,
      detail: "You'll lose {lost}, but not your ribbons.",
      accept: "Leave it",
      decline: "Keep playing",
      is_destructive: true,
    )
    if not agrees { return }
  }

  if not save(change, shown) { return }

  // A game with no day played is saved just the same when it's begun again.
  if change is :begin_week(_) | :begin_summer { @plans.choose(Plan {}) }
  select(if @is_summer { almanac[@summer.week_index()].sleeper } else { :duchess })
  jump_to_present()
}

pub fn jump_to_present() {
  play.stop()
  @playback = none
  @jumps += 1
}
