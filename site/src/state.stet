// The game that's on the page, and the choices that the player is still making.
import storage
import widgets/dialog
import ./bells
import ./rules/cows { Cow }
import ./rules/game { Game, Step }
import ./rules/on_show { OnShow }
import ./rules/plans { Plan, Plans }
import ./rules/progress { Change, Progress }
import ./rules/resting { Appeal, Care, Conditions, Move, Pasture, appeal, wish }
import ./rules/village { Place }
import ./scenes
import ./story { Beat }
import ./words { Question }

live saved = storage.slot("progress", Progress(), on.outside_change: catch_up())

// This has both games, for the list of weeks. Every other view goes by the one that's on show.
pub live progress = @saved.value
pub live on_show = OnShow.of(@progress)

pub live start = @on_show.start()
pub live steps = @on_show.steps()
pub live puzzle = @on_show.puzzle()

// A step is saved at once, and then acted out. The page has the game from before it until that's
// over, or a new day dawns.
data Playback { before: Game, step: Step, beat: Beat }

var playback: Playback? = none

live saved_game = @start.after(@steps)

pub live game = match @playback {
  some(Playback { before, beat, .. }) if beat.scene.day == before.day => before
  else => @saved_game
}

pub live scene = @playback?.beat.scene else scenes.still(@game)
pub live caption = @playback?.beat.caption
pub live is_acting_out = @playback is not none
pub live is_players_turn = @playback is none and not @game.is_over()

// The road can be empty between two moves of a day that doesn't win.
pub live is_road_cleared = @saved_game.phase == :won and @scene.herd.is_clear_of_the_road()

// This counts the jumps in time, after which the figures are drawn afresh and don't slide about.
pub var jumps = 0

var plans = Plans(@progress)

// A step's own choices stay on show while it's acted out.
live plan = if @playback is some(playback) { Plan.of(playback.step) } else { @plans.on_show() }

pub live care = @plan.care
pub live host = @plan.host

// The cows keep last night's stalls unless the player changes them.
pub live stalls = @plan.stalls else @game.stalls

pub var selected = Cow.duchess

// What the cows will weigh up when they next move, given the player's plans so far.
pub live outlook = match @game.phase {
  :morning => Conditions { ..@game.conditions(@care), bonds: @scene.bonds }
  :evening => @game.after([:night(@stalls)]).conditions(Care {})
  :won | :lost => @game.conditions(@game.care)
}

// The moves that cows would make as things stand. What follows from those is for the player to see.
pub live temptations: List<Move> = if @is_players_turn {
  Cow.all.filter_map(cow => wish(@game.herd, @outlook, cow))
} else {
  []
}

pub live can_give_care = @is_players_turn and @game.phase == :morning
pub live shown_care = @outlook.care

pub fn appeal_of(place: Place) -> Appeal { appeal(@scene.herd, @outlook, @selected, place) }

pub fn select(cow: Cow) { @selected = cow }

pub fn toggle_brush(cow: Cow) {
  brushed = if @care.brushed == cow { none } else { cow }
  @plans.choose(Plan { care: Care { ..@care, brushed } })
  select(cow)
}

pub fn shade(pasture: Pasture?) {
  if @can_give_care {
    @plans.choose(Plan { care: Care { ..@care, shaded: pasture } })
  }
}

pub fn toggle_shade(pasture: Pasture) {
  shade(if @care.shaded == pasture { none } else { pasture })
}

pub fn pick_for_stall(cow: Cow) {
  if @host is some(first) {
    var changed = @stalls
    changed.pair(first, cow)
    @plans.choose(Plan { stalls: changed })
  } else {
    @plans.choose(Plan { ..@plan, host: cow })
  }
}

pub fn drop_host() { @plans.choose(Plan { ..@plan, host: none }) }

// If the game that was shown isn't the saved one, this changes nothing, and the tab catches up.
fn save(change: Change, shown: Progress) -> Bool {
  is_made = @saved.change(it => it.apply(change, shown))
  @plans.follow(@progress, own_change: if is_made { change } else { none })
  is_made
}

fn catch_up() {
  @plans.follow(@progress)
  jump_to_present()
}

pub action play(step: Step) {
  skip if running

  before = @game
  if not save(:play(step), @progress) { return }
  for beat in story.retell(before, step) {
    @playback = Playback { before, step, beat }
    if beat.bell is some(cow) { bells.ring(cow) }
    await sleep(beat.duration)
  }

  @playback = none
}

// Takes back the last day, night or weekend, and restores any choices that were made for it.
pub fn go_back() {
  undone = @steps.last()
  if not save(:undo, @progress) { return }
  jump_to_present()
  if undone is some(step) { prepare(step) }
}

// Fills in the player's choices for a step, without playing it.
pub fn prepare(step: Step) { @plans.choose(Plan.of(step)) }

// Goes to another week, or between the saved week and the summer.
pub action go(change: Change) {
  skip if running

  // The answer is about this game, and not one that another tab saves while the question is up.
  shown = @progress
  if shown.would_abandon(change) and not await agrees_to(words.leaving(shown, change)) { return }
  if save(change, shown) { arrive() }
}

fn agrees_to(question: Question) -> Bool {
  await dialog.confirm(
    question.title,
    detail: question.detail,
    accept: "Leave it",
    decline: "Keep playing",
    is_destructive: true,
  )
}

fn arrive() {
  select(@on_show.first_cow())
  jump_to_present()
}

pub fn jump_to_present() {
  play.stop()
  @playback = none
  @jumps += 1
}
