import random
import ../art/cow { Portrait }
import ../rules/advice { clue_to, resume }
import ../rules/game { Game, Step }
import ../rules/progress { ribbon_for }
import ../rules/search { find_solution }
import ../state

const search_rounds = 30
const tries_per_round = 120

type Answer = thinking | found(List<Step>) | stumped

// This is kept so that one hint follows on from the last.
var last_solution = List<Step>()

// He looks for a way to the blue ribbon first, if there's still time for that.
fn think(game: Game) -> Answer {
  spare_days = if state.puzzle is some(puzzle) { game.forecast.size - puzzle.par() } else { 0 }
  if 0 < spare_days < game.days_left() {
    if await solution_for(game, spare_days) is some(solution) { return :found(solution) }
  }

  if await solution_for(game, 0) is some(solution) { :found(solution) } else { :stumped }
}

// The search pauses between rounds, so that the page keeps moving.
fn solution_for(game: Game, spare_days: Int) -> List<Step>? {
  given = state.puzzle?.solution else []
  known = resume(game, given, spare_days) else resume(game, @last_solution, spare_days)
  if known is not none { return known }

  var rng = random.new(Random.below(1_000_000))
  for _ in 0..search_rounds {
    await sleep(10ms)
    @last_solution = find_solution(game, edit rng, tries_per_round, spare_days) else continue
    return @last_solution
  }

  none
}

pub view Hint(on.done) {
  var answer = Answer.thinking

  task ask {
    restart on state.game

    // Another tab can end the week while this is open.
    if state.game.is_over() {
      on.done()
      return
    }

    @answer = :thinking
    @answer = await think(state.game)
  }

  <div class="stack" role="status">
    match @answer {
      :thinking => <p>"He leans on the gate, and has a think…"</p>
      :found(solution) => <Advice solution={solution} on.done={on.done()}/>
      :stumped => <p class="saying">
        "“I can't see a way from here. There may be one, but I'd undo a day or two.”"
      </p>
    }
  </div>
}

view Advice(solution: List<Step>, on.done) {
  fn accept() {
    state.prepare(solution[0])
    on.done()
  }

  if clue_to(state.game, solution) is some(clue) {
    time = if clue.day == state.game.day { "today" } else { "by {state.game.weekday(clue.day)}" }
    <p class="saying">
      <Portrait cow={clue.cow}/>
      "“Keep your eye on {clue.cow.title}. I'd have her at {clue.place.phrase} {time}.”"
    </p>
  }
  if state.puzzle is some(puzzle) and ribbon_for(state.game.after(solution), puzzle) == :red {
    <p>"His plan earns the red ribbon. He can't see a way to the blue from here."</p>
  }
  <footer>
    <button on.click={accept()}>
      if state.game.phase == :morning { "Set up today for me" } else { "Set up tonight for me" }
    </button>
    <button class="primary" on.click={on.done()}>"I'll work it out"</button>
  </footer>
}
