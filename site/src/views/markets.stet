// How far the summer has got, and what's coming.
import icons { Icon }
import ../rules/almanac { almanac, week_count }
import ../rules/summer { Market }
import ../state
import ../words

pub view SummerSoFar() {
  live week = state.summer.week_index()

  <div class="so-far">
    <div class="words">
      <h2>"Summer, Week {@week + 1} of {week_count}"</h2>
      if almanac.get(@week + 1) is some(next) {
        <p class="next-week">{words.next_week_report(next)}</p>
      } else {
        <p>"This is the last week."</p>
      }
    </div>
    <ol class="markets" aria-label="The summer's markets">
      for number in 0..week_count {
        <MarketDay week={number} market={state.market(number)} is_current={number == @week}/>
      }
    </ol>
  </div>
}

view MarketDay(week: Int, market: Market, is_current: Bool) {
  <li class="market-{market.name}" aria-current={if is_current { "step" } else { "false" }}>
    <b>
      match market {
        :opened => <Icon name={icons.check}/>
        :missed => <Icon name={icons.x}/>
        :to_come => <Icon name={icons.store}/>
      }
      "{week + 1}"
    </b>
    <small>
      if market == :to_come { "to come" } else { {market.name} }
    </small>
  </li>
}
