// How far the summer has got, and what's coming.
import icons { Icon }
import ../rules/almanac { almanac, week_count }
import ../rules/summer { Market, Summer }
import ../state
import ../words

pub view SummerSoFar(summer: Summer) {
  live week = summer.week_index()

  // This week's market isn't given away while its last day is still being acted out.
  fn market(number: Int) -> Market {
    if state.is_acting_out and number == @week { :to_come } else { summer.market(number) }
  }

  <div class="so-far">
    <div class="words">
      <h2>"Summer, Week {@week + 1} of {week_count}"</h2>
      if almanac.get(@week + 1) is some(next) {
        <p class="next-week">{words.next_week_report(next)}</p>
      } else {
        <p>"This is the last week."</p>
      }
    </div>
    <ol class="markets" aria-label="The summer's markets">
      for number in 0..week_count {
        <MarketDay week={number} market={market(number)} is_current={number == @week}/>
      }
    </ol>
  </div>
}

view MarketDay(week: Int, market: Market, is_current: Bool) {
  <li class="market-{market.name}" aria-current={if is_current { "step" } else { "false" }}>
    <b>
      match market {
        :opened => <Icon name={icons.check}/>
        :missed => <Icon name={icons.x}/>
        :to_come => <Icon name={icons.store}/>
      }
      "{week + 1}"
    </b>
    <small>
      if market == :to_come { "to come" } else { {market.name} }
    </small>
  </li>
}
