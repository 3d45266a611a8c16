import icons { Icon }
import ../state
import ./hint { Hint }
import ./notice { Notice }
import ./weeks { Weeks }

table Topic | title: Str {
  hint      | "Old Tam, the cowman"
  weeks     | "The season"
}

pub view Toolbar() {
  var topic: Topic? = none

  <div class="toolbar">
    <button class="ghost" disabled={not state.can_go_back} on.click={state.go_back()}>
      <Icon name={icons.undo_2}/>"Undo"
    </button>
    <button class="ghost" disabled={not state.is_players_turn} on.click={@topic = :hint}>
      <Icon name={icons.lightbulb}/>"Hint"
    </button>
    <button class="ghost" on.click={@topic = :weeks}><Icon name={icons.award}/>"Weeks"</button>
  </div>
  if @topic is some(topic) {
    <Notice title={topic.title} on.close={@topic = none}>
      match topic {
        :hint => <Hint on.done={@topic = none}/>
        :weeks => <Weeks on.choose={@topic = none}/>
      }
    </Notice>
  }
}
