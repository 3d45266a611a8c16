import icons { Icon }
import ../bells
import ../state
import ./diary { Diary }
import ./help { Help }
import ./hint { Hint }
import ./notice { Notice }
import ./weeks { Weeks }

table Topic | title: Str {
  hint      | "Old Tam, the cowman"
  diary     | "The week so far"
  weeks     | "The season"
  help      | "How to move a cow"
}

pub view Toolbar() {
  var topic: Topic? = none

  <div class="toolbar">
    <button class="ghost" disabled={not state.on_show.has_begun()} on.click={state.go_back()}>
      <Icon name={icons.undo_2}/>"Undo"
    </button>
    <button class="ghost" disabled={not state.is_players_turn} on.click={@topic = :hint}>
      <Icon name={icons.lightbulb}/>"Hint"
    </button>
    <button class="ghost" on.click={@topic = :diary}><Icon name={icons.book_open}/>"Diary"</button>
    <button class="ghost" on.click={@topic = :weeks}><Icon name={icons.award}/>"Weeks"</button>
    <button class="ghost" on.click={@topic = :help}><Icon name={icons.info}/>"Rules"</button>
    <button
      class="ghost icon"
      aria-label={if bells.are_on { "Silence the cowbells" } else { "Hear the cowbells" }}
      on.click={bells.toggle()}
    >
      if bells.are_on { <Icon name={icons.volume_2}/> } else { <Icon name={icons.volume_x}/> }
    </button>
  </div>
  if @topic is some(topic) {
    <Notice title={topic.title} on.close={@topic = none}>
      match topic {
        :hint => <Hint on.done={@topic = none}/>
        :diary => <Diary/>
        :weeks => <Weeks on.choose={@topic = none}/>
        :help => <Help/>
      }
    </Notice>
  }
}
