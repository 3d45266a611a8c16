// What the selected cow thinks of each place, which is all that she goes by.
import ../art/cow { Portrait }
import ../rules/resting { Appeal }
import ../rules/village { Place }
import ../state
import ../words

// The bars keep one scale until a total outgrows it.
const usual_scale = 8

pub view Thoughts() {
  live cow = state.selected
  live ranked = Place.all.sorted_by(place => -state.appeal_of(place).total())
  live scale = max(usual_scale, state.appeal_of(@ranked[0]).total() + 1)

  <section class="panel thoughts" aria-label="What she thinks of each place">
    <header>
      <Portrait cow={@cow}/>
      <div>
        <h2>
          "{@cow.title} "
          <small class="ground-{@cow.favorite.name}">"loves {@cow.favorite.name}"</small>
        </h2>
        <p>{words.thought(state.scene.herd, state.outlook, @cow, state.game.phase)}</p>
      </div>
    </header>
    <ol>
      for place in @ranked {
        <Row place={place} appeal={state.appeal_of(place)} scale={@scale}/>
      }
    </ol>
    <p class="key" aria-hidden="true">
      <span><i class="ground"></i>"her ground"</span>
      <span><i class="road"></i>"road"</span>
      <span><i class="shade"></i>"shade"</span>
      <span><i class="friends"></i>"friends there"</span>
    </p>
  </section>
}

view Row(place: Place, appeal: Appeal, scale: Int) {
  live is_here = state.scene.herd.place(state.selected) == place

  <li class="about-{place.name}" class.here={@is_here}>
    <span class="place">
      {place.title}
      if @is_here {
        <small>" here"</small>
      } else if state.game.closed == place {
        <small>" closed"</small>
      } else if state.scene.herd.free_spot(place) is none {
        <small>" full"</small>
      }
    </span>
    <span class="bar" style.--unit="{100.0 / F64(scale)}%">
      <Part reason="ground" worth={appeal.ground}/>
      <Part reason="shade" worth={appeal.shade}/>
      <Part reason="friends" worth={appeal.company}/>
      <Part reason="road" worth={appeal.road}/>
    </span>
    <b>"{appeal.total()}"</b>
  </li>
}

view Part(reason: Literal, worth: Int) {
  if worth == 0 { return }
  <span
    class="part {reason}"
    class.against={worth < 0}
    style.--worth={worth.abs()}
    role="img"
    aria-label="{worth} for {reason}"
  >
    "{worth}"
  </span>
}
