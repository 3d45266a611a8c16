// All that has happened this week, for a player who skipped it or wants to know why.
import ../state
import ../story

pub view Diary() {
  if state.on_show is :summer(summer) and summer.week_index() > 0 {
    <p>"Over the weekend, every friendship fades by half."</p>
  } else if state.steps.is_empty() {
    <p>"Nothing has happened yet. Let a day pass, and it'll be written here."</p>
  }
  for at, step in state.steps key at {
    before = state.start.after(state.steps[..at])
    <article class="diary">
      <h3>
        {before.weekday(before.day)} if step is :night(_) { " night" }
      </h3>
      for line, caption in story.captions(before, step) key line { <p>{caption}</p> }
    </article>
  }
}
