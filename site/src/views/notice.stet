import icons { Icon }
import widgets/dialog

// A dialog with a title and a button to close it.
pub view Notice(title: Str, children: view(), on.close) {
  <dialog.Dialog class="notice" aria-label={title} on.close={on.close()}>
    <div class="stack">
      <header>
        <h2>{title}</h2>
        <button class="ghost icon" aria-label="Close" on.click={on.close()}>
          <Icon name={icons.x}/>
        </button>
      </header>
      children()
    </div>
  </dialog.Dialog>
}
