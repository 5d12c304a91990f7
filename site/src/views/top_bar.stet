// The bar that stays at the top of the window.
import icons { Icon }
import ../state
import ./editor

pub view TopBar() {
  <header>
    <div class="name">
      <img src="/icon.svg" alt="" width="28" height="28"/><span>"Offer Timing Board"</span>
    </div>
    <nav aria-label="Sections">
      <a href="#timeline">"Timeline"</a>
      <a href="#messages">"Messages"</a>
      <a href="#applications">"Applications"</a>
    </nav>
    <div class="tools">
      <button
        class="ghost icon"
        aria-label="Undo last change"
        data-tip="Undo"
        disabled={not state.can_undo}
        on.click={state.step_back()}
      >
        <Icon name={icons.undo_2}/>
      </button>
      <button
        class="ghost icon"
        aria-label="Redo"
        data-tip="Redo"
        disabled={not state.can_redo}
        on.click={state.step_forward()}
      >
        <Icon name={icons.redo_2}/>
      </button>
      <button class="primary" on.click={editor.open_new()}>
        <Icon name={icons.plus}/>"Add application"
      </button>
    </div>
  </header>
}
