// Starting a board, backing it up and clearing it.
import browser
import icons { Icon }
import json
import uploads
import widgets/dialog
import widgets/toasts
import ../changes
import ../rules/board { Board }
import ../rules/days
import ../rules/example
import ../state

pub view Notice() {
  if state.is_unreadable {
    <p class="alert danger" role="alert">
      "Your saved board couldn’t be read. If you have a backup, open it at the foot of the page."
    </p>
  }
  if state.current.is_example {
    <aside class="example">
      <p>
        <b>"This is an example. "</b>"Try clicking a date, or dragging an employer up the ranking."
      </p>
      <button class="small" on.click={replace_with(Board(), "Cleared the example.")}>
        "Clear it and start my own"
      </button>
    </aside>
  }
}

pub view Keeping() {
  <footer>
    <p>"Your board is saved in this browser, and is never sent anywhere."</p>
    <button class="ghost small" on.click={download()}>
      <Icon name={icons.download}/>"Download a backup"
    </button>
    <uploads.FileButton
      class="ghost small"
      accept=".json"
      multiple={false}
      on.files={for file in value { open_backup(file) }}
    >
      <Icon name={icons.folder_open}/>"Open a backup"
    </uploads.FileButton>
    if state.current.applications.is_empty() {
      <button
        class="ghost small"
        on.click={replace_with(example.on(state.today), "Opened the example.")}
      >
        <Icon name={icons.eye}/>"See an example"
      </button>
    } else {
      <button class="ghost small" on.click={replace_with(Board(), "Cleared the board.")}>
        <Icon name={icons.eraser}/>"Clear the board"
      </button>
    }
  </footer>
}

fn download() {
  name = "offer-board-{days.written(state.today, "%F")}.json"
  Files.download(File([json.encode(state.current)], name))
}

action open_backup(file: File) {
  queue if running

  if await Files.read_text(file) is some(text) and json.try_decode<Board>(text) is some(backup) {
    replace_with(backup, "Opened the backup.")
  } else {
    toasts.show("That file isn’t a backup of this board.", kind: :error)
  }
}

action replace_with(other: Board, notice: Str) {
  skip if running

  if state.current.has_own_work()
      and not await dialog.confirm(
        "Remove everything that’s on this board?",
        accept: "Remove it all",
        is_destructive: true,
      ) {
    return
  }

  changes.replace_board(other, notice)
}
