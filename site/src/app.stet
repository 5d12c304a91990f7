import extra/undo
import widgets/dialog
import widgets/shortcuts
import widgets/toasts
import widgets/tooltips
import ./changes
import ./rules/board { Board }
import ./state
import ./views/accepting { Accepting }
import ./views/columns { Columns }
import ./views/editor { Editor }
import ./views/keeping { Keeping, Notice }
import ./views/messages { Messages }
import ./views/summary { Summary }
import ./views/timeline { Timeline }
import ./views/top_bar { TopBar }

// Her work is never replaced unless she has agreed to it.
claim before changes.replace_board(_, _) {
  Board.has_own_work returned false or dialog.confirm returned true
}

// A notice's Undo can only take back the change that the notice is about.
claim before state.offer_undo(_) { undo.History.record called }

type Command = undo | redo

const commands = [
  shortcuts.Command { id: Command.undo, label: "Undo", keys: "mod+z" },
  shortcuts.Command { id: Command.redo, label: "Redo", keys: "mod+shift+z" },
]

view Page() {
  var listener = shortcuts.Listener()

  <div on.keydown={if @listener.press(event, commands) is some(command) { run(command) }}>
    <TopBar/>
    <main>
      <Notice/>
      <Summary/>
      <Timeline/>
      <Messages/>
      <Columns/>
      <Keeping/>
    </main>
    <Editor/>
    <Accepting/>
    <dialog.ConfirmDialog/>
    <toasts.ToastList/>
    <tooltips.Tooltips/>
  </div>
}

fn run(command: Command) {
  match command {
    :undo => state.step_back()
    :redo => state.step_forward()
  }
}
