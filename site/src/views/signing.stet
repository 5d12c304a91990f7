// The name that signs her drafts.
import ../changes
import ../rules/board
import ../state
import ./text_box { TextBox, Typing }

var typing = Typing.untouched

live unsaved = @typing.unsaved_text()

// The board to make drafts from, which has her name as far as she has typed it.
pub live signed = if @unsaved is some(name) { state.current.signed(name) } else { state.current }

pub view SignAs() {
  <label>
    "Sign as"
    <TextBox
      autocomplete="name"
      placeholder="Your name"
      saved={state.current.signature}
      tidy={board.tidied_name}
      typing={@typing}
      on.type={@typing = :unsaved(value)}
      on.save={if @typing.finish(value) is some(name) { changes.sign(name) }}
    />
  </label>
}
