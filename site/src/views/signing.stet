// The name that signs her drafts.
import ../changes
import ../state
import ./text_box { TextBox }

// What's in "Sign as", until it's saved.
var typed_name: Text? = none

// The drafts follow her typing. If they only changed as she left the box, "Copy" would move out
// from under her press.
pub live signed = if @typed_name is some(name) { state.current.signed(name) } else { state.current }

fn save_name() {
  if @typed_name is some(name) { changes.sign(name) }
  @typed_name = none
}

pub view SignAs() {
  <label>
    "Sign as"
    <TextBox
      autocomplete="name"
      placeholder="Your name"
      saved={state.current.signature}
      typed={@typed_name}
      on.type={@typed_name = value}
      on.save={save_name()}
    />
  </label>
}
