// A box for one line of text, which is saved when she leaves it or presses Enter.
import browser

// What a box holds, if that isn't just what's saved. Saving drops the spaces at the ends, but she
// may be in the middle of a sentence, so it's left as she typed it while it still has the cursor.
pub type Typing = untouched | unsaved(Text) | as_she_left_it(Text)

// Whatever shows the text should follow this. If a draft only changed as she left the box, "Copy"
// would move out from under her press.
pub fn Typing.unsaved_text(self) -> Text? {
  if self is :unsaved(text) { text } else { none }
}

// Returns the text to save, if there's any. `kept` is what the box goes on showing.
pub fn Typing.finish(edit self, kept: Text?) -> Text? {
  unsaved = @unsaved_text()
  self = if kept is some(text) { :as_she_left_it(text) } else { :untouched }
  unsaved
}

// `tidy` is what saving does to the text. The caller sets its `typing` in `on.type`, unless it
// turns that key down, and passes what `on.save` sends to `finish`.
pub view TextBox(
  saved: Str,
  tidy: fn(Str) -> Text,
  typing: Typing,
  on.type: Text,
  on.save: Text?,
  ...input,
) {
  var box: Element? = none

  live shown: Text = match typing {
    :unsaved(text) => text
    :as_she_left_it(text) if tidy(text) == tidy(saved) => text
    else => saved
  }

  // A box keeps the cursor through Enter, and while she's in another tab.
  fn save() {
    on.save(if document.active_element == @box { @shown } else { none })
  }

  <input
    ...
    value={@shown}
    on.mount={@box = element}
    on.input={on.type(value)}
    on.change={save()}
    on.blur={save()}
    on.keydown={if event.key == "Enter" { save() }}
  />
}
