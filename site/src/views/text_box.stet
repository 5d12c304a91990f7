// A box for one line of text, which is saved when she leaves it or presses Enter.
import browser
import ../rules/lines

// `typed` is what she has typed since it was saved, if anything. Whatever shows the text should
// follow that, since a change that waits for her to leave would move things under her press.
pub view TextBox(saved: Str, typed: Text?, on.type: Text, on.save, ...input) {
  var box: Element? = none

  // Saving drops the spaces at the ends, but she may be in the middle of a sentence.
  var as_she_left_it: Text? = none

  live shown: Text = match (typed, @as_she_left_it) {
    (some(text), _) => text
    (none, some(text)) if lines.tidied(text) == lines.tidied(saved) => text
    else => saved
  }

  // A box keeps the cursor through Enter, and while she's in another tab.
  fn save() {
    @as_she_left_it = if document.active_element == @box { @shown } else { none }
    on.save()
  }

  <input
    ...
    value={@shown}
    on.mount={@box = element}
    on.input={on.type(value)}
    on.change={save()}
    on.blur={save()}
    on.keydown={if event.key == "Enter" { save() }}
  />
}
