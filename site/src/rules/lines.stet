// The lines that she adds to her letters to one employer.
import unicode

pub const max_length = 300

pub type Line = Text where it.char_count() <= max_length and not it.has('\n') and not it.has('\r')

// The five kinds of letter.
pub type Purpose = time | speed | accepting | declining | withdrawing

// A line is empty if she hasn't written one.
pub data Lines {
  time: Line = "",
  speed: Line = "",
  accepting: Line = "",
  declining: Line = "",
  withdrawing: Line = "",
}

pub fn Lines.get(self, purpose: Purpose) -> Line {
  match purpose {
    :time => @time
    :speed => @speed
    :accepting => @accepting
    :declining => @declining
    :withdrawing => @withdrawing
  }
}

pub fn Lines.with_line(self, purpose: Purpose, line: Line) -> Lines {
  claim every it: Purpose {
    result.get(it) == if it == purpose { line } else { @get(it) }
  }

  match purpose {
    :time => Lines { ..self, time: line }
    :speed => Lines { ..self, speed: line }
    :accepting => Lines { ..self, accepting: line }
    :declining => Lines { ..self, declining: line }
    :withdrawing => Lines { ..self, withdrawing: line }
  }
}

// Makes one paragraph of what she typed.
pub fn tidied(typed: Str) -> Text {
  unicode.trim(unicode.split_where(typed, is_line_break).join(" "))
}

// It's none if that's too long.
pub fn from_typed(typed: Str) -> Line? { Line.of(tidied(typed)) }

// A browser keeps only the first two out of a one-line box.
fn is_line_break(c: Char) -> Bool {
  c is '\n' | '\r' | '\u{b}' | '\u{c}' | '\u{85}' | '\u{2028}' | '\u{2029}'
}
