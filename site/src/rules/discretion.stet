// Keeps other employers' names out of a draft. The only typed text that a draft can use is in its
// `Details` and its `ScreenedLine`, and only this file can make those.
import text_search
import ./application { Application }
import ./board { Board }
import ./names { Phrase }

// A detail is empty if it was never entered, or if it has been withheld.
pub type Details {
  pub readonly employer: Text,
  pub readonly role: Text,
  pub readonly contact: Text,
  pub readonly signature: Text,
  pub readonly has_withheld: Bool,
}

// A line of her own. Its text is empty if it has been withheld.
pub type ScreenedLine {
  pub readonly text: Text,
  // The other employer that it mentions, so that she can tell what to reword.
  pub readonly points_to: Text?,
}

pub spec fn is_discreet(text: Str, to: Application, board: Board) -> Bool {
  text.is_empty() or every other in board.applications {
    text_search.equals_no_case(other.employer, to.employer)
      or not Phrase(text).mentions(other.employer)
  }
}

pub spec fn is_all_discreet(to: Application, board: Board) -> Bool {
  is_discreet(to.employer, to, board)
    and is_discreet(to.role, to, board)
    and is_discreet(to.contact, to, board)
    and is_discreet(board.signature, to, board)
}

// What a draft may say of a detail: all of it, or nothing.
pub spec fn allowed(text: Str, to: Application, board: Board) -> Str {
  if is_discreet(text, to, board) { text } else { "" }
}

pub fn details_for(to: Application, board: Board) -> Details {
  claim is_discreet(result.employer, to, board) and is_discreet(result.role, to, board)
  claim is_discreet(result.contact, to, board) and is_discreet(result.signature, to, board)

  // A detail that mentions nobody else is kept as she typed it.
  claim result.employer == allowed(to.employer, to, board)
    and result.role == allowed(to.role, to, board)
    and result.contact == allowed(to.contact, to, board)
    and result.signature == allowed(board.signature, to, board)
  claim result.has_withheld == not is_all_discreet(to, board)

  employer = screened(to.employer, to, board)
  role = screened(to.role, to, board)
  contact = screened(to.contact, to, board)
  signature = screened(board.signature, to, board)
  Details {
    has_withheld: employer is none or role is none or contact is none or signature is none,
    employer: employer else "",
    role: role else "",
    contact: contact else "",
    signature: signature else "",
  }
}

pub fn screen_line(line: Str, to: Application, board: Board) -> ScreenedLine {
  claim result.text == allowed(line, to, board) and is_discreet(result.text, to, board)
  claim (result.points_to is none) == is_discreet(line, to, board)

  points_to = other_mentioned(line, to, board)
  ScreenedLine { text: if points_to is none { line } else { "" }, points_to }
}

fn screened(text: Str, to: Application, board: Board) -> Text? {
  claim (result is not none) == is_discreet(text, to, board)
  claim if result is some(kept) { kept == text }

  if other_mentioned(text, to, board) is none { text } else { none }
}

fn other_mentioned(text: Str, to: Application, board: Board) -> Text? {
  claim (result is none) == is_discreet(text, to, board)

  if text.is_empty() { return none }
  phrase = Phrase(text)
  for other in board.applications {
    if phrase.mentions(other.employer) and not other.has_same_employer(to) { return other.employer }
  }

  none
}
