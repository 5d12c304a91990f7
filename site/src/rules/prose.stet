// How a list is written, on the page and in a draft.

// Items that have commas of their own, as dates do, are set apart by semicolons.
pub table Separator | between: Str | before_last: Str {
  commas            | ", "         | " "
  semicolons        | "; "         | "; "
}

pub fn listed(items: [Text], conjunction: Str = "and", separator: Separator = :commas) -> Text {
  if items.size <= 2 { return items.join(" {conjunction} ") }
  last = items.size - 1
  "{items[..last].join(separator.between)}{separator.before_last}{conjunction} {items[last]}"
}
