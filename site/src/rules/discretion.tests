test "a name is found however it's shortened, cased or accented" {
  (text, employer) = each(
    ("Designer (like HALCYON's)", "The Halcyon Group, Inc."),
    ("ex-Nestle lead", "Nestlé"),
    ("Sam, via monday.com", "Monday.com"),
    ("元ソニーの田中", "ソニー"),
    ("Sonyの田中", "Sony"),
    ("Анна из Яндекса", "Яндекс Маркет"),
    ("Анна из Яндекса", "Яндекс Go"),
    ("Lead at X", "X"),
  )
  expect mentions(text, employer)
}

test "a name inside another word isn't a mention" {
  expect not mentions("Metadata expert for the web", each("Meta", "X", "The Times"))
}

test "any name that's written out is found" (before: Text, employer: Text, after: Text) {
  expect mentions("{before} {employer} {after}", employer)
}
