fn mentions(text: Str, employer: Str) -> Bool { Phrase(text).mentions(employer) }

test "a name is found however it's shortened, cased or accented" {
  (text, employer) = each(
    ("Designer (like HALCYON's)", "The Halcyon Group, Inc."),
    ("ex-Nestle lead", "Nestlé"),
    ("Sam, via monday.com", "Monday.com"),
    ("元ソニーの田中", "ソニー"),
    ("Sonyの田中", "Sony"),
    ("Анна из Яндекса", "Яндекс Маркет"),
    ("Анна из Яндекса", "Яндекс Go"),
    ("Lead at X", "X"),
  )
  expect mentions(text, employer)
}

test "a name inside another word isn't a mention" {
  expect not mentions("Metadata expert for the web", each("Meta", "X", "The Times"))
}

test "any name that's written out is found" (before: Text, employer: Text, after: Text) {
  expect mentions("{before} {employer} {after}", employer)
}

test "a name is found however its words are spaced or punctuated" {
  (text, employer) = each(
    ("Jo from JPMorgan", "J.P. Morgan"),
    ("Jo from JPMorganChase", "J.P. Morgan"),
    ("jo@jpmorgan.com", "J.P. Morgan & Co."),
    ("Jo from J. P. Morgan", "JPMorgan Chase"),
    ("ex-Wal-Mart buyer", "Walmart"),
    ("ex-McDonalds", "McDonald’s"),
    ("Lead (as at Open AI)", "OpenAI"),
    ("Lead (as at Dis\u{ad}ney)", "Disney"),
    ("thehomedepot", "The Home Depot"),
  )
  expect mentions(text, employer)
}

test "a name is found by a later word" {
  (text, employer) = each(
    ("Analyst (ex-Disney)", "The Walt Disney Company"),
    ("Jo (exDisney)", "The Walt Disney Company"),
    ("Jo, once of Schwab", "Charles Schwab Corp."),
    ("Анна из Маркета", "Яндекс Маркет"),
  )
  expect mentions(text, employer)
}

test "a common word or a lone letter isn't a mention, unless the name begins with it" {
  expect not mentions("Head of the Health Data Group", "Juniper Health Group of the West")
  expect not mentions("Children’s editor", "McDonald’s")
  expect not mentions("Apple Bank", "Marlow Bank")
  expect mentions("Apple Bank", "Bank of America")
}

test "a name with no word but \"the\" is found as it's written" {
  employer = each("+++", "The The")
  expect mentions("Lead at {employer}", employer) and not mentions("Lead", employer)
}

type Word = walt | disney | ab | j | p | bank | the
type Gap = Int where 0 <= it <= 4

const gaps: List<Text> = ["", " ", ".", "-", " & "]

test "a name is found with any gaps between its words" (first: Word, rest: List<(Word, Gap)>) {
  var employer: Text = "Mc{first.name}", text: Text = "Jo (ex-MC{first.name}"
  for (word, gap) in rest {
    employer.add(" {word.name}")
    text.add("{gaps[gap]}{word.name}")
  }

  expect mentions("{text})", employer)
}
