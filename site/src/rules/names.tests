fn mentions(text: Str, employer: Str) -> Bool { Phrase(text).mentions(employer) }

test "a name is found however it's shortened, cased or accented" {
  (text, employer) = each(
    ("Designer (like HALCYON's)", "The Halcyon Group, Inc."),
    ("ex-Nestle lead", "Nestlé"),
    ("Sam, via monday.com", "Monday.com"),
    ("元ソニーの田中", "ソニー"),
    ("Sonyの田中", "Sony"),
    ("Анна из Яндекса", "Яндекс Маркет"),
    ("Анна из Яндекса", "Яндекс Go"),
    ("Lead at X", "X"),
  )
  expect mentions(text, employer)
}

test "a name inside another word isn't a mention" {
  expect not mentions("Metadata expert for the web", each("Meta", "X", "The Times"))
}

test "any name that's written out is found" (before: Text, employer: Text, after: Text) {
  expect mentions("{before} {employer} {after}", employer)
}

test "a name is found however its words are spaced or punctuated" {
  (text, employer) = each(
    ("Jo from JPMorgan", "J.P. Morgan"),
    ("Jo from JPMorganChase", "J.P. Morgan"),
    ("jo@jpmorgan.com", "J.P. Morgan & Co."),
    ("Jo from J. P. Morgan", "JPMorgan Chase"),
    ("ex-Wal-Mart buyer", "Walmart"),
    ("ex-McDonalds", "McDonald’s"),
    ("Lead (as at Open AI)", "OpenAI"),
    ("Lead (as at Dis\u{ad}ney)", "Disney"),
    ("thehomedepot", "The Home Depot"),
  )
  expect mentions(text, employer)
}

test "a name is found by a later word" {
  (text, employer) = each(
    ("Analyst (ex-Disney)", "The Walt Disney Company"),
    ("Jo (exDisney)", "The Walt Disney Company"),
    ("Jo, once of Schwab", "Charles Schwab Corp."),
    ("Анна из Маркета", "Яндекс Маркет"),
  )
  expect mentions(text, employer)
}

test "a common word or a lone letter isn't a mention, unless the name begins with it" {
  expect not mentions("Head of the Health Data Group", "Juniper Health Group of the West")
  expect not mentions("Children’s editor", "McDonald’s")
  expect not mentions("Apple Bank", "Marlow Bank")
  expect mentions("Apple Bank", "Bank of America")
}

test "a name with no word but \"the\" is found as it's written" {
  employer = each("+++", "The The")
  expect mentions("Lead at {employer}", employer) and not mentions("Lead", employer)
}

type Word = walt | disney | ab | j | p | bank | the
type Gap = Int where 0 <= it <= 4

const gaps: List<Text> = ["", " ", ".", "-", " & "]

test "a name is found with any gaps between its words" (first: Word, rest: List<(Word, Gap)>) {
  var employer: Text = "Mc{first.name}", text: Text = "Jo (ex-MC{first.name}"
  for (word, gap) in rest {
    employer.add(" {word.name}")
    text.add("{gaps[gap]}{word.name}")
  }

  expect mentions("{text})", employer)
}

// A reader would know an employer by any one of these.
const parts: List<Text> = ["Exxon", "Mobil", "Glaxo", "Kline", "Сбербанк", "삼성전자", "ソニー"]

const around_a_name: List<(Text, Text)> = [
  ("", ""), ("Walt ", " & Co."), ("Walt", ""), ("", "Chase"), ("株式会社", "銀行"),
]

const around_a_mention: List<(Text, Text)> = [
  ("", ""), ("ex", ""), ("", "ers"), ("jo@", "mail.com"), ("(", "2019)"),
]

type Part = Int where 0 <= it <= 6
type Choice = Int where 0 <= it <= 4

test "a part of a name is found, however the name joins it and the detail wraps it" (
  part: Part,
  joined: Choice,
  wrapped: Choice,
  gap: Gap,
  is_shouted: Bool,
) {
  letters = unicode.graphemes(parts[part]).list()
  (front, back) = around_a_mention[wrapped]
  text = "{front}{letters[0]}{gaps[gap]}{letters[1..].join("")}{back}"
  employer = "{around_a_name[joined].0}{parts[part]}{around_a_name[joined].1}"
  expect mentions(if is_shouted { unicode.upper(text) } else { text }, employer)
}

test "a name is found by its initials, with or without dots" (
  first: Part,
  second: Part,
  rest: List<Part>,
  gap: Gap,
) {
  words = ([first, second] + rest).map(part => parts[part % 4])
  initials = words.map(word => word.first_bytes(1)).join(gaps[gap])
  (article, link, suffix) = each(("", " ", ""), ("The ", " of ", ", Inc."), ("", " & ", " Ltd"))
  expect mentions("Jo (ex-{initials})", "{article}{words.join(link)}{suffix}")
}

test "a short name is found beside a number or a capitalized word" {
  (text, employer) =
    each(("Jo (Meta2019)", "Meta"), ("Jo (IBMResearch)", "IBM"), ("楽天の田中", "楽天Mobile"))
  expect mentions(text, employer)
}

test "a word that's made of common ones is found whole, and not by them" {
  expect mentions("Jo from datatech", "Acme DataTech")
    and not mentions("Data lead", "Acme DataTech")
}

test "initials aren't a mention inside a word, or if they make a common one" {
  expect not mentions("Dragster designer", "Goldman Sachs")
    and not mentions("Head of Art", "Oak Foods")
}
