// Recognizes an employer's name in something that she typed. It errs toward seeing one, since
// withholding a detail costs a draft little.
import text_search
import unicode

// These say what kind of body an employer is, and not which, unless its name begins with one.
const common_words: List<Text> = [
  "the", "of", "and", "for", "in", "on", "at", "de", "la",
  "ag", "bv", "co", "com", "company", "corp", "corporation", "gmbh", "group", "holdings", "inc",
  "international", "limited", "llc", "llp", "ltd", "partners", "plc", "sa",
  "ai", "bank", "capital", "consulting", "data", "design", "digital", "energy", "engineering",
  "financial", "global", "health", "insurance", "labs", "marketing", "media", "research",
  "security", "services", "software", "solutions", "studio", "systems", "tech", "technologies",
  "technology", "university",
]

// Initials leave these out.
const linking_words: List<Text> = ["the", "of", "and", "for"]

// Shorter runs turn up inside too many other words, as "meta" does in "metadata".
const distinctive_length = 5

// Something that she typed, in lower case and without accents, ready to be searched for many names.
// `letters` has no spaces or punctuation.
pub type Phrase { written: Text, letters: Text, words: List<Text> }

pub fn Phrase.new(text: Str) -> Phrase {
  Phrase {
    written: text_search.fold(text),
    letters: name_words(text).join(""),
    words: latin_words(text),
  }
}

spec fn run_together(words: [Text]) -> [u8] { words.flat_map(word => word.bytes) }

spec fn begins_with(words: [Text], run: [u8]) -> Bool {
  any count in 1..=words.size { run_together(words[..count]) == run }
}

// A run of five letters counts anywhere, as in "Googler". So does one in another script, since
// those add endings to a name, or put no spaces round it.
spec fn Phrase.has_run(self, run: [u8]) -> Bool {
  ((run.size >= 5 or run.any(byte => byte >= 128)) and @letters.bytes.contains(run))
    or any from in 0..@words.size { begins_with(@words[from..], run) }
}

// Whether a word of a name tells which employer it is. The first does, other than "the".
spec fn tells(name: [Text], at: Int) -> Bool {
  is_first = name[at] != "the" and name[..at].all(word => word == "the")
  is_first or (name[at].char_count() >= 2 and not common_words.has(name[at]))
}

spec fn Phrase.has_part_of(self, name: [Text], from: Int, until: Int) -> Bool {
  @has_run(run_together(name[from..until])) and any at in from..until { tells(name, at) }
}

// People shorten "The Walt Disney Company" to "Disney", and run "J.P. Morgan" into "JPMorgan". So
// any run of a name's words counts, however it's spaced, if one of them tells which employer it is.
spec fn Phrase.has_name(self, name: [Text]) -> Bool {
  initials(name).any(it => @has_run(it)) or any from in 0..name.size {
    any until in from + 1..=name.size { @has_part_of(name, from, until) }
  }
}

// A name is tried whole and taken apart, since "ExxonMobil" is known by a part, and "DataTech"
// isn't.
pub fn Phrase.mentions(self, employer: Str) -> Bool {
  claim if name_words(employer).all(word => word == "the") {
    result == @written.contains(text_search.fold(employer))
  } else {
    result == (@has_name(name_words(employer)) or @has_name(name_words(taken_apart(employer))))
  }

  name = name_words(employer)
  if name.all(word => word == "the") { return @written.contains(text_search.fold(employer)) }
  if @mentions_words(name) { return true }
  apart = taken_apart(employer)
  apart != employer and @mentions_words(name_words(apart))
}

fn Phrase.mentions_words(self, name: [Text]) -> Bool {
  claim result == @has_name(name)

  if initials(name).any(it => @spells(it)) { return true }
  for from in 0..name.size {
    if @mentions_from(name, from) { return true }
  }

  false
}

// The initials of a name's first two words, its first three and so on, as "Inc" may be left off.
fn initials(name: [Text]) -> List<Text> {
  var found = List<Text>(), letters = ""
  for word in name {
    if not word.is_ascii() or linking_words.has(word) { continue }
    letters.add(word.first_bytes(1))
    if letters.size > 1 and not common_words.has(letters) { found.push(letters) }
  }

  found
}

fn Phrase.mentions_from(self, name: [Text], from: Size) -> Bool {
  require from < name.size
  claim result == any until in from + 1..=name.size { @has_part_of(name, from, until) }

  var run = "", is_telling = false
  for at in from..name.size {
    invariant run.bytes == run_together(name[from..at])
    invariant is_telling == any done in from..at { tells(name, done) }

    run.add(name[at])
    is_telling = is_telling or is_telling_word(name, at)
    prove @has_part_of(name, from, at + 1) == (is_telling and @has_run(run))
    if is_telling and @spells(run) { return true }
  }

  false
}

fn is_telling_word(name: [Text], at: Size) -> Bool {
  require at < name.size
  claim result == tells(name, at)

  name.find_where(word => word != "the") == at
    or (name[at].char_count() > 1 and not common_words.has(name[at]))
}

fn Phrase.spells(self, run: Str) -> Bool {
  claim result == @has_run(run)

  counts_anywhere = run.size >= distinctive_length or not run.is_ascii()
  if counts_anywhere and @letters.contains(run) { return true }
  for from in 0..@words.size {
    if spells_first(@words[from..], run) { return true }
  }

  false
}

// Whether the first few words make up `run`.
fn spells_first(words: [Text], run: Str) -> Bool {
  claim result == begins_with(words, run)

  var joined = ""
  for at, word in words {
    invariant joined.bytes == run_together(words[..at])
    invariant every count in 1..=at { run_together(words[..count]) != run.bytes }

    joined.add(word)
    if joined == run { return true }
    if joined.size > run.size { return false }
  }

  false
}

fn name_words(employer: Str) -> List<Text> {
  words_of(employer, c => unicode.is_letter(c) or unicode.is_digit(c))
}

// A number is a word of its own here, as in "Meta2019".
fn latin_words(text: Str) -> List<Text> {
  var spaced = "", previous = ' '
  for c in taken_apart(text).chars {
    if c.is_digit() != previous.is_digit() { spaced.push(' ') }
    spaced.push_char(c)
    previous = c
  }

  words_of(spaced, c => c is 'a'..='z' | '0'..='9')
}

// Puts a space where a capital or another script starts a word, as in "IBMResearch" and
// "楽天Mobile".
fn taken_apart(text: Str) -> Text {
  chars = text.chars.list()
  var spaced = "", last_script = unicode.Script.common
  for at, c in chars {
    before = if at > 0 { chars[at - 1] } else { ' ' }
    after = chars.get(at + 1) else ' '
    if c is 'A'..='Z' and (before is 'a'..='z' or (before is 'A'..='Z' and after is 'a'..='z')) {
      spaced.push(' ')
    }

    script = unicode.script(c)
    if script is not (:common | :inherited) {
      if last_script != :common and script != last_script { spaced.push(' ') }
      last_script = script
    }

    spaced.push_char(c)
  }

  spaced
}

// The words are in lower case, and have no accents.
fn words_of(text: Str, is_in_word: fn(Char) -> Bool) -> List<Text> {
  folded = text_search.fold(text)
  var words = List<Text>()
  for word in unicode.split_where(folded, c => not is_in_word(c)) {
    if not word.is_empty() { words.push(word) }
  }

  words
}
