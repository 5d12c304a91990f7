// Recognizes an employer's name in something that she typed. It errs toward seeing one, since
// withholding a detail costs a draft little.
import text_search
import unicode

// These say what kind of body an employer is, and not which, unless its name begins with one.
const common_words: List<Text> = [
  "the", "of", "and", "for", "in", "on", "at", "de", "la",
  "ag", "bv", "co", "com", "company", "corp", "corporation", "gmbh", "group", "holdings", "inc",
  "international", "limited", "llc", "llp", "ltd", "partners", "plc", "sa",
  "ai", "bank", "capital", "consulting", "data", "design", "digital", "energy", "engineering",
  "financial", "global", "health", "insurance", "labs", "marketing", "media", "research",
  "security", "services", "software", "solutions", "studio", "systems", "tech", "technologies",
  "technology", "university",
]

// Something that she typed, in lower case and without accents, ready to be searched for many names.
pub type Phrase { written: Text, words: List<Text> }

pub fn Phrase.new(text: Str) -> Phrase {
  Phrase { written: text_search.fold(text), words: latin_words(text) }
}

spec fn run_together(words: [Text]) -> [u8] { words.flat_map(word => word.bytes) }

spec fn begins_with(words: [Text], run: [u8]) -> Bool {
  any count in 1..=words.size { run_together(words[..count]) == run }
}

// Other scripts add endings to a name, or put no spaces round it, so there it counts anywhere.
spec fn Phrase.has_run(self, run: [u8]) -> Bool {
  (run.any(byte => byte >= 128) and @written.bytes.contains(run))
    or any from in 0..@words.size { begins_with(@words[from..], run) }
}

// Whether a word of a name tells which employer it is. The first does, other than "the".
spec fn tells(name: [Text], at: Int) -> Bool {
  is_first = name[at] != "the" and name[..at].all(word => word == "the")
  is_first or (name[at].char_count() >= 2 and not common_words.has(name[at]))
}

spec fn Phrase.has_part_of(self, name: [Text], from: Int, until: Int) -> Bool {
  @has_run(run_together(name[from..until])) and any at in from..until { tells(name, at) }
}

// People shorten "The Walt Disney Company" to "Disney", and run "J.P. Morgan" into "JPMorgan". So
// any run of a name's words counts, however it's spaced, if one of them tells which employer it is.
pub fn Phrase.mentions(self, employer: Str) -> Bool {
  spec parts = name_words(employer)
  claim if parts.all(word => word == "the") {
    result == @written.contains(text_search.fold(employer))
  } else {
    result == any from in 0..parts.size {
      any until in from + 1..=parts.size { @has_part_of(parts, from, until) }
    }
  }

  name = name_words(employer)
  if name.all(word => word == "the") { return @written.contains(text_search.fold(employer)) }
  for from in 0..name.size {
    if @mentions_from(name, from) { return true }
  }

  false
}

fn Phrase.mentions_from(self, name: [Text], from: Size) -> Bool {
  require from < name.size
  claim result == any until in from + 1..=name.size { @has_part_of(name, from, until) }

  var run = "", is_telling = false
  for at in from..name.size {
    invariant run.bytes == run_together(name[from..at])
    invariant is_telling == any done in from..at { tells(name, done) }

    run.add(name[at])
    is_telling = is_telling or is_telling_word(name, at)
    prove @has_part_of(name, from, at + 1) == (is_telling and @has_run(run))
    if is_telling and @spells(run) { return true }
  }

  false
}

fn is_telling_word(name: [Text], at: Size) -> Bool {
  require at < name.size
  claim result == tells(name, at)

  name.find_where(word => word != "the") == at
    or (name[at].char_count() > 1 and not common_words.has(name[at]))
}

fn Phrase.spells(self, run: Str) -> Bool {
  claim result == @has_run(run)

  if not run.is_ascii() and @written.contains(run) { return true }
  for from in 0..@words.size {
    if spells_first(@words[from..], run) { return true }
  }

  false
}

// Whether the first few words make up `run`.
fn spells_first(words: [Text], run: Str) -> Bool {
  claim result == begins_with(words, run)

  var joined = ""
  for at, word in words {
    invariant joined.bytes == run_together(words[..at])
    invariant every count in 1..=at { run_together(words[..count]) != run.bytes }

    joined.add(word)
    if joined == run { return true }
    if joined.size > run.size { return false }
  }

  false
}

fn name_words(employer: Str) -> List<Text> {
  words_of(employer, c => unicode.is_letter(c) or unicode.is_digit(c))
}

// A capital after a small letter starts a word too, as in "JPMorganChase".
fn latin_words(text: Str) -> List<Text> {
  var spaced = "", previous = ' '
  for c in text.chars {
    if previous is 'a'..='z' and c is 'A'..='Z' { spaced.push(' ') }
    spaced.push_char(c)
    previous = c
  }

  words_of(spaced, c => c is 'a'..='z' | '0'..='9')
}

// The words are in lower case, and have no accents.
fn words_of(text: Str, is_in_word: fn(Char) -> Bool) -> List<Text> {
  folded = text_search.fold(text)
  var words = List<Text>()
  for word in unicode.split_where(folded, c => not is_in_word(c)) {
    if not word.is_empty() { words.push(word) }
  }

  words
}
