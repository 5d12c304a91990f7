// Recognizes an employer's name in something that she typed. It errs toward seeing one, since
// withholding a detail costs a draft little.
import text_search
import unicode

// These say what kind of body an employer is, and not which, unless its name begins with one.
const common_words: List<Text> = [
  "the", "of", "and", "for", "in", "on", "at", "de", "la",
  "ag", "bv", "co", "com", "company", "corp", "corporation", "gmbh", "group", "holdings", "inc",
  "international", "limited", "llc", "llp", "ltd", "partners", "plc", "sa",
  "ai", "bank", "capital", "consulting", "data", "design", "digital", "energy", "engineering",
  "financial", "global", "health", "insurance", "labs", "marketing", "media", "research",
  "security", "services", "software", "solutions", "studio", "systems", "tech", "technologies",
  "technology", "university",
]

// Something that she typed, in lower case and without accents, ready to be searched for many names.
pub type Phrase { written: Text, words: List<Text> }

pub fn Phrase.new(text: Str) -> Phrase {
  Phrase { written: text_search.fold(text), words: latin_words(text) }
}

// People shorten "The Walt Disney Company" to "Disney", and run "J.P. Morgan" into "JPMorgan". So
// any run of a name's words counts, however it's spaced, if one of them tells which employer it is.
pub fn Phrase.mentions(self, employer: Str) -> Bool {
  name = name_words(employer)
  first =
    name.find_where(word => word != "the") else return @written.contains(text_search.fold(employer))

  for start in 0..name.size {
    var run = "", is_telling = false
    for at in start..name.size {
      run.add(name[at])
      is_telling = is_telling or at == first or is_distinctive(name[at])
      if is_telling and @spells(run) { return true }
    }
  }

  false
}

fn is_distinctive(word: Str) -> Bool { word.char_count() > 1 and not common_words.has(word) }

// Whether some words in a row make up `run`.
fn Phrase.spells(self, run: Str) -> Bool {
  // Other scripts add endings to a name, or put no spaces round it, so it counts anywhere.
  if not run.is_ascii() and @written.contains(run) { return true }
  for start in 0..@words.size {
    var joined = ""
    for at in start..@words.size {
      joined.add(@words[at])
      if joined == run { return true }
      if joined.size > run.size { break }
    }
  }

  false
}

fn name_words(employer: Str) -> List<Text> {
  words_of(employer, c => unicode.is_letter(c) or unicode.is_digit(c))
}

// A capital after a small letter starts a word too, as in "JPMorganChase".
fn latin_words(text: Str) -> List<Text> {
  var spaced = "", previous = ' '
  for c in text.chars {
    if previous is 'a'..='z' and c is 'A'..='Z' { spaced.push(' ') }
    spaced.push_char(c)
    previous = c
  }

  words_of(spaced, c => c is 'a'..='z' | '0'..='9')
}

// The words are in lower case, and have no accents.
fn words_of(text: Str, is_in_word: fn(Char) -> Bool) -> List<Text> {
  folded = text_search.fold(text)
  var words = List<Text>()
  for word in unicode.split_where(folded, c => not is_in_word(c)) {
    if not word.is_empty() { words.push(word) }
  }

  words
}
