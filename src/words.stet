// Takes one line of a map or a route apart, a word at a time.
import ./rates { Rate }
import ./times { Millis }
import ./world { Count }

// What's wrong with a line, in words for the runner.
pub data Mistake { message: Text }

pub type Words { words: List<Str>, at: Size = 0 }

// A comma is a word of its own, and a # begins a comment.
pub fn Words.new(line: Str) -> Words {
  var words = List<Str>()
  for index, piece in line.cut('#').0.split(',').list() {
    if index > 0 { words.push(",") }
    for word in piece.words() { words.push(word) }
  }

  Words { words }
}

pub fn Words.peek(self) -> Str? { @words.get(@at) }

// Moves past the next word if it's this one.
pub fn Words.skip(edit self, word: Str) -> Bool {
  if @peek() != word { return false }
  @at += 1
  true
}

// Returns the mistake of finding the next word where `wanted` should be.
pub fn Words.unexpected(self, wanted: Str) -> Mistake {
  found = if @peek() is some(word) { "found \"{word}\"" } else { "the line ends" }
  Mistake { message: "expected {wanted}, but {found}" }
}

pub fn Words.keyword(edit self, word: Str) {
  if not @skip(word) { fail @unexpected("\"{word}\"") }
}

pub fn Words.end(self) {
  if @peek() is not none { fail @unexpected("the end of the line") }
}

// `kind` says what it names, such as "room".
pub fn Words.name(edit self, kind: Str) -> Text {
  @read("the name of the {kind}", word => if is_name(word) { some("{word}") } else { none })
}

pub fn Words.time(edit self) -> Millis {
  @read("a time such as 4.5 or 1:02.250, of at most 24 hours", word => times.parse(word))
}

pub fn Words.rate(edit self) -> Rate {
  @read("a record such as 14/20 or 70%, of at most a million tries", word => rates.parse(word))
}

pub fn Words.count(edit self) -> Count {
  @read("a count from 1 to a billion", word => Count.of(try word.parse_digits(10)))
}

pub fn Words.is_at_number(self) -> Bool { @peek() is some(word) and word.to_int() is not none }

fn Words.read<T: Owned>(edit self, wanted: Str, parse: fn(Str) -> T?) -> T {
  word = @peek() else fail @unexpected(wanted)
  value = parse(word) else fail @unexpected(wanted)
  @at += 1
  value
}

// Names are printed, so they can't hold anything that would disturb a terminal.
fn is_name(word: Str) -> Bool {
  word != "," and not word.chars.any(c => c.is_unsafe_to_print())
}
