// Topic names, such as `kiln/north/temp`, and the words that they're made of.
import ./refusal { refusal }

const max_word_size = 64
pub const max_parts = 16

// The characters that are left out have a meaning in filters, rules or tables.
const word_characters = ascii_set_where(c => c is '!'..='~' and not "/+#\{}=".has(c))

// One part of a name, or what a client calls a rule, a table or a subscription.
pub type Word = Text where is_word(it)

fn is_word(text: Str) -> Bool {
  1 <= text.size <= max_word_size and text.bytes.all(byte => word_characters.has(byte))
}

pub fn parse_word(text: Str) -> Word {
  Word.of(text) else fail refusal(
    :syntax,
    "a word is 1 to {max_word_size} printable ASCII characters, without / + # \{ } =",
  )
}

// Splits a name, or a pattern for names, at its slashes.
pub fn split_parts(text: Str) -> List<Str> {
  claim if succeeds { result.size <= max_parts }

  parts = text.split('/').list()
  if parts.size > max_parts { fail refusal(:syntax, "a name has up to {max_parts} parts") }
  parts
}

pub data Name { parts: List<Word> }

pub fn parse_name(text: Str) -> Name {
  Name { parts: split_parts(text).map(part => parse_word(part)) }
}

pub fn Name.path(self) -> Text { @parts.join("/") }

// It keeps each name as one text, which takes far less room than its parts do.
pub type NameSet { paths: Set<Text> = Set() }

pub fn NameSet.new() -> NameSet {
  claim every name: Name { not result.has(name) }

  NameSet {}
}

pub spec fn NameSet.has(self, name: Name) -> Bool {
  opaque
  any path in @paths { path.bytes == spelling(name.parts) }
}

// Returns false if the name was there already.
pub fn NameSet.add(edit self, name: Name) -> Bool {
  claim result == not (old self).has(name)
  claim every other: Name { @has(other) == (other == name or (old self).has(other)) } by {
    spelled_once(name.parts, other.parts)
  }

  @paths.add(name.path())
}

// ## Lemmas

spec fn spelling(parts: [Word]) -> [u8] { parts.map(part => part.bytes).join("/") }

proof fn spelled_once(a: [Word], b: [Word]) {
  claim if spelling(a) == spelling(b) { a == b }

  splits_back(a)
  splits_back(b)
}

proof fn splits_back(parts: [Word]) {
  claim if parts.size > 0 { spelling(parts).parts('/') == parts.map(part => part.bytes) }
  claim (spelling(parts).size == 0) == (parts.size == 0)

  last = parts.last() else return
  before = parts[..parts.size - 1]
  splits_back(before)
  parts_join(spelling(before), '/', last.bytes)
}
