// Topic names, such as `kiln/north/temp`, and the words that they're made of.
import ./refusal { refusal }

const max_word_size = 64
pub const max_parts = 16

// The characters that are left out have a meaning in filters, rules or tables.
const word_characters = ascii_set_where(c => c is '!'..='~' and not "/+#\{}=".has(c))

// One part of a name, or what a client calls a rule, a table or a subscription.
pub type Word = Text where is_word(it)

fn is_word(text: Str) -> Bool {
  1 <= text.size <= max_word_size and text.bytes.all(byte => word_characters.has(byte))
}

pub fn parse_word(text: Str) -> Word {
  Word.of(text) else fail refusal(
    :syntax,
    "a word is 1 to {max_word_size} printable ASCII characters, without / + # \{ } =",
  )
}

// Splits a name, or a pattern for names, at its slashes.
pub fn split_parts(text: Str) -> List<Str> {
  claim if succeeds { result.size <= max_parts }

  parts = text.split('/').list()
  if parts.size > max_parts { fail refusal(:syntax, "a name has up to {max_parts} parts") }
  parts
}

pub data Name { parts: List<Word> }

pub fn parse_name(text: Str) -> Name {
  Name { parts: split_parts(text).map(part => parse_word(part)) }
}

pub fn Name.path(self) -> Text { @parts.join("/") }
