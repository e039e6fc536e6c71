// The words that names are made of.
import ./refusal { refusal }

const max_word_size = 64

// The characters that are left out have a meaning in filters, rules or tables.
const word_characters = ascii_set_where(c => c is '!'..='~' and not "/+#\{}=".has(c))

// One part of a name, or what a client calls a rule, a table or a subscription.
pub type Word = Text where is_word(it)

fn is_word(text: Str) -> Bool {
  1 <= text.size <= max_word_size and text.bytes.all(byte => word_characters.has(byte))
}

pub fn parse_word(text: Str) -> Word {
  Word.of(text) else fail refusal(
    :syntax,
    "a word is 1 to {max_word_size} printable ASCII characters, without / + # \{ } =",
  )
}
