// Which names a subscriber asked for. `+` stands for any one part, and a final `#` for any number
// of further parts, including none.
import ./names { Name, parse_word, split_parts, Word }

pub type FilterPart = exactly(Word) | anything

pub data Filter { parts: List<FilterPart>, allows_more: Bool }

pub spec fn Filter.asks_for(self, name: Name) -> Bool {
  opaque
  has_right_length =
    name.parts.size == @parts.size or (@allows_more and name.parts.size > @parts.size)
  has_right_length and every i in 0..@parts.size {
    if @parts[i] is :exactly(word) { name.parts[i] == word }
  }
}

pub fn Filter.matches(self, name: Name) -> Bool {
  claim result == @asks_for(name)

  if name.parts.size < @parts.size { return false }
  if name.parts.size > @parts.size and not @allows_more { return false }
  for position, part in @parts {
    if part is :exactly(word) and word != name.parts[position] { return false }
  }

  true
}

pub fn Filter.is_one_name(self) -> Bool { not @allows_more and not @parts.has(:anything) }

pub fn parse(text: Str) -> Filter {
  var parts = split_parts(text)
  allows_more = parts.last() == "#"
  if allows_more { _ = parts.pop() }
  Filter { parts: parts.map(part => parse_part(part)), allows_more }
}

fn parse_part(text: Str) -> FilterPart {
  if text == "+" { :anything } else { :exactly(parse_word(text)) }
}
