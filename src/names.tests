import ./refusal { Refusal }

expect parse_word("TC-3.a:b") == "TC-3.a:b"
expect parse_word("x".repeat(64)).size == 64

test "a word can't be empty or long, or hold a character that means something else" {
  text = each("", "x".repeat(65), "a/b", "a+", "#", "\{", "}", "a=b", "a b", "a\r", "°C")
  expect parse_word(text) fails Refusal { reason: :syntax, .. }
}

expect parse_name("kiln/north/temp").parts == ["kiln", "north", "temp"]
expect parse_name("a/".repeat(15) + "a").path() == "a/".repeat(15) + "a"

test "a name has 1 to 16 parts, and each is a word" {
  text = each("", "/a", "a/", "a//b", "a/+", "a/".repeat(16) + "a")
  expect parse_name(text) fails Refusal { reason: :syntax, .. }
}

test "a set tells names apart, wherever their slashes are" {
  var seen = NameSet()
  for text in ["ab/c", "a/bc", "abc", "ab"] { expect seen.add(parse_name(text)) }
  expect not seen.add(parse_name("a/bc"))
}
