import ./refusal { Refusal }

expect parse_word("TC-3.a:b") == "TC-3.a:b"
expect parse_word("x".repeat(64)).size == 64

test "a word can't be empty or long, or hold a character that means something else" {
  text = each("", "x".repeat(65), "a/b", "a+", "#", "\{", "}", "a=b", "a b", "a\r", "°C")
  expect parse_word(text) fails Refusal { reason: :syntax, .. }
}
