import ./refusal { Refusal }

fn matching(filter: Str) -> List<Text> {
  all: List<Text> = ["a", "b", "a/a", "a/b", "b/b", "a/b/c"]
  all.filter(name => parse(filter).matches(names.parse_name(name)))
}

expect matching("a/b") == ["a/b"]
expect matching("+") == ["a", "b"]
expect matching("+/b") == ["a/b", "b/b"]
expect matching("a/#") == ["a", "a/a", "a/b", "a/b/c"]
expect matching("a/+/#") == ["a/a", "a/b", "a/b/c"]
expect matching("#").size == 6

test "a wildcard is a whole part, and # comes last" {
  expect parse(each("", "a+", "a#", "#/a", "#/#", "a//b")) fails Refusal { reason: :syntax, .. }
}
