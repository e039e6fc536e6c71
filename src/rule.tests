import ./refusal { Refusal }

fn rewritten(source: Str, target: Str, name: Str) -> Text? {
  tables: Tables = Map.of_pairs([("kilns", Map<Word, Word>.of_pairs([("K1", "north")]))])
  parse("r", source, target, []).rewrite(names.parse_name(name), tables)?.path()
}

test "a rule reorders, repeats, drops and looks up parts" {
  expect rewritten(`old/{a}/{b}`, `{b}/new/{a}`, "old/x/y") == "y/new/x"
  expect rewritten(`{a}/{b}`, `{a}/{a}`, "x/y") == "x/x"
  expect rewritten(`{kiln}/T`, `{kilns:kiln}/temp/{kiln}`, "K1/T") == "north/temp/K1"
}

test "a rule doesn't apply to another word, another length or a key that isn't in its table" {
  name = each("K1/t", "K1", "K1/T/T", "K2/T", "north/T")
  expect rewritten(`{kiln}/T`, `{kilns:kiln}/temp`, name) is none
}

test "a malformed pattern is refused" {
  (source, target) = each(
    (`{a}/{a}`, `x`),
    (`{a}`, `{b}`),
    (`a`, `{a}`),
    (`{t:a}`, `x`),
    (`TC{a}`, `x`),
    (`{a}`, `zone{a}`),
    (`{}`, `x`),
    (`{a}`, `{:a}`),
    (`{a}`, `{t:}`),
    (`a/+`, `x`),
    (`a`, `x//y`),
  )
  expect parse("r", source, target, []) fails Refusal { reason: :syntax, .. }
}

expect parse("r", `K/{k}/{p}`, `{probes:p}/x/{k}`, ["-32", "/1.8"]).definition()
  == `r K/{k}/{p} {probes:p}/x/{k} -32 /1.8`

test "a rule reads back as it's listed, even if its steps join into longer numbers" {
  original = parse("r", "a", "b", ["+273.123456789", "*0.5555555555555557"])
  words = original.definition().words().list()
  expect parse(words[0], words[1], words[2], words[3..]) == original
}
