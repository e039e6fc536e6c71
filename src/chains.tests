import ./protocol

fn book_of(commands: [Text]) -> Rulebook {
  var book = Rulebook()
  for command in commands {
    :edit_rulebook(change) = protocol.Line(command).parse() else panic("it's an edit")
    book = book.with_edit(change)
  }

  book
}

fn reached(commands: [Text], origin: Str) -> List<Text> {
  follow(book_of(commands), names.parse_name(origin))
    .map(hop => "{hop.name.path()} {hop.conversion.steps_text()}")
}

expect reached([], "a/b") == ["a/b *1 +0"]

test "a name that two chains lead to is reached once" {
  diamond: List<Text> = ["RULE p a b *2", "RULE q a c *3", "RULE r b d *3", "RULE s c d *2"]
  expect reached(diamond, "a") == ["a *1 +0", "b *2 +0", "c *3 +0", "d *6 +0"]
}

test "a circle is followed once around" {
  expect reached([`RULE turn {a}/{b}/{c} {b}/{c}/{a}`], "x/y/z")
    == ["x/y/z *1 +0", "y/z/x *1 +0", "z/x/y *1 +0"]
}

test "the longest chain that's allowed is followed to its end" {
  chain = List.filled_by(255, n => "n{n}=n{n + 1}").join(" ")
  commands: List<Text> = ["TABLE next {chain}", `RULE step {n} {next:n} +1/3`]
  expect reached(commands, "n0").last() == "n255 *1 +85"
}

test "rules at the limit can still be followed after any removal" {
  ring = List.filled_by(256, n => "n{n}=n{(n + 1) % 256}").join(" ")
  commands: List<Text> = ["TABLE next {ring}", "TABLE spare a=b", `RULE step {n} {next:n}`]
  expect reached(commands, "n0").size == 256

  (removal, names_left) = each(
    ("UNTABLE spare", 256),
    ("UNTABLE next n255", 256),
    ("UNTABLE next n9", 10),
    ("UNRULE step", 1),
  )
  expect reached(commands + [Text(removal)], "n0").size == names_left
}
