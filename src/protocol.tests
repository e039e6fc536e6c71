import ./refusal { Refusal }

test "a malformed request is told how its command is written" {
  form: Str = each(
    "PUB name value",
    "FORGET name",
    "SUB id filter [places]",
    "UNSUB id",
    "PING",
    "RULE id source target [step ...]",
    "UNRULE id",
    "RULES",
    "TABLE table key=value ...",
    "UNTABLE table [key ...]",
    "TABLES",
    "TRACE name [value]",
    "CLEAR",
    "TRY name [value]",
    "COMMIT",
    "CANCEL",
    "UNDO",
  )
  (command, arguments) = form.cut(' ')
  line: Text = if arguments is none { "{command} now" } else { command }
  expect Line(line).parse() fails Refusal(refused) and refused == refusal(:syntax, "write {form}")
}

test "a command is a whole word in capitals" {
  line: Str = each("ping", "PIN", "PINGS", "= PING")
  expect Line(line).parse() fails Refusal { reason: :unknown, .. }
}
