// Which refusals spoil a draft, so that a file with a slip in it changes no rule.
import server/scenarios { close }
import ../main { all_ok, listings, outcomes, rule_ids, send, send_all, set_up, with_server }

with scenarios

test "a refused edit or a second BEGIN spoils a draft until it ends" {
  with_server(() => {
    set_up(["RULE r a b"])
    mistake: Text = each(
      "RULE e a",
      " UNRULE",
      "TABLE t k",
      "UNTABLE t/u",
      "CLEAR all",
      "RULES all",
      "TABLES all",
      "BEGIN",
    )
    first: Text = if mistake == "BEGIN" { "ERR in_use" } else { "ERR syntax" }
    expect outcomes("a", ["BEGIN", "UNRULE r", mistake]) == ["OK", "OK", first]
    expect outcomes("a", ["RULE s p q", "CLEAR", mistake, "TABLE t k=v", "TRY a", "PING"])
      == ["ERR spoiled", "ERR spoiled", first, "ERR spoiled", "ERR spoiled", "OK"]

    (ending, reply) = each(("COMMIT", "ERR spoiled"), ("CANCEL", "OK"))
    expect outcomes("a", [ending, "CANCEL"]) == [reply, "ERR missing"]
    expect listings("a") == ["RULE r a b"]
    all_ok("a", ["BEGIN", "RULE s p q", "COMMIT"])
    expect listings("a") == ["RULE r a b", "RULE s p q"]
  })
}

test "no other refusal spoils or ends a draft" {
  with_server(() => {
    all_ok("a", ["BEGIN", "RULE r a b", "SUB s x"])
    mistakes: List<Text> = [
      "PUB x", "FORGET x", "SUB s y", "UNSUB t", "TRACE",
      "TRY", "TRY a b", "COMMIT now", "CANCEL it",
    ]
    expect outcomes("a", mistakes).count(line => line.starts_with("ERR ")) == mistakes.size
    all_ok("a", ["RULE s p q"])
    expect listings("a").is_empty()
    all_ok("a", ["COMMIT"])
    expect listings("a") == ["RULE r a b", "RULE s p q"]
  })
}

test "a malformed request leaves a draft as it was, unless it's a BEGIN or may be an edit" {
  edits: List<Text> = ["RULE", "UNRULE", "TABLE", "UNTABLE", "CLEAR", "RULES", "TABLES"]
  others: List<Text> = [
    "PUB", "FORGET", "SUB", "UNSUB", "PING", "TRACE", "TRY", "COMMIT", "CANCEL", "UNDO",
  ]

  // Each way to start, and what a COMMIT gets from there.
  (opening, usual) = each(("PING", "ERR missing"), ("BEGIN", "OK"), ("BEGIN\nRULE", "ERR spoiled"))
  with_server(() => {
    for command in ["BEGIN"] + edits + others {
      _ = send("a", opening)
      spoils = command == "BEGIN" or (edits.has(command) and opening != "PING")
      expect (command, outcomes("a", ["{command} = = =", "COMMIT"]))
        == (command, ["ERR syntax", if spoils { "ERR spoiled" } else { usual }])
    }
  })
}

// The line with each letter of its command left out, replaced or added, and with a word too few or
// too many.
fn slips_of(line: Str) -> List<Text> {
  words = line.words().list()
  var slips: List<Text> = [words[..words.size - 1].join(" "), "{line} now"]
  for at in 0..=words[0].size {
    for letter in [""] + "ABCDEFGHIJKLMNOPQRSTUVWXYZ".bytes.map(byte => "{Char(byte)}") {
      slips.push("{line[..at]}{letter}{line[at..]}")
      if at < line.size { slips.push("{line[..at]}{letter}{line[at + 1..]}") }
    }
  }

  slips.filter(slip => slip != line and not slip.is_empty())
}

test "whatever slip a file has, it changes no rule if any of its lines is refused" {
  set_time_limit(120s)
  before: List<Text> = ["RULE a x y", "RULE b p q", "TABLE t k=1"]
  file: List<Text> = [
    "BEGIN", "UNRULE a", "UNTABLE t k", "CLEAR", "RULE c r s *2", "TABLE u k=2", "COMMIT",
  ]
  at = each(0..file.size - 1)
  with_server(() => {
    all_ok("technician", before)
    for number, slip in slips_of(file[at]) {
      replies = send_all("file-{number}", file[..at] + [slip] + file[at + 1..])
      if replies.all(reply => reply == "OK") { all_ok("file-{number}", ["UNDO"]) }
      expect (slip, listings("technician")) == (slip, before)
      close("file-{number}")
    }
  })
}

// ## A technician's day

test "a technician's slips change no rule" {
  with_server(() => {
    type_tables_for_table()
    type_rules_for_rule()
    mistype_begin()
  })
}

const kiln_pair: List<Text> = [
  "TABLE names K1=north K2=south",
  "TABLE codes north=K1 south=K2",
  `RULE up g1/{k} g2/{names:k} -32 *5/9`,
  `RULE down g2/{k} g1/{codes:k} *9/5 +32`,
]

fn type_tables_for_table() {
  all_ok("a", kiln_pair)
  all_ok("a", ["BEGIN", "TABLE names K1=south K2=north"])
  expect outcomes("a", ["TABLES codes north=K2 south=K1", "COMMIT"])
    == ["ERR syntax", "ERR spoiled"]
  expect send("a", "SUB s g2/#\nPUB g1/K1 212") == ["OK", "OK", "MSG s g2/north 100.00"]
}

fn type_rules_for_rule() {
  expect outcomes("a", ["BEGIN", "CLEAR", `RULES up g1/{k} g2/{k} -32 *5/9`, "COMMIT"])
    == ["OK", "OK", "ERR syntax", "ERR spoiled"]
  expect outcomes("a", ["RULES all", "RULE x p q"]) == ["ERR syntax", "OK"]
  expect rule_ids("b") == ["up", "down", "x"]

  all_ok("a", ["BEGIN", "UNRULE x"])
  expect rule_ids("a") == ["up", "down", "x"]
  expect outcomes("a", ["TRY", "COMMIT"]) == ["ERR syntax", "OK"]
  expect rule_ids("a") == ["up", "down"]
}

fn mistype_begin() {
  wrong_rule: Text = `RULE up g1/{k} g2/{names:k} -32 *5/0`
  expect outcomes("a", ["BEGIN now", "UNRULE up", wrong_rule, "COMMIT"])
    == ["ERR syntax", "ERR spoiled", "ERR syntax", "ERR spoiled"]
  expect outcomes("a", ["BEGIN", "UNRULE up", "BEGIN now", "COMMIT"])
    == ["OK", "OK", "ERR syntax", "ERR spoiled"]
  expect send("a", "BEGIN now")
    == ["ERR syntax write BEGIN alone; you now have a spoiled draft, and CANCEL ends it"]
  expect outcomes("a", ["UNDO", "CANCEL", "UNDO"]) == ["ERR in_use", "OK", "OK"]
  expect rule_ids("a") == ["up", "down", "x"]
}
