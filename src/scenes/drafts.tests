// Opening a draft, trying it, and committing or dropping it.
import tasks
import server/scenarios { close, kill, power_loss, send_sigterm, start, wait }
import ../main {
  all_ok, exchange, listings, outcomes, receive, rule_ids, send, set_up, short_padding, with_server,
}

with scenarios

const two_way_rules: List<Text> = [
  `RULE up g1/{k}/{p} g2/{names:k}/{p} -32 *5/9`,
  `RULE down g2/{k}/{p} g1/{codes:k}/{p} *9/5 +32`,
  `RULE c g2/{k}/{p} g3/{p}/{k} +273`,
  `RULE d g3/{p}/{k} g2/{k}/{p} -273`,
]

const two_way_tables: List<Text> = [
  "TABLE names K1=north K2=south",
  "TABLE codes north=K1 south=K2",
]

test "a draft changes nothing until its COMMIT, which survives a power failure" {
  with_server(() => {
    all_ok("a", ["BEGIN"] + two_way_rules + two_way_tables)
    expect send("b", "RULES") == ["OK"] and send("a", "TABLES") == ["OK"]
    expect send("a", "TRACE g1/K1/top\nPUB g1/K1/top 212\nSUB s # 0")
      == ["START g1/K1/top", "OK", "OK", "LAST s g1/K1/top 212", "OK"]

    all_ok("a", ["COMMIT"])
    expect send("b", "RULES") == two_way_rules + ["OK"]
    saved = listings("b")
    power_loss()
    start([])
    expect listings("later") == saved
  })
}

test "with no draft open, the commands for one are refused" {
  with_server(() => {
    set_up(["RULE r a b"])
    ending: List<Text> = each([], ["BEGIN", "CANCEL"], ["BEGIN", "COMMIT"])
    all_ok("a", ["PING"] + ending)
    for request in ["CLEAR", "TRY a", "COMMIT", "CANCEL"] {
      expect send("a", request) == ["ERR missing you have no draft"]
    }

    all_ok("a", ["RULE s p q"])
    expect listings("b") == ["RULE r a b", "RULE s p q"]
  })
}

test "CLEAR leaves the last readings and the subscriptions" {
  with_server(() => {
    set_up(["TABLE t k=v", "RULE r a b", "PUB a 1"])
    expect send("b", "SUB s a 0") == ["LAST s a 1", "OK"]
    all_ok("a", ["BEGIN", "CLEAR", "COMMIT"])
    expect listings("a").is_empty()
    expect send("a", "SUB s # 0\nUNSUB s\nPUB a 2") == ["LAST s a 1", "OK", "OK", "OK"]
    expect receive("b") == ["MSG s a 2"]
  })
}

test "a draft is dropped however its connection ends" {
  with_server(() => {
    set_up(["RULE r a b"])
    all_ok("a", ["BEGIN", "CLEAR"])
    match each(0..5) {
      0 => {
        _ = exchange("a", "COMMIT")  // The line is never finished.
        close("a")
      }
      1 => expect send("a", "RULEE x y z\nCOMMIT") == ["ERR unknown that isn't a command"]
      2 => expect send("a", "TABLE".pad_end(16_385) + "\nCOMMIT") == ["BYE too_long"]
      3 => wait(61m)
      else => {
        send_sigterm()
        start([])
      }
    }

    expect listings("b") == ["RULE r a b"]
  })
}

test "TRY follows the rules as they stand, and changes nothing even when it's refused" {
  with_server(() => {
    set_up(["RULE r a b *2"])
    all_ok("a", ["BEGIN"])
    expect send("a", "TRY a 1") == send("a", "TRACE a 1")

    all_ok("a", [`RULE s b c/x`, "UNRULE q"])
    expect send("a", "TRY a") == ["ERR missing edit 2: there's no rule q"]
    set_up(["RULE q a c/x", "RULE r a b *3"])
    tried = send("a", "TRY a")
    expect tried == ["START a", "STEP a r b *3 +0", "STEP b s c/x *3 +0", "OK"]
    expect listings("b") == ["RULE r a b *3", "RULE q a c/x"]

    all_ok("a", ["COMMIT"])
    expect send("b", "TRACE a") == tried
  })
}

test "a TRY of any length is what TRACE says after the COMMIT" {
  with_server(() => {
    rules =
      List.filled_by(each(1, 8, 9, 100), n => "RULE r{n} a{short_padding} b{n}{short_padding} /7")
    all_ok("a", ["BEGIN"] + rules)
    tried = send("a", "TRY a{short_padding} 1")
    all_ok("a", ["COMMIT"])
    expect tried.size == rules.size + 2 and send("a", "TRACE a{short_padding} 1") == tried
  })
}

// ## A technician's day

test "a technician loads, corrects, swaps and restores rules by drafts" {
  with_server(() => {
    load_rules_before_their_tables()
    correct_a_two_way_pair()
    swap_two_kilns_during_a_firing()
    send_files_with_mistakes()
    draft_beside_another_technician()
    drop_some_drafts()
    restore_saved_listings()
  })
}

fn load_rules_before_their_tables() {
  all_ok("a", ["BEGIN"] + two_way_rules + two_way_tables)
  expect send("b", "RULES") == ["OK"] and send("a", "TABLES") == ["OK"]
  all_ok("a", ["COMMIT"])
  expect send("b", "RULES") == two_way_rules + ["OK"]
}

fn correct_a_two_way_pair() {
  all_ok("b", ["SUB s g3/#"])
  all_ok("a", ["BEGIN", `RULE c g2/{k}/{p} g3/{p}/{k} +273.15`])
  expect outcomes("a", ["TRY g1/K1/top 212"]) == ["ERR conflict"]
  all_ok("a", [`RULE d g3/{p}/{k} g2/{k}/{p} -273.15`])
  expect send("a", "TRY g1/K1/top 212") == [
    "START g1/K1/top = 212",
    "STEP g1/K1/top up g2/north/top *5/9 -160/9 = 100",
    "AGAIN g2/north/top down g1/K1/top",
    "STEP g2/north/top c g3/top/north *5/9 +45967/180 = 7463/20",
    "AGAIN g3/top/north d g2/north/top",
    "OK",
  ]

  all_ok("a", ["PUB g1/K1/top 212"])
  expect receive("b") == ["MSG s g3/top/north 373.00"]
  all_ok("a", ["COMMIT", "PUB g1/K1/top 212"])
  expect receive("b") == ["MSG s g3/top/north 373.15"]
}

fn swap_two_kilns_during_a_firing() {
  report = "PUB g1/K1/top 212"
  all_ok("kiln", [report])
  swap: List<Text> = [
    "BEGIN",
    "TABLE names K1=south K2=north",
    "TABLE codes north=K2 south=K1",
    "COMMIT",
  ]
  _ = simulate(
    only: [],
    () => tasks.all(() => all_ok("kiln", List.filled(8, Text(report))), () => all_ok("a", swap)),
  )
  all_ok("kiln", [report])

  lines = receive("b")
  north = lines.count(line => line == "MSG s g3/top/north 373.15")
  expect lines.size == 10 and 1 <= north <= 9
  expect lines[north..].all(line => line == "MSG s g3/top/south 373.15")
}

fn send_files_with_mistakes() {
  before = listings("a")
  expect outcomes("a", ["BEGIN", "UNRULE d", "RULE e a b *0", "UNRULE c", "COMMIT", "COMMIT"])
    == ["OK", "OK", "ERR syntax", "ERR spoiled", "ERR spoiled", "ERR missing"]
  expect outcomes("a", ["BEGIN", "CLEAR", "BEGIN", "COMMIT"])
    == ["OK", "OK", "ERR in_use", "ERR spoiled"]
  expect listings("a") == before and rule_ids("a") == ["up", "down", "c", "d"]
}

fn draft_beside_another_technician() {
  all_ok("a", ["BEGIN", "RULE x p q *2"])
  all_ok("b", ["RULE y q p *3"])
  expect outcomes("a", ["COMMIT"]) == ["ERR conflict"]
  all_ok("a", ["BEGIN", "RULE x p q /3"])
  all_ok("b", ["RULE z r s"])
  all_ok("a", ["COMMIT"])
  expect rule_ids("a") == ["up", "down", "c", "d", "y", "z", "x"]
}

fn drop_some_drafts() {
  before = listings("a")
  all_ok("a", ["BEGIN", "UNRULE z", "UNRULE z"])
  expect send("a", "COMMIT") == ["ERR missing edit 2: there's no rule z"]
  all_ok("a", ["BEGIN", "UNTABLE names"])
  expect send("a", "COMMIT") == ["ERR missing the rule up needs the table names"]
  all_ok("a", ["BEGIN", "CLEAR", "CANCEL"])
  all_ok("third", ["BEGIN", "CLEAR"])
  close("third")
  expect listings("a") == before
}

fn restore_saved_listings() {
  saved = listings("a")
  all_ok("a", ["UNRULE up", "TABLE names K3=east"])
  all_ok("a", ["BEGIN", "CLEAR"] + saved + ["COMMIT"])
  expect listings("a") == saved
  expect send("b", "SUB t g3/top/south") == ["LAST t g3/top/south 373.15", "OK"]

  all_ok("b", ["BEGIN", "CLEAR"])
  kill()
  start([])
  expect listings("later") == saved
}
