// These tests run the real main on a simulated network, disk and clock.
import tasks
import server/scenarios {
  checkpoint, close, kill, power_loss, send_sigterm, start, wait, write_bytes,
}

with scenarios

pub fn with_server(scenario: fn()) {
  scenarios.run(main, settings: ["--listen", "127.0.0.1:8090"], scenario)
}

// ## Sending requests

// Writes on the named connection, which stays open. Returns the lines that arrive.
pub fn exchange(connection: Str, text: Str, timeout: Duration = 2s) -> List<Text> {
  write_bytes(connection, text, timeout).bytes().utf8_lossy().lines().map(line => Text(line))
}

pub fn send(connection: Str, request: Str, timeout: Duration = 2s) -> List<Text> {
  exchange(connection, "{request}\n", timeout)
}

pub fn receive(connection: Str, timeout: Duration = 2s) -> List<Text> {
  exchange(connection, "", timeout)
}

// Sends the requests without waiting for each reply.
pub fn send_all(connection: Str, requests: [Text]) -> List<Text> {
  send(connection, requests.join("\n"))
}

pub fn all_ok(connection: Str, requests: [Text]) {
  expect send_all(connection, requests) == List.filled(requests.size, Text("OK"))
}

// Each line's first two words, which for a refusal are ERR and the reason.
pub fn outcomes(connection: Str, requests: [Text]) -> List<Text> {
  send_all(connection, requests).map(line => line.words().list().first_items(2).join(" "))
}

// Each request goes on a connection of its own, and the simulation tries them in many orders.
pub fn at_once(requests: [Str]) -> List<List<Text>> {
  simulate(only: [], () => tasks.map_index(requests.size, i => send("client-{i}", requests[i])))
}

// The lines of RULES and TABLES, without the OKs.
pub fn listings(connection: Str) -> List<Text> {
  send(connection, "RULES\nTABLES").filter(line => line != "OK")
}

pub fn rule_ids(connection: Str) -> List<Text> {
  send(connection, "RULES").filter_map(line => Text(try line.words().get(1)))
}

// ## Setting a scene

pub fn set_up(requests: [Text]) { all_ok("technician", requests) }

// The oldest controllers report in Fahrenheit, the next in tenths of a degree Celsius, and the
// newest in kelvins.
pub fn set_up_three_generations() {
  set_up([
    "TABLE kilns K1=north K2=south",
    "TABLE codes north=K1 south=K2",
    `RULE up12 {kiln}/{probe}/F kiln/{kilns:kiln}/{probe} -32 *5/9 *10`,
    `RULE down21 kiln/{kiln}/{probe} {codes:kiln}/{probe}/F /10 *9/5 +32`,
    `RULE up23 kiln/{kiln}/{probe} plant/temp/{probe}/{kiln} /10 +273.15`,
    `RULE down32 plant/temp/{probe}/{kiln} kiln/{kiln}/{probe} -273.15 *10`,
    `RULE up13 {kiln}/{probe}/F plant/temp/{probe}/{kilns:kiln} +459.67 *5/9`,
  ])
}

const longest_part: Text = "x".repeat(64)

// These make a name about 1 KB long. The first can follow one part, and the second two.
pub const padding: Text = "/{longest_part}".repeat(15)
pub const short_padding: Text = "/{longest_part}".repeat(14)

pub const longest_name: Text = longest_part + padding

// A reply with all 300 of these is more than a socket holds, so it waits until its client reads.
pub fn publish_long_names() {
  for n in 0..300 { set_up(["PUB {n}{padding} 1"]) }
}

// ## Connections

test "a mistake in a command leaves the connection open" {
  with_server(() => {
    expect send("a", "TABLE kilns") == ["ERR syntax write TABLE table key=value ..."]
    expect send("a", "TABLE kilns K1") == ["ERR syntax an entry is key=value"]
    expect send("a", "TABLE kilns K1=a K1=b") == ["ERR syntax the key K1 is given twice"]
    expect send("a", "\r\nTABLES\r") == ["OK"]
  })
}

test "a line that isn't a command closes the connection, and the lines after it aren't run" {
  with_server(() => {
    reply = write_bytes("stranger", "HELLO\nTABLE kilns K1=north\n", 1s)
    expect reply.bytes() == "ERR unknown that isn't a command\n" and reply.is_closed()
    expect send("a", "TABLES") == ["OK"]
  })
}

test "a line that's too long closes the connection" {
  with_server(() => {
    expect send("a", "TABLES".pad_end(16_384)) == ["OK"]
    expect send("a", "TABLES".pad_end(16_385)) == ["BYE too_long"]
  })
}

test "a shutdown doesn't wait for an idle client" {
  with_server(() => {
    expect send("a", "TABLES") == ["OK"]
    since = checkpoint()
    send_sigterm()
    expect since.exit_codes() == [0]
    expect checkpoint().at - since.at < 1000
    expect receive("a") == ["BYE shutdown"]
  })
}

// ## The rulebook

test "a table's entries are added or replaced, and survive a power failure" {
  with_server(() => {
    set_up(["TABLE kilns K1=north K2=south", "TABLE kilns K2=east"])
    power_loss()
    start([])
    expect send("a", "TABLES") == ["TABLE kilns K1=north", "TABLE kilns K2=east", "OK"]
  })
}

test "tables of any size are listed whole, and in order" {
  with_server(() => {
    var listing = List<Text>()
    for size in [1, 63, 64, 65, 200, 128] {
      entries = List.filled_by(size, n => "k{n}=v{n}")
      set_up(["TABLE t{size} {entries.join(" ")}"])
      listing += entries.map(entry => "TABLE t{size} {entry}")
    }

    expect send("a", "TABLES") == listing + ["OK"]
  })
}

test "rules are added, replaced and removed, and survive a power failure" {
  with_server(() => {
    set_up(["TABLE kilns K1=north", "RULE a x y", `RULE b {k}/T {kilns:k}/temp -32 *5/9`])
    set_up(["RULE c p q", "RULE a x z /10", "UNRULE c"])
    power_loss()
    start([])
    expect send("a", "RULES") == ["RULE a x z /10", `RULE b {k}/T {kilns:k}/temp -32 *5/9`, "OK"]
    expect send("a", "UNRULE c") == ["ERR missing there's no rule c"]
  })
}

test "a rule's table has to be there, and has to stay" {
  with_server(() => {
    rule = `RULE r {k}/T {kilns:k}/temp`
    expect send("a", rule) == ["ERR missing there's no table kilns"]
    set_up(["TABLE kilns K1=north K2=south", rule, "UNTABLE kilns K1"])
    expect send("a", "UNTABLE kilns") == ["ERR in_use the rule r needs the table kilns"]
    expect send("a", "UNTABLE kilns K2") == ["ERR in_use the rule r needs the table kilns"]
    expect send("a", "UNTABLE kilns K2 K3") == ["ERR missing the table kilns has no key K3"]
    expect send("a", "TABLES") == ["TABLE kilns K2=south", "OK"]

    set_up(["UNRULE r", "UNTABLE kilns K2"])
    expect send("a", "UNTABLE kilns") == ["ERR missing there's no table kilns"]
  })
}

test "a rule or an entry that would conflict is refused, and changes nothing" {
  with_server(() => {
    set_up(["TABLE kilns K1=north", `RULE a {k}/F {kilns:k}/C -32 /1.8`, "RULE b K2/F south/C"])
    rules = send("a", "RULES")

    expect send("a", "TABLE kilns K3=east K2=south")
      == ["ERR conflict K2/F would reach south/C as *5/9 -160/9 by a but as *1 +0 by b"]
    expect send("a", "RULE b north/C K1/F *1.8")
      == ["ERR conflict K1/F would reach K1/F as *1 -32 by a then b but unchanged by no rule"]
    expect send("a", "RULES") == rules
    expect send("a", "TABLES") == ["TABLE kilns K1=north", "OK"]
  })
}

// ## Tracing

test "a trace shows each step with its exact value, and where chains meet" {
  with_server(() => {
    set_up_three_generations()
    expect send("a", "TRACE K1/top/F 2000") == [
      "START K1/top/F = 2000",
      "STEP K1/top/F up12 kiln/north/top *50/9 -1600/9 = 32800/3",
      "STEP K1/top/F up13 plant/temp/top/north *5/9 +45967/180 = 81989/60",
      "AGAIN kiln/north/top down21 K1/top/F",
      "AGAIN kiln/north/top up23 plant/temp/top/north",
      "AGAIN plant/temp/top/north down32 kiln/north/top",
      "OK",
    ]
  })
}

test "a trace shows which table lacks a key, and needs no value" {
  with_server(() => {
    set_up_three_generations()
    expect send("a", "TRACE plant/temp/top/east") == [
      "START plant/temp/top/east",
      "STEP plant/temp/top/east down32 kiln/east/top *10 -5463/2",
      "MISS kiln/east/top down21 codes east",
      "AGAIN kiln/east/top up23 plant/temp/top/east",
      "OK",
    ]
    expect send("a", "TRACE elsewhere") == ["START elsewhere", "OK"]
  })
}

// ## Publishing and subscribing

test "a silent client is dropped after an hour, unless it has subscribed" {
  with_server(() => {
    expect send("silent", "PING") == ["OK"] and send("listener", "SUB s x") == ["OK"]
    wait(61m)
    expect receive("silent") == ["BYE idle"]
    expect send("kiln", "PUB x 1") == ["OK"] and receive("listener") == ["MSG s x 1.00"]
  })
}

// ## Drafts

const two_way_rules: List<Text> = [
  `RULE up g1/{k}/{p} g2/{names:k}/{p} -32 *5/9`,
  `RULE down g2/{k}/{p} g1/{codes:k}/{p} *9/5 +32`,
  `RULE c g2/{k}/{p} g3/{p}/{k} +273`,
  `RULE d g3/{p}/{k} g2/{k}/{p} -273`,
]

const two_way_tables: List<Text> = [
  "TABLE names K1=north K2=south",
  "TABLE codes north=K1 south=K2",
]

test "a draft changes nothing until its COMMIT, which survives a power failure" {
  with_server(() => {
    all_ok("a", ["BEGIN"] + two_way_rules + two_way_tables)
    expect send("b", "RULES") == ["OK"] and send("a", "TABLES") == ["OK"]
    expect send("a", "TRACE g1/K1/top\nPUB g1/K1/top 212\nSUB s # 0")
      == ["START g1/K1/top", "OK", "OK", "LAST s g1/K1/top 212", "OK"]

    all_ok("a", ["COMMIT"])
    expect send("b", "RULES") == two_way_rules + ["OK"]
    saved = listings("b")
    power_loss()
    start([])
    expect listings("later") == saved
  })
}

test "with no draft open, the commands for one are refused" {
  with_server(() => {
    set_up(["RULE r a b"])
    ending: List<Text> = each([], ["BEGIN", "CANCEL"], ["BEGIN", "COMMIT"])
    all_ok("a", ["PING"] + ending)
    for request in ["CLEAR", "TRY a", "COMMIT", "CANCEL"] {
      expect send("a", request) == ["ERR missing you have no draft"]
    }

    all_ok("a", ["RULE s p q"])
    expect listings("b") == ["RULE r a b", "RULE s p q"]
  })
}

test "CLEAR leaves the last readings and the subscriptions" {
  with_server(() => {
    set_up(["TABLE t k=v", "RULE r a b", "PUB a 1"])
    expect send("b", "SUB s a 0") == ["LAST s a 1", "OK"]
    all_ok("a", ["BEGIN", "CLEAR", "COMMIT"])
    expect listings("a").is_empty()
    expect send("a", "SUB s # 0\nUNSUB s\nPUB a 2") == ["LAST s a 1", "OK", "OK", "OK"]
    expect receive("b") == ["MSG s a 2"]
  })
}

test "a draft is dropped however its connection ends" {
  with_server(() => {
    set_up(["RULE r a b"])
    all_ok("a", ["BEGIN", "CLEAR"])
    match each(0..5) {
      0 => {
        _ = exchange("a", "COMMIT")  // The line is never finished.
        close("a")
      }
      1 => expect send("a", "RULEE x y z\nCOMMIT") == ["ERR unknown that isn't a command"]
      2 => expect send("a", "TABLE".pad_end(16_385) + "\nCOMMIT") == ["BYE too_long"]
      3 => wait(61m)
      else => {
        send_sigterm()
        start([])
      }
    }

    expect listings("b") == ["RULE r a b"]
  })
}

test "TRY follows the rules as they stand, and changes nothing even when it's refused" {
  with_server(() => {
    set_up(["RULE r a b *2"])
    all_ok("a", ["BEGIN"])
    expect send("a", "TRY a 1") == send("a", "TRACE a 1")

    all_ok("a", [`RULE s b c/x`, "UNRULE q"])
    expect send("a", "TRY a") == ["ERR missing edit 2: there's no rule q"]
    set_up(["RULE q a c/x", "RULE r a b *3"])
    tried = send("a", "TRY a")
    expect tried == ["START a", "STEP a r b *3 +0", "STEP b s c/x *3 +0", "OK"]
    expect listings("b") == ["RULE r a b *3", "RULE q a c/x"]

    all_ok("a", ["COMMIT"])
    expect send("b", "TRACE a") == tried
  })
}

test "a TRY of any length is what TRACE says after the COMMIT" {
  with_server(() => {
    rules =
      List.filled_by(each(1, 8, 9, 100), n => "RULE r{n} a{short_padding} b{n}{short_padding} /7")
    all_ok("a", ["BEGIN"] + rules)
    tried = send("a", "TRY a{short_padding} 1")
    all_ok("a", ["COMMIT"])
    expect tried.size == rules.size + 2 and send("a", "TRACE a{short_padding} 1") == tried
  })
}

// ## A technician's day with drafts

test "a technician loads, corrects, swaps and restores rules by drafts" {
  with_server(() => {
    load_rules_before_their_tables()
    correct_a_two_way_pair()
    swap_two_kilns_during_a_firing()
    send_files_with_mistakes()
    draft_beside_another_technician()
    drop_some_drafts()
    restore_saved_listings()
  })
}

fn load_rules_before_their_tables() {
  all_ok("a", ["BEGIN"] + two_way_rules + two_way_tables)
  expect send("b", "RULES") == ["OK"] and send("a", "TABLES") == ["OK"]
  all_ok("a", ["COMMIT"])
  expect send("b", "RULES") == two_way_rules + ["OK"]
}

fn correct_a_two_way_pair() {
  all_ok("b", ["SUB s g3/#"])
  all_ok("a", ["BEGIN", `RULE c g2/{k}/{p} g3/{p}/{k} +273.15`])
  expect outcomes("a", ["TRY g1/K1/top 212"]) == ["ERR conflict"]
  all_ok("a", [`RULE d g3/{p}/{k} g2/{k}/{p} -273.15`])
  expect send("a", "TRY g1/K1/top 212") == [
    "START g1/K1/top = 212",
    "STEP g1/K1/top up g2/north/top *5/9 -160/9 = 100",
    "AGAIN g2/north/top down g1/K1/top",
    "STEP g2/north/top c g3/top/north *5/9 +45967/180 = 7463/20",
    "AGAIN g3/top/north d g2/north/top",
    "OK",
  ]

  all_ok("a", ["PUB g1/K1/top 212"])
  expect receive("b") == ["MSG s g3/top/north 373.00"]
  all_ok("a", ["COMMIT", "PUB g1/K1/top 212"])
  expect receive("b") == ["MSG s g3/top/north 373.15"]
}

fn swap_two_kilns_during_a_firing() {
  report = "PUB g1/K1/top 212"
  all_ok("kiln", [report])
  swap: List<Text> = [
    "BEGIN",
    "TABLE names K1=south K2=north",
    "TABLE codes north=K2 south=K1",
    "COMMIT",
  ]
  _ = simulate(
    only: [],
    () => tasks.all(() => all_ok("kiln", List.filled(8, Text(report))), () => all_ok("a", swap)),
  )
  all_ok("kiln", [report])

  lines = receive("b")
  north = lines.count(line => line == "MSG s g3/top/north 373.15")
  expect lines.size == 10 and 1 <= north <= 9
  expect lines[north..].all(line => line == "MSG s g3/top/south 373.15")
}

fn send_files_with_mistakes() {
  before = listings("a")
  expect outcomes("a", ["BEGIN", "UNRULE d", "RULE e a b *0", "UNRULE c", "COMMIT", "COMMIT"])
    == ["OK", "OK", "ERR syntax", "ERR spoiled", "ERR spoiled", "ERR missing"]
  expect outcomes("a", ["BEGIN", "CLEAR", "BEGIN", "COMMIT"])
    == ["OK", "OK", "ERR in_use", "ERR spoiled"]
  expect listings("a") == before and rule_ids("a") == ["up", "down", "c", "d"]
}

fn draft_beside_another_technician() {
  all_ok("a", ["BEGIN", "RULE x p q *2"])
  all_ok("b", ["RULE y q p *3"])
  expect outcomes("a", ["COMMIT"]) == ["ERR conflict"]
  all_ok("a", ["BEGIN", "RULE x p q /3"])
  all_ok("b", ["RULE z r s"])
  all_ok("a", ["COMMIT"])
  expect rule_ids("a") == ["up", "down", "c", "d", "y", "z", "x"]
}

fn drop_some_drafts() {
  before = listings("a")
  all_ok("a", ["BEGIN", "UNRULE z", "UNRULE z"])
  expect send("a", "COMMIT") == ["ERR missing edit 2: there's no rule z"]
  all_ok("a", ["BEGIN", "UNTABLE names"])
  expect send("a", "COMMIT") == ["ERR missing the rule up needs the table names"]
  all_ok("a", ["BEGIN", "CLEAR", "CANCEL"])
  all_ok("third", ["BEGIN", "CLEAR"])
  close("third")
  expect listings("a") == before
}

fn restore_saved_listings() {
  saved = listings("a")
  all_ok("a", ["UNRULE up", "TABLE names K3=east"])
  all_ok("a", ["BEGIN", "CLEAR"] + saved + ["COMMIT"])
  expect listings("a") == saved
  expect send("b", "SUB t g3/top/south") == ["LAST t g3/top/south 373.15", "OK"]

  all_ok("b", ["BEGIN", "CLEAR"])
  kill()
  start([])
  expect listings("later") == saved
}
