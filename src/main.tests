// These tests run the real main on a simulated network, disk and clock.
import tasks
import server/scenarios { checkpoint, power_loss, send_sigterm, start, wait, write_bytes }

with scenarios

pub fn with_server(scenario: fn()) {
  scenarios.run(main, settings: ["--listen", "127.0.0.1:8090"], scenario)
}

// ## Sending requests

// Writes on the named connection, which stays open. Returns the lines that arrive.
pub fn exchange(connection: Str, text: Str, timeout: Duration = 2s) -> List<Text> {
  write_bytes(connection, text, timeout).bytes().utf8_lossy().lines().map(line => Text(line))
}

pub fn send(connection: Str, request: Str, timeout: Duration = 2s) -> List<Text> {
  exchange(connection, "{request}\n", timeout)
}

pub fn receive(connection: Str, timeout: Duration = 2s) -> List<Text> {
  exchange(connection, "", timeout)
}

// Sends the requests without waiting for each reply.
pub fn send_all(connection: Str, requests: [Text]) -> List<Text> {
  send(connection, requests.join("\n"))
}

pub fn all_ok(connection: Str, requests: [Text]) {
  expect send_all(connection, requests) == List.filled(requests.size, Text("OK"))
}

// Each line's first two words, which for a refusal are ERR and the reason.
pub fn outcomes(connection: Str, requests: [Text]) -> List<Text> {
  send_all(connection, requests).map(line => line.words().list().first_items(2).join(" "))
}

// Each request goes on a connection of its own, and the simulation tries them in many orders.
pub fn at_once(requests: [Str]) -> List<List<Text>> {
  simulate(only: [], () => tasks.map_index(requests.size, i => send("client-{i}", requests[i])))
}

// The lines of RULES and TABLES, without the OKs.
pub fn listings(connection: Str) -> List<Text> {
  send(connection, "RULES\nTABLES").filter(line => line != "OK")
}

pub fn rule_ids(connection: Str) -> List<Text> {
  send(connection, "RULES").filter_map(line => Text(try line.words().get(1)))
}

// ## Setting a scene

pub fn set_up(requests: [Text]) { all_ok("technician", requests) }

// The oldest controllers report in Fahrenheit, the next in tenths of a degree Celsius, and the
// newest in kelvins.
pub fn set_up_three_generations() {
  set_up([
    "TABLE kilns K1=north K2=south",
    "TABLE codes north=K1 south=K2",
    `RULE up12 {kiln}/{probe}/F kiln/{kilns:kiln}/{probe} -32 *5/9 *10`,
    `RULE down21 kiln/{kiln}/{probe} {codes:kiln}/{probe}/F /10 *9/5 +32`,
    `RULE up23 kiln/{kiln}/{probe} plant/temp/{probe}/{kiln} /10 +273.15`,
    `RULE down32 plant/temp/{probe}/{kiln} kiln/{kiln}/{probe} -273.15 *10`,
    `RULE up13 {kiln}/{probe}/F plant/temp/{probe}/{kilns:kiln} +459.67 *5/9`,
  ])
}

const longest_part: Text = "x".repeat(64)

// These make a name about 1 KB long. The first can follow one part, and the second two.
pub const padding: Text = "/{longest_part}".repeat(15)
pub const short_padding: Text = "/{longest_part}".repeat(14)

pub const longest_name: Text = longest_part + padding

// A reply with all 300 of these is more than a socket holds, so it waits until its client reads.
pub fn publish_long_names() {
  for n in 0..300 { set_up(["PUB {n}{padding} 1"]) }
}

// ## Connections

test "a mistake in a command leaves the connection open" {
  with_server(() => {
    expect send("a", "TABLE kilns") == ["ERR syntax write TABLE table key=value ..."]
    expect send("a", "TABLE kilns K1") == ["ERR syntax an entry is key=value"]
    expect send("a", "TABLE kilns K1=a K1=b") == ["ERR syntax the key K1 is given twice"]
    expect send("a", "\r\nTABLES\r") == ["OK"]
  })
}

test "a line that isn't a command closes the connection, and the lines after it aren't run" {
  with_server(() => {
    reply = write_bytes("stranger", "HELLO\nTABLE kilns K1=north\n", 1s)
    expect reply.bytes() == "ERR unknown that isn't a command\n" and reply.is_closed()
    expect send("a", "TABLES") == ["OK"]
  })
}

test "a line that's too long closes the connection" {
  with_server(() => {
    expect send("a", "TABLES".pad_end(16_384)) == ["OK"]
    expect send("a", "TABLES".pad_end(16_385)) == ["BYE too_long"]
  })
}

test "a shutdown doesn't wait for an idle client" {
  with_server(() => {
    expect send("a", "TABLES") == ["OK"]
    since = checkpoint()
    send_sigterm()
    expect since.exit_codes() == [0]
    expect checkpoint().at - since.at < 1000
    expect receive("a") == ["BYE shutdown"]
  })
}

// ## The rulebook

test "a table's entries are added or replaced, and survive a power failure" {
  with_server(() => {
    set_up(["TABLE kilns K1=north K2=south", "TABLE kilns K2=east"])
    power_loss()
    start([])
    expect send("a", "TABLES") == ["TABLE kilns K1=north", "TABLE kilns K2=east", "OK"]
  })
}

test "tables of any size are listed whole, and in order" {
  with_server(() => {
    var listing = List<Text>()
    for size in [1, 63, 64, 65, 200, 128] {
      entries = List.filled_by(size, n => "k{n}=v{n}")
      set_up(["TABLE t{size} {entries.join(" ")}"])
      listing += entries.map(entry => "TABLE t{size} {entry}")
    }

    expect send("a", "TABLES") == listing + ["OK"]
  })
}

test "rules are added, replaced and removed, and survive a power failure" {
  with_server(() => {
    set_up(["TABLE kilns K1=north", "RULE a x y", `RULE b {k}/T {kilns:k}/temp -32 *5/9`])
    set_up(["RULE c p q", "RULE a x z /10", "UNRULE c"])
    power_loss()
    start([])
    expect send("a", "RULES") == ["RULE a x z /10", `RULE b {k}/T {kilns:k}/temp -32 *5/9`, "OK"]
    expect send("a", "UNRULE c") == ["ERR missing there's no rule c"]
  })
}

test "a rule's table has to be there, and has to stay" {
  with_server(() => {
    rule = `RULE r {k}/T {kilns:k}/temp`
    expect send("a", rule) == ["ERR missing there's no table kilns"]
    set_up(["TABLE kilns K1=north K2=south", rule, "UNTABLE kilns K1"])
    expect send("a", "UNTABLE kilns") == ["ERR in_use the rule r needs the table kilns"]
    expect send("a", "UNTABLE kilns K2") == ["ERR in_use the rule r needs the table kilns"]
    expect send("a", "UNTABLE kilns K2 K3") == ["ERR missing the table kilns has no key K3"]
    expect send("a", "TABLES") == ["TABLE kilns K2=south", "OK"]

    set_up(["UNRULE r", "UNTABLE kilns K2"])
    expect send("a", "UNTABLE kilns") == ["ERR missing there's no table kilns"]
  })
}

test "a rule or an entry that would conflict is refused, and changes nothing" {
  with_server(() => {
    set_up(["TABLE kilns K1=north", `RULE a {k}/F {kilns:k}/C -32 /1.8`, "RULE b K2/F south/C"])
    rules = send("a", "RULES")

    expect send("a", "TABLE kilns K3=east K2=south")
      == ["ERR conflict K2/F would reach south/C as *5/9 -160/9 by a but as *1 +0 by b"]
    expect send("a", "RULE b north/C K1/F *1.8")
      == ["ERR conflict K1/F would reach K1/F as *1 -32 by a then b but unchanged by no rule"]
    expect send("a", "RULES") == rules
    expect send("a", "TABLES") == ["TABLE kilns K1=north", "OK"]
  })
}

// ## Tracing

test "a trace shows each step with its exact value, and where chains meet" {
  with_server(() => {
    set_up_three_generations()
    expect send("a", "TRACE K1/top/F 2000") == [
      "START K1/top/F = 2000",
      "STEP K1/top/F up12 kiln/north/top *50/9 -1600/9 = 32800/3",
      "STEP K1/top/F up13 plant/temp/top/north *5/9 +45967/180 = 81989/60",
      "AGAIN kiln/north/top down21 K1/top/F",
      "AGAIN kiln/north/top up23 plant/temp/top/north",
      "AGAIN plant/temp/top/north down32 kiln/north/top",
      "OK",
    ]
  })
}

test "a trace shows which table lacks a key, and needs no value" {
  with_server(() => {
    set_up_three_generations()
    expect send("a", "TRACE plant/temp/top/east") == [
      "START plant/temp/top/east",
      "STEP plant/temp/top/east down32 kiln/east/top *10 -5463/2",
      "MISS kiln/east/top down21 codes east",
      "AGAIN kiln/east/top up23 plant/temp/top/east",
      "OK",
    ]
    expect send("a", "TRACE elsewhere") == ["START elsewhere", "OK"]
  })
}

// ## Publishing and subscribing

test "a silent client is dropped after an hour, unless it has subscribed" {
  with_server(() => {
    expect send("silent", "PING") == ["OK"] and send("listener", "SUB s x") == ["OK"]
    wait(61m)
    expect receive("silent") == ["BYE idle"]
    expect send("kiln", "PUB x 1") == ["OK"] and receive("listener") == ["MSG s x 1.00"]
  })
}
