// What the tests in scenes/ share. Each of those runs the real main on a simulated network, disk
// and clock.
import tasks
import server/scenarios { write_bytes }

pub fn with_server(scenario: fn()) {
  scenarios.run(main, settings: ["--listen", "127.0.0.1:8090"], scenario)
}

// ## Sending requests

// Writes on the named connection, which stays open. Returns the lines that arrive.
pub fn exchange(connection: Str, text: Str, timeout: Duration = 2s) -> List<Text> {
  write_bytes(connection, text, timeout).bytes().utf8_lossy().lines().map(line => Text(line))
}

pub fn send(connection: Str, request: Str, timeout: Duration = 2s) -> List<Text> {
  exchange(connection, "{request}\n", timeout)
}

pub fn receive(connection: Str, timeout: Duration = 2s) -> List<Text> {
  exchange(connection, "", timeout)
}

// Sends the requests without waiting for each reply.
pub fn send_all(connection: Str, requests: [Text]) -> List<Text> {
  send(connection, requests.join("\n"))
}

pub fn all_ok(connection: Str, requests: [Text]) {
  expect send_all(connection, requests) == List.filled(requests.size, Text("OK"))
}

// Each line's first two words, which for a refusal are ERR and the reason.
pub fn outcomes(connection: Str, requests: [Text]) -> List<Text> {
  send_all(connection, requests).map(line => line.words().list().first_items(2).join(" "))
}

// Each request goes on a connection of its own, and the simulation tries them in many orders.
pub fn at_once(requests: [Str]) -> List<List<Text>> {
  simulate(only: [], () => tasks.map_index(requests.size, i => send("client-{i}", requests[i])))
}

// The lines of RULES and TABLES, without the OKs.
pub fn listings(connection: Str) -> List<Text> {
  send(connection, "RULES\nTABLES").filter(line => line != "OK")
}

pub fn rule_ids(connection: Str) -> List<Text> {
  send(connection, "RULES").filter_map(line => Text(try line.words().get(1)))
}

// ## Setting a scene

pub fn set_up(requests: [Text]) { all_ok("technician", requests) }

// The oldest controllers report in Fahrenheit, the next in tenths of a degree Celsius, and the
// newest in kelvins.
pub fn set_up_three_generations() {
  set_up([
    "TABLE kilns K1=north K2=south",
    "TABLE codes north=K1 south=K2",
    `RULE up12 {kiln}/{probe}/F kiln/{kilns:kiln}/{probe} -32 *5/9 *10`,
    `RULE down21 kiln/{kiln}/{probe} {codes:kiln}/{probe}/F /10 *9/5 +32`,
    `RULE up23 kiln/{kiln}/{probe} plant/temp/{probe}/{kiln} /10 +273.15`,
    `RULE down32 plant/temp/{probe}/{kiln} kiln/{kiln}/{probe} -273.15 *10`,
    `RULE up13 {kiln}/{probe}/F plant/temp/{probe}/{kilns:kiln} +459.67 *5/9`,
  ])
}

const longest_part: Text = "x".repeat(64)

// These make a name about 1 KB long. The first can follow one part, and the second two.
pub const padding: Text = "/{longest_part}".repeat(15)
pub const short_padding: Text = "/{longest_part}".repeat(14)

pub const longest_name: Text = longest_part + padding

// A reply with all 300 of these is more than a socket holds, so it waits until its client reads.
pub fn publish_long_names() {
  for n in 0..300 { set_up(["PUB {n}{padding} 1"]) }
}
