// Editing and listing the rules and tables, and tracing a name through them.
import server/scenarios { power_loss, start }
import ../main { send, set_up, set_up_three_generations, with_server }

with scenarios

// ## Edits

test "a table's entries are added or replaced, and survive a power failure" {
  with_server(() => {
    set_up(["TABLE kilns K1=north K2=south", "TABLE kilns K2=east"])
    power_loss()
    start([])
    expect send("a", "TABLES") == ["TABLE kilns K1=north", "TABLE kilns K2=east", "OK"]
  })
}

test "tables of any size are listed whole, and in order" {
  with_server(() => {
    var listing = List<Text>()
    for size in [1, 63, 64, 65, 200, 128] {
      entries = List.filled_by(size, n => "k{n}=v{n}")
      set_up(["TABLE t{size} {entries.join(" ")}"])
      listing += entries.map(entry => "TABLE t{size} {entry}")
    }

    expect send("a", "TABLES") == listing + ["OK"]
  })
}

test "rules are added, replaced and removed, and survive a power failure" {
  with_server(() => {
    set_up(["TABLE kilns K1=north", "RULE a x y", `RULE b {k}/T {kilns:k}/temp -32 *5/9`])
    set_up(["RULE c p q", "RULE a x z /10", "UNRULE c"])
    power_loss()
    start([])
    expect send("a", "RULES") == ["RULE a x z /10", `RULE b {k}/T {kilns:k}/temp -32 *5/9`, "OK"]
    expect send("a", "UNRULE c") == ["ERR missing there's no rule c"]
  })
}

test "a rule's table has to be there, and has to stay" {
  with_server(() => {
    rule = `RULE r {k}/T {kilns:k}/temp`
    expect send("a", rule) == ["ERR missing there's no table kilns"]
    set_up(["TABLE kilns K1=north K2=south", rule, "UNTABLE kilns K1"])
    expect send("a", "UNTABLE kilns") == ["ERR in_use the rule r needs the table kilns"]
    expect send("a", "UNTABLE kilns K2") == ["ERR in_use the rule r needs the table kilns"]
    expect send("a", "UNTABLE kilns K2 K3") == ["ERR missing the table kilns has no key K3"]
    expect send("a", "TABLES") == ["TABLE kilns K2=south", "OK"]

    set_up(["UNRULE r", "UNTABLE kilns K2"])
    expect send("a", "UNTABLE kilns") == ["ERR missing there's no table kilns"]
  })
}

test "a rule or an entry that would conflict is refused, and changes nothing" {
  with_server(() => {
    set_up(["TABLE kilns K1=north", `RULE a {k}/F {kilns:k}/C -32 /1.8`, "RULE b K2/F south/C"])
    rules = send("a", "RULES")

    expect send("a", "TABLE kilns K3=east K2=south")
      == ["ERR conflict K2/F would reach south/C as *5/9 -160/9 by a but as *1 +0 by b"]
    expect send("a", "RULE b north/C K1/F *1.8")
      == ["ERR conflict K1/F would reach K1/F as *1 -32 by a then b but unchanged by no rule"]
    expect send("a", "RULES") == rules
    expect send("a", "TABLES") == ["TABLE kilns K1=north", "OK"]
  })
}

// ## Traces

test "a trace shows each step with its exact value, and where chains meet" {
  with_server(() => {
    set_up_three_generations()
    expect send("a", "TRACE K1/top/F 2000") == [
      "START K1/top/F = 2000",
      "STEP K1/top/F up12 kiln/north/top *50/9 -1600/9 = 32800/3",
      "STEP K1/top/F up13 plant/temp/top/north *5/9 +45967/180 = 81989/60",
      "AGAIN kiln/north/top down21 K1/top/F",
      "AGAIN kiln/north/top up23 plant/temp/top/north",
      "AGAIN plant/temp/top/north down32 kiln/north/top",
      "OK",
    ]
  })
}

test "a trace shows which table lacks a key, and needs no value" {
  with_server(() => {
    set_up_three_generations()
    expect send("a", "TRACE plant/temp/top/east") == [
      "START plant/temp/top/east",
      "STEP plant/temp/top/east down32 kiln/east/top *10 -5463/2",
      "MISS kiln/east/top down21 codes east",
      "AGAIN kiln/east/top up23 plant/temp/top/east",
      "OK",
    ]
    expect send("a", "TRACE elsewhere") == ["START elsewhere", "OK"]
  })
}
