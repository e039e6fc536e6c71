// What's refused when memory is short, and what still works. The scripts in test/ fill real memory.
import runtime
import server/scenarios { kill, start, write_bytes }
import ../main { all_ok, listings, outcomes, send, with_server }

with scenarios

// ## Clients and subscriptions

test "a client that there's no room for is told so, and those that are in stay" {
  with_server(() => {
    expect send("early", "PING") == ["OK"]
    runtime.simulate_memory_shortage(true)
    request: Str = each("", "PING\n")
    for n in 0..20 {
      reply = write_bytes("late-{n}", request, 1s)
      expect reply.bytes() == "BYE full\n" and reply.is_closed()
    }

    expect send("early", "PING") == ["OK"]
    runtime.simulate_memory_shortage(false)
    expect send("later", "PING") == ["OK"]
  })
}

test "with memory exhausted, any request is carried out or refused, and nobody is dropped" {
  request: Text = each(
    "PUB x 2",
    "PUB y 2",
    "FORGET x",
    "SUB t #",
    "UNSUB s",
    "RULE q c d",
    "UNRULE r",
    "RULES",
    "TABLE t k=v",
    "TABLES",
    "TRACE x 1",
    "BEGIN\nTRY x",
    "BEGIN\nCLEAR\nCOMMIT",
    "UNDO",
  )
  with_server(() => {
    all_ok("a", ["SUB s x", "RULE r a b"])
    all_ok("b", ["PUB x 1"])
    runtime.simulate_memory_shortage(true)
    end = send("a", request).last() else panic("there's no reply")
    expect end == "OK" or end.starts_with("ERR full") or end.starts_with("ERR spoiled")
    expect send("a", "PING") == ["OK"] and send("b", "PING") == ["OK"]
  })
}

test "a SUB that's refused for lack of memory changes nothing" {
  with_server(() => {
    expect send("a", "PUB x 1\nSUB live x 0") == ["OK", "LAST live x 1", "OK"]
    runtime.simulate_memory_shortage(true)
    expect send("a", "SUB s # 0\nSUB live y") == [
      "ERR full the broker is short of memory",
      "ERR in_use you have a subscription live already",
    ]
    runtime.simulate_memory_shortage(false)
    expect send("a", "PUB x 2\nSUB s # 0") == ["OK", "MSG live x 2", "LAST s x 2", "OK"]
  })
}

// ## Drafts and UNDO

test "with no memory, BEGIN is accepted, and an edit that can't be noted spoils the draft" {
  with_server(() => {
    all_ok("a", ["PING"])  // No client can join once memory is full.
    all_ok("b", ["BEGIN", "RULE r a b"])
    runtime.simulate_memory_shortage(true)
    expect outcomes("a", ["BEGIN", "RULE s p q", "RULE t x y", "COMMIT"])
      == ["OK", "ERR full", "ERR spoiled", "ERR spoiled"]
    all_ok("a", ["BEGIN", "COMMIT"])
    expect outcomes("b", ["TRY a", "TRY a", "COMMIT", "COMMIT"])
      == ["ERR full", "ERR full", "ERR full", "ERR missing"]

    runtime.simulate_memory_shortage(false)
    expect listings("a").is_empty()
  })
}

test "when memory is short, only a change that others have buried loses its UNDO" {
  with_server(() => {
    all_ok("a", ["RULE r a b"])
    all_ok("b", ["RULE s p q"])
    runtime.simulate_memory_shortage(true)
    expect outcomes("b", [each("PUB new 1", "SUB s x", "RULE t x y")]) == ["ERR full"]
    runtime.simulate_memory_shortage(false)

    expect outcomes("a", ["UNDO"]) == ["ERR conflict"]
    all_ok("b", ["UNDO"])
    expect send("a", "UNDO") == ["ERR full the earlier rules were dropped to free memory"]
    expect listings("a") == ["RULE r a b"]
  })
}

test "an UNDO needs no room to grow, since the rulebook that it puts back is in memory already" {
  with_server(() => {
    entries = List.filled_by(each(1, 5_000), n => "TABLE t k{n}={"v".repeat(64)}")
    for batch in (["BEGIN"] + entries + ["COMMIT", "UNTABLE t"]).chunks(500) { all_ok("a", batch) }
    runtime.simulate_memory_shortage(true)
    all_ok("a", ["UNDO"])
    runtime.simulate_memory_shortage(false)
    expect listings("a") == entries
  })
}

test "with no memory, removals are counted and taken back, from the first after a restart" {
  with_server(() => {
    all_ok("technician", ["BEGIN"] + List.filled_by(300, n => "TABLE t k{n}=v") + ["COMMIT"])
    kill()
    start([])
    all_ok("a", ["PING"])
    runtime.simulate_memory_shortage(true)
    for n in 0..300 { all_ok("a", ["UNTABLE t k{n}"]) }
    all_ok("a", ["UNDO"])
  })
}
