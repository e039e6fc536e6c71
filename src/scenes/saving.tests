// A change goes live only once it's on disk, is saved whole or not at all, and then isn't lost.
import server/scenarios { kill, set_disk_fault, start, wait }
import ../main { all_ok, listings, receive, rule_ids, send, send_all, set_up, with_server }

with scenarios

// ## Whole or not at all

// This runs many times, with a crash, a power loss or a disk fault at each write and sync in turn.
test "whatever fails, a rule is the old one or the new one, and a confirmed edit is kept" {
  with_server(() => {
    set_up(["RULE a x y *2"])
    reply = simulate(() => send("writer", "RULE a x z *3"))

    listing = send("reader", "RULES")
    was_saved = listing == ["RULE a x z *3", "OK"]
    was_dropped = listing == ["RULE a x y *2", "OK"]
    expect was_saved or (was_dropped and reply != ["OK"])
  })
}

// This runs many times, with a crash, a power loss or a disk fault at each write and sync in turn.
test "whatever fails, a draft is saved whole or not at all, and a confirmed one is kept" {
  with_server(() => {
    before: List<Text> = ["RULE a x y *2", "RULE b y x /2", "TABLE t k=1"]
    after: List<Text> = ["RULE a x y *3", "RULE b y x /3", "TABLE u k=2"]
    all_ok("technician", before)
    reply = simulate(() => send_all("writer", ["BEGIN", "UNTABLE t"] + after + ["COMMIT"]))

    listing = listings("reader")
    expect listing == after or (listing == before and reply.count(line => line == "OK") < 6)
  })
}

// This runs many times, with a crash, a power loss or a disk fault at each write and sync in turn.
test "whatever fails, an UNDO is saved whole or not at all, and a confirmed one is kept" {
  with_server(() => {
    before: List<Text> = ["RULE a x y *2", "RULE b y x /2", "TABLE t k=1"]
    after: List<Text> = ["RULE b y x /3", "RULE a x y *3", "TABLE u k=2"]
    all_ok("writer", before + ["BEGIN", "CLEAR"] + after + ["COMMIT"])
    reply = simulate(() => send("writer", "UNDO"))

    listing = listings("reader")
    expect listing == before or (listing == after and reply != ["OK"])
  })
}

// ## A disk that fails

test "an edit that can't be saved isn't confirmed or used" {
  with_server(() => {
    set_disk_fault(:full)
    expect send("a", "TABLE kilns K1=north") == ["BYE storage"]
    expect send("b", "TABLES") == ["OK"]
  })
}

test "after BYE storage, the listing says whether the edit will be there after a restart" {
  with_server(() => {
    set_up(["RULE a x y *2"])
    set_disk_fault(each(:full, :error))
    expect send("writer", "RULE a x z *3") == ["BYE storage"]
    set_disk_fault(:ok)

    listing = send("reader", "RULES")
    expect listing == ["RULE a x y *2", "OK"] or listing == ["RULE a x z *3", "OK"]
    kill()
    start([])
    expect send("later", "RULES") == listing
  })
}

test "a change that couldn't be saved isn't in the way of an UNDO" {
  with_server(() => {
    all_ok("a", ["RULE r a b"])
    set_disk_fault(:full)
    expect send("b", "RULE s p q") == ["BYE storage"]
    set_disk_fault(:ok)
    all_ok("a", ["UNDO"])
    expect listings("a").is_empty()
  })
}

test "starting the count of changes needs no room on the disk" {
  with_server(() => {
    set_up(["RULE r a b"])
    kill()
    set_disk_fault(:full)
    start([])
    expect listings("a") == ["RULE r a b"]
  })
}

// ## A slow disk

test "an edit isn't used until it's on disk, and readings don't wait for it" {
  with_server(() => {
    set_up(["RULE r a b *2"])
    set_disk_fault(:slow(20s))
    expect send("technician", "RULE r a b *3").is_empty()
    expect send("tool", "PUB a 1\nSUB s b 0\nPUB a 10")
      == ["OK", "LAST s b 2", "OK", "OK", "MSG s b 20"]

    set_disk_fault(:ok)
    wait(30s)
    expect receive("technician") == ["OK"]
    expect send("tool", "PUB a 10") == ["OK", "MSG s b 30"]
  })
}

test "a draft isn't used until it's on disk, and holds up no earlier reply or reading" {
  with_server(() => {
    set_up(["RULE r a b *2"])
    set_disk_fault(:slow(20s))
    expect send("a", "BEGIN\nRULE r a b *3\nCOMMIT") == ["OK", "OK"]
    expect send("tool", "PUB a 1\nSUB s b 0") == ["OK", "LAST s b 2", "OK"]

    set_disk_fault(:ok)
    wait(30s)
    expect receive("a") == ["OK"]
    expect send("tool", "PUB a 10") == ["OK", "MSG s b 30"]
  })
}

test "an UNDO isn't used until it's on disk, and holds up no earlier reply or reading" {
  with_server(() => {
    all_ok("a", ["RULE r a b *2", "RULE r a b *3"])
    set_disk_fault(:slow(20s))
    expect send("a", "PING\nUNDO") == ["OK"]
    expect send("tool", "PUB a 1\nSUB s b 0") == ["OK", "LAST s b 3", "OK"]

    set_disk_fault(:ok)
    wait(30s)
    expect receive("a") == ["OK"]
    expect send("tool", "PUB a 10") == ["OK", "MSG s b 20"]
  })
}

test "replies that are ready don't wait for an edit that was sent behind them" {
  with_server(() => {
    set_disk_fault(:slow(20s))
    expect send("a", "SUB s x\nPUB x 1\nRULE r a b") == ["OK", "OK", "MSG s x 1.00"]
  })
}

test "an UNDO doesn't lose a change that's still on its way to disk" {
  with_server(() => {
    all_ok("a", ["RULE r a b"])
    set_disk_fault(:slow(20s))
    expect send("b", "RULE s p q").is_empty()
    early = send("a", "UNDO")
    set_disk_fault(:ok)
    wait(30s)
    expect early + receive("a") == ["ERR conflict someone else has changed the rules since"]
    expect receive("b") == ["OK"] and rule_ids("a") == ["r", "s"]
  })
}
