// A client that reads isn't held up, by one that doesn't or by a request of its own.
import runtime
import server/scenarios { close, set_disk_fault, wait, write_bytes }
import ../main {
  all_ok, exchange, longest_name, padding, publish_long_names, receive, send, set_up, with_server,
}

with scenarios

// ## Clients that stop reading

test "a subscriber that stops reading or leaves doesn't hold up the others" {
  with_server(() => {
    for name in ["stalled", "gone"] { expect send(name, "SUB s #") == ["OK"] }
    close("gone")

    // This is more than the stalled client's socket holds.
    for _ in 0..10 {
      expect exchange("kiln", "PUB {longest_name} 1\n".repeat(10)).size == 10
    }

    expect send("a", "SUB s x\nPUB x 1") == ["OK", "OK", "MSG s x 1.00"]
  })
}

test "a subscriber that reads nothing for a minute is dropped, with no gap in what it got" {
  with_server(() => {
    expect send("stalled", "SUB s # 0") == ["OK"]
    for n in 0..200 { set_up(["PUB {longest_name} {n}"]) }
    wait(61s)

    reply = write_bytes("stalled", "", 2s)
    everything = List.filled_by(200, n => "MSG s {longest_name} {n}\n").join("")
    expect reply.is_closed() and everything.bytes.starts_with(reply.bytes())
  })
}

test "a SUB doesn't wait for a client that leaves its replay unread" {
  with_server(() => {
    publish_long_names()
    _ = write_bytes("frozen", "SUB s #\n", 0s)
    expect send("tool", "SUB s 7/# 0") == ["LAST s 7{padding} 1", "OK"]
  })
}

test "when memory is short, a replay that's left unread is cut off, and one that's read isn't" {
  with_server(() => {
    publish_long_names()
    whole = List.filled_by(300, n => "LAST s {299 - n}{padding} 1\n").join("") + "OK\n"

    var frozen = write_bytes("frozen", "SUB s # 0\n", 0s).bytes()
    wait(2s)
    var reader = write_bytes("reader", "SUB s # 0\n", 0s).bytes()
    runtime.simulate_memory_shortage(true)
    expect send("technician", "PUB new 1") == ["ERR full the broker is short of memory"]

    reader += write_bytes("reader", "", 2s).bytes()
    expect reader == whole.bytes
    frozen += write_bytes("frozen", "", 2s).bytes()
    sent = frozen.strip_suffix("BYE slow\n") else panic("it wasn't cut off")
    expect whole.bytes.starts_with(sent) and sent.ends_with(" 1\n")
  })
}

// ## Requests that wait

// Less than any of these requests waits.
const moment = 100ms

// The tool's request is waiting, and is let go by `release`.
fn expect_readings_meanwhile(release: fn()) {
  for n in 0..3 {
    expect send("kiln", "PUB live {n}", moment) == ["OK"]
    expect receive("tool", moment) == ["MSG s live {n}"]
  }

  release()
  expect receive("tool").last() == "OK"
  expect send("kiln", "PUB live 3") == ["OK"] and receive("tool") == ["MSG s live 3"]
}

test "a tool's readings keep coming while any request of its own waits for memory" {
  draft: List<Text> = ["BEGIN", "RULE r a b"]
  (earlier, request): (List<Text>, Text) = each(
    ([], "SUB t other/#"),
    ([], "SUB t other"),
    ([], "RULE r a b"),
    (draft, "RULE q c d"),
    (draft, "TRY a"),
    (draft, "COMMIT"),
  )
  with_server(() => {
    publish_long_names()
    all_ok("tool", ["SUB s live 0"] + earlier)

    // The request waits 2 s to see whether this reply is being read.
    _ = write_bytes("frozen", "SUB s +{padding}\n", 0s)
    runtime.simulate_memory_shortage(true)
    expect send("tool", request, moment).is_empty()
    runtime.simulate_memory_shortage(false)
    expect_readings_meanwhile(() => wait(2s))
  })
}

test "a tool's readings keep coming while any request of its own waits for the disk" {
  (earlier, request): (List<Text>, Text) =
    each(([], "RULE r a b"), (["BEGIN", "RULE r a b"], "COMMIT"), (["RULE r a b"], "UNDO"))
  with_server(() => {
    all_ok("tool", ["SUB s live 0"] + earlier)
    set_disk_fault(:slow(20s))
    expect send("tool", request, moment).is_empty()
    expect_readings_meanwhile(() => {
      set_disk_fault(:ok)
      wait(30s)
    })
  })
}
