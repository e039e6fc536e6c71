// Changes that overlap readings or each other. A reading follows all of a change or none of it, and
// no confirmed change is lost to another.
import tasks
import server/scenarios { write_bytes }
import ../main {
  all_ok, at_once, listings, receive, rule_ids, send, set_up, short_padding, with_server,
}

with scenarios

// ## Readings during a change

test "a reading follows the old rules or the new ones, never some of each" {
  with_server(() => {
    set_up(["RULE first a b *2", "RULE second b c *5"])
    for tool in ["one", "two"] { expect send(tool, "SUB s # 0") == ["OK"] }

    replies = at_once(["PUB a 1\nPUB a 1\nPUB a 1", "RULE first a b *3\nPUB a 100"])
    expect replies == [["OK", "OK", "OK"], ["OK", "OK"]]

    lines = receive("one")
    expect receive("two") == lines
    old_way: List<Text> = ["MSG s a 1", "MSG s b 2", "MSG s c 10"]
    new_way: List<Text> = ["MSG s a 1", "MSG s b 3", "MSG s c 15"]
    confirmed: List<Text> = ["MSG s a 100", "MSG s b 300", "MSG s c 1500"]

    // Once one reading has gone the new way, so does each later one.
    readings = lines.chunks(3).map(chunk => copy chunk)
    later = readings[readings.count(each => each == old_way)..]
    expect readings.size == 4 and later.count(each => each == confirmed) == 1
    expect later.all(each => each == new_way or each == confirmed)
  })
}

test "a client that subscribes during an edit and a report sees no gap and no repeat" {
  with_server(() => {
    set_up(["RULE r old new", "PUB old 0"])
    replies = at_once(["SUB s new 1", "PUB old 1\nPUB old 2\nPUB old 3", "RULE r old new +0.5"])
    expect replies[1..] == [["OK", "OK", "OK"], ["OK"]]
    set_up(["PUB old 4"])

    // The whole part says which reading it is, and the tenths which rule converted it.
    lines = replies[0] + receive("client-0")
    expect lines[0].starts_with("LAST s new ") and lines[1] == "OK"
    expect lines[2..].all(line => line.starts_with("MSG s new "))
    values = (lines[..1] + lines[2..]).map(line => line.last_bytes(3))
    expect values.map(value => value[..1]).join("") == "01234".last_bytes(values.size)
    expect values.all(value => value.ends_with(".0") or value.ends_with(".5"))
    expect values.map(value => value[2]).is_sorted() and values.last() == "4.5"
  })
}

test "a long replay keeps to the rules that it began with, and later readings follow the new" {
  with_server(() => {
    set_up(["RULE r old/\{n}{short_padding} new/\{n}{short_padding} *2"])
    for n in 0..300 { set_up(["PUB old/{n}{short_padding} 1"]) }

    start_of_reply = write_bytes("tool", "SUB s new/# 0\n", 0s).bytes()
    set_up([
      "RULE r old/\{n}{short_padding} new/\{n}{short_padding} *3",
      "PUB old/0{short_padding} 1",
    ])
    set_up(["UNRULE r", "PUB old/1{short_padding} 1", "FORGET old/2{short_padding}"])
    rest = write_bytes("tool", "", 2s).bytes()
    expect start_of_reply.size < 100_000

    last = List.filled_by(300, n => "LAST s new/{299 - n}{short_padding} 2")
    lines = (start_of_reply + rest).utf8_lossy().lines().map(line => Text(line))
    expect lines == last + ["OK", "MSG s new/0{short_padding} 3"]
  })
}

test "a SUB's last readings follow all of a draft or none of it" {
  with_server(() => {
    set_up(["RULE first a b *2", "RULE second b c *5", "PUB a 1"])
    replies =
      at_once(["SUB s # 0", "BEGIN\nRULE first a b *3\nRULE second b c *7\nCOMMIT", "SUB s # 0"])
    for lines in [replies[0], replies[2]] {
      expect lines == ["LAST s a 1", "LAST s b 2", "LAST s c 10", "OK"]
        or lines == ["LAST s a 1", "LAST s b 3", "LAST s c 21", "OK"]
    }
  })
}

test "a reading, and a SUB's last readings, follow all of an UNDO or none of it" {
  with_server(() => {
    set_up(["RULE first a b *2", "RULE second b c *5", "PUB a 1"])
    all_ok("client-1", ["BEGIN", "RULE first a b *3", "RULE second b c *7", "COMMIT"])
    _ = send("tool", "SUB s # 0")
    replies = at_once(["SUB s # 0", "UNDO", "PUB a 1\nPUB a 1\nPUB a 1"])
    expect replies[1] == ["OK"]
    expect replies[0][..3] == ["LAST s a 1", "LAST s b 2", "LAST s c 10"]
      or replies[0][..3] == ["LAST s a 1", "LAST s b 3", "LAST s c 21"]

    readings = receive("tool").chunks(3).map(chunk => copy chunk)
    earlier = readings.count(each => each == ["MSG s a 1", "MSG s b 3", "MSG s c 21"])
    expect readings.size == 3
    expect readings[earlier..].all(each => each == ["MSG s a 1", "MSG s b 2", "MSG s c 10"])
  })
}

// ## Changes at once

test "when technicians add rules at once, only one of two that conflict is accepted" {
  with_server(() => {
    requests = ["RULE a x y *2", "RULE b x y *3", "RULE c p q"]
    replies = simulate(only: [], () => tasks.map_index(3, i => send("client-{i}", requests[i])))
    expect replies[..2].count(reply => reply == ["OK"]) == 1 and replies[2] == ["OK"]

    winner = if replies[0] == ["OK"] { "RULE a x y *2" } else { "RULE b x y *3" }
    expect send("a", "RULES").sorted() == ["OK", winner, "RULE c p q"]
  })
}

test "of drafts and edits at once, only one that conflicts wins, and no other is undone" {
  with_server(() => {
    all_ok("client-0", ["BEGIN", "RULE a x y *2", "TABLE t a=1"])
    all_ok("client-1", ["BEGIN", "RULE b x y *3", "TABLE t b=1"])
    all_ok("client-2", ["BEGIN", "RULE c p q", "TABLE t c=1"])
    replies = at_once(["COMMIT", "COMMIT", "COMMIT", "RULE d x y *4", "TABLE t e=1"])
    expect replies[2] == ["OK"] and replies[4] == ["OK"]

    rivals = [0, 1, 3].filter(i => not replies[i][0].starts_with("ERR conflict"))
    expect rivals.size == 1 and replies[rivals[0]] == ["OK"]
    winner: List<Text> = match rivals[0] {
      0 => ["RULE a x y *2", "TABLE t a=1"]
      1 => ["RULE b x y *3", "TABLE t b=1"]
      else => ["RULE d x y *4"]
    }

    expect listings("a").sorted()
      == (winner + ["RULE c p q", "TABLE t c=1", "TABLE t e=1"]).sorted()
  })
}

test "an UNDO that races with others' changes loses none of them" {
  with_server(() => {
    all_ok("client-0", ["RULE a x y"])
    replies = at_once(["UNDO", "RULE b p q", "BEGIN\nRULE c r s\nCOMMIT"])
    expect replies[1..] == [["OK"], ["OK", "OK", "OK"]]
    if replies[0] == ["OK"] {
      expect rule_ids("a").sorted() == ["b", "c"]
    } else {
      expect replies[0][0].starts_with("ERR conflict") and rule_ids("a").sorted() == ["a", "b", "c"]
    }
  })
}

test "of technicians who edit and undo at once, just those who are refused keep their edits" {
  with_server(() => {
    ids: List<Text> = ["a", "b", "c"]
    replies = at_once(ids.map(id => "RULE {id} x {id}\nUNDO").map(lines => lines[..]))
    refused = [0, 1, 2].filter(i => replies[i] != ["OK", "OK"])
    expect refused.size < 3 and refused.all(i => replies[i][1].starts_with("ERR conflict"))
    expect rule_ids("a").sorted() == refused.map(i => ids[i])
  })
}
