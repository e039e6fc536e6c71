// Who gets a reading, under which names and with what value, both live and as a last reading.
import random
import tasks
import server/scenarios { write_bytes }
import ../main {
  padding, publish_long_names, receive, send, set_up, set_up_three_generations, with_server,
}
import ../model { Model, pick, Ratio, ratio }

with scenarios

// ## Live readings

test "each tool gets a reading once, in its own names and units" {
  with_server(() => {
    set_up_three_generations()
    expect send("old", "SUB s +/top/F 0") == ["OK"]
    expect send("middle", "SUB s kiln/# 0") == ["OK"]
    expect send("new", "SUB s plant/temp/+/north") == ["OK"]

    set_up(["PUB K1/top/F 2000", "PUB plant/temp/top/south 273.15"])
    expect receive("old") == ["MSG s K1/top/F 2000", "MSG s K2/top/F 32"]
    expect receive("middle") == ["MSG s kiln/north/top 10933", "MSG s kiln/south/top 0"]
    expect receive("new") == ["MSG s plant/temp/top/north 1366.48"]
  })
}

test "each subscription gets each matching name, even on the publisher's connection" {
  with_server(() => {
    set_up(["RULE there a b /3", "RULE back b a *3", "RULE on b c *3"])
    expect send("a", "SUB all # 0\nSUB fine b 4") == ["OK", "OK"]

    // If it were rounded along the way, c would be 0.
    expect send("a", "PUB a 1")
      == ["OK", "MSG all a 1", "MSG all b 0", "MSG fine b 0.3333", "MSG all c 1"]
  })
}

test "a change to the rules applies to the subscriptions that are already there" {
  with_server(() => {
    expect send("a", "SUB s new 0") == ["OK"]
    set_up(["PUB old 1", "RULE r old new *2", "PUB old 2", "UNRULE r", "PUB old 3"])
    expect receive("a") == ["MSG s new 4"]
  })
}

test "a subscription's id is the client's own, and is free again after UNSUB" {
  with_server(() => {
    expect send("a", "SUB s x\nSUB s y") == ["OK", "ERR in_use you have a subscription s already"]
    expect send("b", "UNSUB s") == ["ERR missing you have no subscription s"]
    expect send("b", "SUB s x 19") == ["ERR syntax places is a number from 0 to 18"]
    expect send("a", "UNSUB s\nSUB s y\nPUB x 1\nPUB y 2")
      == ["OK", "OK", "OK", "OK", "MSG s y 2.00"]
  })
}

test "nothing comes for a subscription after its UNSUB is confirmed" {
  with_server(() => {
    expect send("a", "SUB s x") == ["OK"]
    (lines, _) = simulate(
      only: [],
      () => tasks.all(
        () => send("a", "PING\nUNSUB s"),
        () => send("b", "PUB x 1\nPUB x 2\nPUB x 3"),
      ),
    )
    expect lines.last() == "OK" and receive("a").is_empty()
  })
}

// ## Last readings

test "a new subscription gets the last readings in its own names, and then the later ones" {
  with_server(() => {
    set_up_three_generations()
    set_up(["PUB K1/top/F 100", "PUB K2/top/F 32", "PUB K1/top/F 212", "PUB elsewhere 5"])
    expect send("a", "SUB s kiln/+/top 0")
      == ["LAST s kiln/north/top 1000", "LAST s kiln/south/top 0", "OK"]
    set_up(["PUB K2/top/F 50"])
    expect receive("a") == ["MSG s kiln/south/top 100"]
  })
}

test "where two controllers feed one name, its last reading is the newer, until that's forgotten" {
  with_server(() => {
    set_up_three_generations()
    set_up(["PUB kiln/north/top 500", "PUB K1/top/F 212"])
    expect send("a", "SUB s kiln/north/top 0") == ["LAST s kiln/north/top 1000", "OK"]
    set_up(["FORGET K1/top/F"])
    expect send("b", "SUB s kiln/north/top 0") == ["LAST s kiln/north/top 500", "OK"]
    expect send("b", "FORGET K1/top/F")
      == ["ERR missing no reading is kept that was published as K1/top/F"]
  })
}

test "a last reading is exact, and follows the rules as they are now" {
  with_server(() => {
    set_up(["RULE r a b *2", "PUB a 1/3", "RULE r a c *3"])
    expect send("a", "SUB s # 5") == ["LAST s a 0.33333", "LAST s c 1.00000", "OK"]
  })
}

test "a client that subscribes while a kiln reports sees no gap and no repeat" {
  with_server(() => {
    set_up(["RULE there old new", "RULE back new old"])
    set_up(["PUB old 0"])

    replies = simulate(only: [], () => tasks.map_index(3, i => match i {
      0 => send("kiln", "PUB old 1\nPUB old 2\nPUB old 3\nPUB old 4")
      else => send("tool-{i}", "SUB s new 0")
    }))

    for lines in replies[1..] {
      last = lines[0].strip_prefix("LAST s new ")?.to_int() else panic("no last reading")
      expect lines[1] == "OK"
      expect lines[2..] == List.filled_by(4 - last, n => "MSG s new {last + n + 1}")
    }
  })
}

test "a reading that's published during a long replay comes after it" {
  with_server(() => {
    publish_long_names()
    start_of_reply = write_bytes("tool", "SUB s # 0\n", 0s).bytes()
    set_up(["PUB 0{padding} 2"])
    rest = write_bytes("tool", "", 2s).bytes()
    expect start_of_reply.size < 100_000

    lines = (start_of_reply + rest).utf8_lossy().lines()
    expect lines.size == 302
    expect lines[299..] == ["LAST s 0{padding} 1", "OK", "MSG s 0{padding} 2"]
  })
}

// ## Against the model

// What the model says that a subscription to `filter` gets of one reading. The filter is `#`, or
// has a `+` for each part.
fn expected_values(world: Model, filter: Str, name: Str, value: Ratio) -> Map<Text, Text> {
  var values = Map<Text, Text>()
  for reached, converted in world.reach(name, value) else panic("the rules don't conflict") {
    if filter == "#" or reached.count("/") == filter.count("/") {
      values[reached] = converted.shown()
    }
  }

  values
}

// The values in the lines that begin with `prefix`, none of whose names may come twice.
fn values_in(lines: [Text], prefix: Str) -> Map<Text, Text> {
  var values = Map<Text, Text>()
  for line in lines {
    [name, value] =
      (line.strip_prefix(prefix) else continue).words().list() else panic("a bad line")
    expect not values.has(name)
    values[name] = value
  }

  values
}

test "live and last readings are what the model says, as the rules change" {
  set_time_limit(120s)
  seed = each(0..12)
  var rng = random.new(u64(seed)), world = Model(2 + seed % 3), published = List<(Text, Ratio)>()
  with_server(() => {
    for command in model.first_commands { set_up([command]) }
    expect send("kiln", "SUB live # 18") == ["OK"]

    for _ in 0..25 {
      var proposed = copy world
      reply = send("technician", proposed.random_edit(edit rng))
      expect (reply == ["OK"]) == not proposed.has_conflict()
      if reply == ["OK"] { world = proposed }

      // Most names reach no other, so take the best of several.
      names = world.names()
      tries = List.filled_by(20, _ => pick(edit rng, names))
      value = ratio(rng.below(400) - 200, 1 + rng.below(12))
      name =
        tries.max_by(each => expected_values(world, "#", each, value).size) else panic("no name")
      published.push((name, value))
      live = values_in(send("kiln", "PUB {name} {value.top}/{value.bottom}"), "MSG live ")
      expect live == expected_values(world, "#", name, value)

      filter = pick(edit rng, ["#", "+", "+/+", "+/+/+", "+/+/+/+"])
      var last = Map<Text, Text>()
      for (origin, reported) in published {
        for reached, converted in expected_values(world, filter, origin, reported) {
          last[reached] = converted
        }
      }

      expect values_in(send("tool", "SUB s {filter} 18\nUNSUB s"), "LAST s ") == last
    }
  })
}
