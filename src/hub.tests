import random
import ./filter
import ./fraction { Fraction }
import ./refusal { Refusal }

fn to_everything(id: Word) -> Subscription {
  Subscription { id, filter: filter.parse("#"), places: 0 }
}

fn Hub.report(edit self, name: Str, value: Int, memory: Memory) {
  var tx = Tx.for_test()
  reading = Reading { name: names.parse_name(name), value: Fraction.whole(value) }
  for client in @publish(edit tx, Rulebook(), reading, memory) { @pack_mail(client) }
}

fn Hub.take_lines(edit self, client: ClientId, wanted: Size) -> Text {
  var lines = ""
  for mail in @take_mail(client, wanted) {
    for each in mail.recipients() { lines.add(each.line("MSG", mail.reading)) }
  }

  lines
}

test "a client's subscriptions are limited, and end when it leaves" {
  var hub = Hub {}
  client = hub.join()
  expect hub.subscribe(client, to_everything("s"), :short) fails Refusal { reason: :full, .. }
  for n in 0..1_000 { _ = hub.subscribe(client, to_everything("s{n}"), :ample) }
  expect hub.subscribe(client, to_everything("s"), :ample) fails Refusal { reason: :full, .. }

  hub.leave(client)
  expect hub.subscriptions.is_empty() and hub.outboxes.is_empty()
}

test "a client that falls behind gets its lines up to the first that's lost, and none after" {
  var hub = Hub {}
  slow = hub.join()
  quick = hub.join()
  hub.report("kiln", 0, :ample)
  for client in [slow, quick] { _ = hub.subscribe(client, to_everything("s"), :ample) }

  // Each line is 16 bytes, so 4,096 of them fill an outbox while memory is short.
  lines = List.filled_by(5_000, n => "MSG s kiln {1_000 + n}\n")
  for n, line in lines {
    hub.report("kiln", 1_000 + n, :short)
    expect hub.take_lines(quick, 1 << 20) == line and not hub.is_cut_off(quick)
  }

  hub.report("kiln", 1, :ample)
  expect hub.take_lines(slow, 20) == lines[..2].join("") and not hub.is_cut_off(slow)
  hub.report("kiln", 2, :ample)
  expect hub.take_lines(slow, 1 << 20) == lines[2..4_096].join("") and hub.is_cut_off(slow)
}

test "mail that's held back isn't due, and isn't lost to the limit for short memory" {
  var hub = Hub {}
  client = hub.join()
  _ = hub.subscribe(client, to_everything("s"), :ample)
  lines = List.filled_by(9_000, n => "MSG s kiln {1_000 + n}\n")
  hub.report("kiln", 1_000, :ample)

  // A second hold leaves the first as it was.
  for n in 1..5_000 {
    hub.hold_mail(client)
    hub.report("kiln", 1_000 + n, :short)
  }

  expect hub.take_lines(client, hub.mail_due(client)) == lines[0] and hub.mail_due(client) == 0
  hub.release_mail(client)
  for n in 5_000..9_000 { hub.report("kiln", 1_000 + n, :short) }
  expect hub.lag_of(client).standing(:prompt) is :catching_up
  expect hub.take_lines(client, hub.mail_due(client)) == lines[1..].join("")

  // Once it has caught up, the limit applies again.
  for n in 0..4_097 { hub.report("kiln", n, :short) }
  expect hub.mail_size(client) == 65_536 and hub.lag_of(client).standing(:prompt) is :behind
}

test "only a client that's over 64 KiB behind can be made to pay, and then it's sent no more" {
  var hub = Hub {}
  client = hub.join()
  _ = hub.subscribe(client, to_everything("s"), :ample)
  for n in 0..4_096 { hub.report("kiln", n, :ample) }
  hub.shed(client, :stalled)
  expect hub.laggards().is_empty() and hub.mail_size(client) == 65_536

  // If memory is short, this one is lost already.
  hub.report("kiln", 0, each(Memory.all))
  expect hub.laggards() == [client]
  hub.shed(client, :stalled)
  hub.report("kiln", 1, :ample)
  expect hub.laggards().is_empty() and hub.is_cut_off(client) and hub.take_lines(client, 99) == ""
}

test "with ample memory, a client may fall exactly 16 MiB behind" {
  var hub = Hub {}
  client = hub.join()
  _ = hub.subscribe(client, to_everything("s"), :ample)

  // Each reading counts as 1,024 bytes.
  name = "x".repeat(37) + "/{"y".repeat(64)}".repeat(15)
  extra = each(0, 1)
  for n in 0..16_384 + extra { hub.report(name, n, :ample) }
  for n in 0..16_384 { expect hub.take_lines(client, 1) == "MSG s {name} {n}\n" }
  expect hub.mail_size(client) == 0 and hub.is_cut_off(client) == (extra == 1)
}

test "when there's no room for a new name, the known ones can still report" {
  var hub = Hub {}
  for n in 1..100_000 { hub.report("kiln/{n}", 0, :ample) }
  expect hub.report("kiln/0", 0, :short) fails Refusal { reason: :full, .. }
  hub.report("kiln/0", 0, :ample)
  expect hub.report("another", 0, :ample) fails Refusal { reason: :full, .. }
  hub.report("kiln/1", 1, :short)

  hub.forget(names.parse_name("kiln/1"))
  hub.report("another", 0, :ample)
}

test "a long backlog keeps its order, its exact values and who they're for" with Shared = new() {
  var rng = random.new(u64(each(0..8))), due = Deque<Text>(), ids = List<Word>()
  client = shared_state.change(Shared, (hub, _) => hub.join())
  for round in 0..4 {
    added = Subscription { ..to_everything("s{round}"), places: 18 }
    _ = shared_state.change(Shared, (hub, _) => hub.subscribe(client, added, :ample))
    ids.push(added.id)

    for _ in 0..rng.below(1_200) {
      name = names.parse_name("k{rng.below(9)}" + "/{"x".repeat(40)}".repeat(rng.below(4)))
      value = fraction.parse("-{rng.below(1 << 60)}{rng.below(99)}/{1 + rng.below(99)}")
      reading = Reading { name, value }
      to_pack =
        shared_state.change(Shared, (hub, tx) => hub.publish(edit tx, Rulebook(), reading, :ample))
      for each in to_pack { shared_state.change(Shared, (hub, _) => hub.pack_mail(each)) }
      due.push_back(ids.map(id => Subscription { ..added, id }.line("MSG", reading)).join(""))
    }

    for _ in 0..if round == 3 { due.size } else { min(rng.below(300), due.size) } {
      expect shared_state.change(Shared, (hub, _) => hub.take_lines(client, 1)) == due.pop_front()
    }
  }

  expect shared_state.read(Shared, hub => hub.mail_size(client)) == 0
}

// ## Against plain lists

type Client = ann | bo | cy
type Wanted = left | right | both

type Step =
  | subscribe(Client, Wanted)
  | unsubscribe(Client, Wanted)
  | reconnect(Client)
  | publish(is_left: Bool)
  | take_mail(Client, bytes: u8)

// One reading's lines for a client, and what they count as in its backlog.
data ModelMail { lines: Text, size: Size }

data ModelClient { id: ClientId, wanted: List<Wanted> = [], mail: List<ModelMail> = [] }

fn connect() -> ModelClient {
  ModelClient { id: shared_state.change(Shared, (hub, _) => hub.join()) }
}

// The proofs can't see that the library's tables visit each row once, or that its queues keep their
// order. Each step here is a change of its own, as it is in the broker.
test "each client's mail is what plain lists would give" (steps: List<Step>) with Shared = new() {
  var clients = List.filled_by(3, _ => connect())
  for number, step in steps {
    match step {
      :subscribe(who, wanted) => {
        edit client = clients[Int(who)]
        added = Subscription {
          id: Word(wanted.name),
          filter: filter.parse(if wanted is :both { "#" } else { wanted.name }),
          places: 0,
        }

        was_added =
          shared_state.change(Shared, (hub, _) => hub.subscribe(client.id, added, :ample)) succeeds
        expect was_added == not client.wanted.has(wanted)
        client.wanted.push_unique(wanted)
      }
      :unsubscribe(who, wanted) => {
        edit client = clients[Int(who)]
        was_removed = shared_state.change(
          Shared,
          (hub, _) => hub.unsubscribe(client.id, Word(wanted.name)),
        ) succeeds
        expect was_removed == client.wanted.has(wanted)
        client.wanted.retain(each => each != wanted)
      }
      :reconnect(who) => {
        shared_state.change(Shared, (hub, _) => hub.leave(clients[Int(who)].id))
        clients[Int(who)] = connect()
      }
      :publish(is_left) => {
        name = if is_left { "left" } else { "right" }
        shared_state.change(Shared, (hub, _) => hub.report(name, number, :ample))
        for edit client in clients {
          lines = client.wanted
            .filter(wanted => wanted is :both or wanted.name == name)
            .map(wanted => "MSG {wanted.name} {name} {number}\n")
            .join("")
          if lines != "" { client.mail.push(ModelMail { lines, size: name.size + 12 }) }
        }
      }
      :take_mail(who, bytes) => {
        edit client = clients[Int(who)]
        var expected = "", size = 0
        while size < bytes and not client.mail.is_empty() {
          mail = client.mail.remove(0)
          expected.add(mail.lines)
          size += mail.size
        }

        expect shared_state.change(Shared, (hub, _) => hub.take_lines(client.id, bytes)) == expected
      }
    }
  }

  for client in clients {
    expect shared_state.change(Shared, (hub, _) => hub.take_lines(client.id, 1 << 30))
      == client.mail.map(mail => mail.lines).join("")
  }
}
