import ./filter
import ./fraction { Fraction }
import ./refusal { Refusal }

fn to_everything(id: Word) -> Subscription {
  Subscription { id, filter: filter.parse("#"), places: 0 }
}

fn Hub.report(edit self, name: Str, value: Int, memory: Memory) {
  var tx = Tx.for_test()
  reading = Reading { name: names.parse_name(name), value: Fraction.whole(value) }
  @publish(edit tx, Rulebook(), reading, memory)
}

test "a client's subscriptions are limited, and end when it leaves" {
  var hub = Hub {}
  client = hub.join()
  expect hub.subscribe(client, to_everything("s"), :short) fails Refusal { reason: :full, .. }
  for n in 0..1_000 { _ = hub.subscribe(client, to_everything("s{n}"), :ample) }
  expect hub.subscribe(client, to_everything("s"), :ample) fails Refusal { reason: :full, .. }

  hub.leave(client)
  expect hub.subscriptions.is_empty() and hub.outboxes.is_empty()
}

test "a client that falls behind gets its lines up to the first that's lost, and none after" {
  var hub = Hub {}
  slow = hub.join()
  quick = hub.join()
  hub.report("kiln", 0, :ample)
  for client in [slow, quick] { _ = hub.subscribe(client, to_everything("s"), :ample) }

  // Each line is 16 bytes, so 4,096 of them fill an outbox while memory is short.
  lines = List.filled_by(5_000, n => "MSG s kiln {1_000 + n}\n")
  for n, line in lines {
    hub.report("kiln", 1_000 + n, :short)
    expect hub.take_mail(quick, 1 << 20) == line and not hub.is_cut_off(quick)
  }

  hub.report("kiln", 1, :ample)
  expect hub.take_mail(slow, 20) == lines[..2].join("") and not hub.is_cut_off(slow)
  hub.report("kiln", 2, :ample)
  expect hub.take_mail(slow, 1 << 20) == lines[2..4_096].join("") and hub.is_cut_off(slow)
}

test "when there's no room for a new name, the known ones can still report" {
  var hub = Hub {}
  for n in 1..100_000 { hub.report("kiln/{n}", 0, :ample) }
  expect hub.report("kiln/0", 0, :short) fails Refusal { reason: :full, .. }
  hub.report("kiln/0", 0, :ample)
  expect hub.report("another", 0, :ample) fails Refusal { reason: :full, .. }
  hub.report("kiln/1", 1, :short)

  hub.forget(names.parse_name("kiln/1"))
  hub.report("another", 0, :ample)
}
