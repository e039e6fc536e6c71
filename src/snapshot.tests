import ./fraction { Fraction }
import ./names

test "a snapshot of any size gives back its readings, newest first" {
  size = each(0, 1, 1_023, 1_024, 1_025, 3_000)
  reading = Reading { name: names.parse_name("kiln"), value: Fraction.whole(0) }
  var snapshot = Snapshot()
  for n in 0..size {
    snapshot.push(Frozen.of(Retained { reading, number: n * 7 % size }))
  }

  sorted = snapshot.newest_first()
  expect sorted.size() == size
  for n in 0..size { expect sorted.at(n).number == size - 1 - n }
}
