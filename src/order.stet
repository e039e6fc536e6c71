// Remembers the order in which a Map's keys were added, while many of them are removed.
//
// `retain` keeps a Map's order, but visits every entry. `swap_remove` is quick, but moves the last
// entry into the gap. So removals go through an Order, which later puts all the entries back.
import ./names { Word }

// `ranks` has one for each position in the Map. Keys that were added since the last removal have
// none yet, so adding a key needs no call.
pub type Order { ranks: List<Size> = [], ranks_so_far: Size = 0 }

pub fn Order.new() -> Order { Order {} }

pub fn Order.remove<V>(edit self, edit map: Map<Word, V>, key: Word) {
  require map.has(key)
  claim not map.has(key)
  claim every other: Word {
    other == key or identical(map.get(other), (old map).get(other))
  }

  @rank_new_keys(map.size)
  _ = @ranks.swap_remove(position_in(map, key))
  _ = map.swap_remove(key)
}

// Returns the same entries, in the order that they were added.
pub fn Order.restore<V>(take self, take map: Map<Word, V>) -> Map<Word, V> {
  claim every key: Word { identical(result.get(key), map.get(key)) }

  if @ranks_so_far == 0 { return map }
  @rank_new_keys(map.size)
  var keys = map.keys(), restored = Map<Word, V>()
  keys.sort_by_int(key => @ranks[position_in(map, key)])
  spec before = map
  for done, key in keys {
    invariant every each: Word {
      if keys[..done].has(each) {
        identical(restored.get(each), before.get(each)) and not map.has(each)
      } else {
        identical(map.get(each), before.get(each)) and not restored.has(each)
      }
    }

    restored[key] = map.swap_remove(key) else panic("each key comes once")
  }

  restored
}

fn Order.rank_new_keys(edit self, size: Size) {
  while @ranks.size < size {
    @ranks.push(@ranks_so_far)
    @ranks_so_far += 1
  }
}

fn position_in<V>(map: Map<Word, V>, key: Word) -> Int {
  map.position(key) else panic("the key is in the map")
}
