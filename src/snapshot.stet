// A list of last readings, which shares them with the hub.
//
// The runtime keeps a table of the Frozen values that a task holds, and counts it as long-lived
// memory. For a plain list, that's seven times the list's own size. So they're held in Frozen
// chunks.
import ./subscription { Reading }

const chunk_size = 1_024

// `number` counts the readings that the broker has been given.
pub data Retained { reading: Reading, number: Size }

pub type Snapshot {
  chunks: List<Frozen<List<Frozen<Retained>>>> = [],
  rest: List<Frozen<Retained>> = [],
  pub readonly items: ProofOnly<List<Frozen<Retained>>> = proof_only([]),
}
  claim @rest.size < chunk_size and @items.size == @chunks.size * chunk_size + @rest.size
  claim every chunk in @chunks { chunk.size == chunk_size }
  claim every c, chunk in @chunks {
    every i, item in chunk.value { item == @items[c * chunk_size + i] }
  }
  claim every i, item in @rest { item == @items[@chunks.size * chunk_size + i] }

pub fn Snapshot.new() -> Snapshot {
  claim result.items.is_empty()

  Snapshot {}
}

pub fn Snapshot.size(self) -> Size {
  claim result == @items.size

  @chunks.size * chunk_size + @rest.size
}

pub fn Snapshot.at(self, index: Size) -> read Frozen<Retained> {
  require index < @size()
  claim result == @items[index]

  chunk = @chunks.get(index / chunk_size) else return @rest[index % chunk_size]
  chunk.value[index % chunk_size]
}

pub fn Snapshot.push(edit self, item: Frozen<Retained>) {
  claim @items == old @items + [item]

  @items = proof_only(@items + [item])
  @rest.push(item)
  if @rest.size == chunk_size { @chunks.push(Frozen.of(replace(edit @rest, []))) }
}

pub spec fn is_newest_first(retained: [Frozen<Retained>]) -> Bool {
  every j in 0..retained.size {
    every i in 0..j { retained[i].number >= retained[j].number }
  }
}

pub fn Snapshot.newest_first(self) -> Snapshot {
  claim is_permutation(result.items, @items) and is_newest_first(result.items)

  var order = List.filled_by(@size(), index => index), sorted = Snapshot()
  order.sort_by_int(index => -@at(index).number)
  for done, index in order {
    invariant sorted.items == order[..done].map(each => @items[each])

    sorted.push(@at(index))
  }

  sorted
}
