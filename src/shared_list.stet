// A list that's cheap to copy however long it is, and that only grows at its end.

pub type SharedList<T: Copy + Owned> {
  // Copies share these, so none is ever changed. Each is at least twice as long as the next, which
  // keeps them few, and means that an item is only copied into a longer one a few times.
  runs: List<Frozen<List<T>>> = [],

  pub readonly size: Size = 0,
  pub readonly items: ProofOnly<List<T>> = proof_only([]),
}
  claim @items == joined(@runs) and @size == @items.size

spec fn joined<T: Copy + Owned>(runs: [Frozen<List<T>>]) -> [T] {
  last = runs.last() else return []
  joined(runs[..runs.size - 1]) + last.value
}

pub fn SharedList.new() -> SharedList<T> {
  claim result.size == 0

  SharedList {}
}

pub fn SharedList.extend(edit self, more: [T]) {
  claim @items == old @items + more

  if more.is_empty() { return }
  var run = copy more
  while @runs.last() is some(last) and last.size < 2 * run.size {
    invariant joined(@runs) + run == old @items + more

    run = @runs.remove(@runs.size - 1).into_owned() + run
  }

  @runs.push(Frozen.of(run))
  @size += more.size
  @items = proof_only(@items + more)
}

pub fn SharedList.list(self) -> List<T> {
  claim result == @items

  var all = List<T>()
  for at, run in @runs {
    invariant all == joined(@runs[..at])

    all.extend(run.value)
  }

  all
}

test "a copy keeps its items as the list grows, and the runs stay few" (pieces: List<List<u8>>) {
  var shared = SharedList<u8>(), all = List<u8>(), copies = List<(SharedList<u8>, List<u8>)>()
  for piece in pieces {
    shared.extend(piece)
    all.extend(piece)
    copies.push((shared, all))
    expect shared.size == all.size and 2.pow(shared.runs.size) <= all.size + 1
  }

  expect copies.all(((kept, expected)) => kept.list() == expected)
}
