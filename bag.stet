// The arguments of a commutative operator that are still to be matched. Removals can be undone, so
// backtracking doesn't have to copy a bag.

part proofs/bag

internal data Entry<T: Plain + Ordered> { item: T, count: Size }

internal type Bag<T: Plain + Ordered> {
  // The entries are sorted, and one stays in its place when its count reaches 0.
  internal readonly entries: List<Entry<T>>,
  full_size: Size,
  // The position of the entry for each item that has been removed.
  removed: List<Size> = [],
  // How long `removed` was before each removal that hasn't been undone.
  marks: List<Size> = [],
}
  claim every at in @removed { at < @entries.size }
  claim @entries.sum(entry => entry.count) + @removed.size == @full_size

// How many of this item are in the bag.
internal spec fn Bag.held(self, item: T) -> Int {
  @entries.sum(entry => if entry.item == item { entry.count } else { 0 })
}

// Whether items can be found. This is so if the bag was made from a sorted list.
internal spec fn Bag.is_sorted(self) -> Bool {
  every j in 0..@entries.size {
    every i in 0..j { @entries[i].item < @entries[j].item }
  }
}

internal fn Bag.new(sorted: [T]) -> Bag<T> {
  claim every item: T { result.held(item) == sorted.count_of(item) }
  claim is_permutation(result.items(), sorted)
  claim if sorted.is_sorted() { result.is_sorted() }

  entries = sorted.chunks_by(item => item).map(run => Entry { item: run[0], count: run.size })
  prove every item: T {
    entries.sum(entry => if entry.item == item { entry.count } else { 0 }) == sorted.count_of(item)
  } by {
    runs_hold_every_copy(sorted, item)
  }

  proof {
    if sorted.is_sorted() { sorted_runs_rise(sorted) }
  }

  Bag { entries, full_size: sorted.size }
}

internal fn Bag.size(self) -> Size {
  claim result == @items().size

  @full_size - @removed.size
}

// Returns what's in the bag, in order.
internal fn Bag.list(self) -> List<T> {
  var items = List<T>()
  for entry in @entries { items.grow_by(entry.count, entry.item) }
  items
}

internal fn Bag.count(self, item: T) -> Size {
  claim if @is_sorted() { result == @held(item) }

  if @position(item) is some(at) { @entries[at].count } else { 0 }
}

fn Bag.position(self, item: T) -> Size? {
  claim if result is some(at) { at < @entries.size and @entries[at].item == item }
  claim if @is_sorted() {
    @held(item) == if result is some(at) { @entries[at].count } else { 0 }
  }

  at = @entries.partition_point(entry => entry.item < item)
  if @entries.get(at)?.item == item { at } else { none }
}

// Removes the items, and returns false at the first that isn't there. Either way, `undo` puts back
// what it took.
internal fn Bag.remove(edit self, items: [T]) -> Bool {
  claim if result {
    every item: T { @held(item) == (old self).held(item) - items.count_of(item) }
  }

  claim if result { is_permutation((old self).items(), @items() + items) }
  claim if not result and items.size == 1 { @items() == (old self).items() }
  claim if (old self).is_sorted() {
    @is_sorted() and (result or any item in items { items.count_of(item) > (old self).held(item) })
  }

  claim @undoes_to(old self)
  claim @items().size >= (old self).items().size - items.size

  @marks.push(@removed.size)
  for item in items {
    at = @position(item) else return false
    if @entries[at].count == 0 { return false }
    @entries[at].count -= 1
    @removed.push(at)
  }

  true
}

internal fn Bag.undo(edit self) {
  claim every earlier: Bag<T> {
    if (old self).undoes_to(earlier) { self == earlier }
  }

  claim if (old self).is_sorted() { @is_sorted() }
  claim @items().size >= (old self).items().size

  mark = @marks.pop() else panic("each undo follows a removal")
  for done, at in @removed[mark..] {
    invariant @entries.size == (old @entries).size and every i, entry in @entries {
      entry.item == (old @entries)[i].item
        and entry.count == (old @entries)[i].count + @removed[mark..][..done].count_of(i)
    }

    @entries[at].count += 1
  }

  @removed.truncate(mark)
}

// Whether this bag is `earlier` after one removal, which may have stopped partway.
internal spec fn Bag.undoes_to(self, earlier: Bag<T>) -> Bool {
  @full_size == earlier.full_size
    and @marks == earlier.marks + [earlier.removed.size]
    and earlier.removed.is_prefix_of(@removed)
    and @entries.size == earlier.entries.size
    and every at, entry in @entries {
      entry.item == earlier.entries[at].item
        and entry.count + @removed[earlier.removed.size..].count_of(at) == earlier.entries[at].count
    }
}
