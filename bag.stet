// The arguments of a commutative operator that are still to be matched. Removals can be undone, so
// backtracking doesn't have to copy a bag.

internal data Entry<T: Plain + Ordered> { item: T, count: Size }

internal type Bag<T: Plain + Ordered> {
  // The entries are sorted, and one stays in its place when its count reaches 0.
  internal readonly entries: List<Entry<T>>,
  full_size: Size,
  // The position of the entry for each item that has been removed.
  removed: List<Size> = [],
  // How long `removed` was before each removal that hasn't been undone.
  marks: List<Size> = [],
}

internal fn Bag.new(sorted: [T]) -> Bag<T> {
  entries = sorted.chunks_by(item => item).map(run => Entry { item: run[0], count: run.size })
  Bag { entries, full_size: sorted.size }
}

internal fn Bag.size(self) -> Size { @full_size - @removed.size }

internal fn Bag.count(self, item: T) -> Size {
  if @position(item) is some(at) { @entries[at].count } else { 0 }
}

fn Bag.position(self, item: T) -> Size? {
  at = @entries.partition_point(entry => entry.item < item)
  if @entries.get(at)?.item == item { at } else { none }
}

// Removes the items, and returns false at the first that isn't there. Either way, `undo` puts back
// what it took.
internal fn Bag.remove(edit self, items: [T]) -> Bool {
  @marks.push(@removed.size)
  for item in items {
    at = @position(item) else return false
    if @entries[at].count == 0 { return false }
    @entries[at].count -= 1
    @removed.push(at)
  }

  true
}

internal fn Bag.undo(edit self) {
  mark = @marks.pop() else panic("each undo follows a removal")
  for at in @removed[mark..] { @entries[at].count += 1 }
  @removed.truncate(mark)
}
