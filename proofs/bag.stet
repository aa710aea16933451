part of bag

proof fn runs_hold_every_copy<T: Exact + Plain + Ordered>(items: [T], item: T) {
  decreases items.size
  claim items.chunks_by(each => each).sum(run => if run[0] == item { run.size } else { 0 })
    == items.count_of(item)

  if items.chunks_by(each => each).first() is some(run) {
    runs_hold_every_copy(items[run.size..], item)
    prove run == items[..run.size]
    prove every each in run { each == run[0] }
    prove run.count_of(item) == if run[0] == item { run.size } else { 0 }
  }
}

proof fn sorted_runs_rise<T: Exact + Plain + Ordered>(items: [T]) {
  require items.sorted((a, b) => a < b)
  decreases items.size

  spec runs = items.chunks_by(each => each)

  claim every run in runs { items[0] <= run[0] }
  claim every j in 0..runs.size {
    every i in 0..j { runs[i][0] < runs[j][0] }
  }

  if runs.first() is some(run) { sorted_runs_rise(items[run.size..]) }
}

// What's in the bag, as a list.
internal spec fn Bag.items(self) -> [T] { listed(@entries) }

spec fn listed<T: Plain + Ordered>(entries: [Entry<T>]) -> [T] {
  claim result.size == entries.sum(entry => entry.count)
  claim every item: T {
    result.count_of(item) == entries.sum(entry => if entry.item == item { entry.count } else { 0 })
  }

  last = entries.last() else return []
  listed(entries[..entries.size - 1]) + copies(last.item, last.count)
}

spec fn copies<T: Plain + Ordered>(item: T, count: Int) -> [T] {
  decreases count
  claim result.size == max(count, 0) and every each in result { each == item }
  claim every other: T {
    result.count_of(other) == if other == item { result.size } else { 0 }
  }

  if count <= 0 { [] } else { copies(item, count - 1) + [item] }
}
