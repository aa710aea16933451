part of bag

proof fn runs_hold_every_copy<T: Exact + Plain + Ordered>(items: [T], item: T) {
  decreases items.size
  claim items.chunks_by(each => each).sum(run => if run[0] == item { run.size } else { 0 })
    == items.count_of(item)

  if items.chunks_by(each => each).first() is some(run) {
    runs_hold_every_copy(items[run.size..], item)
    prove run == items[..run.size]
    prove every each in run { each == run[0] }
    prove run.count_of(item) == if run[0] == item { run.size } else { 0 }
  }
}

proof fn sorted_runs_rise<T: Exact + Plain + Ordered>(items: [T]) {
  require items.sorted((a, b) => a < b)
  decreases items.size

  spec runs = items.chunks_by(each => each)

  claim every run in runs { items[0] <= run[0] }
  claim every j in 0..runs.size {
    every i in 0..j { runs[i][0] < runs[j][0] }
  }

  if runs.first() is some(run) { sorted_runs_rise(items[run.size..]) }
}
