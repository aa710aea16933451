// Lists the ways to pick some items from a sorted pool, where equal items can't be told apart.
// Smaller shares come first, and shares of one size come in dictionary order.

internal type Shares<T: Plain + Ordered> {
  pool: List<T>,
  most: Size,
  internal readonly current: List<T>,
}

// Starts at the first share of `least` to `most` items. Returns none if there's no such share.
internal fn Shares.first(take pool: List<T>, least: Size, most: Int) -> Shares<T>? {
  largest = min(most, pool.size)
  if least > largest { return none }
  Shares { current: copy pool[..least], pool, most: largest }
}

// Moves to the next share, and returns false if there are no more.
internal fn Shares.advance(edit self) -> Bool {
  if advance_in_size(edit @current, @pool) { return true }
  if @current.size >= @most { return false }
  @current = copy @pool[..@current.size + 1]
  true
}

// Raises the last item that can be raised, and follows it with the smallest that are left.
fn advance_in_size<T: Plain + Ordered>(edit share: List<T>, pool: [T]) -> Bool {
  for at in reverse 0..share.size {
    start = pool.partition_point(item => item <= share[at])
    end = start + share.size - at
    if end <= pool.size {
      share.truncate(at)
      share.extend(pool[start..end])
      return true
    }
  }

  false
}
