// Lists the ways to pick some items from a sorted pool, where equal items can't be told apart.
// Smaller shares come first, and shares of one size come in dictionary order.

internal type Shares<T: Plain + Ordered> {
  pool: List<T>,
  most: Size,
  internal readonly current: List<T>,
}

// Starts at the first share of `least` to `most` items. Returns none if there's no such share.
internal fn Shares.first(take pool: List<T>, least: Size, most: Int) -> Shares<T>? {
  largest = min(most, pool.size)
  if least > largest { return none }
  Shares { current: copy pool[..least], pool, most: largest }
}

// Moves to the next share, and returns false if there are no more.
internal fn Shares.advance(edit self) -> Bool {
  // The order is strict, so no share comes twice.
  claim if result { is_before(old @current, @current) }

  if advance_in_size(edit @current, @pool) { return true }
  if @current.size >= @most { return false }
  @current = copy @pool[..@current.size + 1]
  true
}

// Raises the last item that can be raised, and follows it with the smallest that are left.
fn advance_in_size<T: Plain + Ordered>(edit share: List<T>, pool: [T]) -> Bool {
  claim share.size == old share.size
  claim if result {
    any at in 0..share.size { is_raised_at(old share, share, at) }
  }

  for at in reverse 0..share.size {
    start = pool.partition_point(item => item <= share[at])
    end = start + share.size - at
    if end <= pool.size {
      share.truncate(at)
      share.extend(pool[start..end])
      return true
    }
  }

  false
}

spec fn is_before<T: Exact + Ordered>(a: [T], b: [T]) -> Bool {
  a.size < b.size or (a.size == b.size and any at in 0..a.size { is_raised_at(a, b, at) })
}

spec fn is_raised_at<T: Exact + Ordered>(a: [T], b: [T], at: Int) -> Bool {
  0 <= at < min(a.size, b.size) and a[..at] == b[..at] and a[at] < b[at]
}
