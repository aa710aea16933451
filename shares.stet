// Lists the ways to pick some items from a sorted pool, where equal items can't be told apart.
// Smaller shares come first, and shares of one size come in dictionary order.

part proofs/shares

internal type Shares<T: Plain + Ordered> {
  pool: List<T>,
  most: Size,
  internal readonly current: List<T>,
}
  // The share is always drawn from the pool.
  claim is_sorted(@pool) and is_share(@current, @pool) and @current.size <= @most <= @pool.size

// Starts at the first share of `least` to `most` items. Returns none if there's no such share.
internal fn Shares.first(take pool: List<T>, least: Size, most: Int) -> Shares<T>? {
  proved require is_sorted(pool)
  claim (result is none) == (least > most or least > (old pool).size)
  claim if result is some(shares) {
    shares.pool == old pool
      and shares.most == min(most, shares.pool.size)
      and shares.current.size == least
  }

  // No share that's large enough comes before it.
  claim if result is some(shares) {
    every other: List<T> {
      if is_share(other, shares.pool) and other.size >= least {
        not is_before(other, shares.current)
      }
    }
  }

  largest = min(most, pool.size)
  if least > largest { return none }
  proof start_comes_first(pool, least)
  Shares { current: copy pool[..least], pool, most: largest }
}

// Moves to the next share, and returns false if there are no more.
internal fn Shares.advance(edit self) -> Bool {
  // The order is strict, so no share comes twice.
  claim if result { is_before(old @current, @current) }
  claim @pool == old @pool and @most == old @most and (result or @current == old @current)

  // None is skipped, either on the way or at the end.
  claim every other: List<T> {
    if is_share(other, @pool) and other.size <= @most and is_before(old @current, other) {
      result and not is_before(other, @current)
    }
  }

  if advance_in_size(edit @current, @pool) { return true }
  if @current.size >= @most { return false }
  proof start_comes_first(@pool, @current.size + 1)
  @current = copy @pool[..@current.size + 1]
  true
}

// Raises the last item that can be raised, and follows it with the smallest that are left.
fn advance_in_size<T: Plain + Ordered>(edit share: List<T>, pool: [T]) -> Bool {
  claim share.size == old share.size
  claim if result {
    any at in 0..share.size { is_raised_at(old share, share, at) }
  }

  claim result or share == old share
  claim if is_sorted(pool) and is_share(old share, pool) {
    is_share(share, pool) and every other: List<T> {
      if is_share(other, pool) and other.size == share.size and is_before(old share, other) {
        result and not is_before(other, share)
      }
    }
  }

  for at in reverse 0..share.size {
    // No later item could be raised, so raising this one skips nothing.
    invariant if is_sorted(pool) {
      every later in at..share.size { is_at_top(share, pool, later) }
    }

    start = pool.partition_point(item => item <= share[at])
    end = start + share.size - at
    proof {
      if is_sorted(pool) { tries_to_raise(share, pool, at, start) }
    }

    if end <= pool.size {
      share.truncate(at)
      share.extend(pool[start..end])
      return true
    }
  }

  false
}

// A share is written in order, and has no item more often than the pool does.
spec fn is_share<T: Exact + Ordered>(share: [T], pool: [T]) -> Bool {
  is_sorted(share) and every item in share { share.count_of(item) <= pool.count_of(item) }
}

spec fn is_sorted<T: Exact + Ordered>(items: [T]) -> Bool { items.sorted((a, b) => a < b) }

spec fn is_before<T: Exact + Ordered>(a: [T], b: [T]) -> Bool {
  a.size < b.size or (a.size == b.size and any at in 0..a.size { is_raised_at(a, b, at) })
}

spec fn is_raised_at<T: Exact + Ordered>(a: [T], b: [T], at: Int) -> Bool {
  0 <= at < min(a.size, b.size) and a[..at] == b[..at] and a[at] < b[at]
}
