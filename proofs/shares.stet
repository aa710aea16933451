part of shares

// No share of this size has a larger item at this position.
spec fn is_at_top<T: Plain + Ordered>(share: [T], pool: [T], at: Int) -> Bool {
  every other: List<T> {
    if is_share(other, pool) and other.size == share.size { not is_raised_at(share, other, at) }
  }
}

proof fn pool_has_as_many<T: Exact>(items: [T], pool: [T], test: fn(T) -> Bool) {
  require every item in items { items.count_of(item) <= pool.count_of(item) }
  decreases items.size
  claim items.count(test) <= pool.count(test)

  if items.last() is some(last) and pool.find_where(item => item == last) is some(at) {
    pool_has_as_many(items[..items.size - 1], pool.without(at), test)
  }
}

// If a share's items from `at` on are above the pool's before `start`, then the best that they can
// do is to be the pool's next items.
proof fn is_no_smaller<T: Exact + Ordered>(share: [T], pool: [T], at: Int, start: Int, k: Int) {
  require is_sorted(pool), is_share(share, pool), 0 <= at <= k < share.size, 0 <= start <= pool.size
  require every item in pool[..start] { item < share[at] }
  claim start + k - at < pool.size and pool[start + k - at] <= share[k]

  spec (low, high) = (share[at], share[k])
  pool_has_as_many(share, pool, item => low <= item <= high)
  prove share.count(item => low <= item <= high) >= k + 1 - at
  spec end = min(start + k - at, pool.size)
  if end == pool.size or pool[end] > high {
    prove pool[end..].count(item => low <= item <= high) == 0
    prove pool[start..end].count(item => low <= item <= high) <= k - at
  }
}

proof fn start_comes_first<T: Plain + Ordered>(pool: [T], size: Int) {
  require is_sorted(pool), 0 <= size <= pool.size
  claim is_share(pool[..size], pool)
  claim every other: List<T> {
    if is_share(other, pool) and other.size >= size { not is_before(other, pool[..size]) }
  }

  prove every other: List<T> {
    every k in 0..min(other.size, size) {
      if is_share(other, pool) { pool[k] <= other[k] }
    }
  } by {
    is_no_smaller(other, pool, 0, 0, k)
  }
}

// One pass of `advance_in_size`, where `start` is the pool's first item above `share[at]`.
proof fn tries_to_raise<T: Plain + Ordered>(share: [T], pool: [T], at: Int, start: Int) {
  require is_sorted(pool), 0 <= at < share.size, 0 <= start <= pool.size
  require every item in pool[..start] { item <= share[at] }
  require every item in pool[start..] { item > share[at] }
  require every later in at + 1..share.size { is_at_top(share, pool, later) }

  spec end = start + share.size - at

  claim if end > pool.size { is_at_top(share, pool, at) }
  claim if end <= pool.size and is_share(share, pool) {
    is_share(share[..at] + pool[start..end], pool)
  }

  claim every other: List<T> {
    if end <= pool.size
        and is_share(other, pool)
        and other.size == share.size
        and is_before(share, other) {
      not is_before(other, share[..at] + pool[start..end])
    }
  }

  prove every other: List<T> {
    every k in at..other.size {
      if is_share(other, pool) and is_raised_at(share, other, at) {
        start + k - at < pool.size and pool[start + k - at] <= other[k]
      }
    }
  } by {
    is_no_smaller(other, pool, at, start, k)
  }
}
