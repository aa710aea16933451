fn all_shares(pool: [Int], least: Size, most: Int) -> List<List<Int>> {
  var shares = Shares<Int>.first(copy pool, least, most) else return []
  var all: List<List<Int>> = [shares.current]
  while shares.advance() { all.push(shares.current) }
  all
}

test "equal items give one share" {
  expect all_shares([1, 1, 2], 0, 3) == [[], [1], [2], [1, 1], [1, 2], [1, 1, 2]]
}

test "each share of a small pool comes once, in order" {
  counts = [each(0..4), each(0..3), each(0..3)]
  pool = [0, 1, 2].flat_map(item => List.filled(counts[item], item))
  for least in 0..=pool.size + 1 {
    for most in -1..=pool.size + 1 {
      var expected = List<List<Int>>()
      for mask in 0..1 << pool.size {
        var share = List<Int>()
        for at, item in pool {
          if ((mask >> at) & 1) == 1 { share.push(item) }
        }

        if least <= share.size <= most { expected.push_unique(share) }
      }

      expected.sort_with((a, b) => (a.size, a[..]) < (b.size, b[..]))
      expect all_shares(pool, least, most) == expected
    }
  }
}
