type Item = Int where 0 <= it < 4
type Items = List<Item> where it.size <= 3

test "a bag agrees with a list, and each removal can be undone" (
  start: List<Item>,
  removals: List<Items>,
) {
  var bag = Bag<Item>(start.sorted()), left = copy start, earlier = List<Bag<Item>>()
  for items in removals {
    earlier.push(bag)
    has_all =
      items.all(item => items.count(other => other == item) <= left.count(other => other == item))
    expect bag.remove(items) == has_all
    if has_all {
      for item in items { left.remove(try left.find(item)) }
    } else {
      bag.undo()
      expect bag == earlier.pop()
    }

    expect bag.size() == left.size
    for item in 0..4 { expect bag.count(item) == left.count(other => other == item) }
  }

  for before in reverse earlier {
    bag.undo()
    expect bag == before
  }
}
