// The arithmetic of dividing arguments among the parts of a pattern.

// How many arguments some of a pattern's parts can take between them. That's exactly `least`,
// unless any of the parts are `flexible`, and then it's at least that.
internal data Room { least: Size = 0, flexible: Size = 0 }

internal fn Room.fits(self, count: Int) -> Bool {
  claim result == @allows(count)

  count == @least or (count > @least and @flexible > 0)
}

internal fn Room.plus(self, other: Room) -> Room {
  Room { least: @least + other.least, flexible: @flexible + other.flexible }
}

internal fn Room.minus(self, other: Room) -> Room {
  Room { least: @least - other.least, flexible: @flexible - other.flexible }
}

internal fn Room.times(self, count: Size) -> Room {
  Room { least: @least * count, flexible: @flexible * count }
}

// Returns the least and the most that `first` can take of `total` arguments, if `second` has to
// take the rest. The least is greater than the most if they can't be divided.
internal fn divide(total: Size, first: Room, second: Room) -> (Int, Int) {
  claim every count: Int {
    (result.0 <= count <= result.1) == (first.allows(count) and second.allows(total - count))
  }

  available = total - second.least
  (
    if second.flexible > 0 { first.least } else { max(first.least, available) },
    if first.flexible > 0 { available } else { min(first.least, available) },
  )
}

internal spec fn Room.allows(self, count: Int) -> Bool {
  if @flexible == 0 { count == @least } else { count >= @least }
}
