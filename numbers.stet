// Lists the numbers among each subterm's arguments, so that a variable for numbers needn't go
// through the rest of a bag.

import ./catalog { Catalog, Id }

internal type Numbers { by_subterm: List<List<Id>> }

internal fn Numbers.new(catalog: Catalog) -> Numbers {
  claim result.by_subterm.size == catalog.nodes.size

  is_number = catalog.nodes.map(node => node.head.is_number())
  by_subterm = catalog.nodes.map(node => {
    var numbers = node.arguments.filter(argument => is_number[Int(argument)])
    numbers.dedup()
    numbers
  })

  Numbers { by_subterm }
}

// Returns the numbers among a commutative operator's arguments. Those are sorted, so each number
// comes once, and in the order of the entries in that operator's bag. numbers.tests checks that.
internal fn Numbers.among(self, subterm: Id) -> [Id] { @by_subterm[Int(subterm)] }
