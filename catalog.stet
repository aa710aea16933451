// Numbers the subterms of a flat term, so that two have the same id exactly when they're equal up
// to the laws.
//
// Ids follow one order on all terms: by height, then by head, then by arguments. So the order of
// two ids doesn't depend on how the term was arranged, or on what else is in it.

import ./laws { Laws }
import ./term { Head, Token, pop_arguments }

internal type Id = index of Catalog.nodes

// The arguments of a commutative operator are sorted.
internal data Node { height: Size, head: Head, arguments: List<Id> }

internal type Catalog {
  internal readonly nodes: List<Node>,
  // Each id at its own position, for `alone` to lend.
  all_ids: List<Id>,
}

fn Node.is_before(self, other: Node) -> Bool {
  (@height, head_key(@head), @arguments[..])
    < (other.height, head_key(other.head), other.arguments[..])
}

internal fn head_key(head: Head) -> (Int, Str, Int) {
  match head {
    :atom(name) => (0, name, 0)
    :variable(name, kind) => (1, name, Int(kind))
    :operator(name) => (2, name, 0)
  }
}

// Returns the catalog of a flat outline, and the id of the subterm that starts at each token.
internal fn Catalog.of(tokens: [Token], laws: Laws) -> (Catalog, List<Id>) {
  var catalog = Catalog { nodes: [], all_ids: [] }
  var ids = List<Id?>.filled(tokens.size, none)
  for height, level in levels(tokens) {
    var nodes = level.map(subterm => {
      head = tokens[subterm.at].head
      var arguments = subterm.arguments.map(at => ids[at] else panic("lower levels come first"))
      if laws.ignores_order(head) { arguments.sort() }
      (subterm.at, Node { height, head, arguments })
    })

    nodes.sort_with((a, b) => a.1.is_before(b.1))
    for (at, node) in take nodes {
      if catalog.nodes.last() != node {
        catalog.nodes.push(node)
        catalog.all_ids.push(Id.at(catalog.nodes, catalog.nodes.size - 1))
      }

      ids[at] = catalog.all_ids.last()
    }
  }

  (catalog, ids.map(id => id else panic("each token is in a level")))
}

// Where a subterm and its arguments start in an outline.
data Subterm { at: Size, arguments: List<Size> }

// Returns an outline's subterms, grouped by their height.
fn levels(tokens: [Token]) -> List<List<Subterm>> {
  var by_height = List<List<Subterm>>(), heights = List<Size>.filled(tokens.size, 0)
  var stack = List<Size>()
  for at, token in reverse tokens {
    arguments = pop_arguments(edit stack, token.arity)
    for argument in arguments { heights[at] = max(heights[at], heights[argument] + 1) }
    by_height.grow_to(heights[at] + 1, [])
    by_height[heights[at]].push(Subterm { at, arguments })
    stack.push(at)
  }

  by_height
}

// Returns the id of the subterm with this head and these arguments, if there is one.
internal fn Catalog.find(self, head: Head, take arguments: List<Id>) -> Id? {
  height = arguments.map(id => @nodes[id].height + 1).max() else 0
  wanted = Node { height, head, arguments }
  id = try @all_ids.get(@nodes.partition_point(node => node.is_before(wanted)))
  if @nodes[id] == wanted { id } else { none }
}

// Returns a list of just this id, without allocating.
internal fn Catalog.alone(self, id: Id) -> [Id] { @all_ids[Int(id)..Int(id) + 1] }

internal fn Catalog.outline(self, root: Id) -> List<Token> {
  var tokens = List<Token>(), waiting: List<Id> = [root]
  while waiting.pop() is some(id) {
    node = @nodes[id]
    tokens.push(Token { head: node.head, arity: node.arguments.size })
    for argument in reverse node.arguments { waiting.push(argument) }
  }

  tokens
}
