// Counts applications by their names, so that a search can give up on a subterm that has too few.
//
// An application in a flat pattern always matches one argument with the same name, so a subterm
// needs at least as many of each as the part that it's tried for.

import ./budget { Budget }
import ./catalog { Catalog, Id }
import ./parts { Part, PartId }
import ./term { Head }

// An operator's number in `Needs.operators`. Using it saves a search from reading long names.
type Operator = Size

data Need { operator: Operator, count: Size }

// The applications that a pattern needs, whatever its subject is.
internal type Needs {
  operators: Map<Text, Operator>,
  // For each part, how many of its arguments apply each operator.
  of_part: List<List<Need>>,
}

internal fn Needs.new(parts: [Part]) -> Needs {
  var operators = Map<Text, Operator>()
  for part in parts {
    if part.head is :operator(name) { _ = operators.get_or_insert(name, operators.size) }
  }

  applied = parts.map(part => operator_of(part.head, operators))
  of_part = parts.map(part => {
    sorted = part.arguments.filter_map(argument => applied[argument]).sorted()
    sorted.chunks_by(operator => operator).map(run => Need { operator: run[0], count: run.size })
  })

  Needs { operators, of_part }
}

fn operator_of(head: Head, operators: Map<Text, Operator>) -> Operator? {
  if head is :operator(name) { operators.get(name) } else { none }
}

// Where a subject applies a pattern's operators. It's counted once, as the search is prepared, so
// trying a wide subterm doesn't take a pass over its arguments.
internal type Census {
  // Whether the pattern applies a name that the subject applies nowhere, so that nothing can match.
  internal readonly lacks_an_operator: Bool,
  // For each operator, the subterms that have it among their arguments, in order, and once for each
  // such argument.
  parents: List<List<Id>>,
  // Backtracking tries the same pair again and again, and a part may need many operators.
  answers: Map<(PartId, Id), Bool> = Map(),
}

internal fn Census.new(needs: Needs, catalog: Catalog) -> Census {
  applied = catalog.nodes.map(node => operator_of(node.head, needs.operators))
  var parents = List<List<Id>>.filled(needs.operators.size, [])
  var is_applied = List.filled(needs.operators.size, false)
  for at, node in catalog.nodes {
    if applied[at] is some(operator) { is_applied[operator] = true }
    for argument in node.arguments {
      if applied[Int(argument)] is some(operator) {
        parents[operator].push(Id.at(catalog.nodes, at))
      }
    }
  }

  Census { lacks_an_operator: is_applied.has(false), parents }
}

// Whether the subterm's arguments have as many applications of each name as the part's do.
internal fn Census.has_enough(
  edit self,
  needs: Needs,
  part: PartId,
  id: Id,
  edit budget: Budget,
) -> Bool {
  claim budget.left <= old budget.left

  // Looking for one name is part of the move, and is quicker than keeping the answer.
  wanted = needs.of_part[part]
  if wanted.size <= 1 { return wanted.all(need => @meets(need, id)) }
  if @answers.get((part, id)) is some(answer) { return answer }

  budget.spend(wanted.size)
  answer = wanted.all(need => @meets(need, id))
  @answers[(part, id)] = answer
  answer
}

fn Census.meets(self, need: Need, id: Id) -> Bool {
  parents = @parents[need.operator]
  first = parents.partition_point(parent => parent < id)
  parents.get(first + need.count - 1) == id
}
