// What each part of a pattern has captured from the subject, in the match that's being tried.

part proofs/captures

import ./bindings { Value }
import ./budget { Budget, Copied, is_same_head }
import ./catalog { Catalog, Id }
import ./equality { is_written_as }
import ./laws { Laws }
import ./parts { Part }
import ./shares { Shares }
import ./term { Head }
import ./tree { Tree, node, tree_of }

// The arguments of the subterm `owner` from `start` up to `end`.
internal data Span { owner: Id, start: Size, end: Size }

internal fn Span.size(self) -> Size { @end - @start }

internal fn Span.arguments(self, catalog: Catalog) -> [Id] {
  from catalog
  claim result == @ids(catalog)

  catalog.nodes[@owner].arguments[@start..@end]
}

// If a single variable has captured several arguments, its value is their operator applied to them.
// A share says which subterm it was taken from, and keeps the shares that are still to be tried.
internal type Capture = nothing | one(Id) | span(Span) | share(Id, Shares<Id>)

internal fn Capture.arguments(self, catalog: Catalog) -> [Id] {
  claim self is not :nothing and result == @ids(catalog)

  match self {
    :one(id) => catalog.alone(id)
    :span(span) => span.arguments(catalog)
    :share(_, shares) => shares.current
    :nothing => panic("the plan captures a part before it uses it")
  }
}

fn Capture.owner(self) -> Id {
  match self {
    :span(span) => span.owner
    :share(owner, _) => owner
    :nothing | :one(_) => panic("only a capture of several arguments is asked for its owner")
  }
}

// Returns the arguments that `parent` has to have where `part` appears in it, given that this is
// the part's capture. Returns none if that would be a term which isn't in the subject.
internal fn Capture.arguments_in(
  self,
  part: Part,
  parent: Part,
  catalog: Catalog,
  edit budget: Budget,
) -> [Id]? {
  from self, catalog
  claim every laws: Laws {
    if result is some(ids)
        and @suits(part, catalog, laws)
        and parent.is_associative == laws.ignores_grouping(parent.head) {
      is_written_as(laws, parent.head, @trees(part, catalog), catalog.trees_of(ids))
    }
  }

  claim budget.left <= old budget.left

  captured = @arguments(catalog)
  if part.is_run() { return captured }

  if captured is [id] {
    term = catalog.nodes[id]
    is_group = parent.is_associative
      and term.arguments.size > 1
      and is_same_head(term.head, parent.head, edit budget)
    return if is_group { term.arguments[..] } else { captured }
  }

  operator = catalog.nodes[@owner()].head
  if is_same_head(operator, parent.head, edit budget) { return captured }
  budget.spend(captured.size)
  budget.spend_on_name(operator)
  group = try catalog.find(operator, copy captured)
  catalog.alone(group)
}

// Returns the value of the variable `part`, given that this is its capture. `copy_of` copies the
// term that an id stands for.
internal fn Capture.value(
  self,
  part: Part,
  catalog: Catalog,
  copy_of: pure fn(Id) -> Copied,
  edit budget: Budget,
) -> Value {
  spec is_faithful = every id in @ids(catalog) {
    if copy_of(id) returns copied { catalog.is_copy(copied, id) }
  }

  claim if is_faithful { result.trees() == @trees(part, catalog) }
  claim every laws: Laws {
    if part.head is :variable(_, kind) and @suits(part, catalog, laws) {
      result.suits(if kind == :number { :single } else { kind })
    }
  }

  claim budget.has_paid(old budget, if is_faithful { @ids(catalog).size } else { 0 })

  var terms = @arguments(catalog).map(id => {
    Copied { term, cost } = copy_of(id)
    budget.spend(cost)
    term
  })

  prove if is_faithful {
    terms.map(term => tree_of(term)) == catalog.trees_of(@ids(catalog))
  }

  if part.is_run() { return :run(terms) }
  if terms.size == 1 { return :term(terms.remove(0)) }
  operator = catalog.nodes[@owner()].head
  budget.spend_on_name(operator)
  :term(operator.with_arguments(terms))
}
