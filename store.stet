// Numbers the flat terms that one rewriting meets. Unlike a catalog it can grow, so its ids are in
// no useful order. It also keeps each term as it was written, beside its normal form.

import ./budget { Budget, Copied, cost_of_name }
import ./catalog { Catalog, head_key }
import ./laws { Laws }
import ./subject { Group, replace_group }
import ./term { Head, Term, Token, from_outline, pop_arguments }

// Positions in the store's two maps.
internal type HeadId = Size
internal type TermId = Size

data HeadLaws { is_associative: Bool, is_commutative: Bool }
data Shape { head: HeadId, arguments: List<TermId> }

// `cost` is that of a pass over the term, which counts each of the subterms that are equal.
data Facts { normal: TermId, height: Size, cost: Size }

internal type Store {
  internal readonly laws: Laws,
  heads: Map<Head, HeadLaws> = Map(),
  terms: Map<Shape, Facts> = Map(),
  // The ids below this are the same as in the catalog that the store began with.
  first_count: Size = 0,
}

internal fn Store.new(take laws: Laws, catalog: Catalog) -> Store {
  var store = Store { laws, first_count: catalog.nodes.size }
  _ = store.add_catalog(catalog)
  store
}

// Returns the id here of each of a catalog's terms. The catalog mustn't be an excerpt.
internal fn Store.add_catalog(edit self, catalog: Catalog) -> List<TermId> {
  var terms = List<TermId>()
  for node in catalog.nodes {
    arguments = node.arguments.map(id => terms[Int(id)])
    terms.push(@insert(Shape { head: @head_id(node.head), arguments }, none))
  }

  terms
}

internal fn Store.head_count(self) -> Size { @heads.size }
internal fn Store.find_head(self, head: Head) -> HeadId? { @heads.position(head) }
internal fn Store.head(self, head: HeadId) -> read Head { @heads.key_at(head) }

internal fn Store.is_associative(self, head: HeadId) -> Bool {
  @heads.value_at(head).is_associative
}

internal fn Store.is_commutative(self, head: HeadId) -> Bool {
  @heads.value_at(head).is_commutative
}

internal fn Store.head_of(self, term: TermId) -> HeadId { @terms.key_at(term).head }
internal fn Store.arguments(self, term: TermId) -> [TermId] { @terms.key_at(term).arguments }
internal fn Store.height(self, term: TermId) -> Size { @terms.value_at(term).height }
internal fn Store.cost(self, term: TermId) -> Size { @terms.value_at(term).cost }

// Two terms are equal up to the laws exactly when this gives them the same id.
internal fn Store.normal(self, term: TermId) -> TermId { @terms.value_at(term).normal }

// What a term adds to an operator's arguments: itself, or its own if it's just a group.
internal fn Store.ungrouped(self, operator: HeadId?, term: TermId) -> List<TermId> {
  head = @head_of(term)
  if operator == head and @is_associative(head) { copy @arguments(term) } else { [term] }
}

fn Store.head_id(edit self, head: Head) -> HeadId {
  @find_head(head) else @heads.position_or_insert(head, HeadLaws {
    is_associative: @laws.ignores_grouping(head),
    is_commutative: @laws.ignores_order(head),
  })
}

// Returns the id of a flat outline. Like `add`, it leaves the nodes for its caller to pay for.
internal fn Store.add_outline(edit self, tokens: [Token], edit budget: Budget) -> TermId {
  var built = List<TermId>()
  for token in reverse tokens {
    arguments = pop_arguments(edit built, token.arity)
    built.push(@add(@head_id(token.head), arguments, edit budget))
  }

  built.pop() else panic("an outline has a root")
}

// Returns the id of the term with this head and these arguments, which mustn't be groups. It only
// charges for looking inside the arguments to sort them.
internal fn Store.add(
  edit self,
  head: HeadId,
  take arguments: List<TermId>,
  edit budget: Budget,
) -> TermId {
  shape = Shape { head, arguments }
  if @terms.position(shape) is some(known) { return known }

  var sorted = shape.arguments.map(argument => @normal(argument))
  if @is_commutative(head) { @sort(edit sorted, edit budget) }
  if sorted == shape.arguments { return @insert(shape, none) }
  @insert(shape, @insert(Shape { head, arguments: sorted }, none))
}

// `normal` is none for a term that's its own normal form.
fn Store.insert(edit self, shape: Shape, normal: TermId?) -> TermId {
  @terms.position_or_insert(shape, Facts {
    normal: normal else @terms.size,
    height: shape.arguments.map(argument => @height(argument) + 1).max() else 0,
    cost: cost_of_name(@head(shape.head).name()) + shape.arguments.sum(argument => @cost(argument)),
  })
}

// Puts normal forms in the order that a catalog would number them.
internal fn Store.sort(self, edit terms: List<TermId>, edit budget: Budget) {
  terms.sort_with((a, b) => @is_before(a, b, edit budget))
}

// Goes down the first arguments that differ, so it never reads more than the smaller term.
fn Store.is_before(self, first: TermId, second: TermId, edit budget: Budget) -> Bool {
  var a = first, b = second
  while a != b and max(a, b) >= @first_count {
    if @height(a) != @height(b) { return @height(a) < @height(b) }
    if @head_of(a) != @head_of(b) {
      (left, right) = (@head(@head_of(a)), @head(@head_of(b)))
      budget.spend_on_name(if left.name().size < right.name().size { left } else { right })
      return head_key(left) < head_key(right)
    }

    (left, right) = (@arguments(a), @arguments(b))
    shorter = min(left.size, right.size)
    var at = 0
    while at < shorter and left[at] == right[at] { at += 1 }
    budget.spend(1 + at)
    if at == shorter { return left.size < right.size }
    a = left[at]
    b = right[at]
  }

  a < b
}

internal fn Store.write(self, root: TermId, edit tokens: List<Token>) {
  var waiting: List<TermId> = [root]
  while waiting.pop() is some(term) {
    tokens.push(Token { head: @head(@head_of(term)), arity: @arguments(term).size })
    for argument in reverse @arguments(term) { waiting.push(argument) }
  }
}

internal fn Store.copy_of(self, term: TermId) -> Copied {
  var tokens = List<Token>()
  @write(term, edit tokens)
  Copied { term: from_outline(tokens), cost: @cost(term) }
}

// Returns a copy of a term, and pays for it.
internal fn Store.term(self, term: TermId, edit budget: Budget) -> Term {
  copied = @copy_of(term)
  budget.spend(copied.cost)
  copied.term
}

// Returns a copy of a term, or with a group, of just those of its arguments.
internal fn Store.portion(self, term: TermId, group: Group?, edit budget: Budget) -> Term {
  positions = group else return @term(term, edit budget)
  head = @head(@head_of(term))
  budget.spend_on_name(head)
  head.with_arguments(positions.map(at => @term(@arguments(term)[at], edit budget)))
}

// Returns what a term becomes, with a replacement for what `portion` returns.
internal fn Store.replaced(
  edit self,
  term: TermId,
  group: Group?,
  replacement: TermId,
  edit budget: Budget,
) -> TermId {
  positions = group else return replacement
  head = @head_of(term)
  budget.spend(@arguments(term).size)
  arguments = replace_group(@arguments(term), positions)
    .flat_map(kept => @ungrouped(head, kept else replacement))
  @add(head, arguments, edit budget)
}
