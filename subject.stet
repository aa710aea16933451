// A flat subject with its arguments in the order that they were written, for replacing a portion.

part proofs/subject

import ./bindings { equal_arguments_count_the_same }
import ./catalog { Id }
import ./equality {
  alike_is_equal, are_alike, are_equal, flattened, flattening_keeps_normal, group_is_alike, normal,
  normal_arguments, stays_alike,
}
import ./laws { Laws, is_flat_outline }
import ./term { Term, Token, from_outline }
import ./tree {
  Tree, all_written, end_of, first_is_written, is_complete, is_written, marks, node,
  outline_is_written, reads_back, reads_token, reads_tree, tree_at, tree_of, trees_from, written,
}

// A subterm's position in the outline.
internal type Place = Size

internal type Subject {
  internal readonly laws: Laws,
  internal readonly tokens: List<Token>,
  // For the subterm at each place, its id and where its outline ends.
  internal readonly ids: List<Id>,
  ends: List<Place>,
}
  claim is_flat_outline(@laws, @tokens)
  claim @ends.size == @tokens.size and every place, end in @ends { end == end_of(@tokens, place) }

internal spec fn Subject.tree(self, place: Int) -> Tree { tree_at(@tokens, place) }

internal fn Subject.new(take laws: Laws, take tokens: List<Token>, take ids: List<Id>) -> Subject {
  proved require is_flat_outline(laws, tokens)
  claim identical(result.laws, old laws) and result.tokens == old tokens and result.ids == old ids

  var ends = List<Place>.filled(tokens.size, 0)
  for place, token in reverse tokens {
    invariant ends.size == tokens.size
      and every later in place..ends.size { ends[later] == end_of(tokens, later) }

    var end = place + 1
    for count in 0..token.arity {
      // `end` hops from each argument to the next.
      invariant is_past(tokens, place, count, end)

      proof passes_argument(tokens, place, count, end)
      end = ends[end]
    }

    ends[place] = end
  }

  Subject { laws, tokens, ids, ends }
}

internal fn Subject.arguments(self, place: Place) -> List<Place> {
  claim result.map(each => @tree(each)) == @tree(place).arguments
  claim every each in result { each < @tokens.size }

  var places = List<Place>(), next = place + 1
  places.reserve(@tokens[place].arity)
  while next < @ends[place] {
    invariant place >= @tokens.size
      or (is_past(@tokens, place, places.size, next)
        and places.map(each => @tree(each)) == @tree(place).arguments[..places.size])

    proof passes_argument(@tokens, place, places.size, next)
    places.push(next)
    next = @ends[next]
  }

  proof passes_argument(@tokens, place, places.size, next)
  places
}

internal fn Subject.argument_ids(self, place: Place) -> List<Id> {
  @arguments(place).map(argument => @ids[argument])
}

// Returns the places from the outside in and from left to right. Where a commutative operator has
// equal arguments, replacing in any of them comes to the same thing, so only the first is entered.
internal fn Subject.distinct_places(self) -> List<Place> {
  var places = List<Place>(), waiting: List<Place> = [0]
  while waiting.pop() is some(place) {
    places.push(place)
    var arguments = @arguments(place)
    if @laws.ignores_order(@tokens[place].head) {
      var seen = Set<Id>()
      arguments.retain(argument => seen.add(@ids[argument]))
    }

    for argument in reverse arguments { waiting.push(argument) }
  }

  places
}

fn Subject.outline(self, place: Place) -> [Token] {
  claim tree_at(result, 0) == @tree(place) and marks(result) == written(@tree(place))

  proof {
    if place < @tokens.size { reads_tree(@tokens, place) }
  }

  @tokens[place..@ends[place]]
}

// Some of an operator's arguments, by their positions among them, in increasing order.
internal type Group = List<Size>
  where not it.is_empty() and every i in 1..it.size { it[i - 1] < it[i] }

// Whether the laws let these arguments be gathered into one, without passing any that order matters
// for.
internal spec fn is_group_of(laws: Laws, tree: Tree, group: Group) -> Bool {
  laws.ignores_grouping(tree.head)
    and (every at in group { at < tree.arguments.size })
    and (laws.ignores_order(tree.head) or every i, at in group { at == group[0] + i })
}

internal spec fn group_tree(tree: Tree, group: [Size]) -> Tree {
  node(tree.head, group.map(at => tree.arguments.get(at) else tree))
}

internal spec fn Subject.has_portion(self, place: Place, group: Group?) -> Bool {
  place < @tokens.size
    and if group is some(positions) { is_group_of(@laws, @tree(place), positions) } else { true }
}

internal spec fn Subject.portion(self, place: Place, group: Group?) -> Tree {
  if group is some(positions) { group_tree(@tree(place), positions) } else { @tree(place) }
}

// The subject with a portion replaced, before it's flattened again.
internal spec fn Subject.replaced(self, place: Place, group: Group?, replacement: Tree) -> Tree {
  tree = @tree(place)
  new = if group is some(positions) {
    node(tree.head, with_group(tree.arguments, positions, replacement))
  } else {
    replacement
  }

  with_subtree([@tree(0)], place, new)[0]
}

// The arguments outside the group, in their order, and the replacement where its first one was.
spec fn with_group(arguments: [Tree], group: Group, replacement: Tree) -> [Tree] {
  range_list(0, arguments.size)
    .filter(at => at == group[0] or not is_in(group, at))
    .map(at => if at == group[0] { replacement } else { arguments.get(at) else replacement })
}

spec fn is_in(group: Group, at: Int) -> Bool {
  any each in group { each == at }
}

// The trees with one subtree replaced, where subtrees are counted in the order that they're
// written.
spec fn with_subtree(trees: [Tree], place: Int, new: Tree) -> [Tree] {
  decreases place
  claim result.size == trees.size

  first = trees.first() else return []
  if place <= 0 { return [new] + trees[1..] }
  rest = with_subtree(first.arguments + trees[1..], place - 1, new)
  [node(first.head, rest[..first.arguments.size])] + rest[first.arguments.size..]
}

// Returns the subterm at a place, or with a group, just those of its arguments.
internal fn Subject.term(self, place: Place, group: Group?) -> Term {
  claim tree_of(result) == @portion(place, group)

  positions = group else return from_outline(@outline(place))
  arguments = @arguments(place)
  @tokens[place].head.with_arguments(positions.map(at => from_outline(@outline(arguments[at]))))
}

// Returns the whole subject, with a replacement for what `term` returns.
internal fn Subject.replace(self, place: Place, group: Group?, replacement: Term) -> Term {
  require place < @tokens.size
  claim tree_of(result) == flattened(@laws, @replaced(place, group, tree_of(replacement)))

  var tokens = copy @tokens[..place]
  new = replacement.outline()
  spec var subtree = tree_of(replacement)
  proof {
    outline_is_written(new, subtree)
    reads_token(@tokens, place)
    reads_tree(@tokens, place)
  }

  if group is some(positions) {
    arguments = replace_group(@arguments(place), positions)
    tokens.push(Token { head: @tokens[place].head, arity: arguments.size })
    spec trees =
      arguments.map(each => if each is some(kept) { @tree(kept) } else { tree_of(replacement) })
    prove trees == with_group(@tree(place).arguments, positions, tree_of(replacement))
    spec start = marks(tokens)
    for at, argument in arguments {
      invariant marks(tokens) == start + all_written(trees[..at])

      tokens.extend(if argument is some(kept) { @outline(kept) } else { new[..] })
    }

    spec subtree = node(@tree(place).head, trees)
  } else {
    tokens.append(new)
  }

  prove marks(tokens) == marks(@tokens[..place]) + written(subtree)
  tokens.extend(@tokens[@ends[place]..])
  proof {
    replaces_outline(@tokens, place, subtree, tokens, 0)
    reads_back(tokens, 0, with_subtree([@tree(0)], place, subtree))
  }

  from_outline(@laws.flat_outline(tokens))
}

// Returns an operator's arguments without those in the group, and with a none where the first of
// those was. It doesn't matter how the arguments are identified.
internal fn replace_group<Argument: Plain>(arguments: [Argument], group: Group) -> List<Argument?> {
  claim result
    == range_list(0, arguments.size)
      .filter(at => at == group[0] or not is_in(group, at))
      .map(at => if at == group[0] { none } else { arguments.get(at) })

  var kept = List<Argument?>(), passed = 0
  for at, argument in arguments {
    invariant every i in 0..group.size { (i < passed) == (group[i] < at) }

    if group.get(passed) == at {
      if passed == 0 { kept.push(none) }
      passed += 1
    } else {
      kept.push(argument)
    }
  }

  kept
}
