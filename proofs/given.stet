part of given

spec fn all_written_in(given: Bindings, patterns: [Tree]) -> [Tree] {
  patterns.flat_map(each => written_in(given, each))
}

spec fn literal_marks(plain: [Mark]) -> [Mark] {
  plain.map(mark => Mark { ..mark, head: literal_head(mark.head) })
}

// Whether `all` has each given value, and otherwise just those that were found.
internal spec fn is_joined(all: Bindings, given: Bindings, found: Bindings) -> Bool {
  every name: Text {
    all.values.get(name) == (given.values.get(name) else found.values.get(name))
  }
}

proof fn is_written_literally(tree: Tree) {
  claim written(literally(tree)) == literal_marks(written(tree))

  prove every each in tree.arguments {
    written(literally(each)) == literal_marks(written(each))
  } by {
    is_written_literally(each)
  }

  are_written_literally(tree.arguments)
}

proof fn are_written_literally(trees: [Tree]) {
  require every each in trees { written(literally(each)) == literal_marks(written(each)) }
  decreases trees.size
  claim all_written(trees.map(each => literally(each))) == literal_marks(all_written(trees))

  if trees.last() is some(last) {
    spec others = trees[..trees.size - 1]
    are_written_literally(others)
  }
}

proof fn adds_widths(given: Bindings, patterns: [Tree]) {
  claim patterns.map(each => written_in(given, each).size).sum()
    == all_written_in(given, patterns).size
}

proof fn subterms_are_suitable(given: Bindings, tokens: [Token], at: Int) {
  require is_outline(tokens, tree_at(tokens, 0)), 0 <= at <= tokens.size
  decreases at
  claim if is_suitable(given, tree_at(tokens, 0)) {
    every tree in trees_from(tokens, at) { is_suitable(given, tree) }
  }

  if at > 0 { subterms_are_suitable(given, tokens, at - 1) }
}

internal proof fn nothing_is_written_in(given: Bindings, pattern: Tree) {
  require given.values.is_empty()
  claim is_suitable(given, pattern) and written_in(given, pattern) == [pattern]
}

// No bindings change a value that's been written in.
proof fn literal_is_kept(found: Bindings, term: Term) {
  claim found.filled(literally(tree_of(term))) == [tree_of(term)]
}

proof fn literals_are_kept(found: Bindings, terms: [Term]) {
  decreases terms.size
  claim found.all_filled(trees_of(terms).map(each => literally(each))) == trees_of(terms)

  if terms.last() is some(last) {
    spec others = terms[..terms.size - 1]
    literals_are_kept(found, others)
    literal_is_kept(found, last)
  }
}

// The joined bindings make of the pattern what those that were found make of the one that was
// searched for.
internal proof fn joins(all: Bindings, given: Bindings, found: Bindings, pattern: Tree) {
  require is_joined(all, given, found), is_suitable(given, pattern)
  require every each in written_in(given, pattern) { found.can_fill(each) }
  claim all.can_fill(pattern)
  claim all.filled(pattern) == found.all_filled(written_in(given, pattern))

  if pattern.head is :variable(name, _) and given.values.get(name) is some(value) {
    match value {
      :term(term) => literal_is_kept(found, term)
      :run(terms) => literals_are_kept(found, terms)
    }
  } else {
    spec arguments = all_written_in(given, pattern.arguments)
    prove written_in(given, pattern) == [node(pattern.head, arguments)]
    prove every i, each in pattern.arguments {
      all.can_fill(each) and all.filled(each) == found.all_filled(written_in(given, each))
    } by {
      spec (before, after) = (pattern.arguments[..i], pattern.arguments[i + 1..])
      prove pattern.arguments == before + [each] + after
      joins(all, given, found, each)
    }

    joins_arguments(all, given, found, pattern.arguments)
  }
}

proof fn joins_arguments(all: Bindings, given: Bindings, found: Bindings, patterns: [Tree]) {
  require every each in patterns {
    all.filled(each) == found.all_filled(written_in(given, each))
  }

  decreases patterns.size
  claim all.all_filled(patterns) == found.all_filled(all_written_in(given, patterns))

  if patterns.last() is some(last) {
    spec others = patterns[..patterns.size - 1]
    joins_arguments(all, given, found, others)
  }
}

// What one pass of the loop in `write_in` has to add.
proof fn writes_pattern(given: Bindings, pattern: Tree, later: [Tree]) {
  spec (before, after) =
    (all_written_in(given, pattern.arguments + later), all_written_in(given, [pattern] + later))

  claim if pattern.head is :variable(name, _) and given.values.get(name) is some(value) {
    all_written(after)
      == all_written(value.trees().map(each => literally(each))) + all_written(before)
  } else {
    all_written(after)
      == [Mark { head: pattern.head, arity: all_written_in(given, pattern.arguments).size }]
        + all_written(before)
  }
}
