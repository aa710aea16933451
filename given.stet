// Bindings that a search starts from. Their values are written into the pattern, which is then
// planned like any other, and they're added to each match that's found.

part proofs/given

import ./bindings { BadVariable, Bindings }
import ./budget { Budget, cost_of_bindings }
import ./laws { Laws }
import ./ledger { CheckedPlan, is_plan_of }
import ./parts { flat_parts }
import ./term { Head, Term, Token, pop_arguments }
import ./tree {
  Mark, Tree, all_written, is_outline, marks, node, outline_is_written, reads_back, reads_token,
  tree_at, tree_of, trees_from, trees_of, written,
}

// Whether each given value suits its variable, wherever the pattern has that.
internal spec fn is_suitable(given: Bindings, pattern: Tree) -> Bool {
  if pattern.head is :variable(name, kind) { return given.values.get(name)?.suits(kind) != false }
  every each in pattern.arguments { is_suitable(given, each) }
}

// What a pattern becomes with the values written in. That's one tree, unless the pattern is a run.
internal spec fn written_in(given: Bindings, pattern: Tree) -> [Tree] {
  if pattern.head is :variable(name, _) and given.values.get(name) is some(value) {
    return value.trees().map(each => literally(each))
  }

  [node(pattern.head, pattern.arguments.flat_map(each => written_in(given, each)))]
}

spec fn literally(value: Tree) -> Tree {
  node(literal_head(value.head), value.arguments.map(each => literally(each)))
}

spec fn literal_head(head: Head) -> Head {
  if head is :variable(name, kind) { :literal(name, kind) } else { head }
}

// Whether this is a plan for the pattern with these values written in.
internal spec fn is_plan_given(plan: CheckedPlan, pattern: Tree, given: Bindings) -> Bool {
  is_suitable(given, pattern) and written_in(given, pattern) is [tree] and is_plan_of(plan, tree)
}

// Returns the plan for a pattern with the given values written in. Fails if a value doesn't suit
// its variable.
internal fn plan_given(given: Bindings, pattern: [Token], laws: Laws) -> Frozen<CheckedPlan>
    fails BadVariable {
  spec whole = tree_at(pattern, 0)

  proved require is_outline(pattern, whole) and whole.head is not :variable(_, :run | :nonempty_run)
  claim succeeds == is_suitable(given, whole)
  claim if succeeds {
    identical(result.laws, laws) and is_plan_given(result, whole, given)
  }

  outline = write_in(given, pattern)
  proof reads_back(outline, 0, written_in(given, whole))
  parts = flat_parts(outline, laws) catch _ { panic("`Pattern.new` checked the variables") }
  root = parts.size - 1
  CheckedPlan.for_parts(parts, root, laws)
}

// Returns a pattern's outline with each given value in place of its variable, and each run spliced
// in. Fails if a value doesn't suit its variable.
fn write_in(given: Bindings, pattern: [Token]) -> List<Token> fails BadVariable {
  spec whole = tree_at(pattern, 0)

  proved require is_outline(pattern, whole)
  claim succeeds == is_suitable(given, whole)
  claim if succeeds { marks(result) == all_written(written_in(given, whole)) }

  // Each width is how many arguments one subterm of the pattern has become.
  var backward = List<Token>(), widths = List<Size>()
  for at, token in reverse pattern {
    invariant marks(backward.reversed())
      == all_written(all_written_in(given, trees_from(pattern, at)))
    invariant widths.reversed() == trees_from(pattern, at).map(tree => written_in(given, tree).size)
    invariant every tree in trees_from(pattern, at) { is_suitable(given, tree) }

    proof reads_token(pattern, at)
    proof subterms_are_suitable(given, pattern, at)
    spec tree = tree_at(pattern, at)
    arity = pop_arguments(edit widths, token.arity).sum()
    proof adds_widths(given, tree.arguments)
    proof writes_pattern(given, tree, trees_from(pattern, at)[1..])
    prove trees_from(pattern, at) == [tree] + trees_from(pattern, at)[1..]
    prove arity == all_written_in(given, tree.arguments).size
    if token.head is :variable(name, kind) and given.values.has(name) {
      terms = given.terms_for(name, kind)
      push_literally(edit backward, terms)
      widths.push(terms.size)
    } else {
      backward.push(Token { head: token.head, arity })
      widths.push(1)
    }
  }

  backward.reverse()
  backward
}

// Adds the outlines of a value's terms, last token first. A variable in them is a leaf, as it is in
// a subject.
fn push_literally(edit backward: List<Token>, terms: [Term]) {
  claim marks(backward.reversed())
    == all_written(trees_of(terms).map(each => literally(each))) + marks((old backward).reversed())

  var tokens = List<Token>()
  for at, term in terms {
    invariant marks(tokens) == all_written(trees_of(terms[..at]))

    outline = term.outline()
    proof outline_is_written(outline, tree_of(term))
    tokens.append(outline)
  }

  spec plain = tokens
  for edit token in tokens {
    if token.head is :variable(name, kind) { token.head = :literal(name, kind) }
  }

  prove marks(tokens) == literal_marks(marks(plain))
  prove every each in trees_of(terms) {
    written(literally(each)) == literal_marks(written(each))
  } by {
    is_written_literally(each)
  }

  proof are_written_literally(trees_of(terms))
  tokens.reverse()
  backward.append(tokens)
}

// Returns the given bindings, followed by those that were found.
internal fn joined(given: Bindings, take found: Bindings, edit budget: Budget) -> Bindings {
  claim is_joined(result, given, old found) and budget.left <= old budget.left

  if given.values.is_empty() { return found }

  budget.spend(cost_of_bindings(given))
  var all = copy given
  for name, value in take found.values { _ = all.values.get_or_insert(name, value) }
  all
}
