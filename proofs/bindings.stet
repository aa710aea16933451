part of bindings

internal spec fn Bindings.all_filled(self, templates: [Tree]) -> [Tree] {
  templates.flat_map(each => @filled(each))
}

internal proof fn equal_arguments_count_the_same(laws: Laws, operator: Head, a: [Tree], b: [Tree]) {
  require are_equal(laws, a, b)
  claim normal_arguments(laws, operator, a) == normal_arguments(laws, operator, b)
}

proof fn arguments_fill_alike(laws: Laws, bindings: Bindings, operator: Head, templates: [Tree]) {
  require every each in templates {
    are_equal(laws, bindings.filled(normal(laws, each)), bindings.filled(each))
  }

  decreases templates.size
  claim are_alike(
    laws,
    operator,
    normal_arguments(
      laws,
      operator,
      bindings.all_filled(normal_arguments(laws, operator, templates)),
    ),
    normal_arguments(laws, operator, bindings.all_filled(templates)),
  )

  if templates.last() is some(last) {
    spec others = templates[..templates.size - 1]
    spec tidy = normal(laws, last)
    arguments_fill_alike(laws, bindings, operator, others)
    equal_arguments_count_the_same(laws, operator, bindings.filled(tidy), bindings.filled(last))
    if tidy.head == operator and laws.ignores_grouping(operator) {
      group_is_alike(laws, operator, node(operator, bindings.all_filled(tidy.arguments)))
    }

    prove are_alike(
      laws,
      operator,
      normal_arguments(laws, operator, bindings.all_filled(ungrouped(laws, operator, tidy))),
      normal_arguments(laws, operator, bindings.filled(last)),
    )
    prove bindings.all_filled(normal_arguments(laws, operator, templates))
      == bindings.all_filled(normal_arguments(laws, operator, others))
        + bindings.all_filled(ungrouped(laws, operator, tidy))
  }
}

// It makes no difference, up to the laws, whether a template is normalized before it's filled.
internal proof fn filling_obeys_laws(laws: Laws, bindings: Bindings, template: Tree) {
  claim are_equal(laws, bindings.filled(normal(laws, template)), bindings.filled(template))

  prove every each in template.arguments {
    are_equal(laws, bindings.filled(normal(laws, each)), bindings.filled(each))
  } by {
    filling_obeys_laws(laws, bindings, each)
  }

  spec (head, tidy) = (template.head, normal(laws, template))
  if head is :operator(_) {
    spec unsorted = normal_arguments(laws, head, template.arguments)
    arguments_fill_alike(laws, bindings, head, template.arguments)
    if laws.ignores_order(head) {
      reordering_pieces(tidy.arguments, unsorted, each => bindings.filled(each))
    }

    stays_alike(laws, head, bindings.all_filled(tidy.arguments), bindings.all_filled(unsorted))
    alike_is_equal(
      laws,
      node(head, bindings.all_filled(tidy.arguments)),
      node(head, bindings.all_filled(template.arguments)),
    )
  }
}

proof fn subterms_can_be_filled(bindings: Bindings, tokens: [Token], at: Int) {
  require is_outline(tokens, tree_at(tokens, 0)), 0 <= at <= tokens.size
  decreases at
  claim if bindings.can_fill(tree_at(tokens, 0)) {
    every tree in trees_from(tokens, at) { bindings.can_fill(tree) }
  }

  if at > 0 { subterms_can_be_filled(bindings, tokens, at - 1) }
}

internal proof fn normal_keeps_variables(laws: Laws, bindings: Bindings, template: Tree) {
  require bindings.can_fill(normal(laws, template))
  claim bindings.can_fill(template)

  spec (head, unsorted) = (template.head, normal_arguments(laws, template.head, template.arguments))
  permutation_all(unsorted, normal(laws, template).arguments, each => bindings.can_fill(each))
  prove every i, each in template.arguments { bindings.can_fill(each) } by {
    spec (before, after) = (template.arguments[..i], template.arguments[i + 1..])
    prove template.arguments == before + [each] + after

    normal_keeps_variables(laws, bindings, each)
  }
}
