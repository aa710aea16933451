part of captures

internal spec fn Span.is_within(self, catalog: Catalog) -> Bool {
  catalog.nodes.get(Int(@owner)) is some(owner) and @start <= @end <= owner.arguments.size
}

internal spec fn Span.ids(self, catalog: Catalog) -> [Id] {
  if @is_within(catalog) { catalog.nodes[@owner].arguments[@start..@end] } else { [] }
}

internal spec fn Capture.ids(self, catalog: Catalog) -> [Id] {
  match self {
    :nothing => []
    :one(id) => [id]
    :span(span) => span.ids(catalog)
    :share(_, shares) => shares.current
  }
}

// The operator whose arguments were captured.
spec fn Capture.operator(self, catalog: Catalog) -> Head {
  match self {
    :span(span) => catalog.tree(span.owner).head
    :share(owner, _) => catalog.tree(owner).head
    :nothing | :one(_) => :atom("")
  }
}

// The value of a part that has this capture.
internal spec fn Capture.trees(self, part: Part, catalog: Catalog) -> [Tree] {
  trees = catalog.trees_of(@ids(catalog))
  if part.is_run() or trees.size == 1 { trees } else { [node(@operator(catalog), trees)] }
}

// Only a variable captures several arguments, and a single one only does if they form a group. Only
// a plain run captures none.
internal spec fn Capture.suits(self, part: Part, catalog: Catalog, laws: Laws) -> Bool {
  is_flexible = part.is_run() or (part.is_variable() and laws.ignores_grouping(@operator(catalog)))
  is_enough = part.head is :variable(_, :run) or @ids(catalog).size > 0
  match self {
    :nothing | :one(_) => true
    :span(_) => is_enough and (is_flexible or @ids(catalog).size == 1)
    :share(_, _) => is_enough and is_flexible
  }
}
