// Copies the top of a stored term into a catalog of its own, for the machine to search.
//
// The order of a search's results follows a catalog's ids, so a term that has changed has to be
// numbered again. Numbering all of it would take a pass over it for each operator above a change.
// So an excerpt only has the arguments that the pattern could look at, and the other applications
// are cut off: each becomes a leaf, which keeps its place in the order.

import ./budget { Budget }
import ./catalog { Catalog, Id }
import ./laws { Laws }
import ./parts { Part, PartId }
import ./store { Store, TermId }
import ./term { Head }

// A path of operators down from the top of a term, by its position in `Reach.paths`.
type Path = Size

const empty_path = 0

// The applications whose arguments a pattern may look at.
internal type Reach {
  // For each path, the operators that it can go on by, and the paths that they make.
  paths: List<Map<Head, Path>> = [Map()],
}

internal fn Reach.new(parts: [Part], root: PartId) -> Reach {
  // A single variable that's under an associative operator may stand for a group. Wherever else it
  // appears, that group is one application, whose arguments are compared with it.
  var grouped_by = List<Set<Head>>.filled(parts.size, Set())
  for part in parts {
    if not part.is_associative { continue }
    for id in part.arguments {
      if parts[id].head is :variable(_, :single) { grouped_by[id].add(part.head) }
    }
  }

  var reach = Reach {}, waiting: List<(PartId, Path)> = [(root, empty_path)]
  while waiting.pop() is some((id, path)) {
    for operator in grouped_by[id] { _ = reach.extend(path, operator) }
    if parts[id].head is not :operator(_) { continue }
    inside = reach.extend(path, parts[id].head)
    for argument in parts[id].arguments { waiting.push((argument, inside)) }
  }

  reach
}

fn Reach.extend(edit self, path: Path, operator: Head) -> Path {
  if @paths[path].get(operator) is some(known) { return known }
  @paths.push(Map())
  @paths[path][operator] = @paths.size - 1
  @paths.size - 1
}

// Returns the subterms that are in reach. Each has the last path that led inside it, if any did.
fn Reach.subterms(self, store: Store, root: TermId, edit budget: Budget) -> Map<TermId, Path?> {
  var found = Map<TermId, Path?>(), waiting: List<(TermId, Path)> = [(root, empty_path)]
  while waiting.pop() is some((term, path)) {
    head = store.head(store.head_of(term))
    budget.spend(1)
    budget.spend_on_name(head)
    edit last = found.get_or_insert(term, none)
    if head is not :operator(_) { continue }
    inside = @paths[path].get(head) else continue
    if last == inside { continue }
    last = inside
    for argument in reverse store.arguments(term) { waiting.push((argument, inside)) }
  }

  found
}

// Returns the excerpt of a normal form, and the term that each of its ids stands for.
internal fn Reach.excerpt(
  self,
  store: Store,
  root: TermId,
  laws: Laws,
  edit budget: Budget,
) -> (Catalog, Set<TermId>) {
  claim result.0.has_sorted_arguments(laws)

  subterms = @subterms(store, root, edit budget)
  var sorted = subterms.keys()
  store.sort(edit sorted, edit budget)

  terms = Set.of(sorted)
  var catalog = Catalog.excerpt(store.cost(root))
  for term in terms {
    head = store.head(store.head_of(term))
    if head is :operator(_) and subterms[term] is none {
      catalog.push_leaf(store.height(term))
    } else {
      arguments = store.arguments(term).map(argument => id_of(argument, terms, catalog))

      // allow(slow-guard): it costs no more than making the list did.
      catalog.push(head, arguments, laws)
    }
  }

  (catalog, terms)
}

// Returns a term's id in a catalog whose ids stand for these terms.
internal fn id_of(term: TermId, terms: Set<TermId>, catalog: Catalog) -> Id {
  Id.at(catalog.nodes, terms.position(term) else panic("the catalog was made to have this term"))
}
