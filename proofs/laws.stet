part of laws

spec fn flat_arguments(laws: Laws, operator: Head, arguments: [Tree]) -> [Tree] {
  arguments.flat_map(each => ungrouped(laws, operator, flattened(laws, each)))
}

// What `flat` will be, once the waiting trees have been given to the unfinished operators.
spec fn finished(laws: Laws, flat: [Mark], unfinished: [Unfinished], waiting: [Tree]) -> [Mark] {
  decreases unfinished.size

  last =
    unfinished.last() else return flat + all_written(waiting.map(each => flattened(laws, each)))
  if last.at >= flat.size or last.unread > waiting.size { return [] }
  mark = flat[last.at]
  added = flat_arguments(laws, mark.head, waiting[..last.unread])
  finished(
    laws,
    flat.with_item_at(last.at, Mark { ..mark, arity: mark.arity + added.size })
      + all_written(added),
    unfinished[..unfinished.size - 1],
    waiting[last.unread..],
  )
}

// The next tree is a group of the last operator's arguments.
proof fn opens_group(
  laws: Laws,
  flat: [Mark],
  outer: [Unfinished],
  was: Unfinished,
  now: Unfinished,
  waiting: [Tree],
) {
  require was.at < flat.size, 0 < was.unread <= waiting.size
  require waiting[0].head == flat[was.at].head and laws.ignores_grouping(waiting[0].head)
  require now.at == was.at and now.unread == was.unread - 1 + waiting[0].arguments.size

  spec later = waiting[0].arguments + waiting[1..]

  claim finished(laws, flat, outer + [now], later) == finished(laws, flat, outer + [was], waiting)

  spec head = waiting[0].head
  prove waiting[..was.unread] == [waiting[0]] + waiting[1..was.unread]
  prove later[..now.unread] == waiting[0].arguments + waiting[1..was.unread]
  prove flat_arguments(laws, head, later[..now.unread])
    == flat_arguments(laws, head, waiting[..was.unread])
}

// The next tree's token is written, and it becomes the last unfinished operator.
proof fn starts_tree(
  laws: Laws,
  flat: [Mark],
  outer: [Unfinished],
  new: Unfinished,
  waiting: [Tree],
) {
  require waiting.size > 0, new.at == flat.size, new.unread == waiting[0].arguments.size
  claim finished(
    laws,
    flat + [Mark { head: waiting[0].head, arity: 0 }],
    outer + [new],
    waiting[0].arguments + waiting[1..],
  ) == finished(laws, flat + written(flattened(laws, waiting[0])), outer, waiting[1..])

  spec head = waiting[0].head
  spec added = flat_arguments(laws, head, waiting[0].arguments)
  spec later = waiting[0].arguments + waiting[1..]
  prove later[..new.unread] == waiting[0].arguments and later[new.unread..] == waiting[1..]
  prove (flat + [Mark { head, arity: 0 }]).with_item_at(new.at, Mark { head, arity: added.size })
      + all_written(added)
    == flat + written(flattened(laws, waiting[0]))
}

// The next tree is one argument of the last operator.
proof fn adds_argument(
  laws: Laws,
  flat: [Mark],
  outer: [Unfinished],
  was: Unfinished,
  now: Unfinished,
  waiting: [Tree],
) {
  require was.at < flat.size, 0 < was.unread <= waiting.size
  require not (waiting[0].head == flat[was.at].head and laws.ignores_grouping(waiting[0].head))
  require now.at == was.at and now.unread == was.unread - 1

  spec mark = flat[was.at]
  spec longer = flat.with_item_at(was.at, Mark { ..mark, arity: mark.arity + 1 })
    + written(flattened(laws, waiting[0]))

  claim finished(laws, longer, outer + [now], waiting[1..])
    == finished(laws, flat, outer + [was], waiting)

  spec rest = flat_arguments(laws, mark.head, waiting[1..][..now.unread])
  spec all = flat_arguments(laws, mark.head, waiting[..was.unread])
  prove all == [flattened(laws, waiting[0])] + rest
}

proof fn nothing_is_unread(laws: Laws, flat: [Mark], unfinished: [Unfinished]) {
  require every each in unfinished { each.unread == 0 and each.at < flat.size }
  decreases unfinished.size
  claim finished(laws, flat, unfinished, []) == flat

  if unfinished.last() is some(last) {
    nothing_is_unread(laws, flat, unfinished[..unfinished.size - 1])
  }
}

proof fn drops_finished(laws: Laws, flat: [Mark], unfinished: [Unfinished], waiting: [Tree]) {
  require unfinished.last() is some(last) and last.unread == 0 and last.at < flat.size
  claim finished(laws, flat, unfinished[..unfinished.size - 1], waiting)
    == finished(laws, flat, unfinished, waiting)
}

// How far `flat_outline` has got with a tree.
spec fn is_under_way(
  laws: Laws,
  flat: [Token],
  unfinished: [Unfinished],
  waiting: [Tree],
  whole: Tree,
) -> Bool {
  opaque
  (every each in unfinished { each.at < flat.size })
    and unfinished.sum(each => each.unread) <= waiting.size
    and finished(laws, marks(flat), unfinished, waiting) == written(flattened(laws, whole))
}

proof fn skips_token(
  laws: Laws,
  flat: [Token],
  was: [Unfinished],
  now: [Unfinished],
  waiting: [Tree],
  whole: Tree,
) {
  require is_under_way(laws, flat, was, waiting, whole), waiting.size > 0, was.size > 0

  spec last = was.size - 1

  require was[last].unread > 0 and was[last].at < flat.size
  require waiting[0].head == flat[was[last].at].head and laws.ignores_grouping(waiting[0].head)
  require now.size == was.size and now[..last] == was[..last] and now[last].at == was[last].at
  require now[last].unread == was[last].unread - 1 + waiting[0].arguments.size

  claim is_under_way(laws, flat, now, waiting[0].arguments + waiting[1..], whole)

  opens_group(laws, marks(flat), was[..last], was[last], now[last], waiting)
}

proof fn writes_token(
  laws: Laws,
  flat: [Token],
  longer: [Token],
  was: [Unfinished],
  now: [Unfinished],
  waiting: [Tree],
  whole: Tree,
) {
  require is_under_way(laws, flat, was, waiting, whole), waiting.size > 0
  require now.size == was.size + 1 and now[was.size].at == flat.size
  require now[was.size].unread == waiting[0].arguments.size
  require longer.size == flat.size + 1
    and longer[flat.size].head == waiting[0].head
    and longer[flat.size].arity == 0
  require if was.last() is some(parent) {
    parent.at < flat.size
      and parent.unread > 0
      and not (waiting[0].head == flat[parent.at].head and laws.ignores_grouping(waiting[0].head))
      and now[..was.size - 1] == was[..was.size - 1]
      and now[was.size - 1].at == parent.at
      and now[was.size - 1].unread == parent.unread - 1
      and every i, token in flat {
        longer[i].head == token.head and longer[i].arity == token.arity + Int(i == parent.at)
      }
  } else {
    longer[..flat.size] == flat
  }

  claim is_under_way(laws, longer, now, waiting[0].arguments + waiting[1..], whole)

  spec start = marks(longer[..flat.size])
  prove now == now[..was.size] + [now[was.size]]
  prove marks(longer) == start + [Mark { head: waiting[0].head, arity: 0 }]
  starts_tree(laws, start, now[..was.size], now[was.size], waiting)
  if was.last() is some(parent) {
    spec last = was.size - 1
    prove was == was[..last] + [parent] and now[..was.size] == was[..last] + [now[last]]
    prove start == marks(flat)
      .with_item_at(parent.at, Mark { ..marks(flat)[parent.at], arity: flat[parent.at].arity + 1 })
    adds_argument(laws, marks(flat), was[..last], parent, now[last], waiting)
  } else {
    prove waiting == [waiting[0]] + waiting[1..]
  }
}
