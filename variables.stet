// Checks how a pattern or a replacement uses its variables.

import ./bindings { BadVariable }
import ./parts { has_one_kind_per_name }
import ./term { Kind, Token }

// Fails if the whole term is a run, or if one name is used for two kinds of variable.
internal fn variable_kinds(outline: [Token]) -> Map<Text, Kind> fails BadVariable {
  claim if succeeds {
    has_one_kind_per_name(outline)
      and outline.first()?.head is not some(:variable(_, :run | :nonempty_run))
  }

  var kinds = Map<Text, Kind>()
  for at, token in outline {
    invariant every earlier in outline[..at] {
      if earlier.head is :variable(name, kind) { kinds.get(name) == kind }
    }

    :variable(name, kind) = token.head else continue
    if at == 0 and kind.is_run() { fail :run_at_top(name) }
    if kinds.get_or_insert(name, kind) != kind { fail :wrong_kind(name) }
  }

  kinds
}
