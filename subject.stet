// A flat subject with its arguments in the order that they were written, for replacing a portion.

import ./catalog { Id }
import ./laws { Laws }
import ./term { Term, Token, from_outline }

// A subterm's position in the outline.
internal type Place = Size

internal type Subject {
  laws: Laws,
  tokens: List<Token>,
  // For the subterm at each place, its id and where its outline ends.
  internal readonly ids: List<Id>,
  ends: List<Place>,
}

internal fn Subject.new(take laws: Laws, take tokens: List<Token>, take ids: List<Id>) -> Subject {
  var ends = List<Place>.filled(tokens.size, 0)
  for place, token in reverse tokens {
    var end = place + 1
    for _ in 0..token.arity { end = ends[end] }
    ends[place] = end
  }

  Subject { laws, tokens, ids, ends }
}

internal fn Subject.arguments(self, place: Place) -> List<Place> {
  var places = List<Place>(), next = place + 1
  while next < @ends[place] {
    places.push(next)
    next = @ends[next]
  }

  places
}

// Returns the places from the outside in and from left to right. Where a commutative operator has
// equal arguments, replacing in any of them comes to the same thing, so only the first is entered.
internal fn Subject.distinct_places(self) -> List<Place> {
  var places = List<Place>(), waiting: List<Place> = [0]
  while waiting.pop() is some(place) {
    places.push(place)
    var arguments = @arguments(place)
    if @laws.ignores_order(@tokens[place].head) {
      var seen = Set<Id>()
      arguments.retain(argument => seen.add(@ids[argument]))
    }

    for argument in reverse arguments { waiting.push(argument) }
  }

  places
}

fn Subject.outline(self, place: Place) -> [Token] { @tokens[place..@ends[place]] }

// Some of an operator's arguments, by their positions among them, in increasing order.
internal type Group = List<Size>
  where not it.is_empty() and every i in 1..it.size { it[i - 1] < it[i] }

// Returns the subterm at a place, or with a group, just those of its arguments.
internal fn Subject.term(self, place: Place, group: Group?) -> Term {
  positions = group else return from_outline(@outline(place))
  arguments = @arguments(place)
  @tokens[place].head.with_arguments(positions.map(at => from_outline(@outline(arguments[at]))))
}

// Returns the whole subject, with a replacement for what `term` returns.
internal fn Subject.replace(self, place: Place, group: Group?, replacement: Term) -> Term {
  var tokens = copy @tokens[..place]
  if group is some(positions) {
    arguments = replace_group(@arguments(place), positions)
    tokens.push(Token { head: @tokens[place].head, arity: arguments.size })
    for argument in arguments {
      if argument is some(kept) {
        tokens.extend(@outline(kept))
      } else {
        tokens.append(replacement.outline())
      }
    }
  } else {
    tokens.append(replacement.outline())
  }

  tokens.extend(@tokens[@ends[place]..])
  from_outline(@laws.flat_outline(tokens))
}

// Returns the arguments without those in the group, and with a none where the first of those was.
fn replace_group(arguments: [Place], group: Group) -> List<Place?> {
  claim result
    == range_list(0, arguments.size)
      .filter(at => at == group[0] or not group.has(at))
      .map(at => if at == group[0] { none } else { arguments.get(at) })

  var kept = List<Place?>(), passed = 0
  for at, argument in arguments {
    invariant every i in 0..group.size { (i < passed) == (group[i] < at) }

    if group.get(passed) == at {
      if passed == 0 { kept.push(none) }
      passed += 1
    } else {
      kept.push(argument)
    }
  }

  kept
}
