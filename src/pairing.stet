// Decides which new overload is the successor of which old one. This only shapes how changes are
// described. Whether code breaks doesn't depend on it.
import ./api { parameter_types }
import ./calls { Argument, mismatch }
import ./hierarchy { Hierarchy, converts_to_itself }
import ./listing { Function }
import ./types { Type }

// Each Int is an index among the old or the new overloads.
pub data Pairing { kept: List<(Int, Int)>, removed: List<Int>, added: List<Int> }

// The most alike are paired first. `types` is the new listing's.
pub fn pair_overloads(olds: [Function], news: [Function], types: Hierarchy) -> Pairing {
  // An overload is removed only if its name has fewer overloads than before.
  claim result.removed.size == max(olds.size - news.size, 0)
  claim result.added.size == max(news.size - olds.size, 0)
  claim result.kept.size == min(olds.size, news.size)

  // Overloads that haven't changed are each paired with themselves.
  spec is_unchanged = olds == news
    and types.is_sound()
    and every was in olds { types.knows_all_in(was) }
  claim if is_unchanged {
    every pair in result.kept { pair.0 == pair.1 }
  }

  // Two that alone have the same types are the most alike, so only the rest need scores.
  var removed = List.filled_by(olds.size, index => index)
  var added = List.filled_by(news.size, index => index)
  var kept = List<(Int, Int)>()
  for (was, now) in twins(olds, news, types) {
    invariant if is_unchanged {
      removed == added and every pair in kept { pair.0 == pair.1 }
    }

    (some(row), some(column)) = (removed.find(was), added.find(now)) else panic("it has one twin")
    kept.push((removed.remove(row), added.remove(column)))
  }

  rest = pair_by_likeness(removed.map(was => olds[was]), added.map(now => news[now]), types)
  Pairing {
    kept: (kept + rest.kept.map(((row, column)) => (removed[row], added[column]))).sorted(),
    removed: rest.removed.map(row => removed[row]),
    added: rest.added.map(column => added[column]),
  }
}

// Returns each old overload and new one that have parameter types which no other has.
fn twins(olds: [Function], news: [Function], types: Hierarchy) -> List<(Int, Int)> {
  claim if olds == news {
    every pair in result { pair.0 == pair.1 }
  }

  new_indexes = by_parameter_types(news, types)
  by_parameter_types(olds, types).filter_map((written, old_indexes) => {
    [was] = old_indexes else return none
    [now] = try new_indexes.get(written) else return none
    (was, now)
  })
}

fn by_parameter_types(overloads: [Function], types: Hierarchy) -> Map<List<Type>?, List<Int>> {
  List
    .filled_by(overloads.size, index => index)
    .group_by(index => parameter_types(overloads[index], types))
}

fn pair_by_likeness(olds: [Function], news: [Function], types: Hierarchy) -> Pairing {
  claim result.removed.size == max(olds.size - news.size, 0)
  claim result.added.size == max(news.size - olds.size, 0)
  claim result.kept.size == min(olds.size, news.size)

  spec is_unchanged = olds == news
    and types.is_sound()
    and every was in olds { types.knows_all_in(was) }
  claim if is_unchanged {
    every pair in result.kept { pair.0 == pair.1 }
  }

  scores = olds.map(was => news.map(now => likeness(was, now, types)))
  prove if is_unchanged { favors_itself(scores) }

  var removed = List.filled_by(olds.size, index => index)
  var added = List.filled_by(news.size, index => index)
  var kept = List<(Int, Int)>()
  while not removed.is_empty() and not added.is_empty() {
    invariant if is_unchanged {
      removed == added and every pair in kept { pair.0 == pair.1 }
    }

    (row, column) = most_alike(scores, removed, added)
    kept.push((removed.remove(row), added.remove(column)))
  }

  Pairing { kept, removed, added }
}

// No overload is more like another than either is like itself.
spec fn favors_itself(scores: [List<Likeness>]) -> Bool {
  every a, row in scores {
    row.size == scores.size and every b, score in row {
      b < scores[b].size and score <= row[a] and score <= scores[b][b]
    }
  }
}

// `best` pairs an overload with itself, and does as well as any of the first `count` would.
spec fn leads_diagonal(
  scores: [List<Likeness>],
  rows: [Int],
  best: (Int, Int),
  count: Int,
) -> Bool {
  best.0 == best.1 and 0 <= best.0 <= count and every at in 0..min(count, rows.size) {
    best.0 < rows.size and scores[rows[at]][rows[at]] <= scores[rows[best.0]][rows[best.0]]
  }
}

// Returns positions in `rows` and `columns`.
fn most_alike(scores: [List<Likeness>], rows: [Int], columns: [Int]) -> (Int, Int) {
  spec is_unchanged = rows == columns
    and favors_itself(scores)
    and every index in rows { 0 <= index < scores.size }
  claim if is_unchanged { result.0 == result.1 }

  var best = (0, 0)
  for row, was in rows {
    for column, now in columns {
      invariant if is_unchanged {
        leads_diagonal(scores, rows, best, if column > row { row + 1 } else { row })
      }

      if scores[was][now] > scores[rows[best.0]][columns[best.1]] { best = (row, column) }
    }
  }

  best
}

// Compared field by field. No overload is more like another than like itself.
data Likeness {
  has_same_types: Bool,
  carries_on: Bool,  // it has the same types, or takes all the calls
  shared: Int,
  closeness_in_size: Int,
  has_same_origin: Bool,
  is_spelled_alike: Bool,
}

Likeness is Ordered

// The most that a function can share with another.
spec fn own_share(function: Function) -> Int {
  function.parameters.count(each => each.label is not none) + 2 * function.parameters.size
}

fn likeness(was: Function, now: Function, types: Hierarchy) -> Likeness {
  claim result.shared <= min(own_share(was), own_share(now)) and result.closeness_in_size <= 0
  claim if was == now and types.is_sound() and types.knows_all_in(was) {
    result.has_same_types
      and result.carries_on
      and result.shared == own_share(was)
      and result.closeness_in_size == 0
      and result.has_same_origin
      and result.is_spelled_alike
  }

  spec is_unchanged = was == now and types.is_sound() and types.knows_all_in(was)
  spec labels = shared_labels(was, now)
  var same_types = 0, shared = shared_labels(was, now)
  for position, parameter in was.parameters {
    invariant if is_unchanged { same_types == position and shared == labels + 2 * position }

    prove if is_unchanged { types.is_convertible(parameter.type, parameter.type) } by {
      converts_to_itself(types, parameter.type)
    }

    other = now.parameters.get(position) else continue
    is_widened = types.converts(parameter.type, other.type)
    is_narrowed = types.converts(other.type, parameter.type)
    if is_widened { shared += 1 }
    if is_narrowed { shared += 1 }
    if is_widened and is_narrowed { same_types += 1 }
  }

  has_same_types = same_types == was.parameters.size and same_types == now.parameters.size
  Likeness {
    has_same_types,
    carries_on: has_same_types or takes_every_call(now, was, types),
    shared,
    closeness_in_size: -(was.parameters.size - now.parameters.size).abs(),
    has_same_origin: was.scope == now.scope and was.name == now.name,
    is_spelled_alike: was.has_parameters_of(now) and was.returns == now.returns,
  }
}

// For each count of arguments by position, it's enough to try the fullest call and the barest.
fn takes_every_call(now: Function, was: Function, types: Hierarchy) -> Bool {
  for positional in reverse 0..=was.parameters.size {
    var fullest = List<Argument>(), barest = List<Argument>()
    for position, parameter in was.parameters {
      is_positional = position < positional
      if not is_positional and parameter.label is none {
        // No call has this few by position, or fewer.
        if parameter.default is none { return true }
        continue
      }

      label = if is_positional { none } else { parameter.label }
      fullest.push(Argument { label, type: parameter.type })
      if is_positional or parameter.default is none {
        barest.push(Argument { label, type: parameter.type })
      }
    }

    if [fullest, barest].any(call => mismatch(now, call, types) is not none) { return false }
  }

  true
}

fn shared_labels(was: Function, now: Function) -> Int {
  claim result <= was.parameters.count(each => each.label is not none)
  claim result <= now.parameters.count(each => each.label is not none)
  claim if was == now {
    result == was.parameters.count(each => each.label is not none)
  }

  proof pigeonhole(
    was.parameters.filter(each => each.label is some(label) and now.position_of(label) is not none),
    each => each.label,
    now.parameters.filter(each => each.label is not none).map(each => each.label),
  )
  was.parameters.count(each => each.label is some(label) and now.position_of(label) is not none)
}
