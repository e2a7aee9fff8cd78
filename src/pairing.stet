// Decides which new overload is the successor of which old one. This only shapes how changes are
// described. Whether code breaks doesn't depend on it.
import ./hierarchy { Hierarchy }
import ./listing { Function }

// Each Int is an index among the old or the new overloads.
pub data Pairing { kept: List<(Int, Int)>, removed: List<Int>, added: List<Int> }

// The most alike are paired first. `types` is the new listing's.
pub fn pair_overloads(olds: [Function], news: [Function], types: Hierarchy) -> Pairing {
  // An overload is removed only if its name has fewer overloads than before.
  claim result.removed.size == max(olds.size - news.size, 0)
  claim result.added.size == max(news.size - olds.size, 0)
  claim result.kept.size == min(olds.size, news.size)

  scores = olds.map(was => news.map(now => likeness(was, now, types)))
  var removed = List.filled_by(olds.size, index => index)
  var added = List.filled_by(news.size, index => index)
  var kept = List<(Int, Int)>()
  while not removed.is_empty() and not added.is_empty() {
    (row, column) = most_alike(scores, removed, added)
    kept.push((removed.remove(row), added.remove(column)))
  }

  Pairing { kept: kept.sorted(), removed, added }
}

// Returns positions in `rows` and `columns`.
fn most_alike(scores: [List<Likeness>], rows: [Int], columns: [Int]) -> (Int, Int) {
  var best = (0, 0)
  for row, was in rows {
    for column, now in columns {
      if scores[was][now] > scores[rows[best.0]][columns[best.1]] { best = (row, column) }
    }
  }

  best
}

// Compared field by field. No overload is more like another than like itself.
data Likeness { has_same_types: Bool, shared: Int, closeness_in_size: Int, has_same_origin: Bool }

Likeness is Ordered

fn likeness(was: Function, now: Function, types: Hierarchy) -> Likeness {
  var same_types = 0, shared = 0
  for position, parameter in was.parameters {
    if parameter.label is some(label) and now.position_of(label) is not none { shared += 1 }
    other = now.parameters.get(position) else continue
    is_widened = types.converts(parameter.type, other.type)
    is_narrowed = types.converts(other.type, parameter.type)
    if is_widened { shared += 1 }
    if is_narrowed { shared += 1 }
    if is_widened and is_narrowed { same_types += 1 }
  }

  Likeness {
    has_same_types: same_types == was.parameters.size and same_types == now.parameters.size,
    shared,
    closeness_in_size: -(was.parameters.size - now.parameters.size).abs(),
    has_same_origin: was.scope == now.scope and was.name == now.name,
  }
}
