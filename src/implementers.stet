// Tries the implementers that a change to a method may break. overrides.stet has those that a
// change to a type may.
import ./api { parameter_types }
import ./family { Family, Pair }
import ./listing { Function }
import ./usage { Implementation }

pub fn try_implementations(edit family: Family, affected: [Pair]) {
  // A type that's no longer open has a change of its own.
  parent = family.callees.filter_map(callee => callee.receiver).first_where(receiver => {
    family.versions.old.types.is_open(receiver) and family.versions.new.types.is_open(receiver)
  }) else return

  for methods in take attempts_for(family, affected) {
    implementation = Implementation { parent, name: family.callees[0].name, methods }
    for found in family.breaks_in(:implementation(implementation)) {
      culprit = match found.problem {
        :overrides_nothing(written) => family.pair_with_old(written)
        :written_twice(a, b) => family.pair_with_old(if has_a_twin(family, a) { b } else { a })
        problem => family.pair_with_new(problem.contenders()[0])
      }

      family.record(culprit, found)
    }
  }
}

// Returns the methods of an implementer that writes only the required overloads, and of one for
// each that it may add, if that's affected or now has the same types as one that is.
fn attempts_for(family: Family, affected: [Pair]) -> List<List<Function>> {
  olds = family.olds
  types = family.versions.new.types
  required = olds.filter(method => method.role == :required)
  provided = olds.filter(method => method.role == :provided)
  var attempts: List<List<Function>> = [required]
  at_risk = Set.of(affected.filter_map(pair => parameter_types(olds[try pair.was], types)))
  for method in provided {
    if parameter_types(method, types) is some(own) and not at_risk.has(own) { continue }
    attempts.push(required + [method])
  }

  // Overloads whose types have become the same only clash if they're written together.
  for shared, alike in provided.group_by(method => parameter_types(method, types)) {
    if shared is not none and alike.size > 1 { attempts.push(required + alike) }
  }

  attempts
}

// Whether an old overload is paired with a new one that has the same parameter types.
fn has_a_twin(family: Family, was: Function) -> Bool {
  types = family.versions.new.types
  family.pairs[family.pair_with_old(was)].now is some(now)
    and parameter_types(family.news[now], types) == parameter_types(was, types)
}
