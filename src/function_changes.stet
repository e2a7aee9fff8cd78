// Changes to functions and methods. Each pair of overloads is one change, and each call or
// implementer that breaks is put down to the change that caused it.
import ./api { Callee }
import ./callees { callee_groups, have_as_many_overloads }
import ./changes { Change }
import ./drafts { Callable, Draft, are_all_real }
import ./family { Family, Pair }
import ./implementers { try_implementations }
import ./search { search_calls }
import ./subtypes { Subtypes }
import ./usage { none_is_real_by_itself }
import ./versions { Versions }

pub fn function_changes(
  versions: Versions,
  subtypes: Subtypes,
  has_broken_types: Bool,
) -> List<Draft> {
  claim are_all_real(result, versions)
  claim every draft in result { draft.change.removes_only_what_is_gone(versions) }
  claim if versions.are_the_same() { result.size == 0 }

  callee_groups(versions).flat_map(callees => {
    changes_in_family(callees, versions, subtypes, has_broken_types)
  })
}

fn changes_in_family(
  callees: [Callee],
  versions: Versions,
  subtypes: Subtypes,
  has_broken_types: Bool,
) -> List<Draft> {
  proved require have_as_many_overloads(callees, versions)
  claim are_all_real(result, versions)
  claim every draft in result { draft.change.removes_only_what_is_gone(versions) }
  claim if versions.are_the_same() { result.size == 0 }

  var family = Family.of(callees, versions)
  affected = family.affected(subtypes)
  if affected.is_empty() { return [] }

  search_calls(edit family, affected, subtypes, has_broken_types)
  try_implementations(edit family, affected)
  drafts_of(family)
}

fn drafts_of(family: Family) -> List<Draft> {
  claim are_all_real(result, family.versions)
  claim every draft in result { draft.change.removes_only_what_is_gone(family.versions) }
  claim if family.versions.are_the_same() { result.size == 0 }

  prove every pair in family.pairs {
    if family.versions.are_the_same() { pair.breaks.size == 0 }
  } by {
    if pair.breaks.size > 0 { none_is_real_by_itself(pair.breaks[0], family.versions.old) }
  }

  family.pairs
    .filter(pair => not pair.details.is_empty() or not pair.breaks.is_empty())
    .map(pair => {
      function = match (pair.was, pair.now) {
        (some(was), _) => family.olds[was]
        (none, now) => family.news[now else panic("a pair has an overload")]
      }

      change = Change {
        subject: :function(function.parameter_list()),
        names: family.callees.map(callee => callee.full_name()),
        details: if pair.details.is_empty() { [:types_changed] } else { pair.details },
        breaks: pair.breaks,
      }

      Draft { change, captures: pair.captures, callable: callable_of(family, pair) }
    })
}

fn callable_of(family: Family, pair: Pair) -> Callable {
  if family.callees[0].receiver is none { return :function }

  declared_as = [
    pair.was.map(was => family.olds[was].full_name()),
    pair.now.map(now => family.news[now].full_name()),
  ]

  :method(declared_as.filter_map(name => name))
}
