// Changes to functions and methods. Each pair of overloads is one change, and each call or
// implementer that breaks is put down to the change that caused it.
import ./api { Callee }
import ./callees { callee_groups, have_as_many_overloads }
import ./changes { Change, have_real_breaks }
import ./family { Family, Pair }
import ./implementers { try_implementations }
import ./search { search_calls }
import ./subtypes { Subtypes }
import ./usage { none_is_real_by_itself }
import ./versions { Versions }

pub fn function_changes(
  versions: Versions,
  subtypes: Subtypes,
  has_broken_types: Bool,
) -> List<Change> {
  claim have_real_breaks(result, versions)
  claim every change in result { change.removes_only_what_is_gone(versions) }
  claim if versions.are_the_same() { result.size == 0 }

  callee_groups(versions).flat_map(callees => {
    changes_in_family(callees, versions, subtypes, has_broken_types)
  })
}

fn changes_in_family(
  callees: [Callee],
  versions: Versions,
  subtypes: Subtypes,
  has_broken_types: Bool,
) -> List<Change> {
  proved require have_as_many_overloads(callees, versions)
  claim have_real_breaks(result, versions)
  claim every change in result { change.removes_only_what_is_gone(versions) }
  claim if versions.are_the_same() { result.size == 0 }

  var family = Family.of(callees, versions)
  affected = family.affected(subtypes)
  if affected.is_empty() { return [] }

  search_calls(edit family, affected, subtypes, has_broken_types)
  try_implementations(edit family, affected)
  changes_of(family)
}

fn changes_of(family: Family) -> List<Change> {
  claim have_real_breaks(result, family.versions)
  claim every change in result { change.removes_only_what_is_gone(family.versions) }
  claim if family.versions.are_the_same() { result.size == 0 }

  prove every pair in family.pairs {
    if family.versions.are_the_same() { pair.breaks.size == 0 }
  } by {
    if pair.breaks.size > 0 { none_is_real_by_itself(pair.breaks[0], family.versions.old) }
  }

  family.pairs
    .filter(pair => not pair.details.is_empty() or not pair.breaks.is_empty())
    .map(pair => {
      function = match (pair.was, pair.now) {
        (some(was), _) => family.olds[was]
        (none, now) => family.news[now else panic("a pair has an overload")]
      }

      Change {
        subject: :function(function.parameter_list()),
        names: family.callees.map(callee => callee.full_name()),
        details: if pair.details.is_empty() { [:types_changed] } else { pair.details },
        breaks: pair.breaks,
        captures: pair.captures,
        declared_as: if family.callees[0].receiver is none {
          []
        } else {
          declared_names(family, pair)
        },
      }
    })
}

fn declared_names(family: Family, pair: Pair) -> List<Text> {
  [
    pair.was.map(was => family.olds[was].full_name()),
    pair.now.map(now => family.news[now].full_name()),
  ].filter_map(name => name)
}
