// Finds every change between two listings.
import ./changes { Change, have_real_breaks }
import ./function_changes { function_changes }
import ./heirs { merge_heirs }
import ./new_parents { blame_new_parents }
import ./overrides { blame_broken_overrides }
import ./subtypes { Subtypes }
import ./type_changes { type_changes }
import ./usage { Break, Call, broadening_only_breaks_by_rivalry, loses_its_target, only_broadens }
import ./versions { Versions }

// The changes are sorted by name.
pub fn compare(versions: Versions) -> List<Change> {
  // Every example works with the old listing, and not with the new one.
  claim have_real_breaks(result, versions)

  // A listing compared with itself yields no changes.
  claim if versions.are_the_same() { result.size == 0 }

  // A function that's still reachable by its old name is never reported as removed.
  claim every change in result { change.removes_only_what_is_gone(versions) }

  subtypes = Subtypes.of(versions)
  var of_types = without_destinations(type_changes(versions, subtypes))
  has_broken_types = of_types.any(change => not change.is_harmless())
  var of_functions = without_destinations(function_changes(versions, subtypes, has_broken_types))
  blame_new_parents(edit of_types, edit of_functions, subtypes, versions)
  blame_broken_overrides(edit of_types, versions)
  var changes = of_types + merge_heirs(of_functions, versions)
  changes.sort_by(change => change.names[0][..])
  changes
}

// Accepting a broader type is safe for callers, unless another overload then competes for the call.
pub proof fn broader_types_are_safe(versions: Versions) {
  claim if compare(versions) returns changes {
    every change in changes, found in change.breaks {
      if found.example is :call(call) and only_broadens(call.callee, versions.old, versions.new) {
        loses_its_target(call, versions.old, versions.new)
          and versions.new.listed(call.callee).size > 1
      }
    }
  }

  prove every found: Break, call: Call {
    if found.is_real(versions.old, versions.new)
        and found.example == :call(call)
        and only_broadens(call.callee, versions.old, versions.new) {
      loses_its_target(call, versions.old, versions.new)
    }
  } by {
    broadening_only_breaks_by_rivalry(found, call, versions.old, versions.new)
  }
}

// The place that something moved to isn't worth a line of its own.
fn without_destinations(take changes: List<Change>) -> List<Change> {
  claim result.size <= old changes.size
  claim every kept in result {
    any change in old changes {
      identical(kept, Change { ..change, names: kept.names })
        and every name in kept.names { change.names.has(name) }
    }
  }

  var destinations = Set<Text>()
  for change in changes {
    for detail in change.details {
      if detail is :moved(to) { destinations.add(to) }
    }
  }

  for edit change in changes {
    if change.is_harmless() and change.details == [:added] {
      change.names.retain(name => not destinations.has(name))
    }
  }

  changes.retain(change => not change.names.is_empty())
  changes
}
