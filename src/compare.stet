// Finds every change between two listings.
import ./changes { Change, have_real_breaks }
import ./drafts { Draft }
import ./function_changes { function_changes }
import ./heirs { merge_heirs }
import ./new_parents { blame_new_parents }
import ./overrides { blame_broken_overrides }
import ./subtypes { Subtypes }
import ./type_changes { type_changes }
import ./usage { Break, Call, broadening_only_breaks_by_rivalry, loses_its_target, only_broadens }
import ./versions { Versions }

// The changes are sorted by name.
pub fn compare(versions: Versions) -> List<Change> {
  // Every example works with the old listing, and not with the new one.
  claim have_real_breaks(result, versions)

  // A listing compared with itself yields no changes.
  claim if versions.are_the_same() { result.size == 0 }

  // A function that's still reachable by its old name is never reported as removed.
  claim every change in result { change.removes_only_what_is_gone(versions) }

  subtypes = Subtypes.of(versions)
  var of_types = types_without_destinations(type_changes(versions, subtypes))
  has_broken_types = of_types.any(change => not change.is_harmless())
  var of_functions =
    drafts_without_destinations(function_changes(versions, subtypes, has_broken_types))
  blame_new_parents(edit of_types, edit of_functions, subtypes, versions)
  blame_broken_overrides(edit of_types, versions)
  var changes = of_types + merge_heirs(of_functions, versions)
  changes.sort_by(change => change.names[0][..])
  changes
}

// Accepting a broader type is safe for callers, unless another overload then competes for the call.
pub proof fn broader_types_are_safe(versions: Versions) {
  claim if compare(versions) returns changes {
    every change in changes, found in change.breaks {
      if found.example is :call(call) and only_broadens(call.callee, versions.old, versions.new) {
        loses_its_target(call, versions.old, versions.new)
          and versions.new.listed(call.callee).size > 1
      }
    }
  }

  prove every found: Break, call: Call {
    if found.is_real(versions.old, versions.new)
        and found.example == :call(call)
        and only_broadens(call.callee, versions.old, versions.new) {
      loses_its_target(call, versions.old, versions.new)
    }
  } by {
    broadening_only_breaks_by_rivalry(found, call, versions.old, versions.new)
  }
}

fn types_without_destinations(take changes: List<Change>) -> List<Change> {
  claim result.size <= old changes.size
  claim every kept in result {
    any change in old changes { only_lost_names(change, kept) }
  }

  destinations = Set.of(changes.filter_map(change => change.destination()))
  for edit change in changes { drop_destinations(edit change, destinations) }
  changes.retain(change => not change.names.is_empty())
  changes
}

fn drafts_without_destinations(take drafts: List<Draft>) -> List<Draft> {
  claim result.size <= old drafts.size
  claim every kept in result {
    any draft in old drafts {
      kept.captures == draft.captures and only_lost_names(draft.change, kept.change)
    }
  }

  destinations = Set.of(drafts.filter_map(draft => draft.change.destination()))
  for edit draft in drafts { drop_destinations(edit draft.change, destinations) }
  drafts.retain(draft => not draft.change.names.is_empty())
  drafts
}

// The place that something moved to isn't worth a line of its own.
fn drop_destinations(edit change: Change, destinations: Set<Text>) {
  claim only_lost_names(old change, change)

  if change.is_harmless() and change.details == [:added] {
    change.names.retain(name => not destinations.has(name))
  }
}

spec fn only_lost_names(was: Change, now: Change) -> Bool {
  identical(now, Change { ..was, names: now.names })
    and every name in now.names { was.names.has(name) }
}
