// An heir that has overloads of its own is compared apart from its parent, since they can decide
// what breaks. This lists an inherited method's change once, for all those that it comes out alike
// for.
import ./acceptances { Kind }
import ./changes { Change, Detail, Subject, are_real, have_real_breaks }
import ./review { kind_of }
import ./shown { is_shown_for_heir }
import ./versions { Versions }

// Changes with the same outcome are to one method, and need the same acceptances but for the names.
data Outcome { declared_as: List<Text>, subject: Subject, details: List<Detail>, kinds: List<Kind> }

pub fn merge_heirs(take changes: List<Change>, versions: Versions) -> List<Change> {
  proved require have_real_breaks(changes, versions)
  proved require every change in changes { change.removes_only_what_is_gone(versions) }
  claim have_real_breaks(result, versions)
  claim every change in result { change.removes_only_what_is_gone(versions) }
  claim result.size <= old changes.size

  groups = by_outcome(changes)
  var merged = List<Change>()
  for change in take changes {
    group = groups.get(outcome(change)) else []
    if group.size < 2 {
      merged.push(change)
    } else if group[0].names == change.names {
      merged.push(as_one(group, versions))
    }
  }

  merged
}

// Groups the changes to methods. The type that declares one comes first.
fn by_outcome(changes: [Change]) -> Map<Outcome, List<Change>> {
  claim every key, group in result {
    every change in group {
      changes.has(change) and change.subject == key.subject and change.details == key.details
    }
  }

  changes
    .filter(change => not change.declared_as.is_empty())
    .sorted_by(change => (not change.declared_as.has(change.names[0]), change.names[0][..]))
    .group_by(outcome)
}

fn outcome(change: Change) -> Outcome {
  Outcome {
    declared_as: change.declared_as,
    subject: change.subject,
    details: change.details,
    kinds: Kind.all.filter(kind => change.breaks.any(found => kind_of(found) == kind)),
  }
}

// It has the first change's examples, and each of the others' that shows something more.
fn as_one(group: [Change], versions: Versions) -> Change {
  proved require have_real_breaks(group, versions)
  proved require every change in group {
    change.removes_only_what_is_gone(versions)
      and (change.subject, change.details) == (group[0].subject, group[0].details)
  }

  claim are_real(result.breaks, result.captures, versions)
  claim result.removes_only_what_is_gone(versions)

  var breaks = copy group[0].breaks
  for change in group[1..] {
    for found in change.breaks {
      if not is_shown_for_heir(found, breaks, versions) { breaks.push(found) }
    }
  }

  names = group.flat_map(change => change.names)
  Change { ..group[0], names: [names[0]] + names[1..].sorted(), breaks }
}
