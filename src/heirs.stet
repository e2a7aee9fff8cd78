// An heir that has overloads of its own is compared apart from its parent, since they can decide
// what breaks. This lists an inherited method's change once, for all those that it comes out alike
// for.
import ./acceptances { Kind }
import ./changes { Change, Detail, Subject, are_real, have_real_breaks }
import ./drafts { Callable, Draft, are_all_real }
import ./review { kind_of }
import ./shown { is_shown_for_heir }
import ./versions { Versions }

// Changes with the same outcome are to one method, and need the same acceptances but for the names.
data Outcome { callable: Callable, subject: Subject, details: List<Detail>, kinds: List<Kind> }

pub fn merge_heirs(take drafts: List<Draft>, versions: Versions) -> List<Change> {
  proved require are_all_real(drafts, versions)
  proved require every draft in drafts { draft.change.removes_only_what_is_gone(versions) }
  claim have_real_breaks(result, versions)
  claim every change in result { change.removes_only_what_is_gone(versions) }
  claim result.size <= old drafts.size

  groups = by_outcome(drafts)
  var merged = List<Change>()
  for draft in take drafts {
    group = groups.get(outcome(draft)) else []
    if group.size < 2 {
      merged.push(draft.change)
    } else if group[0].change.names == draft.change.names {
      merged.push(as_one(group, versions))
    }
  }

  merged
}

// Groups the changes to methods. The type that declares one comes first.
fn by_outcome(drafts: [Draft]) -> Map<Outcome, List<Draft>> {
  claim every key, group in result {
    every draft in group {
      drafts.has(draft)
        and draft.change.subject == key.subject
        and draft.change.details == key.details
    }
  }

  drafts
    .filter(draft => draft.callable is :method(_))
    .sorted_by(draft => (not is_for_declaring_type(draft), draft.change.names[0][..]))
    .group_by(outcome)
}

fn is_for_declaring_type(draft: Draft) -> Bool {
  draft.callable is :method(declared_as) and declared_as.has(draft.change.names[0])
}

fn outcome(draft: Draft) -> Outcome {
  change = draft.change
  Outcome {
    callable: draft.callable,
    subject: change.subject,
    details: change.details,
    kinds: Kind.all.filter(kind => change.breaks.any(found => kind_of(found) == kind)),
  }
}

// It has the first change's examples, and each of the others' that shows something more.
fn as_one(group: [Draft], versions: Versions) -> Change {
  proved require are_all_real(group, versions)
  proved require every draft in group {
    draft.change.removes_only_what_is_gone(versions)
      and draft.change.subject == group[0].change.subject
      and draft.change.details == group[0].change.details
  }

  claim are_real(result.breaks, versions)
  claim result.removes_only_what_is_gone(versions)

  var breaks = copy group[0].change.breaks
  for draft in group[1..] {
    for found in draft.change.breaks {
      if not is_shown_for_heir(found, breaks, versions) { breaks.push(found) }
    }
  }

  names = group.flat_map(draft => draft.change.names)
  Change { ..group[0].change, names: [names[0]] + names[1..].sorted(), breaks }
}
