// Finds every change between two listings.
import ./changes { Change }
import ./type_changes { type_changes }
import ./versions { Versions }

// The changes are sorted by name.
pub fn compare(versions: Versions) -> List<Change> {
  var changes = without_destinations(type_changes(versions))
  changes.sort_by(change => change.name[..])
  changes
}

// The place that something moved to isn't worth a line of its own.
fn without_destinations(take changes: List<Change>) -> List<Change> {
  var destinations = Set<(Str, Text)>()
  for change in changes {
    for detail in change.details {
      if detail is :moved(to) { destinations.add((change.subject.keyword, to)) }
    }
  }

  changes.filter(change => {
    not (change.details == [:added] and destinations.has((change.subject.keyword, change.name)))
  })
}
