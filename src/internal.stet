// Leaves out the changes that concern only internal names.
import ./changes { Change }

pub fn public_changes(take changes: List<Change>) -> List<Change> {
  changes.retain(has_public_name)
  changes
}

fn is_internal(name: Str) -> Bool { name.starts_with("_") or name.contains("._") }

// The place that something moved to has no line of its own, so it counts as one of the names.
fn has_public_name(change: Change) -> Bool {
  change.names.any(name => not is_internal(name))
    or change.details.any(detail => detail is :moved(to) and not is_internal(to))
}
