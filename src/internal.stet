// Leaves out the changes that concern only internal names. A heading alone can't tell which those
// are, since a break that's listed under an internal name may stop code that never spells it.
import ./changes { Change }
import ./listing { scope_of }
import ./surface { Surface, is_internal, is_public_parent }
import ./versions { Versions }

pub fn public_changes(take changes: List<Change>, versions: Versions) -> List<Change> {
  surface = Surface.of(versions)
  changes.retain(change => {
    has_public_name(change) or method_breaks_public_code(change, surface, versions)
  })

  changes
}

// The place that something moved to has no line of its own, so it counts as one of the names.
fn has_public_name(change: Change) -> Bool {
  change.names.any(name => not is_internal(name))
    or change.details.any(detail => detail is :moved(to) and not is_internal(to))
}

// A caller needn't spell the type of a value that it's handed, and an implementer has no say in
// which methods are required.
fn method_breaks_public_code(change: Change, surface: Surface, versions: Versions) -> Bool {
  change.breaks.any(found => match found.example {
    :call(call) => call.callee.receiver is not none
      and not is_internal(call.callee.name)
      and change.names.any(name => surface.held.has(scope_of(name)))
    :implementation(implementation) => implementation.methods.all(each => each.role == :required)
      and change.names.any(name => is_public_parent(scope_of(name), versions))
    :mention(_) | :conversion(..) | :heir(_) => false
  })
}
