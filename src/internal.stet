// Leaves out the changes that concern only internal names. A heading alone can't tell which those
// are, since a break that's listed under an internal name may stop code that never spells it.
import ./acceptances { Signoff }
import ./changes { Change }
import ./listing { scope_of }
import ./new_parents { heirs_of, new_parent }
import ./review { Review }
import ./subtypes { Subtypes }
import ./surface { Surface, Title, is_internal, is_public_parent }
import ./types { Type }
import ./usage { Break, Implementation }
import ./versions { Versions }

type Sieve {
  versions: read Versions,
  subtypes: Subtypes,
  surface: Surface,
  losses: List<Loss>,
  broken: Set<Title>,  // These are listed as breaking callers.
}

// The old declared type `heir` no longer converts to these, and public code may rely on that.
data Loss { heir: Text, ancestors: Set<Text> }

pub fn public_changes(take changes: List<Change>, versions: Versions) -> List<Change> {
  // The changes that stay are as they were, and in the same order.
  claim every change in result { (old changes).has(change) }
  claim result == (old changes).filter(change => result.has(change))

  // A change with a public name always stays, so without internal names they all do.
  claim every change in old changes {
    if is_named_publicly(change) { result.has(change) }
  }

  claim if every change in old changes { is_named_publicly(change) } { result == old changes }

  sieve = Sieve.of(changes, versions)
  changes.retain(change => has_public_name(change) or sieve.reaches_public_code(change))
  changes
}

spec fn is_named_publicly(change: Change) -> Bool {
  any name in change.names { not is_internal(name) }
}

// A check that passes without --public also passes with it, with the same acceptances.
pub proof fn leaving_out_fails_no_check(changes: [Change], versions: Versions, file: [Signoff]) {
  claim if Review.of(changes, file) returns whole
      and public_changes(changes, versions) returns shown
      and Review.of(shown, file) returns narrowed
      and whole.passes() {
    narrowed.passes()
  }
}

// The place that something moved to has no line of its own, so it counts as one of the names.
fn has_public_name(change: Change) -> Bool {
  change.names.any(name => not is_internal(name))
    or (change.destination() is some(to) and not is_internal(to))
}

fn Sieve.of(changes: [Change], versions: Versions) -> Sieve {
  from versions

  surface = Surface.of(versions)
  losses = surface.given.filter_map(name => loss_of(name, surface, versions))
  var broken = Set<Title>()
  for change in changes {
    if change.breaks_for(:callers).is_empty() { continue }
    for name in change.names { broken.add(Title { name, subject: change.subject }) }
  }

  Sieve { versions, subtypes: Subtypes.of(versions), surface, losses, broken }
}

fn loss_of(name: Text, surface: Surface, versions: Versions) -> Loss? {
  heir = versions.old_core(:named(name))
  if versions.surviving_name(heir) != name { return none }

  ancestors = versions.old.types.declared[heir].ancestors.filter(ancestor => {
    versions.surviving_name(ancestor) is some(surviving)
      and surface.wanted.has(surviving)
      and not versions.new.types.converts(:named(name), :named(surviving))
  })

  if ancestors.is_empty() { none } else { Loss { heir, ancestors } }
}

fn Sieve.reaches_public_code(self, change: Change) -> Bool {
  if change.subject != :type { return @stops_public_use_of_method(change) }

  name = change.names[0]
  if change.details is [:added] { return false }
  if change.details is [:removed] { return @may_hide_calls(name) }
  if @subtypes.is_redefined(name) { return @relies_on_old_meaning(name) }
  @surface.named.has(name)
    or change.lost_types().any(lost => @relies_on_ancestor(name, lost))
    or @new_parent_stops_public_code(change)
}

// A caller needn't spell the type of a value that it's handed, and an implementer has no say in
// which methods are required.
fn Sieve.stops_public_use_of_method(self, change: Change) -> Bool {
  change.breaks.any(found => match found.example {
    :call(call) => call.callee.receiver is not none
      and not is_internal(call.callee.name)
      and change.names.any(name => @surface.held.has(scope_of(name)))
    :implementation(implementation) => is_forced(implementation)
      and change.names.any(name => is_public_parent(scope_of(name), @versions))
    :mention(_) | :conversion(..) | :heir(_) => false
  })
}

// An alias may be widened if it's only taken, and narrowed if it's only returned.
fn Sieve.relies_on_old_meaning(self, name: Text) -> Bool {
  (alias, types) = (Type.named(name), @versions.new.types)
  was = @versions.without_aliases(alias)
  (@surface.wanted.has(name) and not types.converts(was, alias))
    or (@surface.given.has(name) and not types.converts(alias, was))
}

// A lost parent is listed for the type that lost it, and not for its heirs.
fn Sieve.relies_on_ancestor(self, name: Text, lost: Type) -> Bool {
  declared = @versions.old.types.declared
  (own, further) = (@versions.old_core(:named(name)), declared[@versions.old_core(lost)].ancestors)
  @losses.any(loss => declared[loss.heir].ancestors.has(own) and further.has_any(loss.ancestors))
}

// A call that a gone type had a part in is left to its removal, even if it now runs into another
// overload. That does no harm if its old target has a break of its own.
fn Sieve.may_hide_calls(self, name: Text) -> Bool {
  @surface.contested.get(name) is some(titles) and titles.any(title => not @broken.has(title))
}

// An example stands for the same code with each of the type's heirs, and by any of the function's
// names. One that gets another default may be the only one that's shown for its function.
fn Sieve.new_parent_stops_public_code(self, change: Change) -> Bool {
  if change.is_harmless() or new_parent(change) is none { return false }

  heirs = heirs_of(change, @subtypes, @versions)
  is_met = @surface.wanted.has(change.names[0]) and change.details is [:stands_for(..)]
    or heirs.any(heir => @surface.held.has(heir))
  change.breaks.any(found => match found.example {
    :call(_) => (is_met
        or found.shows_other_default(@versions.old, @versions.new)
        or @may_swap_for_none(found, change.names[0]))
      and found.problem.contenders().any(function => @surface.callable.has(function.at))
    :implementation(implementation) => heirs.any(heir => is_public_parent(heir, @versions))
      and (not is_internal(implementation.name) or is_forced(implementation))
    :mention(_) | :conversion(..) | :heir(_) => false
  })
}

// Public code can pass `none` for an optional, though it has no value of the type or its heirs.
fn Sieve.may_swap_for_none(self, found: Break, name: Text) -> Bool {
  types = @versions.new.types
  found.problem is :other_parameter(target, ..) and target.parameters.any(parameter => {
    types.converts(:none_literal, parameter.type)
      and types.declared_core(parameter.type) is some(core)
      and types.converts(:named(core), :named(name))
  })
}

fn is_forced(implementation: Implementation) -> Bool {
  implementation.methods.all(method => method.role == :required)
}
