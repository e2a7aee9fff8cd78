// Finds the names to compare. Those that lead to the same overloads are compared together.
import ./api { Callee }
import ./redirects { is_redirected, may_be_redirected }
import ./versions { Versions }

// Gathers the names that lead to the same overloads in the old listing, and in the new one too.
// A function that's re-exported, or a method that's inherited, is then compared only once. Names
// are kept apart if a call runs another function by one of them, but not by the other.
pub fn callee_groups(versions: Versions) -> List<List<Callee>> {
  claim every group in result { have_as_many_overloads(group, versions) }

  function_names = Set.of(versions.old.function_names() + versions.new.function_names())
  var callees = function_names.map(name => Callee { name })
  for receiver, _ in versions.old.types.meanings {
    // The methods of a type that's added or removed go without saying.
    if not versions.new.types.meanings.has(receiver) { continue }
    names = Set.of(versions.old.method_names(receiver) + versions.new.method_names(receiver))
    for name in names { callees.push(Callee { receiver, name }) }
  }

  callees
    .group_by(
      callee => (
        versions.old.overloads(callee).map(function => function.at),
        versions.new.overloads(callee).map(function => function.at),
        redirections(callee, versions),
      )
    )
    .values()
}

// Returns each old overload's place, with each function that would be another one to its calls.
fn redirections(callee: Callee, versions: Versions) -> List<(Size, Text)> {
  claim if callee.receiver is not none { result.size == 0 }

  if callee.receiver is not none { return [] }
  origins = versions.new.origins(callee.name)
  if origins == versions.old.origins(callee.name) { return [] }

  versions.old.overloads(callee).flat_map(was => {
    origins
      .filter(origin => may_be_redirected(callee, was, origin, versions.old, versions.new))
      .filter(origin => versions.new.overloads(callee).any(now => {
        now.full_name() == origin and is_redirected(callee, was, now, versions.old, versions.new)
      }))
      .map(origin => (was.at, copy origin))
  })
}

pub spec fn have_as_many_overloads(callees: [Callee], versions: Versions) -> Bool {
  every callee in callees {
    versions.old.listed(callee).size == versions.old.listed(callees[0]).size
      and versions.new.listed(callee).size == versions.new.listed(callees[0]).size
  }
}
