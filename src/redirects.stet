// Tells a re-export that was pointed at another function from a function that has only moved.
import ./api { Api, Callee, parameter_types }
import ./listing { Function }

// Whether a call of this name runs another function, if it went to `was` and now goes to one that's
// declared as `second`. It doesn't if `was` has moved, or if the name just has other overloads.
pub fn is_redirected(
  callee: Callee,
  was: Function,
  second: Text,
  old_api: Api,
  new_api: Api,
) -> Bool {
  // A function isn't another one if it has kept its place, or its own name is gone.
  claim if result {
    was.full_name() != second and any origin: Text { new_api.leads_to(was.full_name(), origin) }
  }

  // A re-export that has left a function behind for another is always caught.
  claim if callee.receiver is none
      and callee.name != second
      and old_api.leads_to(callee.name, was.full_name())
      and not old_api.leads_to(callee.name, second)
      and new_api.leads_to(callee.name, second)
      and new_api.leads_to(was.full_name(), was.full_name())
      and every origin: Text {
        not (new_api.leads_to(was.full_name(), origin) and new_api.leads_to(callee.name, origin))
      } {
    result
  }

  (name, first) = (callee.name, was.full_name())
  if callee.receiver is not none or first == second or name == first or name == second {
    return false
  }

  by_own_name = new_api.origins(first)
  if by_own_name.is_empty() { return false }
  if by_own_name.has(second) and not is_still_declared(was, new_api) { return false }

  (had, has) = (old_api.origins(name), new_api.origins(name))
  if not had.has(second) and not by_own_name.any(origin => has.has(origin)) { return true }

  // The name led to both functions, or still does, so only its re-exports can tell.
  (not had.has(second) or not has.has(first)) and has_replaced_a_target(name, old_api, new_api)
}

fn is_still_declared(was: Function, new_api: Api) -> Bool {
  new_api.overloads(Callee { name: was.full_name() }).any(now => {
    now.full_name() == was.full_name()
      and parameter_types(now, new_api.types) == parameter_types(was, new_api.types)
  })
}

// Whether the name, or one that it goes through, has given up one target and gained another.
fn has_replaced_a_target(name: Text, old_api: Api, new_api: Api) -> Bool {
  var pending: List<Text> = [name], seen = Set<Text>()
  while pending.pop() is some(next) {
    if seen.has(next) { continue }
    seen.add(next)
    (before, after) = (old_api.targets(next), new_api.targets(next))
    kept = before.filter(target => after.has(target))
    if kept.size < before.size and after.any(target => not before.has(target)) { return true }
    pending.append(kept)
  }

  false
}
