// Tells a re-export that was pointed at another function from a function that has only moved.
import ./api { Api, Callee, parameter_types }
import ./listing { Function }

// Whether a call of this name runs another function, if it went to `was` and goes to `now`. It
// doesn't if `was` has moved, or if the name just has other overloads.
pub fn is_redirected(
  callee: Callee,
  was: Function,
  now: Function,
  old_api: Api,
  new_api: Api,
) -> Bool {
  // A function isn't another one if it has kept its place, or has left its own name for a new one.
  claim if result {
    was.full_name() != now.full_name()
      and (old_api.leads_to(now.full_name(), now.full_name())
        or any origin: Text { new_api.leads_to(was.full_name(), origin) })
  }

  // A re-export that has left a function behind for another is always caught. So is one that has
  // left a deleted function for one that was there all along.
  claim if callee.receiver is none
      and callee.name != now.full_name()
      and old_api.leads_to(callee.name, was.full_name())
      and not old_api.leads_to(callee.name, now.full_name())
      and new_api.leads_to(callee.name, now.full_name())
      and (new_api.leads_to(was.full_name(), was.full_name()) or is_unchanged(now, old_api))
      and every origin: Text {
        not (new_api.leads_to(was.full_name(), origin) and new_api.leads_to(callee.name, origin))
      } {
    result
  }

  is_gone = new_api.overloads(Callee { name: was.full_name() }).is_empty()
  (not is_gone or was_already_declared(now, was, old_api, new_api))
    and may_be_redirected(callee, was, now.full_name(), old_api, new_api)
}

// Whether the functions that are declared as `second` could be others to this name's calls of
// `was`. It goes by their name and not their types, so one answer serves all their overloads.
pub fn may_be_redirected(
  callee: Callee,
  was: Function,
  second: Text,
  old_api: Api,
  new_api: Api,
) -> Bool {
  (name, first) = (callee.name, was.full_name())

  // Only a re-export can be pointed elsewhere. A method or a function's own name isn't one.
  if callee.receiver is not none or first == second or name == first or name == second {
    return false
  }

  // The first function has only moved if its name is gone and the second is new, or if its name now
  // leads to the second and it's no longer declared.
  by_own_name = new_api.origins(first)
  if by_own_name.is_empty() and not old_api.origins(second).has(second) { return false }
  if by_own_name.has(second) and not is_still_declared(was, old_api, new_api) { return false }

  // The name has plainly been pointed elsewhere if it has gained the second function, and has
  // nothing left in common with the first one's own name.
  (had, has) = (old_api.origins(name), new_api.origins(name))
  if not had.has(second) and not by_own_name.any(origin => has.has(origin)) { return true }

  // Otherwise it led to both functions, or still does. If it has both before and after, or has only
  // gained or only lost a re-export, the call just goes to another overload.
  (not had.has(second) or not has.has(first)) and has_replaced_a_target(name, old_api, new_api)
}

// Whether the old listing declares the function, with its parameters' types written just the same.
spec fn is_unchanged(now: Function, old_api: Api) -> Bool {
  any earlier in old_api.listed(Callee { name: now.full_name() }) {
    earlier.full_name() == now.full_name() and are_written_alike(earlier, now)
  }
}

spec fn are_written_alike(was: Function, now: Function) -> Bool {
  was.parameters.size == now.parameters.size and every position, parameter in was.parameters {
    parameter.type == now.parameters[position].type
  }
}

// Whether the old listing declared `now` with the parameter types that it has, or that `was` had.
fn was_already_declared(now: Function, was: Function, old_api: Api, new_api: Api) -> Bool {
  claim if is_unchanged(now, old_api) { result }
  claim if result { old_api.leads_to(now.full_name(), now.full_name()) }

  old_api.overloads(Callee { name: now.full_name() }).any(earlier => {
    earlier.full_name() == now.full_name()
      and (could_have_same_types(earlier, now, old_api, new_api)
        or parameter_types(earlier, old_api.types) == parameter_types(was, old_api.types))
  })
}

fn is_still_declared(was: Function, old_api: Api, new_api: Api) -> Bool {
  new_api.overloads(Callee { name: was.full_name() }).any(now => {
    now.full_name() == was.full_name() and could_have_same_types(was, now, old_api, new_api)
  })
}

// Whether an old function and a new one have the same parameter types, as far as a listing shows. A
// type whose name is gone may have been renamed to any that's new, or spelled in another way.
fn could_have_same_types(was: Function, now: Function, old_api: Api, new_api: Api) -> Bool {
  claim if are_written_alike(was, now) { result }

  if was.parameters.size != now.parameters.size { return false }
  for position, parameter in was.parameters {
    (before, after) = (parameter.type, now.parameters[position].type)
    is_kept = if new_api.types.knows(before) {
      new_api.types.is_same(before, after)
    } else {
      not old_api.types.knows(after) or old_api.types.is_same(before, after)
    }

    if before != after and not is_kept { return false }
  }

  true
}

// Whether the name, or one that it goes through, has given up one target and gained another.
fn has_replaced_a_target(name: Text, old_api: Api, new_api: Api) -> Bool {
  var pending: List<Text> = [name], seen = Set<Text>()
  while pending.pop() is some(next) {
    if seen.has(next) { continue }
    seen.add(next)
    (before, after) = (old_api.targets(next), new_api.targets(next))
    kept = before.filter(target => after.has(target))
    if kept.size < before.size and after.any(target => not before.has(target)) { return true }
    pending.append(kept)
  }

  false
}
