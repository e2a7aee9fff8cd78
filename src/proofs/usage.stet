// What can't be a break.
part of usage

// No code is broken by a listing that hasn't changed.
pub proof fn nothing_breaks_by_itself(code: Code, api: Api) {
  claim breaks_in(code, api, api).size == 0
  claim default_break(code, api, api) is none
}

pub proof fn none_is_real_by_itself(found: Break, api: Api) { claim not found.is_real(api, api) }

// The types are as they were, and so are the callee's overloads, but for broader parameters. They
// may have moved, but the name hasn't been pointed at others.
pub spec fn only_broadens(callee: Callee, old_api: Api, new_api: Api) -> Bool {
  identical(old_api.types, new_api.types)
    and old_api.listed(callee).size == new_api.listed(callee).size
    and every index, was in old_api.listed(callee) {
      is_broadened(was, new_api.listed(callee)[index], old_api.types)
        and not redirects(callee, was, new_api.listed(callee)[index], old_api, new_api)
    }
}

// The overload that the call used to go to no longer beats all the others that take it.
pub spec fn loses_its_target(call: Call, old_api: Api, new_api: Api) -> Bool {
  any index in 0..old_api.listed(call.callee).size {
    is_target(old_api.listed(call.callee), index, call.arguments, old_api.types)
      and index < new_api.listed(call.callee).size
      and takes(new_api.listed(call.callee)[index], call.arguments, new_api.types)
      and not is_target(new_api.listed(call.callee), index, call.arguments, new_api.types)
  }
}

pub proof fn broadening_only_breaks_by_rivalry(
  found: Break,
  call: Call,
  old_api: Api,
  new_api: Api,
) {
  require found.is_real(old_api, new_api), found.example == :call(call)
  require only_broadens(call.callee, old_api, new_api)
  claim loses_its_target(call, old_api, new_api)

  (olds, news) = (old_api.listed(call.callee), new_api.listed(call.callee))
  prove every index, was in olds {
    if takes(was, call.arguments, old_api.types) {
      takes(news[index], call.arguments, new_api.types)
    }
  } by {
    still_takes(was, news[index], call.arguments, old_api.types)
  }

  // A call that keeps its target keeps its meaning.
  prove every index, was in olds {
    not gets_other_default(call, was, news[index]) and not lands_elsewhere(call, was, news[index])
  }
}
