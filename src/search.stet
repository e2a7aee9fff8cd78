// Searches a function's old calls for those that break.
import ./blame { blame, conversions_behind, culprits_of, links_behind }
import ./calls { Argument, mismatch, resolve }
import ./family { Family, Pair }
import ./listing { Function }
import ./proposals { calls_to_try }
import ./redirects { may_be_redirected }
import ./subtypes { Subtypes }
import ./usage { Break, Call, breaks_in, default_break }

pub fn search_calls(
  edit family: Family,
  affected: [Pair],
  subtypes: Subtypes,
  has_broken_types: Bool,
) {
  exposed = exposed_overloads(family, affected, subtypes)
  try_calls(edit family, exposed, subtypes)
  if has_broken_types or family.pairs.any(pair => pair.breaks.size + pair.captures.size > 0) {
    try_hidden_defaults(edit family, exposed, subtypes)
  }

  if family.takes_a_gone_type() { try_renamed_types(edit family, exposed, subtypes) }
  try_calls_left_to_types(edit family, exposed, subtypes)
}

// Returns the old overloads whose calls have to be searched. Any other still takes all its calls,
// and only has the rivals for them that it had.
fn exposed_overloads(family: Family, affected: [Pair], subtypes: Subtypes) -> List<Int> {
  (own, rivals) =
    (Set.of(affected.filter_map(pair => pair.was)), affected.filter_map(pair => pair.now))
  List.filled_by(family.olds.size, was => was).filter(was => {
    own.has(was)
      or rivals.any(
        now => subtypes.may_share_a_call(family.olds[was], family.news[now], family.versions)
      )
  })
}

fn try_calls(edit family: Family, exposed: [Int], subtypes: Subtypes) {
  takers = takers_in(family, subtypes)
  for was in exposed {
    for arguments in calls_to_try(
      family.olds[was],
      family.olds,
      takers,
      subtypes,
      family.versions,
    ) {
      for found in breaks_of_call(family, was, arguments) {
        blame(edit family, was, found, subtypes)
      }
    }
  }
}

// Returns the overloads to search with the new types. Blame tries a call with some changes undone.
// So where a changed overload could share it, with another one or with a new parent, the search
// also has to tell apart the calls that its old form would take.
fn takers_in(family: Family, subtypes: Subtypes) -> List<Function> {
  changed = family.pairs.filter(pair => not pair.details.is_empty())
  var takers = copy family.news
  for pair in changed {
    was = family.olds[pair.was else continue]
    if not family.versions.new.types.knows_parameters_of(was) { continue }
    if pair.now is some(now) and family.news[now].has_parameters_of(was) { continue }
    if changed.size > 1 or subtypes.takes_more(was, family.versions) { takers.push(was) }
  }

  takers
}

// Returns nothing unless the call used to go to the overload `was`.
fn breaks_of_call(family: Family, was: Int, arguments: [Argument]) -> List<Break> {
  claim every found in result { found.is_real(family.versions.old, family.versions.new) }

  if resolve(family.olds, arguments, family.versions.old.types) != :target(was) { return [] }

  call = Call { callee: family.callees[0], arguments }
  var breaks = breaks_in(:call(call), family.versions.old, family.versions.new)
  if family.olds[was].returns is some(result) {
    breaks.append(
      breaks_in(:call(Call { ..call, result }), family.versions.old, family.versions.new)
    )
  }

  breaks
}

// Another break can hide a call that gets another default, as when the argument's type has lost a
// parent. No compiler will point such a call out, so if none is shown yet, this looks for one.
fn try_hidden_defaults(edit family: Family, exposed: [Int], subtypes: Subtypes) {
  shown = family.pairs.flat_map(pair => pair.breaks)
  if shown.any(found => found.shows_other_default(family.versions.old, family.versions.new)) {
    return
  }

  for was in exposed {
    if not family.news.any(now => differ_in_a_default(family.olds[was], now)) { continue }
    for arguments in calls_to_try(
      family.olds[was],
      family.olds,
      family.news,
      subtypes,
      family.versions,
      :all,
    ) {
      if resolve(family.olds, arguments, family.versions.old.types) != :target(was) { continue }

      call = Call { callee: family.callees[0], arguments }
      found = default_break(:call(call), family.versions.old, family.versions.new) else continue
      blame(edit family, was, found, subtypes)
      return
    }
  }
}

fn differ_in_a_default(was: Function, now: Function) -> Bool {
  for position, parameter in was.parameters {
    at = was.position_in(now, position) else continue
    if not parameter.has_default_of(now.parameters[at]) { return true }
  }

  false
}

// A call that spells a type whose name is gone stops compiling. But one that passes its heir may go
// on, to another function or with its arguments in other parameters, and no compiler will say so.
fn try_renamed_types(edit family: Family, exposed: [Int], subtypes: Subtypes) {
  for was in exposed {
    if not family.news.any(now => could_mislead(family, family.olds[was], now)) { continue }
    for arguments in calls_to_try(
      family.olds[was],
      family.olds,
      family.news,
      subtypes,
      family.versions,
      :all,
    ) {
      for found in breaks_of_call(family, was, arguments) {
        if found.problem is :other_function(..) | :other_parameter(..) {
          blame(edit family, was, found, subtypes)
        }
      }
    }
  }
}

// Whether `now` may be another function than `was`, or has one of its parameters in another place.
fn could_mislead(family: Family, was: Function, now: Function) -> Bool {
  for position in 0..was.parameters.size {
    if was.position_in(now, position) is some(at) and at != position { return true }
  }

  may_be_redirected(
    family.callees[0],
    was,
    now.full_name(),
    family.versions.old,
    family.versions.new,
  )
}

// Calls that pass an alias with a new meaning are left to that alias's own break. But an overload's
// change or a new parent mustn't be called harmless if it breaks such a call. The same goes for a
// new parent, and a call that's left to a lost one.
fn try_calls_left_to_types(edit family: Family, exposed: [Int], subtypes: Subtypes) {
  if family.pairs.size < 2 { return }

  has_aliases = subtypes.has_redefined_names()
  for was in exposed {
    has_lost_heirs = subtypes.takes_fewer(family.olds[was], family.versions)
    if not has_aliases and not has_lost_heirs { continue }

    has_a_suspect = family.pairs.any(pair => {
      if pair.was == was { return false }
      if pair.was is some(before)
          and subtypes.takes_more(family.olds[before], family.versions)
          and competes_with(family, was, family.olds[before], subtypes) {
        return true
      }

      // A new parent may rank another overload above one that has changed, harmless or not.
      is_suspect = if has_lost_heirs { not pair.details.is_empty() } else { pair.seems_harmless() }
      is_suspect
        and pair.now is some(now)
        and competes_with(family, was, family.news[now], subtypes)
    })

    if not has_a_suspect { continue }
    for arguments in calls_to_try(
      family.olds[was],
      family.olds,
      takers_in(family, subtypes),
      subtypes,
      family.versions,
      :all,
    ) {
      for found in breaks_of_call(family, was, arguments) {
        has_another_cause = (has_aliases
            and culprits_of(family, was, found).any(index => family.pairs[index].seems_harmless()))
          or conversions_behind(family, was, found).any(each => each.is_gained(family.versions))
          or not links_behind(family, found, subtypes).is_empty()
        if has_another_cause { blame(edit family, was, found, subtypes) }
      }
    }
  }
}

// Whether the rival, with the new types, takes a call that the old overload `was` does. With just
// two overloads in it, this search is far quicker than the whole one.
fn competes_with(family: Family, was: Int, rival: Function, subtypes: Subtypes) -> Bool {
  calls_to_try(family.olds[was], [], [copy rival], subtypes, family.versions, :all)
    .any(arguments => mismatch(rival, arguments, family.versions.new.types) is none)
}
