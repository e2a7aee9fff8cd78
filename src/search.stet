// Searches a function's old calls for those that break, and has each one blamed.
import ./blame { blame, is_due_to_a_harmless_overload, is_due_to_a_new_parent }
import ./calls { Argument, mismatch, resolve }
import ./family { Family, Pair }
import ./listing { Function }
import ./proposals { calls_to_try }
import ./redirects { may_be_redirected }
import ./samples { Reach }
import ./shown { shows_a_default }
import ./subtypes { Subtypes }
import ./usage { Break, Call, default_break }

// What a search looks for. They run in this order, since each goes by what those before it found.
//
// The first leaves a call to a type's own break if an argument no longer converts, or is an alias
// with a new meaning. The others go back to those calls, for what that break wouldn't tell.
table Goal                | reach: Reach | heeds_old_forms: Bool {
  // Any broken call whose arguments' types have lasted.
  ordinary_break          | :lasting     | true

  // One call that gets another default, which no compiler would point out. A broken type can hide
  // it, and so can another problem with the same call.
  hidden_default          | :all         | false

  // A call that runs another function or has its arguments land elsewhere, when a parameter's type
  // is gone. One that spells that type stops compiling, but one that passes its heir goes on.
  astray_behind_gone_type | :all         | false

  // A call that a new parent or a changed overload breaks too, lest that one be called harmless.
  shared_blame            | :all         | true
}

pub fn search_calls(
  edit family: Family,
  affected: [Pair],
  subtypes: Subtypes,
  has_broken_types: Bool,
) {
  search = Search {
    exposed: exposed_overloads(family, affected, subtypes),
    all_forms: with_old_forms(family, subtypes),
    subtypes,
  }

  for goal in Goal.all {
    if goal.applies_to(family, has_broken_types) { search.run(goal, edit family) }
  }
}

type Search { exposed: List<Int>, all_forms: List<Function>, subtypes: read Subtypes }

// Returns the old overloads whose calls have to be searched. Any other still takes all its calls,
// and only has the rivals for them that it had.
fn exposed_overloads(family: Family, affected: [Pair], subtypes: Subtypes) -> List<Int> {
  own = Set.of(affected.filter_map(pair => pair.was))
  rivals = affected.filter_map(pair => pair.now)
  List.filled_by(family.olds.size, was => was).filter(was => {
    own.has(was) or rivals.any(now => {
      subtypes.may_share_a_call(family.olds[was], family.news[now], family.versions)
    })
  })
}

// Returns the new overloads, and some old forms. Blame tries a call with some changes undone. So
// where a changed overload could share it, with another one or with a new parent, the search also
// has to tell apart the calls that its old form would take with the new types.
fn with_old_forms(family: Family, subtypes: Subtypes) -> List<Function> {
  changed = family.pairs.filter(pair => not pair.details.is_empty())
  var forms = copy family.news
  for pair in changed {
    was = family.olds[pair.was else continue]
    if not family.versions.new.types.knows_parameters_of(was) { continue }
    if pair.now is some(now) and family.news[now].has_parameters_of(was) { continue }
    if changed.size > 1 or subtypes.takes_more(was, family.versions) { forms.push(was) }
  }

  forms
}

fn Search.run(self, goal: Goal, edit family: Family) {
  for was in @exposed {
    if not goal.may_be_met_in(was, family, @subtypes) { continue }
    for arguments in @calls_of(was, goal, family) {
      for found in goal.breaks_of_call(was, arguments, family) {
        if not goal.is_met_by(found, was, family, @subtypes) { continue }
        blame(edit family, was, found, @subtypes)
        if goal == :hidden_default { return }
      }
    }
  }
}

fn Search.calls_of(self, was: Int, goal: Goal, family: Family) -> List<List<Argument>> {
  takers = if goal.heeds_old_forms { @all_forms[..] } else { family.news[..] }
  calls_to_try(family.olds[was], family.olds, takers, @subtypes, family.versions, goal.reach)
}

// Whether a function needs this search at all.
fn Goal.applies_to(self, family: Family, has_broken_types: Bool) -> Bool {
  match self {
    :ordinary_break => true
    :hidden_default => (has_broken_types or family.has_a_broken_call())
      and not family.pairs.any(pair => shows_a_default(pair.breaks, family.versions))
    :astray_behind_gone_type => family.versions.takes_a_gone_type(family.callees[0])
    :shared_blame => family.pairs.size > 1
  }
}

// Whether the search could find anything among the calls of the old overload `was`.
fn Goal.may_be_met_in(self, was: Int, family: Family, subtypes: Subtypes) -> Bool {
  match self {
    :ordinary_break => true
    :hidden_default => family.news.any(now => differ_in_a_default(family.olds[was], now))
    :astray_behind_gone_type => family.news.any(now => could_mislead(family.olds[was], now, family))
    :shared_blame => has_a_rival_for_calls_left_to_types(was, family, subtypes)
  }
}

// Returns nothing unless the call used to go to the overload `was`.
fn Goal.breaks_of_call(self, was: Int, arguments: [Argument], family: Family) -> List<Break> {
  claim every found in result { found.is_real(family.versions.old, family.versions.new) }

  versions = family.versions
  if resolve(family.olds, arguments, versions.old.types) != :target(was) { return [] }

  call = Call { callee: family.callees[0], arguments }
  if self == :hidden_default {
    return [default_break(:call(call), versions.old, versions.new) else return []]
  }

  var breaks = family.breaks_in(:call(call))
  if family.olds[was].returns is some(result) {
    breaks.append(family.breaks_in(:call(Call { ..call, result })))
  }

  breaks
}

fn Goal.is_met_by(self, found: Break, was: Int, family: Family, subtypes: Subtypes) -> Bool {
  match self {
    :ordinary_break | :hidden_default => true
    :astray_behind_gone_type => found.problem is :other_function(..) | :other_parameter(..)

    // A call that's left to a lost parent is only taken up for a new one. README.md has that limit.
    :shared_blame => (subtypes.has_redefined_names()
        and is_due_to_a_harmless_overload(family, was, found))
      or is_due_to_a_new_parent(family, was, found, subtypes)
  }
}

fn differ_in_a_default(was: Function, now: Function) -> Bool {
  for position, parameter in was.parameters {
    at = was.position_in(now, position) else continue
    if not parameter.has_default_of(now.parameters[at]) { return true }
  }

  false
}

// Whether `now` may be another function than `was`, or has one of its parameters in another place.
fn could_mislead(was: Function, now: Function, family: Family) -> Bool {
  for position in 0..was.parameters.size {
    if was.position_in(now, position) is some(at) and at != position { return true }
  }

  versions = family.versions
  may_be_redirected(family.callees[0], was, now.full_name(), versions.old, versions.new)
}

// Whether some calls of `was` may be left to a lost parent or a redefined alias, and another
// overload competes for its calls that has either been let in by a new parent or changed.
fn has_a_rival_for_calls_left_to_types(was: Int, family: Family, subtypes: Subtypes) -> Bool {
  has_lost_heirs = subtypes.takes_fewer(family.olds[was], family.versions)
  if not has_lost_heirs and not subtypes.has_redefined_names() { return false }

  family.pairs.any(pair => {
    if pair.was == was { return false }
    if pair.was is some(before)
        and subtypes.takes_more(family.olds[before], family.versions)
        and competes_with(was, family.olds[before], family, subtypes) {
      return true
    }

    // A changed rival that has a break already needs no other. But where a parent is lost, a new
    // one may still be to blame for ranking another overload above that rival.
    matters = if has_lost_heirs { not pair.details.is_empty() } else { pair.seems_harmless() }
    matters and pair.now is some(now) and competes_with(was, family.news[now], family, subtypes)
  })
}

// Whether the rival, with the new types, takes a call that the old overload `was` does. With just
// two overloads in it, this search is far quicker than the whole one.
fn competes_with(was: Int, rival: Function, family: Family, subtypes: Subtypes) -> Bool {
  calls_to_try(family.olds[was], [], [copy rival], subtypes, family.versions, :all)
    .any(arguments => mismatch(rival, arguments, family.versions.new.types) is none)
}
