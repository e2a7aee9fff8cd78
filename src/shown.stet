// Decides whether a break needs an example of its own, or one that's shown already says as much.
// That depends on the change that it would be listed under, so each kind of change has its answer.
import ./api { Callee }
import ./usage { Break, Call, Problem, breaks_in }
import ./versions { Versions }

// A type's heading names no function, so it gets an example for each that it breaks. Problems name
// their overloads, and only an equal one is a repeat.
pub fn is_shown_for_type(found: Break, shown: [Break]) -> Bool { repeats_a_problem(found, shown) }

fn repeats_a_problem(found: Break, shown: [Break]) -> Bool {
  shown.any(other => other.problem == found.problem)
}

// An overload's heading says which function it's about, so it needs fewer examples. One implementer
// is enough, except that each clash of two methods is kept, since it shows a type to blame.
pub fn is_shown_for_overload(found: Break, shown: [Break]) -> Bool {
  shown.any(other => {
    are_alike_for_overload(other.problem, found.problem)
      or ((other.audience(), found.audience()) == (:implementers, :implementers)
        and found.problem is not :written_twice(..))
  })
}

// One ambiguous call is enough, and one that runs another function, whichever of its overloads.
fn are_alike_for_overload(a: Problem, b: Problem) -> Bool {
  match (a, b) {
    (:ambiguous(_), :ambiguous(_)) => true
    (:other_function(ours, was), :other_function(theirs, also_was)) => {
      ours.full_name() == theirs.full_name() and was == also_was
    }
    else => a == b
  }
}

// An heir's break is shown by another type's, if each one's code breaks in the same way for both.
pub fn is_shown_for_heir(found: Break, shown: [Break], versions: Versions) -> Bool {
  shown.any(other => {
    if not are_alike_for_heirs(other.problem, found.problem) { return false }
    if would_hide_a_default(other, found, versions) { return false }

    (:call(ours), :call(theirs)) = (other.example, found.example) else return true
    ours.arguments == theirs.arguments
      or (also_breaks(theirs, ours.callee, found.problem, versions)
        and also_breaks(ours, theirs.callee, other.problem, versions))
  })
}

fn also_breaks(call: Call, callee: Callee, problem: Problem, versions: Versions) -> Bool {
  breaks_in(:call(Call { ..call, callee }), versions.old, versions.new)
    .any(again => are_alike_for_heirs(again.problem, problem))
}

// Between heirs it doesn't matter which overloads a call's problem names, since they may be an
// heir's own.
fn are_alike_for_heirs(a: Problem, b: Problem) -> Bool {
  match (a, b) {
    (:wrong_result(..), :wrong_result(..)) => true
    (:refused(..) | :no_overload, :refused(..) | :no_overload) => true
    (:other_default(_, name, was, now), :other_default(_, also_name, also_was, also_now)) => {
      name == also_name and was == also_was and now == also_now
    }
    (:other_parameter(ours, at, was), :other_parameter(theirs, also_at, also_was)) => {
      ours.parameter_name(at) == theirs.parameter_name(also_at) and was == also_was
    }
    else => are_alike_for_overload(a, b)
  }
}

// Whether one of the types' examples can take the place of a function's.
pub fn is_explained(found: Break, of_types: [Break], versions: Versions) -> Bool {
  of_types.any(other => {
    other.problem == found.problem and not would_hide_a_default(other, found, versions)
  })
}

// A call that only the types break is left to them, so any break of callers stands for it. But two
// kinds of silent break have to be shown themselves, or a `callers` line would let them through.
pub fn is_captured_call_shown(
  found: Break,
  of_function: [Break],
  of_types: [Break],
  versions: Versions,
) -> Bool {
  claim if result { of_function.size + of_types.size > 0 }

  if found.shows_other_default(versions.old, versions.new) {
    shows_a_default(of_function, versions) or is_explained(found, of_types, versions)
  } else if is_swap_behind_a_gone_type(found, versions) {
    repeats_a_problem(found, of_function) or repeats_a_problem(found, of_types)
  } else {
    breaks_callers(of_function) or breaks_callers(of_types)
  }
}

fn is_swap_behind_a_gone_type(found: Break, versions: Versions) -> Bool {
  found.problem is :other_parameter(..)
    and found.example is :call(call)
    and versions.takes_a_gone_type(call.callee)
}

fn breaks_callers(shown: [Break]) -> Bool { shown.any(found => found.audience() == :callers) }

// A function has to show one call that gets another default, if it has any, and any will do.
pub fn shows_a_default(shown: [Break], versions: Versions) -> Bool {
  shown.any(found => found.shows_other_default(versions.old, versions.new))
}

// A call that gets another default only gives way to one that does too, whatever problem it's shown
// for. A type or an overload needn't ask this as it gathers examples. If a type turns the call
// down, it stays with its function, and if an overload does, the search for hidden defaults finds
// one.
fn would_hide_a_default(shown: Break, found: Break, versions: Versions) -> Bool {
  found.shows_other_default(versions.old, versions.new)
    and not shown.shows_other_default(versions.old, versions.new)
}
