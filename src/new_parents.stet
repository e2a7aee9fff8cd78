// A new parent is usually harmless. But it can bring a method that implementers don't have, or let
// a second overload accept the type, and those breaks are found with the functions. This gives them
// to the type that gained the parent.
import ./changes { Change, are_real, have_real_breaks }
import ./drafts { Draft, Link, are_all_real }
import ./shown { is_captured_call_shown, is_explained, is_shown_for_type }
import ./subtypes { Subtypes }
import ./types { Type, built_like }
import ./usage { Break, Code, breaks_in }
import ./versions { Side, Versions }

// The breaks that a change to a type may be to blame for, by the way that it would be.
data Suspects { gains: List<Gain>, meanings: List<NewMeaning>, rankings: List<NewRanking> }

// It may break because one of its example's types newly converts to `wanted`.
data Gain { found: read Break, operand: Operand, wanted: Type }

// It may break because one of these names has come to stand for something else.
data NewMeaning { found: read Break, names: List<Text> }

// It may break because one of these new parents makes another overload the narrowest.
data NewRanking { found: read Break, links: [Link] }

type Operand = receiver | argument(Int)

spec fn Suspects.are_real(self, versions: Versions) -> Bool {
  (every gain in @gains { gain.found.is_real(versions.old, versions.new) })
    and (every meaning in @meanings { meaning.found.is_real(versions.old, versions.new) })
    and every ranking in @rankings { ranking.found.is_real(versions.old, versions.new) }
}

pub fn blame_new_parents(
  edit of_types: List<Change>,
  edit drafts: List<Draft>,
  subtypes: Subtypes,
  versions: Versions,
) {
  proved require have_real_breaks(of_types, versions), are_all_real(drafts, versions)
  claim have_real_breaks(of_types, versions) and are_all_real(drafts, versions)
  claim of_types.size == old of_types.size and drafts.size <= old drafts.size
  claim every index, change in of_types { change.subject == (old of_types)[index].subject }
  claim every draft in drafts {
    any before in old drafts { differ_only_in_breaks(before, draft) }
  }

  // However the blame is shared out, a release with a broken function isn't left looking harmless.
  claim if any draft in old drafts { draft.change.breaks.size + draft.captures.size > 0 } {
    (any change in of_types { change.breaks.size > 0 }) or has_a_break(drafts)
  }

  suspects = Suspects.of(drafts, subtypes, versions)
  for edit change in of_types { take_blame(edit change, suspects, subtypes, versions) }

  explained = of_types.flat_map(change => change.breaks)
  for edit draft in drafts { show_unexplained(edit draft, explained, versions) }

  drop_explained(edit drafts, explained, versions)
}

// A function that hasn't changed needs no entry once its breaks are explained.
fn drop_explained(edit drafts: List<Draft>, explained: [Break], versions: Versions) {
  claim drafts.size <= old drafts.size
  claim every draft in drafts { (old drafts).has(draft) }
  claim if explained.size == 0 and has_a_break(old drafts) { has_a_break(drafts) }

  if explained.is_empty() { return }
  drafts.retain(draft => {
    draft.change.details != [:types_changed]
      or draft.change.breaks.any(found => not is_explained(found, explained, versions))
  })
}

spec fn has_a_break(drafts: [Draft]) -> Bool {
  any draft in drafts { draft.change.breaks.size > 0 }
}

spec fn differ_only_in_breaks(was: Draft, now: Draft) -> Bool {
  identical(now, Draft { ..was, change: Change { ..was.change, breaks: now.change.breaks } })
}

fn take_blame(edit change: Change, suspects: Suspects, subtypes: Subtypes, versions: Versions) {
  proved require suspects.are_real(versions)
  proved require are_real(change.breaks, versions)
  claim are_real(change.breaks, versions) and change.subject == old change.subject

  for found in caused_by(change, suspects, subtypes, versions) {
    if not is_shown_for_type(found, change.breaks) { change.breaks.push(found) }
  }
}

// A captured call stays with the function, unless the report has enough to stand for it.
fn show_unexplained(edit draft: Draft, explained: [Break], versions: Versions) {
  proved require draft.is_real(versions)
  claim draft.is_real(versions) and differ_only_in_breaks(old draft, draft)
  claim if old draft.change.breaks.size + draft.captures.size > 0 {
    draft.change.breaks.size + explained.size > 0
  }

  for capture in draft.captures {
    if not is_captured_call_shown(capture.found, draft.change.breaks, explained, versions) {
      draft.change.breaks.push(capture.found)
    }
  }
}

fn caused_by(
  change: Change,
  suspects: Suspects,
  subtypes: Subtypes,
  versions: Versions,
) -> List<Break> {
  proved require suspects.are_real(versions)
  claim every found in result { found.is_real(versions.old, versions.new) }

  name = change.names[0]
  parent = new_parent(change) else return []
  heirs = heirs_of(change, subtypes, versions).filter(heir => could_gain(heir, parent, versions))
  var caused = List<Break>()
  for gain in suspects.gains {
    if not gain.is_reached_by(name, parent, versions) { continue }
    if gain.repeated_for(heirs, versions) is some(found) { caused.push(found) }
  }

  if change.details is [:gained_parent(_)]
      and versions.new.types.declared_name(name) is some(heir) {
    link = Link { heir, parent }
    for ranking in suspects.rankings {
      if ranking.links.has(link) { caused.push(ranking.found) }
    }
  }

  // A type that has become an alias also newly converts to its target, and its target to it.
  if change.details is [:stands_for(..)] {
    for meaning in suspects.meanings {
      if meaning.names.has(name) { caused.push(meaning.found) }
    }
  }

  caused
}

// A type that has become an alias converts to what it stands for, as it would to a parent.
pub fn new_parent(change: Change) -> Text? {
  match change.details {
    [:gained_parent(parent)] => parent
    [:stands_for(meaning, _)] => meaning.core()
    else => none
  }
}

// Returns the old types that the change gives its new parent to.
pub fn heirs_of(change: Change, subtypes: Subtypes, versions: Versions) -> List<Text> {
  name = change.names[0]
  if subtypes.is_redefined(name) { return [] }
  if change.details is [:gained_parent(_)] { return subtypes.now_converting_to(name, versions) }

  // An alias now shares its target's heirs, but only its own old ones gain by that.
  subtypes.lasting_heirs(name, versions).flat_map(heir => {
    if versions.new.types.is_same(:named(heir), :named(name)) {
      [heir]
    } else {
      subtypes.now_converting_to(heir, versions)
    }
  })
}

fn Suspects.of(drafts: [Draft], subtypes: Subtypes, versions: Versions) -> Suspects {
  from drafts
  proved require are_all_real(drafts, versions)
  claim result.are_real(versions)

  Suspects {
    gains: drafts.flat_map(draft => gains_in(draft, subtypes, versions)),
    meanings: drafts.flat_map(draft => new_meanings_in(draft, versions)),
    rankings: drafts.flat_map(draft => new_rankings_in(draft)),
  }
}

spec fn is_from(found: Break, draft: Draft) -> Bool {
  draft.change.breaks.has(found) or any capture in draft.captures { capture.found == found }
}

// A new parent can bring an added method to its receiver, or let an argument convert.
fn gains_in(draft: Draft, subtypes: Subtypes, versions: Versions) -> List<Gain> {
  from draft
  claim every gain in result { is_from(gain.found, draft) }

  is_added = draft.change.details is [:added | :overload_added | :requirement_added]
  var gains = List<Gain>()
  for found in draft.change.breaks {
    if not is_added or not has_receiver(found.example) { continue }
    for function in found.problem.contenders() {
      for ancestor in subtypes.old_names_of(function.scope) {
        gains.push(Gain { found, operand: :receiver, wanted: :named(ancestor) })
      }
    }
  }

  for capture in draft.captures {
    for each in capture.conversions {
      wanted = versions.without_aliases(each.wanted)
      gains.push(Gain { found: capture.found, operand: :argument(each.argument), wanted })
    }
  }

  gains
}

// An alias can give two methods the same types, or change one of a captured call's conversions.
fn new_meanings_in(draft: Draft, versions: Versions) -> List<NewMeaning> {
  from draft
  claim every meaning in result { is_from(meaning.found, draft) }

  var meanings = List<NewMeaning>()
  for found in draft.change.breaks {
    :written_twice(a, b) = found.problem else continue
    for position, parameter in a.parameters {
      other = b.parameters[position].type
      if versions.old.types.is_same(parameter.type, other) { continue }
      meanings.push(NewMeaning { found, names: versions.names_in([parameter.type, other]) })
    }
  }

  for capture in draft.captures {
    for each in capture.conversions {
      names = if only_wanted_has_changed(each.given, each.wanted, versions) {
        versions.names_in([each.wanted])
      } else {
        versions.names_in([each.given, each.wanted])
      }

      meanings.push(NewMeaning { found: capture.found, names })
    }
  }

  meanings
}

fn new_rankings_in(draft: Draft) -> List<NewRanking> {
  claim every ranking in result { is_from(ranking.found, draft) }

  var rankings = List<NewRanking>()
  for capture in draft.captures {
    if capture.links.is_empty() { continue }
    rankings.push(NewRanking { found: capture.found, links: capture.links })
  }

  rankings
}

// Whether `given` converts in both listings to what `wanted` now stands for.
fn only_wanted_has_changed(given: Type, wanted: Type, versions: Versions) -> Bool {
  versions.new.types.expand(wanted) is some(meaning)
    and Side.all.all(side => versions.types(side).converts(given, meaning))
}

fn has_receiver(code: Code) -> Bool {
  code is :implementation(_) or (code is :call(call) and call.callee.receiver is not none)
}

// Whether the parent leads to the wanted type, which the type `name` didn't convert to before.
fn Gain.is_reached_by(self, name: Text, parent: Text, versions: Versions) -> Bool {
  wanted = @wanted.core() else return false
  ancestor = versions.new.types.meanings.get(wanted)?.core() else return false
  versions.new.types.converts(:named(parent), :named(ancestor))
    and could_gain(name, wanted, versions)
    and could_gain(name, ancestor, versions)
}

// A type that has become a list or an optional may fit where it didn't, whatever its old ancestors.
fn could_gain(name: Text, ancestor: Text, versions: Versions) -> Bool {
  versions.new.types.declared_name(name) is none
    or not versions.old.types.converts(:named(name), :named(ancestor))
}

// The example names only one of the types that it breaks for, so this tries it with others. Each
// may break it by itself, as an optional or in a list.
fn Gain.repeated_for(self, heirs: [Text], versions: Versions) -> Break? {
  claim if result is some(again) { again.is_real(versions.old, versions.new) }

  shapes = [try versions.new.types.expand(@wanted)]
  for heir in heirs {
    for given in built_like(shapes, [heir]) {
      if versions.old.types.converts(given, @wanted)
          or not versions.new.types.converts(given, @wanted)
          or only_wanted_has_changed(given, @wanted, versions) {
        continue
      }

      for again in breaks_in(@example_with(given), versions.old, versions.new) {
        if again.problem == @found.problem { return again }
      }
    }
  }

  none
}

fn Gain.example_with(self, given: Type) -> Code {
  var code = copy @found.example
  heir = given.core() else panic("it's built from an heir")
  match edit code {
    :implementation(implementation) => implementation.parent = heir
    :call(call) => match @operand {
      :receiver => call.callee.receiver = heir
      :argument(index) => call.arguments[index].type = given
    }
    :mention(_) | :conversion(..) | :heir(_) => panic("a function's example uses the function")
  }

  code
}
