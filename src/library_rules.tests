// The rules in NOTES.md, tried on whole random libraries, against models/libraries.
import random
import ./api { Api, Callee }
import ./fixtures { changes_between, entries_between, expect_of, is_accepted, report_of }
import ./models/libraries/libraries { Library, path }
import ./models/libraries/printed { Section, read_report }
import ./models/libraries/releases {
  Edit, Focus, edited, is_valid, random_edit, random_lattice, random_library, random_release,
}
import ./models/libraries/uses {
  Target, Use, every_respelled_implementer, every_use, harms, members,
}
import ./models/libraries/views { Member, View, view_of }
import ./usage { Audience }

// Each generated seed is used for these libraries.
const rounds: List<Focus> = [:names, :names, :names, :overloads, :overloads]

test "a listing is refused exactly when it has a mistake" (seed: u64) {
  set_time_limit(120s)
  var rng = random.new(seed)
  for focus in rounds {
    library = random_library(focus, edit rng)
    for _ in 0..10 {
      next = edited(library, [random_edit(library, focus, edit rng)])
      expect is_accepted(next.written()) == is_valid(next)
    }
  }
}

fn expect_the_models_overloads(library: Library) {
  (api, view) = (Api.read(library.written()), view_of(library))
  expect Set.of(api.function_names()) == Set.of(view.functions.keys())
  expect Set.of(api.types.meanings.keys()) == Set.of(view.types.keys())

  method_names = Set.of(view.methods.join([]).map(method => method.routine.name))
  targets = view.functions.keys().map(name => Target { name })
    + view.types.keys().flat_map(receiver => method_names.map(name => Target { receiver, name }))
  for target in targets {
    // Two parents may spell the same method differently, so this leaves out the types' names.
    found = api.overloads(Callee { receiver: target.receiver, name: target.name }).map(function => {
      modifier = if function.role == :provided { "" } else { "{function.role.name} " }
      (modifier, function.parameters.map(each => (each.label, each.default?.spelling.to_int())))
    })

    modeled = members(target, view).map(member => {
      (member.routine.modifier, member.routine.inputs.map(each => (each.label, each.default)))
    })

    expect found.size == modeled.size and Set.of(found) == Set.of(modeled)
  }
}

test "each name leads to the overloads that the model finds, inherited or re-exported" (seed: u64) {
  set_time_limit(120s)
  var rng = random.new(seed)
  for focus in rounds { expect_the_models_overloads(random_library(focus, edit rng)) }
}

test "a method that's inherited by many routes is the one that the model finds" (seed: u64) {
  set_time_limit(120s)
  var rng = random.new(seed)
  for _ in 0..20 {
    library = random_lattice(edit rng)
    expect is_accepted(library.written()) == is_valid(library)
    if is_valid(library) { expect_the_models_overloads(library) }
  }
}

test "a whole library compared with itself yields no changes, in any order" (seed: u64) {
  set_time_limit(120s)
  var rng = random.new(seed)
  for focus in rounds {
    var library = random_library(focus, edit rng)
    in_order = library.written()
    rng.shuffle(edit library.declarations)
    expect changes_between(in_order, library.written()) == []
  }
}

test "each change is printed under every heading that applies, and under no other" (seed: u64) {
  set_time_limit(120s)
  var rng = random.new(seed)
  for focus in rounds {
    was = random_library(focus, edit rng)
    now = edited(was, random_release(was, focus, 1 + rng.below(5), edit rng))
    changes = changes_between(was.written(), now.written())
    entries = read_report(report_of(changes))
    for section in Section.all {
      expected = changes.filter_map(change => {
        count = change.breaks.count(found => found.audience().name == section.name)
        belongs = if section == :harmless { change.breaks.is_empty() } else { count > 0 }
        if belongs { (change.description(), count) } else { none }
      })

      printed = entries.filter(entry => entry.section == section)
      expect printed.map(entry => (entry.line, entry.examples.size)) == expected
    }
  }
}

test "every printed example, read back, breaks in the way that the report says" (seed: u64) {
  set_time_limit(120s)
  var rng = random.new(seed)
  for focus in rounds {
    was = random_library(focus, edit rng)
    now = edited(was, random_release(was, focus, 1 + rng.below(5), edit rng))
    (old_view, new_view) = (view_of(was), view_of(now))
    for entry in entries_between(was, now) {
      expect entry.examples.is_empty() == (entry.section == :harmless)
      for example in entry.examples {
        expect example.use.is_callers() == (entry.section == :callers)
        expect_of(was, now, harms(example.use, old_view, new_view).has(example.fault), entry.line)
      }
    }
  }
}

// A break of a type is listed for the type alone. Any other is listed under the name that it uses.
test "no broken code is missed, whatever name it uses" (seed: u64) {
  set_time_limit(120s)
  var rng = random.new(seed)
  for focus in rounds {
    was = random_library(focus, edit rng)
    now = edited(was, random_release(was, focus, 1 + rng.below(3), edit rng))
    changes = changes_between(was.written(), now.written())
    if changes.any(change => change.subject == :type and not change.is_harmless()) { continue }

    (old_view, new_view) = (view_of(was), view_of(now))
    for use in every_use(old_view, [new_view]) {
      if harms(use, old_view, new_view).is_empty() { continue }
      audience: Audience = if use.is_callers() { :callers } else { :implementers }
      is_listed = use is :call(target, ..) | :implementer(target, _) and changes.any(change => {
        change.names.has(path(target.receiver else "", target.name))
          and not change.breaks_for(audience).is_empty()
      })

      expect_of(was, now, is_listed, "{use}")
    }
  }
}

// An implementer that spells a type which is gone is left to that type's removal.
test "no broken implementer is missed, however it spells its types" (seed: u64) {
  set_time_limit(120s)
  var rng = random.new(seed)
  for focus in rounds {
    was = random_library(focus, edit rng)
    now = edited(was, random_release(was, focus, 1 + rng.below(5), edit rng))
    (old_view, new_view) = (view_of(was), view_of(now))
    if old_view.types.any((name, _) => not new_view.types.has(name)) { continue }
    if entries_between(was, now).any(entry => entry.section == :implementers) { continue }

    for use in every_respelled_implementer(old_view) {
      expect_of(was, now, harms(use, old_view, new_view).is_empty(), "{use}")
    }
  }
}

// Returns the old and new overloads of each function that one of these calls gets another default
// from.
fn with_other_defaults(uses: [Use], was: View, now: View) -> Set<(List<Member>, List<Member>)> {
  Set.of(uses.filter_map(use => {
    :call(target, ..) = use else return none
    if not harms(use, was, now).any(fault => fault is :other_default(..)) { return none }
    (members(target, was), members(target, now))
  }))
}

// A method's example stands for the same call on each type that its change is listed for.
fn printed_uses(was: Library, now: Library) -> List<Use> {
  changes = changes_between(was.written(), now.written())
  entries_between(was, now).flat_map(entry => entry.examples.flat_map(example => {
    :call(Target { receiver: some(_), name }, values, result) =
      example.use else return [example.use]
    changes
      .filter(change => change.description() == entry.line)
      .flat_map(change => change.names)
      .map(
        full_name => Use.call(Target { receiver: full_name.cut_last('.').0, name }, values, result)
      )
  }))
}

test "each function that gives a call another default has such a call printed" (seed: u64) {
  set_time_limit(120s)
  var rng = random.new(seed)
  for focus in rounds {
    was = random_library(focus, edit rng)
    now = edited(was, random_release(was, focus, 2 + rng.below(5), edit rng))
    (old_view, new_view) = (view_of(was), view_of(now))
    shown = printed_uses(was, now)
    affected = with_other_defaults(every_use(old_view, [new_view]), old_view, new_view)
    expect_of(was, now, with_other_defaults(shown, old_view, new_view).has_all(affected))
  }
}

// This takes no view of how blame is shared out. An edit is the cause if code breaks with that edit
// alone, and with the whole release, but not with the rest of the release.
fn is_cause(was: Library, now: Library, alone: Library, rest: Library) -> Bool {
  old_view = view_of(was)
  (whole, only, others) = (view_of(now), view_of(alone), view_of(rest))
  every_use(old_view, [whole, only, others]).any(use => {
    [whole, only, others].map(view => harms(use, old_view, view).is_empty()) == [false, false, true]
  })
}

fn expect_causes_are_blamed(was: Library, edits: [Edit]) {
  now = edited(was, edits)
  entries = entries_between(was, now)

  // Re-exports can give a name two overloads of the same types, whose lines then read alike.
  blamed = entries.filter(entry => entry.section != :harmless).map(entry => entry.line)
  harmless = entries.map(entry => entry.line).filter(line => not blamed.has(line))
  for index, suspect in edits {
    (alone, rest) = (edited(was, [suspect]), edited(was, edits[..index] + edits[index + 1..]))
    if not is_valid(alone) or not is_valid(rest) { continue }

    // These tell of the edit's breaks when it's the only one. Other tests see that none is missed.
    own = entries_between(was, alone)
    breaking = own.filter(entry => entry.section != :harmless)
    first = breaking.first() else continue

    // A re-export and a new function can add an overload together, which then stands for both.
    separate = (own + entries_between(was, rest)).map(entry => entry.line)
    if blamed.any(line => line.ends_with("overload added") and not separate.has(line)) { continue }

    is_excused = breaking.all(entry => harmless.has(entry.line))
    expect_of(was, now, not (is_excused and is_cause(was, now, alone, rest)), first.line)
  }
}

test "an edit that causes a break isn't listed as harmless, beside other breaks" (seed: u64) {
  set_time_limit(120s)
  var rng = random.new(seed)
  for focus in rounds + rounds {
    was = random_library(focus, edit rng)
    expect_causes_are_blamed(was, random_release(was, focus, 2 + rng.below(5), edit rng))
  }
}
