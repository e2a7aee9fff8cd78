// The rules in NOTES.md, tried on whole random libraries and compared with the plain model.
import random
import ./api { Api }
import ./compare { compare }
import ./fixtures { versions_of }
import ./libraries { Library, path }
import ./printed { read_report }
import ./releases { Focus, edited, is_valid, random_edit, random_library, random_release }
import ./report { report }
import ./scopes { Member, Scope, scope_of }
import ./usage { Audience }
import ./uses { Use, every_use, harms, members }

// Each generated seed is used for these libraries.
const rounds: List<Focus> = [:names, :names, :names, :overloads, :overloads]

fn report_of(was: Library, now: Library) -> Text {
  report(compare(versions_of(was.written(), now.written())))
}

// Shows the listings on a failure, since a seed says little.
fn expect_of(was: Library, now: Library, about: Str, holds: Bool) {
  if not holds {
    Console.print("{about}\nOLD\n{was.written()}\nNEW\n{now.written()}\n{report_of(was, now)}")
  }

  expect holds
}

fn is_accepted(library: Library) -> Bool {
  _ = Api.read(library.written()) catch _ { return false }
  true
}

test "a listing is refused exactly when it has a mistake" (seed: u64) {
  set_time_limit(120s)
  var rng = random.new(seed)
  for focus in rounds {
    library = random_library(focus, edit rng)
    for _ in 0..10 {
      next = edited(library, [random_edit(library, focus, edit rng)])
      expect is_accepted(next) == is_valid(next)
    }
  }
}

test "a whole library compared with itself yields no changes, in any order" (seed: u64) {
  set_time_limit(120s)
  var rng = random.new(seed)
  for focus in rounds {
    var library = random_library(focus, edit rng)
    in_order = library.written()
    rng.shuffle(edit library.declarations)
    expect compare(versions_of(in_order, library.written())) == []
  }
}

test "every printed example, read back, breaks in the way that the report says" (seed: u64) {
  set_time_limit(120s)
  var rng = random.new(seed)
  for focus in rounds {
    was = random_library(focus, edit rng)
    now = edited(was, random_release(was, focus, 1 + rng.below(5), edit rng))
    (old_scope, new_scope) = (scope_of(was), scope_of(now))
    for entry in read_report(report_of(was, now)) {
      expect entry.examples.is_empty() == (entry.section == :harmless)
      for example in entry.examples {
        expect example.use.is_callers() == (entry.section == :callers)
        expect_of(was, now, entry.line, harms(example.use, old_scope, new_scope).has(example.fault))
      }
    }
  }
}

// A break of a type is listed for the type alone. Any other is listed under the name that it uses.
test "no broken code is missed, whatever name it uses" (seed: u64) {
  set_time_limit(120s)
  var rng = random.new(seed)
  for focus in rounds {
    was = random_library(focus, edit rng)
    now = edited(was, random_release(was, focus, 1 + rng.below(3), edit rng))
    changes = compare(versions_of(was.written(), now.written()))
    if changes.any(change => change.subject == :type and not change.is_harmless()) { continue }

    (old_scope, new_scope) = (scope_of(was), scope_of(now))
    for use in every_use(old_scope, [new_scope]) {
      if harms(use, old_scope, new_scope).is_empty() { continue }
      audience: Audience = if use.is_callers() { :callers } else { :implementers }
      is_listed = use is :call(target, ..) | :implementer(target, _) and changes.any(change => {
        change.names.has(path(target.receiver else "", target.name))
          and not change.breaks_for(audience).is_empty()
      })

      expect_of(was, now, "{use}", is_listed)
    }
  }
}

// Returns the old and new overloads of each function that one of these calls gets another default
// from.
fn with_other_defaults(uses: [Use], was: Scope, now: Scope) -> Set<(List<Member>, List<Member>)> {
  Set.of(uses.filter_map(use => {
    :call(target, ..) = use else return none
    if not harms(use, was, now).any(fault => fault is :other_default(..)) { return none }
    (members(target, was), members(target, now))
  }))
}

test "each function that gives a call another default has such a call printed" (seed: u64) {
  set_time_limit(120s)
  var rng = random.new(seed)
  for focus in rounds {
    was = random_library(focus, edit rng)
    now = edited(was, random_release(was, focus, 2 + rng.below(5), edit rng))
    (old_scope, new_scope) = (scope_of(was), scope_of(now))
    shown = read_report(report_of(was, now)).flat_map(entry => entry.examples.map(each => each.use))
    affected = with_other_defaults(every_use(old_scope, [new_scope]), old_scope, new_scope)
    expect_of(
      was,
      now,
      "all shown",
      with_other_defaults(shown, old_scope, new_scope).has_all(affected),
    )
  }
}
