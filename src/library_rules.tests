// The rules in NOTES.md, tried on whole random libraries and compared with the plain model.
import random
import ./api { Api }
import ./compare { compare }
import ./fixtures { versions_of }
import ./libraries { Library }
import ./printed { read_report }
import ./releases { edited, is_valid, random_edit, random_library, random_release }
import ./report { report }
import ./scopes { scope_of }
import ./uses { harms }

// Each generated seed is used for this many libraries.
const rounds = 5

fn report_of(was: Library, now: Library) -> Text {
  report(compare(versions_of(was.written(), now.written())))
}

// Shows the listings on a failure, since a seed says little.
fn expect_of(was: Library, now: Library, rule: Str, holds: Bool) {
  if holds { return }
  Console.print("OLD\n{was.written()}\nNEW\n{now.written()}\n{report_of(was, now)}")
  expect rule == "kept"
}

fn is_accepted(library: Library) -> Bool {
  _ = Api.read(library.written()) catch _ { return false }
  true
}

test "a listing is refused exactly when it has a mistake" (seed: u64) {
  set_time_limit(120s)
  var rng = random.new(seed)
  for _ in 0..rounds {
    library = random_library(edit rng)
    for _ in 0..10 {
      next = edited(library, [random_edit(library, edit rng)])
      expect is_accepted(next) == is_valid(next)
    }
  }
}

test "a whole library compared with itself yields no changes, in any order" (seed: u64) {
  set_time_limit(120s)
  var rng = random.new(seed)
  for _ in 0..rounds {
    var library = random_library(edit rng)
    in_order = library.written()
    rng.shuffle(edit library.declarations)
    expect compare(versions_of(in_order, library.written())) == []
  }
}

test "every printed example, read back, breaks in the way that the report says" (seed: u64) {
  set_time_limit(120s)
  var rng = random.new(seed)
  for _ in 0..rounds {
    was = random_library(edit rng)
    now = edited(was, random_release(was, 1 + rng.below(5), edit rng))
    (old_scope, new_scope) = (scope_of(was), scope_of(now))
    for entry in read_report(report_of(was, now)) {
      expect entry.examples.is_empty() == (entry.section == :harmless)
      for example in entry.examples {
        expect example.use.is_callers() == (entry.section == :callers)
        expect_of(was, now, entry.line, harms(example.use, old_scope, new_scope).has(example.fault))
      }
    }
  }
}
