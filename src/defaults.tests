// When a call gets another default, and when two spellings are the same one.
import random { Rng }
import ./examples { example_lines }
import ./fixtures { changes_between, is_accepted, verdicts, verdicts_between }
import ./models/libraries/releases { random_lattice }
import ./models/overloads/worlds {
  add_fallback, next_release, random_world, vary_defaults_and_names,
}

test "a changed default is found, even if only a call with labels reaches it" {
  was = "fn f(z: Int = 0, _: Int = 0)  fn f(z: Int = 0, a: Int = 0, b: Int = 1)"
  expect verdicts_between(was, was.replace("= 1", "= 2"))
    == ["[callers] fn f(Int, Int, Int): the default of b is 2, and was 1"]
}

// Returns the calls that are shown for getting another default.
fn calls_with_other_defaults(old_text: Str, new_text: Str) -> List<Text> {
  changes_between(old_text, new_text)
    .flat_map(change => change.breaks.filter(each => each.problem is :other_default(..)))
    .map(each => copy example_lines(each.example)[1].trim())
}

test "a call that gets another default is shown, though its argument's type breaks too" {
  functions = "  fn f(a: Shape, _: Int = 1)  fn f(a: Any, _: Int = 2)"
  was = "type Shape  type Dot: Shape  alias Figure = Shape" + functions
  expect calls_with_other_defaults(was, was.replace("Dot: Shape", "Dot")) == ["f(dot)"]
  expect calls_with_other_defaults(was, was.replace("= Shape", "= Text")) == ["f(figure)"]
  expect calls_with_other_defaults(was, "type Dot  fn f(a: Any, _: Int = 2)") == ["f(dot)"]
}

test "a call that gets another default is shown, though its arguments are swapped too" {
  common = "fn f(_: Int, _: Int, _: Text)  "
  expect calls_with_other_defaults(
    common + "fn f(a: Int, b: Int, _: Text, c: Int = 1, d: Bool = no)",
    common + "fn f(b: Int, a: Int, _: Text, c: Int = 2, d: Bool = no)",
  ) == ["f(int, int2, text, d: bool)"]
}

test "a call that gets another default is shown, though a new parent has a similar example" {
  common = "  type P  type Q  type N: P, Q  type B: A, Q  type C: A, P  "
    + "fn f(a: Int, b: Int, _: P, _: Int = 1)  fn f(a: Int, b: Int, _: Q, _: Int = 2)  "
    + "fn f(b: Int, a: Int, _: N, _: Int = 2)"
  breaks = changes_between("type A" + common, "type A: N" + common).flat_map(each => each.breaks)
  expect breaks.map(each => copy example_lines(each.example)[1].trim())
    == ["f(int, int2, b)", "f(int, int2, c)"]
}

fn is_a_change(was: Str, now: Str) -> Bool { not changes_between(was, now).is_empty() }

test "whatever isn't a plain decimal is compared as it's spelled" {
  (was, now) = each(
    ("1.", "1"),
    ("1.", "1.0"),
    (".50", ".5"),
    ("-.50", "-.5"),
    ("+1.0", "+1"),
    ("01.0", "1.0"),
    ("-0.0", "0.0"),
    ("--1.0", "--1"),
    ("1.0e10", "1.0e1"),
    ("1.2.0", "1.2"),
    ("1.2.30", "1.2.3"),
    ("v1.0", "v1"),
    ("1_0.0", "1_0"),
    (`"1.0"`, `"1.00"`),
  )
  expect is_a_change("fn f(x: Float = {was})", "fn f(x: Float = {now})")
}

test "each parameter's alias is followed in its own listing" {
  changes = changes_between("alias N = Int  fn f(x: N = 1)", "alias N = Float  fn f(x: N = 1.0)")
  expect verdicts(changes).has("[callers] fn f(N): the default of x is 1.0, and was 1")
}

test "two parents' methods are alike if their defaults are the same number" {
  listing = `type A { fn f(x: T = 1) }  type B { fn f(x: T = 1.0) }  type C: A, B  alias T = `
  expect is_accepted(listing + "Float") and not is_accepted(listing + "Any")
}

// The rest try random spellings of numbers.

// Its fraction has no zeros at the end, so two have the same value only if they're equal.
data Number { whole: Text, fraction: Text }

fn random_number(edit rng: Rng) -> Number {
  long = "9007199254740992".repeat(3)
  Number {
    whole: ["1", "1", "1", "-1", "10", long, "{long}0"][rng.below(7)],
    fraction: ["", "", "", "5", "05", long, "{long}01"][rng.below(7)],
  }
}

fn Number.spelled(self, edit rng: Rng) -> Text {
  fraction = @fraction + "0".repeat(rng.below(3))
  if fraction.is_empty() { @whole } else { "{@whole}.{fraction}" }
}

const floats: List<Text> = ["Float", "Float?", "Ratio", "Ratio?"]
const others: List<Text> = ["Int", "Any", "[Float]", "Weight"]
const prelude = "alias Ratio = Float  type Weight: Float  "

test "two equal numbers are the same default, unless just one has a point and they aren't Floats" (
  seed: u64,
) {
  var rng = random.new(seed)
  for _ in 0..30 {
    a = random_number(edit rng)
    b = if rng.chance(0.5) { copy a } else { random_number(edit rng) }
    (was, now) = (a.spelled(edit rng), b.spelled(edit rng))
    types = List.filled_by(2, _ => (floats + others)[rng.below(8)])
    is_same = a == b and (was.has('.') == now.has('.') or types.all(each => floats.has(each)))

    changes = changes_between(
      "{prelude}fn f(x: {types[0]} = {was})",
      "{prelude}fn f(x: {types[1]} = {now})",
    )
    expect verdicts(changes).any(line => line.contains("default of x is {now}, and was {was}"))
      != is_same
    expect changes.flat_map(each => each.breaks).any(each => each.problem is :other_default(..))
      != is_same
  }
}

// Gives each default a fraction, and up to this many zeros after it.
fn with_fractions(listing: Str, most_zeros: Int, edit rng: Rng) -> Text {
  parts = listing.split_text(" = ").list()
  var text = copy parts[0]
  for part in parts[1..] {
    text.add(" = {part[..1]}.5{"0".repeat(rng.below(most_zeros + 1))}{part[1..]}")
  }

  text
}

test "zeros at the end of the defaults make no difference to any comparison" (seed: u64) {
  set_time_limit(120s)
  var rng = random.new(seed)
  for _ in 0..10 {
    var was = random_world(edit rng)
    vary_defaults_and_names(edit was, edit rng)
    add_fallback(edit was, edit rng)
    now = next_release(was, edit rng)
    var other = copy was
    vary_defaults_and_names(edit other, edit rng)

    // Re-exported overloads may differ only in their defaults, which then decide how they're
    // paired.
    (olds, others_written) = (was.overloads_written(), other.overloads_written())
    exports = "{was.types_written()}export a.*  export b.*  "
    for (old_text, new_text) in [
      (was.written(), now.written()),
      (
        "{exports}module a  {olds}module b  {others_written}",
        "{was.types_written()}export c.*  export d.*  module c  {others_written}module d  {olds}",
      ),
    ] {
      lines = [0, 2].map(zeros => {
        listings = [old_text, new_text].map(text => with_fractions(text, zeros, edit rng))
        verdicts_between(listings[0], listings[1])
          .map(line => line.replace(".500", ".5").replace(".50", ".5"))
      })

      expect lines[0] == lines[1]
    }
  }
}

test "zeros at the end of the defaults make no difference to which inherited methods clash" (
  seed: u64,
) {
  var rng = random.new(seed)
  for _ in 0..10 {
    listing = random_lattice(edit rng).written()
    expect is_accepted(with_fractions(listing, 2, edit rng)) == is_accepted(listing)
  }
}
