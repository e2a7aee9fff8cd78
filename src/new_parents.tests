// Which types are blamed when one gains a parent, or becomes an alias.
import random { Rng }
import ./api { Callee }
import ./calls { Argument, destination }
import ./compare { compare }
import ./examples { explanation }
import ./fixtures { expect_of, spelled, verdicts_between, versions_of }
import ./models/overloads/worlds { pick }
import ./usage { Call }

test "a new parent that makes a call ambiguous breaks callers" {
  common = "type Shape  type Saved  fn f(a: [Shape])  fn f(a: [Saved])  type D: C, Shape  "
  was = common + "type A: Shape  type B: Shape  type C  type E"
  now = common + "type A: Shape, Saved  type B: Shape, Saved  type C: Saved  type E: Saved"
  expect verdicts_between(was, now) == [
    "[callers] type A: now inherits from Saved",
    "[callers] type B: now inherits from Saved",
    "[callers] type C: now inherits from Saved",
    "[harmless] type E: now inherits from Saved",
  ]
}

test "a new parent that brings a required method breaks implementers" {
  common = `type Saved { required fn save() }  `
  was = common + "open type A  open type B  type C"
  expect verdicts_between(was, common + "open type A: Saved  open type B: Saved  type C: Saved")
    == [
      "[implementers] type A: now inherits from Saved",
      "[implementers] fn A.save() (also B.save and C.save): added as a required method",
      "[implementers] type B: now inherits from Saved",
      "[harmless] type C: now inherits from Saved",
    ]
}

test "a new parent is to blame, though the overload that it lets in has changed too" {
  common = "  type Shape  type Saved  fn f(a: Shape)  fn f(a: Saved"
  expect verdicts_between("type A: Shape{common})", "type A: Shape, Saved{common}, b: Int = 0)")
    == [
      "[callers] type A: now inherits from Saved",
      "[harmless] fn f(Saved): optional parameter b is added",
    ]
}

test "a new parent is to blame, though another one makes the same overload ambiguous" {
  common = "type P  type Q  type Saved  fn f(a: P)  fn f(a: Q)  fn f(a: Saved)  "
  expect verdicts_between(
    common + "type A: P  type B: Q",
    common + "type A: P, Saved  type B: Q, Saved",
  ) == ["[callers] type A: now inherits from Saved", "[callers] type B: now inherits from Saved"]
}

test "a new parent is to blame, though its type is hidden in an alias of a list" {
  common = each(
    "  type P  type Q  alias Qs = [Q]  fn f(a: [P])  fn f(a: Qs)",
    "  type P  type Q  alias As = [A]  fn f(a: As, b: Any)  fn f(a: [Q], b: Int)",
  )
  expect verdicts_between("type A: P" + common, "type A: P, Q" + common)
    == ["[callers] type A: now inherits from Q"]
}

test "a new parent is to blame, though a new overload beats the one that it lets in" {
  common = "  type P  fn f(a: Any) -> Int  fn f(a: P?)"
  expect verdicts_between("type A" + common, "type A: P{common}  fn f(a: P)")
    == ["[callers] type A: now inherits from P", "[harmless] fn f(P): overload added"]
}

test "a new parent is to blame, though the call ends up ambiguous between two new overloads" {
  common = "type P  type Q  fn f(a: Any) -> Int  fn f(a: P, b: Int = 0)  "
  added = "  fn f(a: P) -> Int  fn f(a: Q) -> Int"
  expect verdicts_between(common + "type A: Q", common + "type A: Q, P" + added)[0]
    == "[callers] type A: now inherits from P"
}

test "a new parent is to blame, though a changed overload breaks a like call without it" {
  common = "type P  fn f(_: Any, _: A) -> Int  "
  expect verdicts_between(
    common + "type A  fn f(_: A, _: P)",
    common + "type A: P  fn f(_: P, _: A)",
  )[0] == "[callers] type A: now inherits from P"
}

test "a new parent is to blame, though a changed overload takes a like call without it" {
  common = "type P  fn f(_: Any, _: B, _: P) -> Int  "
  was = common + "type A  type B  fn f(_: P, _: P, _: Any)"
  now = common + "type A: P  type B: P  fn f(_: P, _: P, _: P)"
  expect verdicts_between(was, now).has("[callers] type A: now inherits from P")
}

test "a new parent is to blame, though only its type's optional form breaks" {
  common = "type P  fn f(a: Any?) -> Int  fn f(a: P?)  fn f(a: B) -> Int  "
  expect verdicts_between(common + "type A  type B", common + "type A: P  type B: P")
    == ["[callers] type A: now inherits from P", "[callers] type B: now inherits from P"]
}

test "a new parent is to blame for a call, though it passes an alias with a new meaning" {
  common = "  type Q  fn f(id: Any, a: Any) -> Int  fn f(id: Id, a: Q)"
  expect verdicts_between("alias Id = Int  type A" + common, "type Id  type A: Q" + common) == [
    "[callers] type A: now inherits from Q",
    "[callers] type Id: no longer the same type as Int",
  ]
}

test "a new parent is to blame for a call with a redefined alias, though the overload changed too" {
  common = "type P  fn f(_: Any, _: Any, _: A) -> Int  "
  expect verdicts_between(
    common + "alias Id = Int  type A  fn f(_: Id, _: A, _: P)",
    common + "type Id  type A: P  fn f(_: Id, _: P, _: A)",
  )[0] == "[callers] type A: now inherits from P"
}

test "a new parent is to blame for a call that stops compiling, though the old one is lost" {
  common = "type P  type Q  fn f(a: P) -> Int  fn f(a: Q)  "
  expect verdicts_between(common + "type A: P", common + "type A: Q")
    == ["[callers] type A: no longer inherits from P", "[callers] type A: now inherits from Q"]
}

test "each type that a broken call needs is to blame, in whatever order they're declared" {
  (before, after) = each(("type P  type Q  ", ""), ("", "  type P  type Q"))
  functions = "  fn f(a: Any, b: Any) -> Int  fn f(a: P, b: Q)"
  was = "{before}type A  type B{after}{functions}"
  expect verdicts_between(was, "{before}type A: P  type B: Q{after}{functions}")
    == ["[callers] type A: now inherits from P", "[callers] type B: now inherits from Q"]
  expect verdicts_between(was, "{before}alias A = P  alias B = Q{after}{functions}")
    == ["[callers] type A: now stands for P", "[callers] type B: now stands for Q"]
}

test "a new parent isn't blamed for a call that breaks only once an overload is added or changed" {
  common = "type P  type Q  type R  fn f(a: R)  "
  was = common + "type A: R  " + each("", "fn f(a: Q)")
  [parent, overload] =
    verdicts_between(was, common + "type A: R, P  fn f(a: P)") else panic("two changes")
  expect parent == "[harmless] type A: now inherits from P"
  expect overload.starts_with("[callers] fn f(")
}

test "a type isn't to blame for an ancestor that it always had" {
  common = "type P  type R  type M: P  fn f(a: R) -> Int  fn f(a: P)  "
  expect verdicts_between(common + "type A: P  type B: R", common + "type A: P, M  type B: R, A")
    == ["[harmless] type A: now inherits from M", "[callers] type B: now inherits from A"]

  functions = "  type P  fn f(a: Any) -> Int  fn f(a: B)"
  expect verdicts_between("type A: P  type B" + functions, "alias A = P  alias B = P" + functions)
    == ["[harmless] type A: now stands for P", "[callers] type B: now stands for P"]
}

test "a type isn't to blame for a break that it only appears in" {
  common = "  type P  type Q  fn f(a: P, id: Id)  fn f(a: Q, id: Id)"
  expect verdicts_between("type A: P  type Id" + common, "type A: P, Q  alias Id = Int" + common)
    == ["[callers] type A: now inherits from Q", "[harmless] type Id: now stands for Int"]

  moved = `type B: A  open type C: B  export m.A  module m  type A { required fn f() }`
  expect verdicts_between("type A  open type C: A", moved)
    .has("[harmless] type C: now inherits from B")
}

test "a type that becomes an alias isn't to blame for its target's other heirs" {
  common = "type P  type R  fn f(a: R) -> Int  fn f(a: P)  "
  expect verdicts_between(common + "type A  type B: R", common + "alias A = P  type B: R, P")
    == ["[harmless] type A: now stands for P", "[callers] type B: now inherits from P"]
}

test "two types that become one new type haven't just moved" {
  common = "  fn f(a: A) -> Text  fn f(a: Any) -> Int"
  expect verdicts_between("type A  type B" + common, "type C  alias A = C  alias B = C" + common)
    == [
      "[callers] type A: now stands for C",
      "[callers] type B: now stands for C",
      "[harmless] type C: added",
    ]
}

test "a type that becomes a list may go to another overload" {
  functions = "  fn f(a: Any) -> Int  fn f(a: [Int]) -> Text"
  expect verdicts_between("type Ids" + functions, "alias Ids = [Int]" + functions)
    == ["[callers] type Ids: now stands for [Int]"]
}

test "each of two types that become the same list is to blame" {
  common = "type P  fn f(a: Any) -> Int  fn f(a: [P])  "
  expect verdicts_between(common + "type A  type B", common + "alias A = [P]  alias B = [P]")
    == ["[callers] type A: now stands for [P]", "[callers] type B: now stands for [P]"]
}

test "making two types one breaks an implementer that has a method for each" {
  role = each("", "required ")
  was = "type A  type B  open type V \{ {role}fn f(x: A)  {role}fn f(x: B) }"
  expect verdicts_between(was, "alias A = B  type B  open type V \{ {role}fn f(x: B) }")
    == ["[implementers] type A: now stands for B", "[implementers] fn V.f(A): overload removed"]
}

test "making a type one with its parent breaks an implementer, if the heir's method is required" {
  expect verdicts_between(
    `type B  type A: B  type Base { required fn f(x: A) }  open type V: Base { fn f(x: B) }`,
    `type B  alias A = B  type Base { required fn f(x: A) }  open type V: Base { fn f(x: B) }`,
  ) == ["[implementers] type A: now stands for B", "[implementers] fn V.f(A): overload removed"]
}

// The rest are random releases that change only types, with blame judged by undoing each change.
// The overloads' model has no aliases, so they ask the program's own check about every call.

// The overloads mostly ask for the roots, which the heirs come to convert to.
const roots: List<Text> = ["P", "Q"]
const heirs: List<Text> = ["A", "B", "C"]
const shapes: List<Text> = ["T", "T", "T?", "[T]"]

// A new parent may be written as an alias. It's spelled out in `meant`, so that it stays the same
// parent when the alias is undone.
data Declaration { name: Text, was: Text, now: Text, meant: Text }
data Release { types: List<Declaration>, functions: Text }

fn in_some_shape(name: Str, edit rng: Rng) -> Text { pick(shapes, edit rng).replace("T", name) }

fn Declaration.of(name: Text, was: Text, now: Text) -> Declaration {
  Declaration { name, was, now, meant: now }
}

fn random_release(edit rng: Rng) -> Release {
  var types = roots.map(name => Declaration.of(name, "type {name}", "type {name}"))
  var aliases = Map<Text, Text>()
  for index, name in heirs {
    earlier = roots + heirs[..index]
    was = if rng.chance(0.3) { "type {name}: {pick(earlier, edit rng)}" } else { "type {name}" }
    types.push(match rng.below(5) {
      0 => Declaration.of(name, was, was)
      1 => {
        aliases[name] = in_some_shape(pick(roots, edit rng), edit rng)
        Declaration.of(name, was, "alias {name} = {aliases[name]}")
      }
      else => {
        (start, parent) = (was + if was.has(':') { ", " } else { ": " }, pick(earlier, edit rng))
        meaning = aliases.get(parent) else parent
        Declaration { name, was, now: start + parent, meant: start + meaning }
      }
    })
  }

  rng.shuffle(edit types)
  var functions = "fn f(a: Any?, b: Any?) -> Int\n"
  for _ in 0..=rng.below(3) {
    wanted = List.filled_by(2, _ => {
      in_some_shape(pick(roots + roots + heirs + ["Any"], edit rng), edit rng)
    })

    returns = pick(["", "", " -> Int"], edit rng)
    functions.add("fn f(a: {wanted[0]}, b: {wanted[1]}{pick(["", " = 0"], edit rng)}){returns}\n")
  }

  Release { types, functions }
}

// Makes just the changes to these types.
fn Release.listing(self, names: [Text]) -> Text {
  types = @types.map(each => {
    if names == heirs { each.now } else if names.has(each.name) { each.meant } else { each.was }
  })

  "{types.join("\n")}\n{@functions}"
}

fn Release.with_changes_to(self, names: [Text]) -> Versions {
  versions_of(@listing([]), @listing(names))
}

fn every_call() -> List<Code> {
  written = shapes.flat_map(shape => (roots + heirs).map(name => shape.replace("T", name)))
  arguments = Set.of(written).map(each => Argument { type: spelled(each) })
  arguments.flat_map(a => arguments.map(b => {
    Code.call(Call { callee: Callee { name: "f" }, arguments: [a, b], result: spelled("Int") })
  }))
}

fn is_broken(code: Code, versions: Versions) -> Bool {
  not breaks_in(code, versions.old, versions.new).is_empty()
}

test "a type is blamed if undoing its change would mend a call" (seed: u64) {
  set_time_limit(120s)
  var rng = random.new(seed)
  calls = every_call()
  upcasts = heirs.flat_map(heir => {
    (roots + heirs).map(other => Code.conversion(spelled(heir), spelled(other)))
  })

  for _ in 0..10 {
    release = random_release(edit rng)
    whole = release.with_changes_to(heirs) catch _ { continue }
    blamed = compare(whole).filter(change => not change.is_harmless()).map(each => each.names[0])
    broken = calls.filter(code => is_broken(code, whole))
    for name in heirs {
      if blamed.has(name) { continue }
      rest = release.with_changes_to(heirs.filter(other => other != name)) catch _ { continue }

      // It's no mend to take away an ancestor that the type has always had.
      if upcasts.any(code => is_broken(code, rest) and not is_broken(code, whole)) { continue }
      is_still_broken = broken.all(code => is_broken(code, rest))
      expect_of(release.listing([]), release.listing(heirs), is_still_broken, name)
    }
  }
}

// Returns what goes wrong with a call, and which of its arguments each overload would accept.
fn outcome(call: Call, versions: Versions) -> (List<Text>, List<Bool>) {
  var accepted = List<Bool>()
  for function in versions.new.overloads(call.callee) {
    for index, argument in call.arguments {
      at = destination(function, index, argument.label) else panic("they all take a and b")
      accepted.push(versions.new.types.converts(argument.type, function.parameters[at].type))
    }
  }

  breaks = breaks_in(:call(call), versions.old, versions.new)
  (breaks.map(found => explanation(found.problem)), accepted)
}

// Whether the type's change affects the call, alone or beside some of the others.
fn Release.has_a_hand_in(self, name: Text, call: Call) -> Bool {
  var subsets: List<List<Text>> = [[]]
  for other in heirs {
    if other != name { subsets.append(subsets.map(subset => subset + [other])) }
  }

  subsets.any(others => {
    // The others may only be valid together with this one.
    without = @with_changes_to(others) catch _ { return true }
    with_it = @with_changes_to(others + [name]) catch _ { return true }
    outcome(call, with_it) != outcome(call, without)
  })
}

fn gains(versions: Versions, heir: Str, ancestor: Str) -> Bool {
  (given, wanted) = (spelled(heir), spelled(ancestor))
  versions.new.types.converts(given, wanted) and not versions.old.types.converts(given, wanted)
}

// NOTES.md has two cases in which a change is blamed, though the others would be enough: it's one
// of two new routes to an ancestor, or it's an alias that an overload asks for.
fn Release.shares_blame(self, change: Change, whole: Versions) -> Bool {
  name = change.names[0]
  rest = @with_changes_to(heirs.filter(other => other != name)) catch _ { return true }
  below = heirs.filter(heir => rest.new.types.converts(spelled(heir), spelled(name)))
  above = (roots + heirs).filter(ancestor => gains(whole, name, ancestor))
  below.any(heir => above.any(ancestor => gains(rest, heir, ancestor)))
    or (change.details is [:stands_for(..)] and @functions.replace("Any", "").contains(name))
}

test "a type is only shown with a call that its change has a hand in" (seed: u64) {
  set_time_limit(120s)
  var rng = random.new(seed)
  for _ in 0..30 {
    release = random_release(edit rng)
    whole = release.with_changes_to(heirs) catch _ { continue }
    for change in compare(whole) {
      if change.subject != :type or release.shares_blame(change, whole) { continue }
      for found in change.breaks {
        :call(call) = found.example else continue
        has_a_hand = release.has_a_hand_in(change.names[0], call)
        expect_of(release.listing([]), release.listing(heirs), has_a_hand, change.names[0])
      }
    }
  }
}
