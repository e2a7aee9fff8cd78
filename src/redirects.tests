// Re-exports that are pointed at another function, and those that only follow a move.
import random { Rng }
import ./examples { explanation }
import ./fixtures { changes_between, entries_between, expect_of, silent_calls, verdicts_between }
import ./models/libraries/libraries {
  Body, Class, Declaration, Input, Library, Mention, Routine, modules, path,
}
import ./models/libraries/releases { Edit, edited, is_valid }
import ./models/libraries/uses { Use, called, every_use, harms, passed }
import ./models/libraries/views { View, view_of }
import ./models/overloads/worlds { pick }

const hashes = "  module hash  fn sha(_: Text)  fn md5(_: Text)  "

test "a name runs another function at the end of any chain, and is listed once" {
  was = "export m.digest  module m  export n.*  module n  export hash.sha as digest" + hashes
  expect verdicts_between(was, was.replace("hash.sha", "hash.md5")) == [
    "[callers] fn digest(Text) (also m.digest and n.digest): "
      + "now leads to hash.md5 in place of hash.sha",
  ]
}

test "a name runs another function, though the first has moved or changed" {
  first = each("fn sha2(_: Text)  export hash.sha2 as sha", "fn sha(_: Int)")
  now = "export hash.md5 as digest  module hash  fn md5(_: Text)  {first}"
  expect verdicts_between("export hash.sha as digest" + hashes, now)[0]
    == "[callers] fn digest(Text): now leads to hash.md5 in place of hash.sha"
}

test "a re-export of a name that has become a function's own runs another function" {
  was = "export m.digest  module m  export hash.sha as digest" + hashes
  expect verdicts_between(was, "export m.digest  module m  fn digest(_: Text)" + hashes) == [
    "[callers] fn digest(Text): now leads to m.digest in place of hash.sha",
    "[harmless] fn m.digest(Text): declared as m.digest in place of hash.sha",
  ]
}

test "a re-export that's pointed elsewhere breaks a call, though one target includes the other" {
  rest = "  type S  type C: S  module v1  fn f(_: S)  module v2  export v1.*  fn f(_: C)"
  (first, second) = ("export v1.*" + rest, "export v2.*" + rest)
  expect verdicts_between(first, second) == ["[callers] fn f(C): overload added"]
  expect verdicts_between(second, first) == ["[callers] fn f(C): overload removed"]
}

test "a re-export that's pointed elsewhere breaks a call, though its old target leads back to it" {
  rest = "  type S  type C: S  module a  fn f(_: S)  module b  export f  module c  export a.f  fn f(_: C)"
  expect verdicts_between("export a.f  export b.f" + rest, "export a.f  export c.f" + rest)
    .has("[callers] fn b.f(C) (also f): overload added")
}

test "a redirected call that stops compiling is shown as any other, and the rest once" {
  was = "export a.f  type S  type C: S  module a  fn f(_: S, n: Int = 1) -> Int  module b  "
    + "fn f(_: S)  fn f(_: C)"
  [change, _] = changes_between(was, was.replace("a.f", "b.f")) else panic("two changes")
  expect change.breaks.map(each => explanation(each.problem))[..2] == [
    "This still compiles, but it calls b.f in place of a.f:",
    "This stops working, because b.f(S) returns nothing:",
  ]
  expect change.breaks.count(each => each.problem is :other_function(..)) == 1
}

test "a renamed type hides no call of an old function, or of one that's left behind" {
  types = "type Data  type File: Data  "
  was = types + "fn sha(_: File)  fn md5(_: Data)  export sha as digest"
  now = types + "fn md5(_: Data)  export md5 as digest"
  expect silent_calls(was, now.replace("Data", "Bytes")) == ["digest: digest(file)"]

  kept = types + "fn sha(_: Data)  fn md5(_: File)  export md5 as "
  expect silent_calls(
    kept + "other  export sha as digest",
    kept.replace("Data", "Bytes") + "sha  export md5 as digest",
  ) == ["digest: digest(file)"]
}

// Returns what's said of `digest`, once `sha` is deleted and it's pointed at `md5`.
fn without_sha(old_md5: Str, new_md5: Str) -> Text {
  was = "export hash.sha as digest  module hash  fn sha(_: Text)  {old_md5}"
  verdicts_between(was, "export hash.md5 as digest  module hash  {new_md5}")[0]
}

test "a deleted function hasn't moved if its re-export leads to one that was declared already" {
  (was, now) = each(
    ("fn md5(_: Text)", "fn md5(_: Text)"),
    ("fn md5(_: Any)", "fn md5(_: Any)"),
    ("fn md5(_: Text)", "fn md5(_: Text, salt: Int = 0)"),
  )
  expect without_sha(was, now).starts_with("[callers] fn digest(Text): now leads to hash.md5 in")
}

test "a function whose name is gone has moved if its re-export leads to a new one" {
  (was, now) = each(("", "fn md5(_: Text)"), ("fn md5(_: Int)", "fn md5(_: Int)  fn md5(_: Text)"))
  expect without_sha(was, now)
    == "[harmless] fn digest(Text): moved to hash.md5, and still reachable by this name"
  expect without_sha("export hash.sha as md5", "fn md5(_: Text)")
    == "[harmless] fn hash.md5(Text) (also digest): declared as hash.md5 in place of hash.sha"
}

test "a name that's a function's own in either listing has only moved" {
  was = "export hash.sha as digest" + hashes
  expect verdicts_between(was, "fn digest(_: Text)" + hashes)
    == ["[harmless] fn digest(Text): declared as digest in place of hash.sha"]
  expect verdicts_between("fn digest(_: Text)" + hashes, was)
    == ["[harmless] fn digest(Text): moved to hash.sha, and still reachable by this name"]
}

test "a re-export that's only added or dropped just changes the overloads" {
  both = "export b.f  export a.f  type S  type C: S  module a  fn f(_: S)  module b  fn f(_: C)"
  one = both.trim_prefix("export b.f")
  expect verdicts_between(one, both) == ["[harmless] fn f(C): overload added"]
  expect verdicts_between(both, one) == ["[harmless] fn f(C): overload removed"]
}

// The rest are random libraries of functions and re-exports, whose releases change where the names
// lead.

const names: List<Text> = ["f", "g", "h"]

fn random_function(edit rng: Rng) -> Body {
  type = Mention { name: pick(["Shape", "Shape", "Circle", "Int"], edit rng) }
  inputs: List<Input> = [Input { label: none, type, default: none }]
  :function(Routine { name: pick(names, edit rng), inputs, returns: none })
}

fn random_export(name: Text, edit rng: Rng) -> Body {
  if rng.chance(0.25) { return :wildcard(pick(modules[1..], edit rng)) }
  :export(name, path(pick(modules, edit rng), pick(names, edit rng)))
}

fn random_declaration(edit rng: Rng) -> Declaration {
  module = pick(modules, edit rng)
  if rng.chance(0.35) {
    return Declaration { module, body: random_function(edit rng) }
  }

  Declaration { module, body: random_export(pick(names, edit rng), edit rng) }
}

fn random_library(edit rng: Rng) -> Library {
  classes = [Class { name: "Shape" }, Class { name: "Circle", parents: ["Shape"] }]
  var library = Library {
    declarations: classes.map(class => Declaration { module: "", body: :class(class) }),
  }

  for _ in 0..6 + rng.below(10) {
    next = edited(library, [Edit { at: none, added: [random_declaration(edit rng)] }])
    if is_valid(next) { library = next }
  }

  library
}

// Returns none unless the declaration is a re-export.
fn pointed_elsewhere(declaration: Declaration, edit rng: Rng) -> Declaration? {
  body: Body = match declaration.body {
    :export(name, _) => :export(name, path(pick(modules, edit rng), pick(names, edit rng)))
    :wildcard(_) => :wildcard(pick(modules[1..], edit rng))
    else => return none
  }

  Declaration { ..declaration, body }
}

// A name that's the function's own in either listing is left out, since that counts as a move.
fn runs_another_function(use: Use, was: View, now: View) -> Bool {
  :call(target, values, _) = use else return false
  if not harms(use, was, now).all(fault => fault is :other_function(..)) { return false }
  call = passed(values, was) else panic("it compiles")
  Set.of([target.name, called(target, call, was).origin, called(target, call, now).origin]).size
    == 3
}

// This takes no view of the rule. No function changes, so none can have moved.
test "a call never silently runs another function when a re-export is pointed elsewhere" (
  seed: u64,
) {
  set_time_limit(120s)
  var rng = random.new(seed)
  for _ in 0..5 {
    was = random_library(edit rng)
    for at, declaration in was.declarations {
      now = edited(was, [
        Edit { at, added: [pointed_elsewhere(declaration, edit rng) else continue] },
      ])
      new_view = view_of(now) catch _ { continue }
      old_view = view_of(was)

      // A name that only gains a target, or only loses one, just has other overloads.
      (before, after) = (old_view.targets, new_view.targets)
      has_both = before.all((name, targets) => {
        others = after.get(name) else []
        targets.all(each => others.has(each)) == others.all(each => targets.has(each))
      })

      if not has_both or entries_between(was, now).any(entry => entry.section == :callers) {
        continue
      }

      uses = every_use(old_view, [new_view])
      expect_of(was, now, not uses.any(use => runs_another_function(use, old_view, new_view)))
    }
  }
}

test "a function that only moves is harmless, whichever re-exports follow it" (seed: u64) {
  set_time_limit(120s)
  var rng = random.new(seed)
  for _ in 0..5 {
    was = random_library(edit rng)
    for at, declaration in was.declarations {
      :function(routine) = declaration.body else continue
      own_name = path(declaration.module, routine.name)
      var now = copy was
      now.declarations[at].body = :export(routine.name, "moved")
      now.declarations.push(Declaration {
        module: "",
        body: :function(Routine { ..routine, name: "moved" }),
      })

      // A re-export can only follow a function that had its name to itself.
      is_alone = view_of(was).functions[own_name].size == 1
      for edit other in now.declarations {
        if is_alone
            and other.body is :export(name, target)
            and target == own_name
            and rng.chance(0.7) {
          other.body = :export(name, "moved")
        }
      }

      expect_of(was, now, entries_between(was, now).all(entry => entry.section == :harmless))
    }
  }
}

test "a call is shown running another function exactly when the model has one" (seed: u64) {
  set_time_limit(120s)
  var rng = random.new(seed)
  for _ in 0..10 {
    was = random_library(edit rng)
    var now = copy was
    for edit declaration in now.declarations[2..] {
      if rng.chance(0.3) {
        declaration = pointed_elsewhere(declaration, edit rng) else random_declaration(edit rng)
      }
    }

    if rng.chance(0.3) { now.declarations.push(random_declaration(edit rng)) }
    new_view = view_of(now) catch _ { continue }
    old_view = view_of(was)
    shown = entries_between(was, now).flat_map(entry => entry.examples)
    for example in shown {
      expect_of(was, now, harms(example.use, old_view, new_view).has(example.fault))
    }

    for use in every_use(old_view, [new_view]) {
      for fault in harms(use, old_view, new_view) {
        if fault is :other_function(..) {
          expect_of(was, now, shown.any(each => each.fault == fault))
        }
      }
    }
  }
}

// Returns the library without a function's own name, and without the re-exports that spell it.
fn without_function(take library: Library, name: Text) -> Library {
  library.declarations.retain(each => {
    each.full_name() != name and not (each.body is :export(_, target) and target == name)
  })

  library
}

// Returns each name that's listed for running another function, with the one that it used to run.
fn redirected_names(was: Library, now: Library) -> Set<(Text, Text)> {
  Set.of(changes_between(was.written(), now.written()).flat_map(change => {
    change.breaks.flat_map(found => {
      :other_function(_, first) = found.problem else return []
      change.names.map(name => (copy name, copy first))
    })
  }))
}

// No function is added, so there's nowhere that the first can have moved to.
test "deleting the function that a name used to run hides no call of another" (seed: u64) {
  set_time_limit(120s)
  var rng = random.new(seed)
  for _ in 0..5 {
    was = random_library(edit rng)
    for at, declaration in was.declarations {
      kept =
        edited(was, [Edit { at, added: [pointed_elsewhere(declaration, edit rng) else continue] }])
      if not is_valid(kept) { continue }

      for (name, first) in redirected_names(was, kept) {
        now = without_function(kept, first)
        new_view = view_of(now) catch _ { continue }

        // The deletion mustn't take anything else from the name.
        if new_view.functions.get(name) != view_of(kept).functions.get(name) { continue }
        if new_view.functions.has(first) { continue }
        expect_of(was, now, redirected_names(was, now).has((name, first)))
      }
    }
  }
}

// The model sees the release without the new name. No call that it's asked about spells the old
// one.
test "renaming a type hides no call that runs another function" (seed: u64) {
  set_time_limit(120s)
  var rng = random.new(seed)
  for _ in 0..10 {
    was = random_library(edit rng)
    var now = copy was
    for edit declaration in now.declarations[2..] {
      if rng.chance(0.3) {
        declaration = pointed_elsewhere(declaration, edit rng) else random_declaration(edit rng)
      }
    }

    new_view = view_of(now) catch _ { continue }
    old_view = view_of(was)
    renamed = now.written().replace("Shape", "Figure")
    shown = entries_between(was.written(), renamed).flat_map(entry => entry.examples)
    for use in every_use(old_view, [new_view]) {
      :call(_, [value], _) = use else continue
      if value.type?.name == "Shape" { continue }
      for fault in harms(use, old_view, new_view) {
        if fault is :other_function(..) {
          expect_of(was, now, shown.any(each => each.fault == fault))
        }
      }
    }
  }
}
