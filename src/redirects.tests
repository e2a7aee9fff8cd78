// Random libraries of functions and re-exports, whose releases change where the names lead.
import random { Rng }
import ./fixtures { changes_between, entries_between, expect_of }
import ./models/libraries/libraries {
  Body, Class, Declaration, Input, Library, Mention, Routine, modules, path,
}
import ./models/libraries/releases { Edit, edited, is_valid }
import ./models/libraries/uses { Use, called, every_use, harms, passed }
import ./models/libraries/views { View, view_of }
import ./models/overloads/worlds { pick }

const names: List<Text> = ["f", "g", "h"]

fn random_function(edit rng: Rng) -> Body {
  type = Mention { name: pick(["Shape", "Shape", "Circle", "Int"], edit rng) }
  inputs: List<Input> = [Input { label: none, type, default: none }]
  :function(Routine { name: pick(names, edit rng), inputs, returns: none })
}

fn random_export(name: Text, edit rng: Rng) -> Body {
  if rng.chance(0.25) { return :wildcard(pick(modules[1..], edit rng)) }
  :export(name, path(pick(modules, edit rng), pick(names, edit rng)))
}

fn random_declaration(edit rng: Rng) -> Declaration {
  module = pick(modules, edit rng)
  if rng.chance(0.35) {
    return Declaration { module, body: random_function(edit rng) }
  }

  Declaration { module, body: random_export(pick(names, edit rng), edit rng) }
}

fn random_library(edit rng: Rng) -> Library {
  classes = [Class { name: "Shape" }, Class { name: "Circle", parents: ["Shape"] }]
  var library = Library {
    declarations: classes.map(class => Declaration { module: "", body: :class(class) }),
  }

  for _ in 0..6 + rng.below(10) {
    next = edited(library, [Edit { at: none, added: [random_declaration(edit rng)] }])
    if is_valid(next) { library = next }
  }

  library
}

// Returns none unless the declaration is a re-export.
fn pointed_elsewhere(declaration: Declaration, edit rng: Rng) -> Declaration? {
  body: Body = match declaration.body {
    :export(name, _) => :export(name, path(pick(modules, edit rng), pick(names, edit rng)))
    :wildcard(_) => :wildcard(pick(modules[1..], edit rng))
    else => return none
  }

  Declaration { ..declaration, body }
}

// The ticket leaves out a call whose name is the function's own, in either listing.
fn runs_another_function(use: Use, was: View, now: View) -> Bool {
  :call(target, values, _) = use else return false
  if not harms(use, was, now).all(fault => fault is :other_function(..)) { return false }
  call = passed(values, was) else panic("it compiles")
  Set.of([target.name, called(target, call, was).origin, called(target, call, now).origin]).size
    == 3
}

// This takes no view of the rule. No function changes, so none can have moved.
test "a call never silently runs another function when a re-export is pointed elsewhere" (
  seed: u64,
) {
  set_time_limit(120s)
  var rng = random.new(seed)
  for _ in 0..5 {
    was = random_library(edit rng)
    for at, declaration in was.declarations {
      now = edited(was, [
        Edit { at, added: [pointed_elsewhere(declaration, edit rng) else continue] },
      ])
      new_view = view_of(now) catch _ { continue }
      old_view = view_of(was)

      // A name that only gains a target, or only loses one, just has other overloads.
      (before, after) = (old_view.targets, new_view.targets)
      has_both = before.all((name, targets) => {
        others = after.get(name) else []
        targets.all(each => others.has(each)) == others.all(each => targets.has(each))
      })

      if not has_both or entries_between(was, now).any(entry => entry.section == :callers) {
        continue
      }

      uses = every_use(old_view, [new_view])
      expect_of(was, now, not uses.any(use => runs_another_function(use, old_view, new_view)))
    }
  }
}

test "a function that only moves is harmless, whichever re-exports follow it" (seed: u64) {
  set_time_limit(120s)
  var rng = random.new(seed)
  for _ in 0..5 {
    was = random_library(edit rng)
    for at, declaration in was.declarations {
      :function(routine) = declaration.body else continue
      own_name = path(declaration.module, routine.name)
      var now = copy was
      now.declarations[at].body = :export(routine.name, "moved")
      now.declarations.push(Declaration {
        module: "",
        body: :function(Routine { ..routine, name: "moved" }),
      })

      // A re-export can only follow a function that had its name to itself.
      is_alone = view_of(was).functions[own_name].size == 1
      for edit other in now.declarations {
        if is_alone
            and other.body is :export(name, target)
            and target == own_name
            and rng.chance(0.7) {
          other.body = :export(name, "moved")
        }
      }

      expect_of(was, now, entries_between(was, now).all(entry => entry.section == :harmless))
    }
  }
}

test "a call is shown running another function exactly when the model has one" (seed: u64) {
  set_time_limit(120s)
  var rng = random.new(seed)
  for _ in 0..10 {
    was = random_library(edit rng)
    var now = copy was
    for edit declaration in now.declarations[2..] {
      if rng.chance(0.3) {
        declaration = pointed_elsewhere(declaration, edit rng) else random_declaration(edit rng)
      }
    }

    if rng.chance(0.3) { now.declarations.push(random_declaration(edit rng)) }
    new_view = view_of(now) catch _ { continue }
    old_view = view_of(was)
    shown = entries_between(was, now).flat_map(entry => entry.examples)
    for example in shown {
      expect_of(was, now, harms(example.use, old_view, new_view).has(example.fault))
    }

    for use in every_use(old_view, [new_view]) {
      for fault in harms(use, old_view, new_view) {
        if fault is :other_function(..) {
          expect_of(was, now, shown.any(each => each.fault == fault))
        }
      }
    }
  }
}

// Returns the library without a function's own name, and without the re-exports that spell it.
fn without_function(take library: Library, name: Text) -> Library {
  library.declarations.retain(each => {
    each.full_name() != name and not (each.body is :export(_, target) and target == name)
  })

  library
}

// Returns each name that's listed for running another function, with the one that it used to run.
fn redirected_names(was: Library, now: Library) -> Set<(Text, Text)> {
  Set.of(changes_between(was.written(), now.written()).flat_map(change => {
    change.breaks.flat_map(found => {
      :other_function(_, first) = found.problem else return []
      change.names.map(name => (copy name, copy first))
    })
  }))
}

// No function is added, so there's nowhere that the first can have moved to.
test "deleting the function that a name used to run hides no call of another" (seed: u64) {
  set_time_limit(120s)
  var rng = random.new(seed)
  for _ in 0..5 {
    was = random_library(edit rng)
    for at, declaration in was.declarations {
      kept =
        edited(was, [Edit { at, added: [pointed_elsewhere(declaration, edit rng) else continue] }])
      if not is_valid(kept) { continue }

      for (name, first) in redirected_names(was, kept) {
        now = without_function(kept, first)
        new_view = view_of(now) catch _ { continue }

        // The deletion mustn't take anything else from the name.
        if new_view.functions.get(name) != view_of(kept).functions.get(name) { continue }
        if new_view.functions.has(first) { continue }
        expect_of(was, now, redirected_names(was, now).has((name, first)))
      }
    }
  }
}

// The model sees the release without the new name. No call that it's asked about spells the old
// one.
test "renaming a type hides no call that runs another function" (seed: u64) {
  set_time_limit(120s)
  var rng = random.new(seed)
  for _ in 0..10 {
    was = random_library(edit rng)
    var now = copy was
    for edit declaration in now.declarations[2..] {
      if rng.chance(0.3) {
        declaration = pointed_elsewhere(declaration, edit rng) else random_declaration(edit rng)
      }
    }

    new_view = view_of(now) catch _ { continue }
    old_view = view_of(was)
    renamed = now.written().replace("Shape", "Figure")
    shown = entries_between(was.written(), renamed).flat_map(entry => entry.examples)
    for use in every_use(old_view, [new_view]) {
      :call(_, [value], _) = use else continue
      if value.type?.name == "Shape" { continue }
      for fault in harms(use, old_view, new_view) {
        if fault is :other_function(..) {
          expect_of(was, now, shown.any(each => each.fault == fault))
        }
      }
    }
  }
}
