// Releases that change only types, with blame judged by undoing each change. The model has no
// aliases, so this asks the program's own check about every call.
import random { Rng }
import ./api { Callee }
import ./calls { Argument, destination }
import ./compare { compare }
import ./examples { explanation }
import ./fixtures { expect_of, spelled, versions_of }
import ./models/overloads/worlds { pick }
import ./usage { Call }

// The overloads mostly ask for the roots, which the heirs come to convert to.
const roots: List<Text> = ["P", "Q"]
const heirs: List<Text> = ["A", "B", "C"]
const shapes: List<Text> = ["T", "T", "T?", "[T]"]

// A new parent may be written as an alias. It's spelled out in `meant`, so that it stays the same
// parent when the alias is undone.
data Declaration { name: Text, was: Text, now: Text, meant: Text }
data Release { types: List<Declaration>, functions: Text }

fn in_some_shape(name: Str, edit rng: Rng) -> Text { pick(shapes, edit rng).replace("T", name) }

fn Declaration.of(name: Text, was: Text, now: Text) -> Declaration {
  Declaration { name, was, now, meant: now }
}

fn random_release(edit rng: Rng) -> Release {
  var types = roots.map(name => Declaration.of(name, "type {name}", "type {name}"))
  var aliases = Map<Text, Text>()
  for index, name in heirs {
    earlier = roots + heirs[..index]
    was = if rng.chance(0.3) { "type {name}: {pick(earlier, edit rng)}" } else { "type {name}" }
    types.push(match rng.below(5) {
      0 => Declaration.of(name, was, was)
      1 => {
        aliases[name] = in_some_shape(pick(roots, edit rng), edit rng)
        Declaration.of(name, was, "alias {name} = {aliases[name]}")
      }
      else => {
        (start, parent) = (was + if was.has(':') { ", " } else { ": " }, pick(earlier, edit rng))
        meaning = aliases.get(parent) else parent
        Declaration { name, was, now: start + parent, meant: start + meaning }
      }
    })
  }

  rng.shuffle(edit types)
  var functions = "fn f(a: Any?, b: Any?) -> Int\n"
  for _ in 0..=rng.below(3) {
    wanted = List.filled_by(2, _ => {
      in_some_shape(pick(roots + roots + heirs + ["Any"], edit rng), edit rng)
    })

    returns = pick(["", "", " -> Int"], edit rng)
    functions.add("fn f(a: {wanted[0]}, b: {wanted[1]}{pick(["", " = 0"], edit rng)}){returns}\n")
  }

  Release { types, functions }
}

// Makes just the changes to these types.
fn Release.listing(self, names: [Text]) -> Text {
  types = @types.map(each => {
    if names == heirs { each.now } else if names.has(each.name) { each.meant } else { each.was }
  })

  "{types.join("\n")}\n{@functions}"
}

fn Release.with_changes_to(self, names: [Text]) -> Versions {
  versions_of(@listing([]), @listing(names))
}

fn every_call() -> List<Code> {
  written = shapes.flat_map(shape => (roots + heirs).map(name => shape.replace("T", name)))
  arguments = Set.of(written).map(each => Argument { type: spelled(each) })
  arguments.flat_map(a => arguments.map(b => {
    Code.call(Call { callee: Callee { name: "f" }, arguments: [a, b], result: spelled("Int") })
  }))
}

fn is_broken(code: Code, versions: Versions) -> Bool {
  not breaks_in(code, versions.old, versions.new).is_empty()
}

test "a type is blamed if undoing its change would mend a call" (seed: u64) {
  set_time_limit(120s)
  var rng = random.new(seed)
  calls = every_call()
  upcasts = heirs.flat_map(heir => {
    (roots + heirs).map(other => Code.conversion(spelled(heir), spelled(other)))
  })

  for _ in 0..10 {
    release = random_release(edit rng)
    whole = release.with_changes_to(heirs) catch _ { continue }
    blamed = compare(whole).filter(change => not change.is_harmless()).map(each => each.names[0])
    broken = calls.filter(code => is_broken(code, whole))
    for name in heirs {
      if blamed.has(name) { continue }
      rest = release.with_changes_to(heirs.filter(other => other != name)) catch _ { continue }

      // It's no mend to take away an ancestor that the type has always had.
      if upcasts.any(code => is_broken(code, rest) and not is_broken(code, whole)) { continue }
      is_still_broken = broken.all(code => is_broken(code, rest))
      expect_of(release.listing([]), release.listing(heirs), is_still_broken, name)
    }
  }
}

// Returns what goes wrong with a call, and which of its arguments each overload would accept.
fn outcome(call: Call, versions: Versions) -> (List<Text>, List<Bool>) {
  var accepted = List<Bool>()
  for function in versions.new.overloads(call.callee) {
    for index, argument in call.arguments {
      at = destination(function, index, argument.label) else panic("they all take a and b")
      accepted.push(versions.new.types.converts(argument.type, function.parameters[at].type))
    }
  }

  breaks = breaks_in(:call(call), versions.old, versions.new)
  (breaks.map(found => explanation(found.problem)), accepted)
}

// Whether the type's change affects the call, alone or beside some of the others.
fn Release.has_a_hand_in(self, name: Text, call: Call) -> Bool {
  var subsets: List<List<Text>> = [[]]
  for other in heirs {
    if other != name { subsets.append(subsets.map(subset => subset + [other])) }
  }

  subsets.any(others => {
    // The others may only be valid together with this one.
    without = @with_changes_to(others) catch _ { return true }
    with_it = @with_changes_to(others + [name]) catch _ { return true }
    outcome(call, with_it) != outcome(call, without)
  })
}

fn gains(versions: Versions, heir: Str, ancestor: Str) -> Bool {
  (given, wanted) = (spelled(heir), spelled(ancestor))
  versions.new.types.converts(given, wanted) and not versions.old.types.converts(given, wanted)
}

// NOTES.md has two cases in which a change is blamed, though the others would be enough: it's one
// of two new routes to an ancestor, or it's an alias that an overload asks for.
fn Release.shares_blame(self, change: Change, whole: Versions) -> Bool {
  name = change.names[0]
  rest = @with_changes_to(heirs.filter(other => other != name)) catch _ { return true }
  below = heirs.filter(heir => rest.new.types.converts(spelled(heir), spelled(name)))
  above = (roots + heirs).filter(ancestor => gains(whole, name, ancestor))
  below.any(heir => above.any(ancestor => gains(rest, heir, ancestor)))
    or (change.details is [:stands_for(_)] and @functions.replace("Any", "").contains(name))
}

test "a type is only shown with a call that its change has a hand in" (seed: u64) {
  set_time_limit(120s)
  var rng = random.new(seed)
  for _ in 0..30 {
    release = random_release(edit rng)
    whole = release.with_changes_to(heirs) catch _ { continue }
    for change in compare(whole) {
      if change.subject != :type or release.shares_blame(change, whole) { continue }
      for found in change.breaks {
        :call(call) = found.example else continue
        has_a_hand = release.has_a_hand_in(change.names[0], call)
        expect_of(release.listing([]), release.listing(heirs), has_a_hand, change.names[0])
      }
    }
  }
}
