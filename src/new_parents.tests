// Releases that change only types, with blame judged by undoing each change. The model has no
// aliases, so this asks the program's own check about every call.
import random { Rng }
import ./api { Callee }
import ./calls { Argument }
import ./compare { compare }
import ./fixtures { spelled, versions_of }
import ./usage { Call }

// The overloads mostly ask for the roots, which the heirs come to convert to.
const roots: List<Text> = ["P", "Q"]
const heirs: List<Text> = ["A", "B", "C"]
const shapes: List<Text> = ["T", "T", "T?", "[T]"]

data Declaration { name: Text, was: Text, now: Text }
data Release { types: List<Declaration>, functions: Text }

fn pick(choices: [Text], edit rng: Rng) -> Text { choices[rng.below(choices.size)] }

fn in_some_shape(name: Str, edit rng: Rng) -> Text { pick(shapes, edit rng).replace("T", name) }

fn random_release(edit rng: Rng) -> Release {
  var types = roots.map(name => Declaration { name, was: "type {name}", now: "type {name}" })
  for index, name in heirs {
    (parent, gained) = (pick(roots + heirs[..index], edit rng), pick(roots, edit rng))
    was = if rng.chance(0.3) { "type {name}: {parent}" } else { "type {name}" }
    now = match rng.below(5) {
      0 => copy was
      1 => "alias {name} = {in_some_shape(gained, edit rng)}"
      else => "{was}{if was.has(':') { "," } else { ":" }} {pick(roots + heirs[..index], edit rng)}"
    }

    types.push(Declaration { name, was, now })
  }

  rng.shuffle(edit types)
  var functions = "fn f(a: Any?, b: Any?) -> Int\n"
  for _ in 0..=rng.below(3) {
    wanted = List.filled_by(2, _ => {
      in_some_shape(pick(roots + roots + heirs + ["Any"], edit rng), edit rng)
    })

    returns = pick(["", "", " -> Int"], edit rng)
    functions.add("fn f(a: {wanted[0]}, b: {wanted[1]}{pick(["", " = 0"], edit rng)}){returns}\n")
  }

  Release { types, functions }
}

// Makes just the changes to these types.
fn Release.with_changes_to(self, names: [Text]) -> Versions {
  olds = @types.map(each => each.was)
  news = @types.map(each => if names.has(each.name) { each.now } else { each.was })
  versions_of("{olds.join("\n")}\n{@functions}", "{news.join("\n")}\n{@functions}")
}

// Shows the release on a failure, since a seed says little.
fn Release.expect_that(self, holds: Bool) {
  if not holds {
    Console.print("{@types.map(each => "{each.was} => {each.now}\n").join("")}{@functions}")
  }

  expect holds
}

fn every_call() -> List<Code> {
  written = shapes.flat_map(shape => (roots + heirs).map(name => shape.replace("T", name)))
  arguments = Set.of(written).map(each => Argument { type: spelled(each) })
  arguments.flat_map(a => arguments.map(b => {
    Code.call(Call { callee: Callee { name: "f" }, arguments: [a, b], result: spelled("Int") })
  }))
}

fn is_broken(code: Code, versions: Versions) -> Bool {
  not breaks_in(code, versions.old, versions.new).is_empty()
}

test "a type is blamed if undoing its change would mend a call" (seed: u64) {
  set_time_limit(120s)
  var rng = random.new(seed)
  calls = every_call()
  upcasts = heirs.flat_map(heir => {
    (roots + heirs).map(other => Code.conversion(spelled(heir), spelled(other)))
  })

  for _ in 0..10 {
    release = random_release(edit rng)
    whole = release.with_changes_to(heirs) catch _ { continue }
    blamed = compare(whole).filter(change => not change.is_harmless()).map(each => each.names[0])
    broken = calls.filter(code => is_broken(code, whole))
    for name in heirs {
      if blamed.has(name) { continue }
      rest = release.with_changes_to(heirs.filter(other => other != name)) catch _ { continue }

      // It's no mend to take away an ancestor that the type has always had.
      if upcasts.any(code => is_broken(code, rest) and not is_broken(code, whole)) { continue }
      release.expect_that(broken.all(code => is_broken(code, rest)))
    }
  }
}
