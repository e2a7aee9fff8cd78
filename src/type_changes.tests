import random
import ./fixtures { verdicts, versions_of }
import ./models/overloads/rules { inherits }
import ./models/overloads/worlds { World }

fn found(old_text: Str, new_text: Str) -> List<Text> {
  versions = versions_of(old_text, new_text)
  verdicts(type_changes(versions, Subtypes.of(versions)))
}

test "removing a type or an alias breaks callers, and adding one doesn't" {
  expect found("type A  alias B = Int", "type C")
    == ["[callers] type A: removed", "[callers] type B: removed", "[harmless] type C: added"]
}

test "a type may move, if its old name is kept" {
  kept = each("export b.T", "export b.*", "alias T = b.T")
  expect found("module a  type T  type U: T", "module a  type U: T  {kept}  module b  type T") == [
    "[harmless] type a.T: moved to b.T, and still reachable by this name",
    "[harmless] type b.T: added",
  ]
}

test "an alias has to stay interchangeable with its target" {
  expect found("alias Id = Int", "alias Id = Text") == ["[callers] type Id: now stands for Text"]
  expect found("alias Id = Int", "alias Id = Int?") == ["[callers] type Id: now stands for Int?"]
  expect found("alias Id = Int", "type Id: Int")
    == ["[callers] type Id: no longer the same type as Int"]
  expect found("alias A = Int  alias B = A", "alias B = Int  alias A = B") == []
}

test "two aliases are compared even if their target is gone" {
  expect found("type T  alias A = T  alias B = T", "type A  type B")
    == ["[callers] type T: removed", "[callers] type B: no longer the same type as A"]
}

test "a lost ancestor is reported for the type that lost it" {
  expect found("type A  type B: A  type C: B", "type A  type B  type C: B")
    == ["[callers] type B: no longer inherits from A"]
  expect found("type A  type B: A  type C: B", "type A  type C")
    == ["[callers] type B: removed", "[callers] type C: no longer inherits from A"]
}

test "a lost ancestor is left out if another led to it, even through a type that's gone" {
  was = "type A  type B: A  type C: B  type D: A, C"
  expect found(was, "type A  type C: A  type D")
    == ["[callers] type B: removed", "[callers] type D: no longer inherits from C"]

  versions = versions_of(was, was.replace("type D: A, C", "alias D = Int?"))
  expect type_changes(versions, Subtypes.of(versions)) is [only] and only.breaks.size == 1
}

test "a type may become an alias, if it still converts to all that it did" {
  expect found("type A", "alias A = Int") == ["[harmless] type A: now stands for Int"]
  expect found("type A", "alias A = Int?") == ["[callers] type A: now stands for Int?"]
}

test "a type may be put between another and its parent" {
  expect found("type A  type C: A", "type A  type B: A  type C: B")
    == ["[harmless] type C: now inherits from B", "[harmless] type B: added"]
}

test "implementers need the type to stay open" {
  expect found("open type A", "type A") == ["[implementers] type A: no longer open to implementers"]
  expect found("type A", "open type A") == ["[harmless] type A: now open to implementers"]
  expect found("open type A", "") == ["[callers, implementers] type A: removed"]
  expect found("open type A", "alias A = Int") == ["[implementers] type A: now stands for Int"]
}

// Each type only inherits from those before it, and the first is Any.
fn written(world: World) -> Text {
  var text = ""
  for heir in 1..world.parents.size {
    parents = world.parents[heir].map(parent => "T{parent}").join(", ")
    text.add("type T{heir}{if parents.is_empty() { "" } else { ": " }}{parents}\n")
  }

  text
}

test "a type is listed for the nearest ancestors that it lost, and only for those" (seed: u64) {
  var rng = random.new(seed)
  types = List.filled_by(8, at => at + 1)
  for _ in 0..10 {
    parents = List.filled_by(9, heir => types.filter(other => other < heir and rng.chance(0.4)))
    was = World { parents, overloads: [] }
    now = World { ..was, parents: parents.map(each => each.filter(_ => rng.chance(0.5))) }

    var expected = List<Text>()
    for heir in types {
      // What a remaining parent has lost is listed for that parent.
      kept = parents[heir].filter(parent => inherits(now, heir, parent))
      lost = types.filter(ancestor => {
        inherits(was, heir, ancestor)
          and not inherits(now, heir, ancestor)
          and not kept.any(parent => inherits(was, parent, ancestor))
      })

      for ancestor in lost {
        if lost.any(other => other != ancestor and inherits(was, other, ancestor)) { continue }
        expected.push("[callers] type T{heir}: no longer inherits from T{ancestor}")
      }
    }

    listed = found(written(was), written(now))
    expect listed == expected

    // Whatever the rule, there are no more changes than the maintainer made.
    expect listed.size <= was.parents.join([]).size - now.parents.join([]).size
  }
}
