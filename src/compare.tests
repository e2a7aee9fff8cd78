import ./fixtures { verdicts_between }

test "a move is one change" {
  expect verdicts_between(
    "module a  type T  fn f(t: T)",
    "module a  export b.*  module b  type T  fn f(t: T)",
  )
    == [
      "[harmless] type a.T: moved to b.T, and still reachable by this name",
      "[harmless] fn a.f(a.T): moved to b.f, and still reachable by this name",
    ]
}

test "an overload that has moved isn't called removed in place of the one that's gone" {
  was = "fn f(x: Int)  fn f(x: Int, y: Text)"
  expect verdicts_between(was, "export b.f  module b  fn f(x: Int, z: Int = 0)") == [
    "[harmless] fn f(Int): moved to b.f, and still reachable by this name; "
      + "optional parameter z is added",
    "[callers] fn f(Int, Text): overload removed",
  ]

  kept = "fn f(x: Int = 0) -> Int"
  expect verdicts_between(
    "fn f(x: Int)  export a.f  module a  {kept}",
    "export b.f  module b  {kept}",
  )[1..]
    == [
      "[harmless] fn f(Int): moved to b.f, and still reachable by this name",
      "[harmless] fn f(Int): overload removed",
    ]
}

// Each overload narrows another parameter, so a search of their calls would never end.
fn tangled_overloads() -> Text {
  overloads = List.filled_by(30, narrowed => {
    types = List.filled_by(30, at => if at == narrowed { "Circle" } else { "Shape" })
    "fn tangled(_: {types.join(", _: ")})  "
  })

  overloads.join("")
}

test "a listing compared with itself yields no changes, however its overloads compete" {
  listing = "type Shape  type Circle: Shape  " + tangled_overloads()
  expect verdicts_between(listing, listing) == []
}

test "a function that a release doesn't affect can't hold it up" {
  was = "type Shape  type Circle: Shape  type P  type Q  type A: P  alias Id = Int  fn f(a: Id)  "
  (before, after) = each(
    ("a: Id", "a: Text"),
    ("A: P", "A: P, Q"),
    ("A: P", "A"),
    ("type Q", ""),
    ("type Q", "alias Q = P"),
    ("type Q", "alias Q = [P]"),
    ("type Q", "type Q  type Dot: Circle"),
    ("= Int", "= Text"),
  )
  now = was.replace(before, after)
  expect verdicts_between(was + tangled_overloads(), now + tangled_overloads())
    == verdicts_between(was, now)
}

test "overloads that share no call with one that changes can't hold a release up" {
  (was, now) = each(
    ("", "fn tangled(_: Int)"),
    ("fn tangled(_: Int)", ""),
    ("fn tangled(_: Int, _: Int = 1)", "fn tangled(_: Int, _: Int = 2)"),
    ("type P  type A: P  fn tangled(_: P)", "type P  type A  fn tangled(_: P)"),
  )
  others = "  type Shape  type Circle: Shape  fn tangled(_: Text)  "
  expect verdicts_between(was + others + tangled_overloads(), now + others + tangled_overloads())
    == verdicts_between(was + others, now + others)
}
