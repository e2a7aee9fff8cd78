import ./fixtures { verdicts, versions_of }

fn found(old_text: Str, new_text: Str) -> List<Text> {
  verdicts(compare(versions_of(old_text, new_text)))
}

test "a move is one change" {
  expect found("module a  type T  fn f(t: T)", "module a  export b.*  module b  type T  fn f(t: T)")
    == [
      "[harmless] type a.T: moved to b.T, and still reachable by this name",
      "[harmless] fn a.f(a.T): moved to b.f, and still reachable by this name",
    ]
}

test "a new parent that makes a call ambiguous breaks callers" {
  common = "type Shape  type Saved  fn f(a: [Shape])  fn f(a: [Saved])  type D: C, Shape  "
  was = common + "type A: Shape  type B: Shape  type C  type E"
  now = common + "type A: Shape, Saved  type B: Shape, Saved  type C: Saved  type E: Saved"
  expect found(was, now) == [
    "[callers] type A: now inherits from Saved",
    "[callers] type B: now inherits from Saved",
    "[callers] type C: now inherits from Saved",
    "[harmless] type E: now inherits from Saved",
  ]
}

test "a new parent that brings a required method breaks implementers" {
  common = `type Saved { required fn save() }  `
  was = common + "open type A  open type B  type C"
  expect found(was, common + "open type A: Saved  open type B: Saved  type C: Saved") == [
    "[implementers] type A: now inherits from Saved",
    "[implementers] fn A.save() (also B.save and C.save): added as a required method",
    "[implementers] type B: now inherits from Saved",
    "[harmless] type C: now inherits from Saved",
  ]
}

test "a lost parent can leave a call with no narrowest overload" {
  common = "type A  type C: A, B  fn f(x: A)  fn f(x: B)  "
  expect found(common + "type B: A", common + "type B") == [
    "[callers] type B: no longer inherits from A",
    "[callers] fn f(B): unchanged, but the types that it takes are related differently",
  ]
}

test "a changed default is found, even if only a call with labels reaches it" {
  was = "fn f(z: Int = 0, _: Int = 0)  fn f(z: Int = 0, a: Int = 0, b: Int = 1)"
  expect found(was, was.replace("= 1", "= 2"))
    == ["[callers] fn f(Int, Int, Int): the default of b is 2, and was 1"]
}

test "a type that becomes a list may go to another overload" {
  functions = "  fn f(a: Any) -> Int  fn f(a: [Int]) -> Text"
  expect found("type Ids" + functions, "alias Ids = [Int]" + functions)
    == ["[callers] type Ids: now stands for [Int]"]
}
