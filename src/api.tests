import ./fixtures { refusal }

fn listed(text: Str, callee: Callee) -> List<Text> {
  Api.read(text).overloads(callee).map(each => "{each.role} {each.full_name()}{each.signature()}")
}

fn method(receiver: Str, name: Str) -> Callee { Callee { receiver, name } }

test "a function's overloads include re-exported ones, and their types have full names" {
  text = "module a  export b.f  fn f(x: Int)  module b  type T  fn f(x: T) -> [T]"
  expect listed(text, Callee { name: "a.f" })
    == ["provided a.f(x: Int)", "provided b.f(x: b.T) -> [b.T]"]
  expect listed(text, Callee { name: "f" }) == []
}

test "a type has its ancestors' methods, apart from those that it overrides" {
  text = `
    module m
    type A { required fn f(x: Int) -> A  fn f(x: Text) }
    type B: A { fn f(x: Count) -> B }
    type C: A
    type D: C, B
    alias Count = Int
    alias E = D
    alias Many = [D]
    `
  expect listed(text, method("m.E", "f"))
    == ["provided m.B.f(x: m.Count) -> m.B", "provided m.A.f(x: Text)"]
  expect listed(text, method("m.C", "f")) == listed(text, method("m.A", "f"))
  expect listed(text, method("m.Many", "f")) == [] and listed(text, method("Int", "f")) == []
}

test "one parent's method meets another's requirement" {
  parents = each("A, B", "B, A")
  text = `type A { fn f() }  type B { required fn f() }  type C: ` + parents
  expect listed(text, method("C", "f")) == ["provided A.f()"]
}

test "overloads that can't be told apart are refused" {
  expect refusal("alias Id = Int  fn f(a: Id)  fn f(b: Int) -> Int")
    == "f is declared twice with the same parameter types"
  expect refusal(`type A { fn f()  final fn f() }`)
    == "A.f is declared twice with the same parameter types"
  parents = `type A { fn f() -> Int }  type B { fn f() -> Any }  `
  expect refusal(parents + "type C: A, B")
    == "C inherits f from both A and B, which differ, so it has to list its own"
  expect refusal(parents + `type C: A, B { fn f() -> Int }`) == "accepted"
  expect refusal("fn f() -> Gone") == "there's no type named Gone"
}

test "a body that comes through one parent isn't lost to another parent's override" {
  body = each("A", "Z")
  text = "type {body} \{ fn f(x: Int = 1) }  type B \{ fn f(x: Int = 1) }  type C: {body}, B  "
    + "type D: C, R  type R: B "
  expect listed(text + `{ required fn f(x: Int = 1) }`, method("D", "f"))
    == ["provided {body}.f(x: Int = 1)"]
  expect refusal(text + `{ required fn f(x: Int = 2) }`)
    == "D inherits f from both R and {body}, which differ, so it has to list its own"
}

test "an alias can't take a parameter past the limit on nested lists" {
  expect refusal("alias A = [[[[[Int]]]]]  fn f(a: [[[[A]]]])")
    == "lists are nested more than 8 deep"
}

test "wherever a type is written, it's accepted exactly when its lists nest at most 8 deep" {
  place = each(
    "alias B = @",
    "fn f(a: @)",
    "fn f() -> @",
    `type T { fn f(a: Int, b: @) }`,
    `type T { fn f() -> @ }`,
  )
  (inner, outer) = (each(0..=8), each(0..=8))
  alias = "alias A = {"[".repeat(inner)}Int{"]?".repeat(inner)}  "
  text = alias + place.replace("@", "{"[".repeat(outer)}A{"]".repeat(outer)}")
  expect refusal(text)
    == if inner + outer <= 8 { "accepted" } else { "lists are nested more than 8 deep" }
}
