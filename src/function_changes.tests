import ./fixtures { verdicts, versions_of }

pub fn function_verdicts(old_text: Str, new_text: Str) -> List<Text> {
  shapes = "type Shape  type Saved  type Circle: Shape  type Ring: Circle, Saved  "
  versions = versions_of(shapes + old_text, shapes + new_text)
  verdicts(function_changes(versions, Subtypes.of(versions), true).map(draft => draft.change))
}

test "a function is added or removed" {
  expect function_verdicts("fn f(a: Int)", "fn g()")
    == ["[callers] fn f(Int): removed", "[harmless] fn g(): added"]
}

test "callers may pass less, and get more" {
  expect function_verdicts("fn f(a: Circle) -> Shape", "fn f(a: Shape?, b: Int = 0) -> Ring") == [
    "[harmless] fn f(Circle): parameter a is widened from Circle to Shape?; "
      + "optional parameter b is added; the return type is narrowed from Shape to Ring",
  ]
}

test "whatever asks more of callers, or gives them less, breaks them" {
  now = each(
    "fn f(a: Circle, b: Int = 1) -> Shape",
    "fn f(a: Shape, b: Int) -> Shape",
    "fn f(a: Shape, b: Int = 2) -> Shape",
    "fn f(a: Shape, c: Int = 1) -> Shape",
    "fn f(a: Shape, z: Int = 0, b: Int = 1) -> Shape",
    "fn f(a: Shape, b: Int = 1, c: Int) -> Shape",
    "fn f(a: Shape) -> Shape",
    "fn f(a: Shape, b: Int = 1) -> Shape?",
    "fn f(a: Shape, b: Int = 1)",
  )
  expect function_verdicts("fn f(a: Shape, b: Int = 1) -> Shape", now) is [only]
    and only.starts_with("[callers]")
}

test "an ambiguous call is put down to the overload that now competes for it" {
  expect function_verdicts(
    "fn f(a: Shape)  fn f(a: Int)",
    "fn f(a: Shape) -> Int  fn f(a: Saved)  fn f(a: Int)",
  ) == ["[harmless] fn f(Shape): now returns Int", "[callers] fn f(Saved): overload added"]
  expect function_verdicts("fn f(a: Int?)  fn f(a: Text)", "fn f(a: Int?)  fn f(a: Text?)")
    == ["[callers] fn f(Text): parameter a is widened from Text to Text?"]
  expect function_verdicts(
    "fn f(a: Int, b: Int)  fn f(a: Int, b: Any)",
    "fn f(a: Any, b: Int)  fn f(a: Int, b: Any)",
  ) == ["[callers] fn f(Int, Int): parameter a is widened from Int to Any"]
}

test "an overload may go if another takes its calls, unless it was settling a tie" {
  expect function_verdicts("fn f(a: Shape)  fn f(a: Circle)", "fn f(a: Shape)")
    == ["[harmless] fn f(Circle): overload removed"]
  expect function_verdicts(
    "fn f(a: Shape)  fn f(a: Saved)  fn f(a: Ring)",
    "fn f(a: Shape)  fn f(a: Saved)",
  ) == ["[callers] fn f(Ring): overload removed"]
}

test "a call that goes to another overload has to get the result that it did" {
  expect function_verdicts("fn f(a: Shape) -> Int", "fn f(a: Shape) -> Int  fn f(a: Ring) -> Text")
    == ["[callers] fn f(Ring): overload added"]
  other = "fn f(a: Shape) -> Shape  "
  expect function_verdicts(other + "fn f(a: Circle) -> Circle", other + "fn f(a: Any) -> Circle")
    == ["[callers] fn f(Circle): parameter a is widened from Circle to Any"]
}

test "a call that goes to another overload has to get the defaults that it did" {
  was = "fn f(a: Shape, _: Int = 1)"
  expect function_verdicts(was, was + "  fn f(a: Ring, _: Int = 2)")
    == ["[callers] fn f(Ring, Int): overload added"]
  expect function_verdicts(was, was + "  fn f(a: Ring, _: Int = 1)")
    == ["[harmless] fn f(Ring, Int): overload added"]
  expect function_verdicts(was + "  fn f(a: Ring, b: Int = 2)", was)
    == ["[callers] fn f(Ring, Int): overload removed"]
}

test "a function or a method that has moved isn't removed" {
  expect function_verdicts("module a  fn f()", "module a  export b.g as f  module b  fn g()")[0]
    == "[harmless] fn a.f(): moved to b.g, and still reachable by this name"
  expect function_verdicts("export b.f  module b  fn f()", "fn f()  module b  export f")
    == ["[harmless] fn b.f() (also f): declared as f in place of b.f"]
  expect function_verdicts(`type A  type B: A { fn f() }`, `type A { fn f() }  type B: A`)
    == ["[harmless] fn A.f(): added", "[harmless] fn B.f(): now declared in A"]
  expect function_verdicts(`type A { fn f() }`, `alias A = B  type B { fn f() }`) == []
}

test "a change is listed once, however many names lead to it" {
  heirs = "  type B: Z  type C: B  type D: C  alias E = Z"
  expect function_verdicts(`type Z { fn f() }` + heirs, "type Z" + heirs)
    == ["[callers] fn Z.f() (also B.f, C.f and 2 more): removed"]
  expect function_verdicts("export m.f  module m  fn f()", "module m")
    == ["[callers] fn m.f() (also f): removed"]
}

test "a break that belongs to a type isn't repeated for each function that takes it" {
  expect function_verdicts("alias Id = Int  fn f(a: Id)", "fn f(a: Int)") == []
  expect function_verdicts(
    "type A: Shape  fn f(a: Shape)  fn f(a: Any)",
    "type A  fn f(a: Shape)  fn f(a: Any)",
  ) == []
  expect function_verdicts("type A  fn f(a: A)", "type B  fn f(a: B)")
    == ["[callers] fn f(A): parameter a is changed from A to B"]
}
