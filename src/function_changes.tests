import ./fixtures { verdicts, versions_of }

fn found(old_text: Str, new_text: Str) -> List<Text> {
  shapes = "type Shape  type Saved  type Circle: Shape  type Ring: Circle, Saved  "
  versions = versions_of(shapes + old_text, shapes + new_text)
  verdicts(function_changes(versions, Subtypes.of(versions), true))
}

test "a function is added or removed" {
  expect found("fn f(a: Int)", "fn g()")
    == ["[callers] fn f(Int): removed", "[harmless] fn g(): added"]
}

test "callers may pass less, and get more" {
  expect found("fn f(a: Circle) -> Shape", "fn f(a: Shape?, b: Int = 0) -> Ring") == [
    "[harmless] fn f(Circle): parameter a is widened from Circle to Shape?; "
      + "optional parameter b is added; the return type is narrowed from Shape to Ring",
  ]
}

test "whatever asks more of callers, or gives them less, breaks them" {
  now = each(
    "fn f(a: Circle, b: Int = 1) -> Shape",
    "fn f(a: Shape, b: Int) -> Shape",
    "fn f(a: Shape, b: Int = 2) -> Shape",
    "fn f(a: Shape, c: Int = 1) -> Shape",
    "fn f(a: Shape, z: Int = 0, b: Int = 1) -> Shape",
    "fn f(a: Shape, b: Int = 1, c: Int) -> Shape",
    "fn f(a: Shape) -> Shape",
    "fn f(a: Shape, b: Int = 1) -> Shape?",
    "fn f(a: Shape, b: Int = 1)",
  )
  expect found("fn f(a: Shape, b: Int = 1) -> Shape", now) is [only]
    and only.starts_with("[callers]")
}

test "an ambiguous call is put down to the overload that now competes for it" {
  expect found(
    "fn f(a: Shape)  fn f(a: Int)",
    "fn f(a: Shape) -> Int  fn f(a: Saved)  fn f(a: Int)",
  ) == ["[harmless] fn f(Shape): now returns Int", "[callers] fn f(Saved): overload added"]
  expect found("fn f(a: Int?)  fn f(a: Text)", "fn f(a: Int?)  fn f(a: Text?)")
    == ["[callers] fn f(Text): parameter a is widened from Text to Text?"]
  expect found(
    "fn f(a: Int, b: Int)  fn f(a: Int, b: Any)",
    "fn f(a: Any, b: Int)  fn f(a: Int, b: Any)",
  ) == ["[callers] fn f(Int, Int): parameter a is widened from Int to Any"]
}

test "an overload may go if another takes its calls, unless it was settling a tie" {
  expect found("fn f(a: Shape)  fn f(a: Circle)", "fn f(a: Shape)")
    == ["[harmless] fn f(Circle): overload removed"]
  expect found("fn f(a: Shape)  fn f(a: Saved)  fn f(a: Ring)", "fn f(a: Shape)  fn f(a: Saved)")
    == ["[callers] fn f(Ring): overload removed"]
}

test "a call that goes to another overload has to get the result that it did" {
  expect found("fn f(a: Shape) -> Int", "fn f(a: Shape) -> Int  fn f(a: Ring) -> Text")
    == ["[callers] fn f(Ring): overload added"]
  other = "fn f(a: Shape) -> Shape  "
  expect found(other + "fn f(a: Circle) -> Circle", other + "fn f(a: Any) -> Circle")
    == ["[callers] fn f(Circle): parameter a is widened from Circle to Any"]
}

test "a call that goes to another overload has to get the defaults that it did" {
  was = "fn f(a: Shape, _: Int = 1)"
  expect found(was, was + "  fn f(a: Ring, _: Int = 2)")
    == ["[callers] fn f(Ring, Int): overload added"]
  expect found(was, was + "  fn f(a: Ring, _: Int = 1)")
    == ["[harmless] fn f(Ring, Int): overload added"]
  expect found(was + "  fn f(a: Ring, b: Int = 2)", was)
    == ["[callers] fn f(Ring, Int): overload removed"]
}

test "a function or a method that has moved isn't removed" {
  expect found("module a  fn f()", "module a  export b.g as f  module b  fn g()")[0]
    == "[harmless] fn a.f(): moved to b.g, and still reachable by this name"
  expect found("export b.f  module b  fn f()", "fn f()  module b  export f")
    == ["[harmless] fn b.f() (also f): declared as f in place of b.f"]
  expect found(`type A  type B: A { fn f() }`, `type A { fn f() }  type B: A`)
    == ["[harmless] fn A.f(): added", "[harmless] fn B.f(): now declared in A"]
  expect found(`type A { fn f() }`, `alias A = B  type B { fn f() }`) == []
}

test "a change is listed once, however many names lead to it" {
  heirs = "  type B: Z  type C: B  type D: C  alias E = Z"
  expect found(`type Z { fn f() }` + heirs, "type Z" + heirs)
    == ["[callers] fn Z.f() (also B.f, C.f and 2 more): removed"]
  expect found("export m.f  module m  fn f()", "module m")
    == ["[callers] fn m.f() (also f): removed"]
}

test "a break that belongs to a type isn't repeated for each function that takes it" {
  expect found("alias Id = Int  fn f(a: Id)", "fn f(a: Int)") == []
  expect found(
    "type A: Shape  fn f(a: Shape)  fn f(a: Any)",
    "type A  fn f(a: Shape)  fn f(a: Any)",
  ) == []
  expect found("type A  fn f(a: A)", "type B  fn f(a: B)")
    == ["[callers] fn f(A): parameter a is changed from A to B"]
}

// Returns whom a change to the methods of an open type breaks.
fn broken_by(old_methods: Str, new_methods: Str) -> Text {
  changes = found("open type T \{ {old_methods} }", "open type T \{ {new_methods} }")
  changes.map(line => line.cut(']').0.trim_prefix("[")).join(" + ")
}

test "implementers have to write every required method" {
  expect broken_by("", "required fn f()") == "implementers"
  expect broken_by("fn f()", "required fn f()") == "implementers"
  expect broken_by("required fn f()", "required fn f()  required fn f(a: Int)") == "implementers"
  expect broken_by("", "fn f()  final fn g()") == "harmless + harmless"
  expect broken_by("required fn f()", "fn f()") == "harmless"
}

test "an override has to match a method that isn't final" {
  expect broken_by("fn f()", "") == "callers, implementers"
  expect broken_by("final fn f()", "") == "callers"
  expect broken_by("fn f()", "final fn f()") == "implementers"
  expect broken_by("fn f(a: Circle)", "fn f(a: Shape)") == "implementers"
  expect broken_by("fn f()", "fn f(a: Int = 0)") == "implementers"
  expect broken_by("final fn f(a: Circle)", "final fn f(a: Shape)") == "harmless"
  expect broken_by("required fn f(a: Int)", "required fn f(b: Int)") == "callers"
}

test "a narrower result breaks implementers, and a wider one breaks callers" {
  expect broken_by("required fn f() -> Shape", "required fn f() -> Circle") == "implementers"
  expect broken_by("required fn f() -> Circle", "required fn f() -> Shape") == "callers"
  expect broken_by("required fn f()", "required fn f() -> Int") == "implementers"
}

test "a closed type has no implementers, but an open type that inherits from it does" {
  expect found("type A", `type A { required fn f() }`)
    == ["[harmless] fn A.f(): added as a required method"]
  expect found("type A  open type B: A", `type A { required fn f() }  open type B: A`)
    == ["[implementers] fn A.f() (also B.f): added as a required method"]
}
