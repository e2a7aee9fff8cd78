import ./function_changes { function_verdicts }

// Returns whom a change to the methods of an open type breaks.
fn broken_by(old_methods: Str, new_methods: Str) -> Text {
  changes = function_verdicts("open type T \{ {old_methods} }", "open type T \{ {new_methods} }")
  changes.map(line => line.cut(']').0.trim_prefix("[")).join(" + ")
}

test "implementers have to write every required method" {
  expect broken_by("", "required fn f()") == "implementers"
  expect broken_by("fn f()", "required fn f()") == "implementers"
  expect broken_by("required fn f()", "required fn f()  required fn f(a: Int)") == "implementers"
  expect broken_by("", "fn f()  final fn g()") == "harmless + harmless"
  expect broken_by("required fn f()", "fn f()") == "harmless"
}

test "an override has to match a method that isn't final" {
  expect broken_by("fn f()", "") == "callers, implementers"
  expect broken_by("final fn f()", "") == "callers"
  expect broken_by("fn f()", "final fn f()") == "implementers"
  expect broken_by("fn f(a: Circle)", "fn f(a: Shape)") == "implementers"
  expect broken_by("fn f()", "fn f(a: Int = 0)") == "implementers"
  expect broken_by("final fn f(a: Circle)", "final fn f(a: Shape)") == "harmless"
  expect broken_by("required fn f(a: Int)", "required fn f(b: Int)") == "callers"
}

test "a narrower result breaks implementers, and a wider one breaks callers" {
  expect broken_by("required fn f() -> Shape", "required fn f() -> Circle") == "implementers"
  expect broken_by("required fn f() -> Circle", "required fn f() -> Shape") == "callers"
  expect broken_by("required fn f()", "required fn f() -> Int") == "implementers"
}

test "a closed type has no implementers, but an open type that inherits from it does" {
  expect function_verdicts("type A", `type A { required fn f() }`)
    == ["[harmless] fn A.f(): added as a required method"]
  expect function_verdicts("type A  open type B: A", `type A { required fn f() }  open type B: A`)
    == ["[implementers] fn A.f() (also B.f): added as a required method"]
}
