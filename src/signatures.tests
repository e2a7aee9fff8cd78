import ./api { Api, Callee }

fn described(old_method: Str, new_method: Str) -> Text {
  common = "type Shape  type Circle: Shape  alias Disc = Circle  type T"
  old_api = Api.read("{common} \{ {old_method} }")
  new_api = Api.read("{common} \{ {new_method} }")
  callee = Callee { receiver: "T", name: "f" }
  differences(old_api.overloads(callee)[0], new_api.overloads(callee)[0], new_api.types).join("; ")
}

test "another spelling of a type is no difference" {
  expect described("fn f(a: Disc = x) -> [Circle]", "fn f(a: Circle = x) -> [Disc]") == ""
}

test "a parameter is described as added, removed, renamed or reordered" {
  expect described("fn f(a: Int)", "fn f(z: Int, a: Int, b: Int = 0)")
    == "required parameter z is added before others; optional parameter b is added"
  expect described("fn f(a: Int, b: Int)", "fn f(b: Int)") == "parameter a is removed"
  expect described("fn f(a: Int, _: Int, c: Int)", "fn f(x: Int, y: Int, _: Int)")
    == "parameter a is now named x; parameter 2 is now named y; "
      + "parameter c can only be passed by position"
  expect described("fn f(a: Int, b: Int)", "fn f(b: Int, a: Int)") == "the parameters are reordered"
}

test "a type is described as widened, narrowed or changed" {
  expect described("fn f(a: Disc, b: Int?) -> Int", "fn f(a: Shape, b: Int) -> Text")
    == "parameter a is widened from Disc to Shape; parameter b is narrowed from Int? to Int; "
      + "the return type is changed from Int to Text"
  expect described("fn f()", "fn f() -> Int") == "now returns Int"
  expect described("fn f() -> Int", "fn f()") == "no longer returns Int"
}

test "a changed default or role is described" {
  expect described("fn f(a: Int, b: Int = 1, c: Int = 2)", "fn f(a: Int = 0, b: Int, c: Int = 3)")
    == "parameter a now has the default 0; parameter b no longer has a default; "
      + "the default of c is 3, and was 2"
  expect described("fn f()", "required fn f()") == "now required"
  expect described("required fn f()", "final fn f()") == "now final"
  expect described("final fn f()", "fn f()") == "no longer final"
}
