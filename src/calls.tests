import ./api { Api, Callee }
import ./fixtures { arguments_in }

const shapes = "type Shape  type Saved  type Circle: Shape  type Ring: Circle, Saved  "

fn resolved(functions: Str, arguments: Str) -> Resolution {
  api = Api.read(shapes + functions)
  resolve(api.overloads(Callee { name: "f" }), arguments_in(arguments), api.types)
}

fn mismatch_of(function: Str, arguments: Str) -> Mismatch? {
  api = Api.read(shapes + function)
  mismatch(api.overloads(Callee { name: "f" })[0], arguments_in(arguments), api.types)
}

test "arguments go by position or by label, and defaults fill the rest" {
  function = "fn f(_: Shape, a: Int = 1, b: Text? = none)"
  expect mismatch_of(function, each("Ring", "Shape, Int, none", "Shape, b: Text, a: Int")) is none
  expect mismatch_of(function, "Shape, Int, Text, Int") == :too_many
  expect mismatch_of(function, "Shape, c: Int") == :unknown_label("c")
  expect mismatch_of(function, "Shape, Int, a: Int") == :given_twice(1)
  expect mismatch_of(function, "Shape, b: Int") == :wrong_type(2)
  expect mismatch_of(function, "a: Int") == :left_out(0)
}

test "the narrowest overload wins" {
  functions = "fn f(x: Any)  fn f(x: Circle)  fn f(x: Shape)"
  expect resolved(functions, "Ring") == :target(1)
  expect resolved(functions, "x: Shape") == :target(2)
  expect resolved(functions, "[Int]") == :target(0)
  expect resolved(functions, "none") == :no_target
}

test "between equals, the overload with fewer defaults wins" {
  expect resolved("fn f(x: Int, y: Int = 0)  fn f(x: Int)", "Int") == :target(1)
  expect resolved("fn f(x: Int, y: Int = 0)  fn f(x: Any)", "Int") == :target(0)
  expect resolved("fn f(x: Int = 0)  fn f(x: Text = a)", "") == :ambiguous([0, 1])
}

test "a call is ambiguous if no overload is the narrowest for every argument" {
  expect resolved("fn f(x: Any)  fn f(x: Shape)  fn f(x: Saved)", "Ring") == :ambiguous([1, 2])
  expect resolved("fn f(a: Int, b: Any)  fn f(a: Any, b: Int)", "Int, Int") == :ambiguous([0, 1])
  expect resolved("fn f(x: Int?)  fn f(x: Text?)", "none") == :ambiguous([0, 1])
}
