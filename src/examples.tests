import ./api { Api, Callee }
import ./fixtures { arguments_in, spelled }
import ./usage { breaks_in }

fn call_of_f(arguments: Str, result: Str = "") -> Code {
  wanted: Type? = if result.is_empty() { none } else { spelled(result) }
  :call(Call { callee: Callee { name: "f" }, arguments: arguments_in(arguments), result: wanted })
}

fn why(code: Code, old_text: Str, new_text: Str) -> Text {
  breaks_in(code, Api.read(old_text), Api.read(new_text)).map(each => reason(each.problem)).join("")
}

test "a call is written out with a variable for each value" {
  callee = Callee { receiver: "geo.Shape", name: "join" }
  call = Call {
    callee,
    arguments: arguments_in("geo.Shape?, none, by: [Int]"),
    result: spelled("Int"),
  }

  expect example_lines(:call(call)) == [
    `fn example(shape: geo.Shape, shape2: geo.Shape?, int: [Int]) -> Int {`,
    "  return shape.join(shape2, none, by: int)",
    "}",
  ]
  hidden = Call { callee: Callee { name: "text.trim" }, arguments: arguments_in("Text") }
  expect example_lines(:call(hidden))[1] == "  text.trim(text2)"
}

test "an example's own names don't hide the library's, or read as keywords" {
  call = Call { callee: Callee { name: "example" }, arguments: arguments_in("Return") }
  expect example_lines(:call(call))[..2] == [`fn example2(return2: Return) {`, "  example(return2)"]
  expect example_lines(:heir("Example"))[0] == `type Example2: Example {`

  api = Api.read(`type Example  open type T { fn f() -> [Example] }`)
  methods = copy api.overloads(Callee { receiver: "T", name: "f" })
  expect heir_lines("T", methods)[0] == `type Example2: T {`
}

test "code that never worked isn't a break" {
  expect why(call_of_f("Text"), "fn f(a: Int)", "") == ""
  expect why(call_of_f("", "Text"), "fn f() -> Int", "") == ""
}

test "each way for a call to stop compiling has its own reason" {
  was = "fn f(a: Int, b: Int) -> Int"
  code = call_of_f("Int, b: Int", "Int")
  expect why(code, was, "") == "there's no function named f"
  expect why(code, was, "fn f()") == "it has too many arguments"
  expect why(code, was, "fn f(a: Int)") == "there's no parameter named b"
  expect why(code, was, "fn f(b: Int)") == "parameter b gets two values"
  expect why(code, was, "fn f(a: Int, b: Int, _: Int)") == "parameter 3 gets no value"
  expect why(code, was, "fn f(a: Text, b: Int)") == "parameter a takes only Text"
  expect why(code, was, "fn f()  fn f(a: Int)") == "no overload takes these arguments"
  expect why(code, was, "fn f(a: Any, b: Int)  fn f(a: Int, b: Any)")
    == "it's ambiguous between f(Any, Int) and f(Int, Any)"
  expect why(code, was, "fn f(a: Int, b: Int) -> Int?") == "f(Int, Int) returns Int?"
  expect why(code, was, "fn f(a: Int, b: Int)") == "f(Int, Int) returns nothing"
}

test "a call that still compiles is broken if a parameter gets another value" {
  was = "fn f(a: Int, b: Int = 1)"
  expect why(call_of_f("Int"), was, "fn f(a: Int, b: Int = 2)")
    == "parameter b gets 2 in place of 1"
  expect why(call_of_f("Int, b: Int"), was, "fn f(a: Int, b: Int = 2)") == ""
  expect why(call_of_f("Int, Int"), was, "fn f(b: Int, a: Int)")
    == "the value for parameter a goes to b"
  expect why(call_of_f("a: Int, b: Int"), was, "fn f(b: Int, a: Int)") == ""
}

test "a parameter is followed by its name, or else by its position if either side is `_`" {
  code = call_of_f("")
  expect why(code, "fn f(a: Int = 1)", "fn f(_: Int = 2)") == "parameter a gets 2 in place of 1"
  expect why(code, "fn f(_: Int = 1)", "fn f(a: Int = 2)") == "parameter 1 gets 2 in place of 1"
  expect why(code, "fn f(a: Int = 1)", "fn f(b: Int = 2)") == ""

  // A parameter that was followed by its name isn't left over for a `_`.
  expect why(code, "fn f(_: Int = 1, a: Int = 2)", "fn f(a: Int = 2, _: Int = 3)") == ""
  expect why(call_of_f("Int"), "fn f(_: Int = 1)", "fn f(_: Int = 2)") == ""
}
