import ./api { Callee }
import ./fixtures { versions_of }

// Returns the calls that are proposed for the first old overload of f.
fn proposed(old_text: Str, new_text: Str) -> List<Text> {
  shapes = "type Shape  type Saved  type Dot: Shape  type Line: Shape  type Ring: Shape, Saved  "
  versions = versions_of(shapes + old_text, shapes + new_text)
  callee = Callee { name: "f" }
  (olds, news) = (versions.old.overloads(callee), versions.new.overloads(callee))
  calls_to_try(olds[0], olds, news, Subtypes.of(versions), versions).map(call => {
    call.map(each => "{each.label else "_"}: {each.type.spelling()}").join(", ")
  })
}

test "if nothing tells subtypes apart, only the declared types are tried" {
  function = "fn f(a: Shape, b: Any = 0)"
  expect proposed(function, function) == ["_: Shape", "a: Shape", "_: Shape, _: Any"]
}

test "a subtype is tried if another overload accepts it" {
  expect proposed("fn f(_: Shape)", "fn f(_: Shape)  fn f(_: Saved)") == ["_: Shape", "_: Ring"]
  expect proposed("fn f(_: [Shape?])", "fn f(_: [Shape?])  fn f(_: [Saved])")
    == ["_: [Shape?]", "_: [Ring]"]
  expect proposed("fn f(_: Int?)", "fn f(_: Int?)  fn f(_: Text?)") == ["_: Int?", "_: none"]
}

test "the calls don't multiply with the optional parameters" {
  function = "fn f({List.filled_by(40, index => "p{index}: Shape = x").join(", ")})"
  expect proposed(function, function).size == 41
}

test "a call is kept if it alone shuts out an overload, or lets one in" {
  expect proposed("fn f(_: Int, b: Int = 0)", "fn f(b: Int)").has("_: Int, b: Int")
  expect proposed("fn f(a: Int = 0, b: Int = 0)", "fn f(b: Int)").has("b: Int")
}

test "each narrowed parameter gets a call that it alone refuses" {
  calls = proposed("fn f(_: Shape, _: Shape)", "fn f(_: Dot, _: Line)")
  expect calls == ["_: Shape, _: Shape", "_: Dot, _: Shape", "_: Dot, _: Line"]
}
