import ./fixtures { is_accepted, mistake_in }

fn placed(text: Str) -> Text? { mistake_in(text).map(found => "{found.at}: {found.message}") }

test "every kind of declaration is read, with its full name" {
  listing = parse(`
    fn version() -> Text  # at the top level
    module geo.flat
    open type Shape: Drawn, io.Saved {
      required fn area() -> Float
      fn grow(by: Float = 1.5)
      final fn id() -> Int
    }
    type Größe
    alias Shapes = [Shape?]?
    export io.save
    export io.load as open
    export math.*
    `)
  expect listing.functions.map(function => function.full_name()) == ["version"]
  expect listing.types.map(each => (each.name, each.is_open))
    == [("geo.flat.Shape", true), ("geo.flat.Größe", false)]
  expect listing.types[0].parents == ["Drawn", "io.Saved"]
  expect listing.types[0].methods.map(method => "{method.role} {method.full_name()}")
    == ["required geo.flat.Shape.area", "provided geo.flat.Shape.grow", "final geo.flat.Shape.id"]
  expect listing.aliases[0].target.spelling() == "[Shape?]?"
  expect listing.exports.map(each => (each.name, each.target))
    == [("geo.flat.save", "io.save"), ("geo.flat.open", "io.load")]
  expect listing.wildcards.map(each => (each.into, each.source)) == [("geo.flat", "math")]
}

test "a signature is printed as it was written" {
  signature = each(
    "()",
    "(_: Int, _: Int, type: a.B?) -> [Text]",
    `(a: Int = -1e+3, b: Text = "x\", # (", c: [Int] = [], d: Mode = Mode.fast)`,
  )
  expect parse("fn f{signature}").functions[0].signature() == signature
}

test "layout doesn't matter" {
  listing = parse("\u{feff}fn f(\r\n  a : Int , # why\r\n  b:Int=2,\r\n)->Int")
  expect listing.functions[0].signature() == "(a: Int, b: Int = 2) -> Int"
  expect parse("# nothing\n") == Listing {}
}

test "a mistake is refused, with its place" {
  expect placed("class A") == "0: expected module, fn, type, open type, alias or export"
  expect placed("open A") == "5: expected type"
  expect placed("fn 2f()") == "3: expected the function's name"
  expect placed("fn f(a: Int b: Int)") == "12: expected a comma or )"
  expect placed("fn f(a: Int, a: Int)") == "13: there are two parameters named a"
  expect placed("fn f(a: Int = )") == "14: expected a number, a name, a quoted text or []"
  expect placed("fn f(a: Text = \"x\n\")")
    == "17: expected a closing quote, or a character that can be printed"
  expect placed("type A \{ fn f()") == "15: expected fn, required fn, final fn or }"
  expect placed("export a.\nfn f()") == "9: expected a name"
  expect is_accepted("alias A = [[[[[[[[Int]]]]]]]]")
  expect placed("alias A = [[[[[[[[[Int]]]]]]]]]") == "19: lists are nested more than 8 deep"
}
