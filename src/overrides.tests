import ./examples { example_lines }
import ./fixtures { changes_between }

// Returns each change that breaks implementers, with the overrides in its examples.
fn found(old_text: Str, new_text: Str) -> List<Text> {
  changes_between(old_text, new_text).flat_map(change => {
    change.breaks_for(:implementers).map(each => {
      overrides = example_lines(each.example).filter_map(line => {
        copy (try line.strip_prefix("  override fn ")).trim_suffix(` { ... }`)
      })

      "{change.names[0]}: {overrides.join(", ")}"
    })
  })
}

fn found_under(methods: Str, old_types: Str, new_types: Str) -> List<Text> {
  rest = "  open type T \{ {methods} }"
  found(old_types + rest, new_types + rest)
}

test "an override may write an alias where the method doesn't, inside lists and optionals" {
  (was, now) = ("alias Ids = [Int]", "alias Ids = [Text]")
  expect found_under("fn f(a: [[Int]]?)", was, now) == ["Ids: f(a: [Ids]?)"]
  expect found_under("fn f(a: [Ids]?)", was, now) == ["Ids: f(a: [[Int]]?)"]
  expect found_under("fn f() -> [Int]", was, now) == ["Ids: f() -> Ids"]
  expect found_under("fn f(a: Int) -> [Any]  final fn g(a: Ids)", was, now) == []
}

test "an alias that becomes optional only breaks an override where that shows" {
  (was, now) = ("alias Id = Int", "alias Id = Int?")
  expect found_under("fn f(a: Id?) -> Any?", was, now) == []
  expect found_under("fn f() -> Any", was, now) == ["Id: f() -> Id"]
}

test "an alias of a result breaks overrides if it's narrowed, and not if it's widened" {
  types = "type Shape  type Circle: Shape  alias R = "
  expect found_under("fn f() -> R", types + "Shape", types + "Circle") == ["R: f() -> Shape"]
  expect found_under("fn f() -> R", types + "Circle", types + "Shape") == []
}

test "each alias or re-export that a method goes through is listed, and no other" {
  was = "alias A = B  export C as B  alias C = Int  alias D = Int  alias E = A"
  expect found_under("fn f(a: A)  fn g(a: A)", was, was.replace("Int", "Text"))
    == ["A: f(a: Int)", "B: f(a: Int)", "C: f(a: Int)"]
}

test "an alias is listed, though the method now spells out its new meaning" {
  expect found(
    `alias Id = Int  open type T { fn f(a: Id) }`,
    `alias Id = Text  open type T { fn f(a: Text) }`,
  ) == ["Id: f(a: Int)"]
}

test "an override that now fits another overload clashes with that one's own" {
  expect found_under("fn f(a: Int)  fn f(a: Text)", "alias Id = Int", "alias Id = Text")
    == ["Id: f(a: Id), f(a: Text)"]
}

test "a lost parent is only listed if an override returned the type for it" {
  common = "type Shape  type Saved  type Round: Shape  "
  (was, now) = (common + "type Dot: Round, Saved", common + "type Dot: Shape")
  expect found_under("fn f(a: Round) -> Shape  final fn g() -> Saved", was, now) == []
  expect found_under("fn f() -> [Saved?]", was, now) == ["Dot: f() -> [Dot]"]
  expect found_under("fn f() -> Shape", was, common + "alias Dot = Int") == ["Dot: f() -> Dot"]
}

test "a type isn't listed for an override that its method or its parent breaks in any spelling" {
  was = `alias Id = Int  open type T { fn f(a: Id) }`
  now = each("open type T", `open type T { final fn f(a: Id) }`, `type T { fn f(a: Id) }`)
  expect found(was, "alias Id = Text  " + now) is [only] and only.starts_with("T")
}

test "a method that's lost with its parent is listed for implementers by itself" {
  expect found(`type A { fn f() }  open type B: A`, `type A { fn f() }  open type B`)
    == ["B.f: f()"]
}
