import ./fixtures { refusal }
import ./parser

fn names_of(text: Str) -> Names { Names.of(parser.parse(text)) }

test "a chain of re-exports is followed, in any order" {
  names = names_of(`
    export b.g as h
    module b  export c.f as g  export c.T
    module c  fn f()  type T
    `)
  expect names.functions["h"] == ["c.f"] and names.functions["b.g"] == ["c.f"]
  expect names.types["b.T"] == "c.T"
}

test "wildcards may form a cycle, and functions of one name become overloads" {
  names = names_of(`
    module a  export b.*  fn f(x: Int)
    module b  export a.*  fn f(x: Text)  alias T = Int
    `)
  expect names.functions["a.f"] == ["a.f", "b.f"] and names.functions["b.f"] == ["b.f", "a.f"]
  expect names.types["a.T"] == "b.T"
}

test "a module's own type hides one from a wildcard" {
  names = names_of("export a.*  module a  export b.*  type T  module b  type T")
  expect names.types["a.T"] == "a.T" and names.types["T"] == "a.T"
}

test "an export carries both a type and its constructor" {
  names = names_of("export a.T  module a  type T  fn T() -> T")
  expect names.types["T"] == "a.T" and names.functions["T"] == ["a.T"]
}

test "a name is looked for in its own module, and then at the top level" {
  names = names_of("type T  type U  module a  type T")
  expect names.qualify(:list(:named("T")), "a", 0).spelling() == "[a.T]"
  expect names.qualify(:optional(:named("U")), "a", 0).spelling() == "U?"
  expect names.qualify(:named("V"), "a", 7) fails Mistake { at: 7, .. }
}

test "a name that leads nowhere, or to two types, is refused" {
  expect refusal("export a.f") == "a.f doesn't lead to any declaration"
  expect refusal("module a  export b.f  module b  export a.f")
    == "b.f doesn't lead to any declaration"
  expect refusal("export a.*") == "there's no module named a"
  expect refusal("export a.*  module a") == "accepted"
  expect refusal("export a.*  export b.*  module a  type T  module b  type T")
    == "T would stand for both a.T and b.T"
  expect refusal("type T  export a.T  module a  type T") == "T would stand for both T and a.T"
  expect refusal("type T  alias T = Int") == "T is declared twice"
  expect refusal("type Int") == "Int is built in"
}
