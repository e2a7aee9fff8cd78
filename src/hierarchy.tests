import ./fixtures { refusal, spelled }
import ./parser

fn hierarchy_in(text: Str) -> Hierarchy {
  listing = parser.parse(text)
  Hierarchy.of(listing, Names.of(listing))
}

const sample = `
  type Ring: Disc, Saved
  alias Disc = geo.Circle
  alias Maybe = Rings?
  alias Rings = [Ring]
  type Saved
  export geo.Shape
  module geo
  type Circle: Shape
  type Shape
  `

test "a type converts to its ancestors, and so do lists and optionals of it" {
  (given, wanted) = each(
    ("Ring", "Shape"),
    ("Ring", "Saved"),
    ("Disc", "geo.Circle"),
    ("Int", "Any"),
    ("Rings", "Any"),
    ("Ring", "Shape?"),
    ("Maybe", "[Shape?]?"),
    ("none", "Maybe"),
    ("Maybe?", "Any?"),
  )
  expect hierarchy_in(sample).converts(spelled(given), spelled(wanted))
}

test "a type doesn't convert to an heir, an unrelated type, or out of a list or an optional" {
  (given, wanted) = each(
    ("Shape", "Disc"),
    ("Disc", "Saved"),
    ("Int", "Float"),
    ("Any", "Int"),
    ("Int?", "Any"),
    ("none", "Any"),
    ("Ring", "Rings"),
    ("Rings", "Ring"),
    ("[Ring?]", "Rings"),
    ("Gone", "Any"),
  )
  expect not hierarchy_in(sample).converts(spelled(given), spelled(wanted))
}

test "an alias is the same type as its target" {
  hierarchy = hierarchy_in(sample)
  expect hierarchy.is_same(spelled("Maybe?"), spelled("[Ring]?"))
  expect not hierarchy.is_same(spelled("Ring"), spelled("Disc"))
  expect not hierarchy.is_same(spelled("Gone"), spelled("Gone"))
}

test "cycles and bad parents are refused" {
  expect refusal("alias A = [B]  alias B = A?") == "A is an alias of itself: A -> B -> A"
  expect refusal("type A: B  alias B = A") == "A inherits from itself: A -> A"
  expect refusal("type A: B") == "there's no type named B"
  expect refusal("type A: B  alias B = Int?")
    == "B is a list or an optional, so it can't be inherited from"
  expect refusal("alias A = [[[[[Int]]]]]  alias B = [[[[A]]]]")
    == "lists are nested more than 8 deep"
}
