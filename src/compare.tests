import ./examples { example_lines, explanation }
import ./fixtures { changes_between, verdicts_between }

test "a move is one change" {
  expect verdicts_between(
    "module a  type T  fn f(t: T)",
    "module a  export b.*  module b  type T  fn f(t: T)",
  )
    == [
      "[harmless] type a.T: moved to b.T, and still reachable by this name",
      "[harmless] fn a.f(a.T): moved to b.f, and still reachable by this name",
    ]
}

test "an overload that has moved isn't called removed in place of the one that's gone" {
  was = "fn f(x: Int)  fn f(x: Int, y: Text)"
  expect verdicts_between(was, "export b.f  module b  fn f(x: Int, z: Int = 0)") == [
    "[harmless] fn f(Int): moved to b.f, and still reachable by this name; "
      + "optional parameter z is added",
    "[callers] fn f(Int, Text): overload removed",
  ]

  kept = "fn f(x: Int = 0) -> Int"
  expect verdicts_between(
    "fn f(x: Int)  export a.f  module a  {kept}",
    "export b.f  module b  {kept}",
  )[1..]
    == [
      "[harmless] fn f(Int): moved to b.f, and still reachable by this name",
      "[harmless] fn f(Int): overload removed",
    ]
}

test "a new parent that makes a call ambiguous breaks callers" {
  common = "type Shape  type Saved  fn f(a: [Shape])  fn f(a: [Saved])  type D: C, Shape  "
  was = common + "type A: Shape  type B: Shape  type C  type E"
  now = common + "type A: Shape, Saved  type B: Shape, Saved  type C: Saved  type E: Saved"
  expect verdicts_between(was, now) == [
    "[callers] type A: now inherits from Saved",
    "[callers] type B: now inherits from Saved",
    "[callers] type C: now inherits from Saved",
    "[harmless] type E: now inherits from Saved",
  ]
}

test "a new parent is to blame, though the overload that it lets in has changed too" {
  common = "  type Shape  type Saved  fn f(a: Shape)  fn f(a: Saved"
  expect verdicts_between("type A: Shape{common})", "type A: Shape, Saved{common}, b: Int = 0)")
    == [
      "[callers] type A: now inherits from Saved",
      "[harmless] fn f(Saved): optional parameter b is added",
    ]
}

test "a new parent is to blame, though another one makes the same overload ambiguous" {
  common = "type P  type Q  type Saved  fn f(a: P)  fn f(a: Q)  fn f(a: Saved)  "
  expect verdicts_between(
    common + "type A: P  type B: Q",
    common + "type A: P, Saved  type B: Q, Saved",
  ) == ["[callers] type A: now inherits from Saved", "[callers] type B: now inherits from Saved"]
}

test "a new parent is to blame, though its type is hidden in an alias of a list" {
  common = each(
    "  type P  type Q  alias Qs = [Q]  fn f(a: [P])  fn f(a: Qs)",
    "  type P  type Q  alias As = [A]  fn f(a: As, b: Any)  fn f(a: [Q], b: Int)",
  )
  expect verdicts_between("type A: P" + common, "type A: P, Q" + common)
    == ["[callers] type A: now inherits from Q"]
}

test "a new parent is to blame, though a new overload beats the one that it lets in" {
  common = "  type P  fn f(a: Any) -> Int  fn f(a: P?)"
  expect verdicts_between("type A" + common, "type A: P{common}  fn f(a: P)")
    == ["[callers] type A: now inherits from P", "[harmless] fn f(P): overload added"]
}

test "a new parent is to blame, though the call ends up ambiguous between two new overloads" {
  common = "type P  type Q  fn f(a: Any) -> Int  fn f(a: P, b: Int = 0)  "
  added = "  fn f(a: P) -> Int  fn f(a: Q) -> Int"
  expect verdicts_between(common + "type A: Q", common + "type A: Q, P" + added)[0]
    == "[callers] type A: now inherits from P"
}

test "a new parent is to blame, though a changed overload breaks a like call without it" {
  common = "type P  fn f(_: Any, _: A) -> Int  "
  expect verdicts_between(
    common + "type A  fn f(_: A, _: P)",
    common + "type A: P  fn f(_: P, _: A)",
  )[0] == "[callers] type A: now inherits from P"
}

test "a new parent isn't blamed for a call that breaks only once an overload is added or changed" {
  common = "type P  type Q  type R  fn f(a: R)  "
  was = common + "type A: R  " + each("", "fn f(a: Q)")
  [parent, overload] =
    verdicts_between(was, common + "type A: R, P  fn f(a: P)") else panic("two changes")
  expect parent == "[harmless] type A: now inherits from P"
  expect overload.starts_with("[callers] fn f(")
}

test "each type that a broken call needs is to blame, in whatever order they're declared" {
  (before, after) = each(("type P  type Q  ", ""), ("", "  type P  type Q"))
  functions = "  fn f(a: Any, b: Any) -> Int  fn f(a: P, b: Q)"
  was = "{before}type A  type B{after}{functions}"
  expect verdicts_between(was, "{before}type A: P  type B: Q{after}{functions}")
    == ["[callers] type A: now inherits from P", "[callers] type B: now inherits from Q"]
  expect verdicts_between(was, "{before}alias A = P  alias B = Q{after}{functions}")
    == ["[callers] type A: now stands for P", "[callers] type B: now stands for Q"]
}

test "a new parent is to blame, though a changed overload takes a like call without it" {
  common = "type P  fn f(_: Any, _: B, _: P) -> Int  "
  was = common + "type A  type B  fn f(_: P, _: P, _: Any)"
  now = common + "type A: P  type B: P  fn f(_: P, _: P, _: P)"
  expect verdicts_between(was, now).has("[callers] type A: now inherits from P")
}

test "a new parent is to blame, though only its type's optional form breaks" {
  common = "type P  fn f(a: Any?) -> Int  fn f(a: P?)  fn f(a: B) -> Int  "
  expect verdicts_between(common + "type A  type B", common + "type A: P  type B: P")
    == ["[callers] type A: now inherits from P", "[callers] type B: now inherits from P"]
}

test "two types that become one new type haven't just moved" {
  common = "  fn f(a: A) -> Text  fn f(a: Any) -> Int"
  expect verdicts_between("type A  type B" + common, "type C  alias A = C  alias B = C" + common)
    == [
      "[callers] type A: now stands for C",
      "[callers] type B: now stands for C",
      "[harmless] type C: added",
    ]
}

test "a type isn't to blame for a break that it only appears in" {
  common = "  type P  type Q  fn f(a: P, id: Id)  fn f(a: Q, id: Id)"
  expect verdicts_between("type A: P  type Id" + common, "type A: P, Q  alias Id = Int" + common)
    == ["[callers] type A: now inherits from Q", "[harmless] type Id: now stands for Int"]

  moved = `type B: A  open type C: B  export m.A  module m  type A { required fn f() }`
  expect verdicts_between("type A  open type C: A", moved)
    .has("[harmless] type C: now inherits from B")
}

test "a type that becomes an alias isn't to blame for its target's other heirs" {
  common = "type P  type R  fn f(a: R) -> Int  fn f(a: P)  "
  expect verdicts_between(common + "type A  type B: R", common + "alias A = P  type B: R, P")
    == ["[harmless] type A: now stands for P", "[callers] type B: now inherits from P"]
}

test "a type isn't to blame for an ancestor that it always had" {
  common = "type P  type R  type M: P  fn f(a: R) -> Int  fn f(a: P)  "
  expect verdicts_between(common + "type A: P  type B: R", common + "type A: P, M  type B: R, A")
    == ["[harmless] type A: now inherits from M", "[callers] type B: now inherits from A"]

  functions = "  type P  fn f(a: Any) -> Int  fn f(a: B)"
  expect verdicts_between("type A: P  type B" + functions, "alias A = P  alias B = P" + functions)
    == ["[harmless] type A: now stands for P", "[callers] type B: now stands for P"]
}

test "a new parent that brings a required method breaks implementers" {
  common = `type Saved { required fn save() }  `
  was = common + "open type A  open type B  type C"
  expect verdicts_between(was, common + "open type A: Saved  open type B: Saved  type C: Saved")
    == [
      "[implementers] type A: now inherits from Saved",
      "[implementers] fn A.save() (also B.save and C.save): added as a required method",
      "[implementers] type B: now inherits from Saved",
      "[harmless] type C: now inherits from Saved",
    ]
}

test "making two types one breaks an implementer that has a method for each" {
  role = each("", "required ")
  was = "type A  type B  open type V \{ {role}fn f(x: A)  {role}fn f(x: B) }"
  expect verdicts_between(was, "alias A = B  type B  open type V \{ {role}fn f(x: B) }")
    == ["[implementers] type A: now stands for B", "[implementers] fn V.f(A): overload removed"]
}

test "so it does if one is required, and the other's type is the first one's old parent" {
  expect verdicts_between(
    `type B  type A: B  type Base { required fn f(x: A) }  open type V: Base { fn f(x: B) }`,
    `type B  alias A = B  type Base { required fn f(x: A) }  open type V: Base { fn f(x: B) }`,
  ) == ["[implementers] type A: now stands for B", "[implementers] fn V.f(A): overload removed"]
}

test "a lost parent can leave a call with no narrowest overload" {
  common = "type A  type C: A, B  fn f(x: A)  fn f(x: B)  "
  expect verdicts_between(common + "type B: A", common + "type B") == [
    "[callers] type B: no longer inherits from A",
    "[callers] fn f(B): unchanged, but the types that it takes are related differently",
  ]
}

test "an overload is to blame for a call that it takes, though the argument's alias changed too" {
  was = "alias Id = Int  fn f(a: Any) -> Int"
  expect verdicts_between(was, "type Id  fn f(a: Any) -> Int  fn f(a: Id) -> Text")
    == ["[callers] type Id: no longer the same type as Int", "[callers] fn f(Id): overload added"]
}

test "an overload isn't to blame for a call that only an alias's new meaning brings it" {
  functions = "  fn f(a: Any) -> Int  fn f(a: Text"
  expect verdicts_between("alias Id = Int{functions})", "alias Id = Text{functions}) -> Text")
    == ["[callers] type Id: now stands for Text", "[harmless] fn f(Text): now returns Text"]
}

test "a new parent is to blame for a call, though it passes an alias with a new meaning" {
  common = "  type Q  fn f(id: Any, a: Any) -> Int  fn f(id: Id, a: Q)"
  expect verdicts_between("alias Id = Int  type A" + common, "type Id  type A: Q" + common) == [
    "[callers] type A: now inherits from Q",
    "[callers] type Id: no longer the same type as Int",
  ]
}

test "a new parent is to blame for such a call, though the overload has changed too" {
  common = "type P  fn f(_: Any, _: Any, _: A) -> Int  "
  expect verdicts_between(
    common + "alias Id = Int  type A  fn f(_: Id, _: A, _: P)",
    common + "type Id  type A: P  fn f(_: Id, _: P, _: A)",
  )[0] == "[callers] type A: now inherits from P"
}

test "an overload that breaks a call is blamed, though the call's old target has changed too" {
  common = "type P  type Q  type R: P  type A: P, Q  fn f(a: P?)  "
  expect verdicts_between(common + "fn f(a: P)", common + "fn f(a: R)  fn f(a: Q)") == [
    "[harmless] fn f(P): parameter a is narrowed from P to R",
    "[callers] fn f(Q): overload added",
  ]
}

test "a broader type that makes a call ambiguous is blamed, though an overload is added too" {
  common = "type P  type Q  type R  type A: P, Q, R  fn f(a: Q)  "
  expect verdicts_between(common + "fn f(a: A)", common + "fn f(a: P)  fn f(a: R, b: Int = 0)") == [
    "[callers] fn f(A): parameter a is widened from A to P",
    "[harmless] fn f(R, Int): overload added",
  ]
}

test "a broader type that makes a call ambiguous is blamed, though a shorter call breaks without it" {
  common = "type P  type A: P  fn f(_: Int = 0, a: "
  expect verdicts_between(common + "A = x)", common + "P = x)  fn f(_: Text = t, a: P = x)") == [
    "[callers] fn f(Int, A): parameter a is widened from A to P",
    "[callers] fn f(Text, P): overload added",
  ]
}

test "a broader type isn't blamed for a call that a change to a type breaks" {
  common = "  type P  type Q  fn f(a: P)  fn f(a: Q"
  expect verdicts_between("type A: P{common})", "type A: P, Q{common}?)") == [
    "[callers] type A: now inherits from Q",
    "[harmless] fn f(Q): parameter a is widened from Q to Q?",
  ]

  expect verdicts_between("type A  type B: A  fn f(x: B)", "type A  fn f(x: A)")
    == ["[callers] type B: removed", "[harmless] fn f(B): parameter x is changed from B to A"]
}

test "a changed default is found, even if only a call with labels reaches it" {
  was = "fn f(z: Int = 0, _: Int = 0)  fn f(z: Int = 0, a: Int = 0, b: Int = 1)"
  expect verdicts_between(was, was.replace("= 1", "= 2"))
    == ["[callers] fn f(Int, Int, Int): the default of b is 2, and was 1"]
}

test "a type that becomes a list may go to another overload" {
  functions = "  fn f(a: Any) -> Int  fn f(a: [Int]) -> Text"
  expect verdicts_between("type Ids" + functions, "alias Ids = [Int]" + functions)
    == ["[callers] type Ids: now stands for [Int]"]
}

test "each of two types that become the same list is to blame" {
  common = "type P  fn f(a: Any) -> Int  fn f(a: [P])  "
  expect verdicts_between(common + "type A  type B", common + "alias A = [P]  alias B = [P]")
    == ["[callers] type A: now stands for [P]", "[callers] type B: now stands for [P]"]
}

// Returns the calls that are shown for getting another default.
fn calls_with_other_defaults(old_text: Str, new_text: Str) -> List<Text> {
  changes_between(old_text, new_text)
    .flat_map(change => change.breaks.filter(each => each.problem is :other_default(..)))
    .map(each => copy example_lines(each.example)[1].trim())
}

test "a call that gets another default is shown, though its argument's type breaks too" {
  functions = "  fn f(a: Shape, _: Int = 1)  fn f(a: Any, _: Int = 2)"
  was = "type Shape  type Dot: Shape  alias Figure = Shape" + functions
  expect calls_with_other_defaults(was, was.replace("Dot: Shape", "Dot")) == ["f(dot)"]
  expect calls_with_other_defaults(was, was.replace("= Shape", "= Text")) == ["f(figure)"]
  expect calls_with_other_defaults(was, "type Dot  fn f(a: Any, _: Int = 2)") == ["f(dot)"]
}

test "a call that gets another default is shown, though its arguments are swapped too" {
  common = "fn f(_: Int, _: Int, _: Text)  "
  expect calls_with_other_defaults(
    common + "fn f(a: Int, b: Int, _: Text, c: Int = 1, d: Bool = no)",
    common + "fn f(b: Int, a: Int, _: Text, c: Int = 2, d: Bool = no)",
  ) == ["f(int, int2, text, d: bool)"]
}

test "a call that gets another default is shown, though a new parent has a similar example" {
  common = "  type P  type Q  type N: P, Q  type B: A, Q  type C: A, P  "
    + "fn f(a: Int, b: Int, _: P, _: Int = 1)  fn f(a: Int, b: Int, _: Q, _: Int = 2)  "
    + "fn f(b: Int, a: Int, _: N, _: Int = 2)"
  breaks = changes_between("type A" + common, "type A: N" + common).flat_map(each => each.breaks)
  expect breaks.map(each => copy example_lines(each.example)[1].trim())
    == ["f(int, int2, b)", "f(int, int2, c)"]
}

// Each overload narrows another parameter, so a search of their calls would never end.
fn tangled_overloads() -> Text {
  overloads = List.filled_by(30, narrowed => {
    types = List.filled_by(30, at => if at == narrowed { "Circle" } else { "Shape" })
    "fn tangled(_: {types.join(", _: ")})  "
  })

  overloads.join("")
}

test "a listing compared with itself yields no changes, however its overloads compete" {
  listing = "type Shape  type Circle: Shape  " + tangled_overloads()
  expect verdicts_between(listing, listing) == []
}

test "a function that a release doesn't affect can't hold it up" {
  was = "type Shape  type Circle: Shape  type P  type Q  type A: P  alias Id = Int  fn f(a: Id)  "
  (before, after) = each(
    ("a: Id", "a: Text"),
    ("A: P", "A: P, Q"),
    ("A: P", "A"),
    ("type Q", ""),
    ("type Q", "alias Q = P"),
    ("type Q", "alias Q = [P]"),
    ("type Q", "type Q  type Dot: Circle"),
    ("= Int", "= Text"),
  )
  now = was.replace(before, after)
  expect verdicts_between(was + tangled_overloads(), now + tangled_overloads())
    == verdicts_between(was, now)
}

test "nor can overloads that share no call with one that changes" {
  (was, now) = each(
    ("", "fn tangled(_: Int)"),
    ("fn tangled(_: Int)", ""),
    ("fn tangled(_: Int, _: Int = 1)", "fn tangled(_: Int, _: Int = 2)"),
    ("type P  type A: P  fn tangled(_: P)", "type P  type A  fn tangled(_: P)"),
  )
  others = "  type Shape  type Circle: Shape  fn tangled(_: Text)  "
  expect verdicts_between(was + others + tangled_overloads(), now + others + tangled_overloads())
    == verdicts_between(was + others, now + others)
}

const hashes = "  module hash  fn sha(_: Text)  fn md5(_: Text)  "

test "a name runs another function at the end of any chain, and is listed once" {
  was = "export m.digest  module m  export n.*  module n  export hash.sha as digest" + hashes
  expect verdicts_between(was, was.replace("hash.sha", "hash.md5")) == [
    "[callers] fn digest(Text) (also m.digest and n.digest): "
      + "now leads to hash.md5 in place of hash.sha",
  ]
}

test "a name runs another function, though the first has moved or changed" {
  first = each("fn sha2(_: Text)  export hash.sha2 as sha", "fn sha(_: Int)")
  now = "export hash.md5 as digest  module hash  fn md5(_: Text)  {first}"
  expect verdicts_between("export hash.sha as digest" + hashes, now)[0]
    == "[callers] fn digest(Text): now leads to hash.md5 in place of hash.sha"
}

// Returns what's said of `digest`, once `sha` is deleted and it's pointed at `md5`.
fn without_sha(old_md5: Str, new_md5: Str) -> Text {
  was = "export hash.sha as digest  module hash  fn sha(_: Text)  {old_md5}"
  verdicts_between(was, "export hash.md5 as digest  module hash  {new_md5}")[0]
}

test "it's no move if the first function's name is gone, but the second was declared already" {
  (was, now) = each(
    ("fn md5(_: Text)", "fn md5(_: Text)"),
    ("fn md5(_: Any)", "fn md5(_: Any)"),
    ("fn md5(_: Text)", "fn md5(_: Text, salt: Int = 0)"),
  )
  expect without_sha(was, now).starts_with("[callers] fn digest(Text): now leads to hash.md5 in")
}

test "it's a move if the first function's name is gone, and the second is new" {
  (was, now) = each(("", "fn md5(_: Text)"), ("fn md5(_: Int)", "fn md5(_: Int)  fn md5(_: Text)"))
  expect without_sha(was, now)
    == "[harmless] fn digest(Text): moved to hash.md5, and still reachable by this name"
  expect without_sha("export hash.sha as md5", "fn md5(_: Text)")
    == "[harmless] fn hash.md5(Text) (also digest): declared as hash.md5 in place of hash.sha"
}

test "it's a move if the name is a function's own" {
  was = "export hash.sha as digest" + hashes
  expect verdicts_between(was, "fn digest(_: Text)" + hashes)
    == ["[harmless] fn digest(Text): declared as digest in place of hash.sha"]
  expect verdicts_between("fn digest(_: Text)" + hashes, was)
    == ["[harmless] fn digest(Text): moved to hash.sha, and still reachable by this name"]
}

test "a re-export of a name that has become a function's own runs another function" {
  was = "export m.digest  module m  export hash.sha as digest" + hashes
  expect verdicts_between(was, "export m.digest  module m  fn digest(_: Text)" + hashes) == [
    "[callers] fn digest(Text): now leads to m.digest in place of hash.sha",
    "[harmless] fn m.digest(Text): declared as m.digest in place of hash.sha",
  ]
}

test "a re-export that's only added or dropped just changes the overloads" {
  both = "export b.f  export a.f  type S  type C: S  module a  fn f(_: S)  module b  fn f(_: C)"
  one = both.trim_prefix("export b.f")
  expect verdicts_between(one, both) == ["[harmless] fn f(C): overload added"]
  expect verdicts_between(both, one) == ["[harmless] fn f(C): overload removed"]
}

test "a re-export that's pointed elsewhere breaks a call, though one target includes the other" {
  rest = "  type S  type C: S  module v1  fn f(_: S)  module v2  export v1.*  fn f(_: C)"
  (first, second) = ("export v1.*" + rest, "export v2.*" + rest)
  expect verdicts_between(first, second) == ["[callers] fn f(C): overload added"]
  expect verdicts_between(second, first) == ["[callers] fn f(C): overload removed"]
}

test "a redirected call that stops compiling is shown as any other, and the rest once" {
  was = "export a.f  type S  type C: S  module a  fn f(_: S, n: Int = 1) -> Int  module b  "
    + "fn f(_: S)  fn f(_: C)"
  [change, _] = changes_between(was, was.replace("a.f", "b.f")) else panic("two changes")
  expect change.breaks.map(each => explanation(each.problem))[..2] == [
    "This still compiles, but it calls b.f in place of a.f:",
    "This stops working, because b.f(S) returns nothing:",
  ]
  expect change.breaks.count(each => each.problem is :other_function(..)) == 1
}

test "a re-export that's pointed elsewhere breaks a call, though its old target leads back to it" {
  rest = "  type S  type C: S  module a  fn f(_: S)  module b  export f  module c  export a.f  fn f(_: C)"
  expect verdicts_between("export a.f  export b.f" + rest, "export a.f  export c.f" + rest)
    .has("[callers] fn b.f(C) (also f): overload added")
}

// Returns each call that's shown as still compiling, after the name that it's listed under.
fn silent_calls(old_text: Str, new_text: Str) -> List<Text> {
  changes_between(old_text, new_text).flat_map(change => {
    change.breaks
      .filter(each => each.problem.is_silent())
      .map(each => "{change.names[0]}: {example_lines(each.example)[1].trim()}")
  })
}

test "a swapped call is shown behind a rename, if it can be made without the type's name" {
  (written, heirs, shown) = each(
    ("Old", "type A: Old", "pay: pay(a, int, int2)"),
    ("[Old]", "type A: Old", "pay: pay(a, int, int2)"),
    ("Old?", "", "pay: pay(none, int, int2)"),
    ("Old", "", ""),
  )
  was = "type Old  {heirs}  fn pay(who: {written}, amount: Int, fee: Int)"
  now = was.replace("Old", "New").replace("amount: Int, fee: Int", "fee: Int, amount: Int")
  expect silent_calls(was, now).join("") == shown
  expect silent_calls(was, was.replace("Old", "New")) == []
}

test "a swapped call is shown, though it's neither of its targets that takes the renamed type" {
  common = "type P  fn f(_: P, b: Int, c: Int)  "
  expect silent_calls(
    common + "type A: P  type Old  fn f(_: Old, c: Int, b: Int)",
    common + "type A: New  type New  fn f(_: A, c: Int, b: Int)",
  ) == ["f: f(a, int, int2)"]
}

test "a renamed type hides no call of an old function, or of one that's left behind" {
  types = "type Data  type File: Data  "
  was = types + "fn sha(_: File)  fn md5(_: Data)  export sha as digest"
  now = types + "fn md5(_: Data)  export md5 as digest"
  expect silent_calls(was, now.replace("Data", "Bytes")) == ["digest: digest(file)"]

  kept = types + "fn sha(_: Data)  fn md5(_: File)  export md5 as "
  expect silent_calls(
    kept + "other  export sha as digest",
    kept.replace("Data", "Bytes") + "sha  export md5 as digest",
  ) == ["digest: digest(file)"]
}

const payments =
  "  fn pay(_: Person, amount: Int, fee: Int)  fn pay(_: Firm, fee: Int, amount: Int)"

test "a new parent is to blame for a swap, if it makes the call's new target the narrowest" {
  both = "  type Account: Person, Firm" + payments
  expect silent_calls(
    "type Person: Firm  type Firm" + both,
    "type Person  type Firm: Person" + both,
  ) == ["Firm: pay(account, int, int2)"]
}

test "a new parent is to blame for such a swap, though only one of two like types needs it" {
  rest = "  fn pay(_: Any, fee: Int, amount: Int)"
    + payments.replace("fee: Int, amount: Int", "amount: Int, fee: Int")
  expect verdicts_between(
    "type Person  type Firm  type A  type B" + rest,
    "type Person  type Firm: Person  type A: Firm  type B: Firm, Person" + rest,
  ).has("[callers] type Firm: now inherits from Person")
}

test "a new parent is to blame for such a swap, though the rival is new and breaks other calls" {
  rest = "  type Person: Firm  type Party  type Bank  type Both: Party, Bank  "
    + "fn pay(_: Bank, amount: Int, fee: Int)"
    + payments
  expect verdicts_between(
    "type Firm  type Account: Person, Party" + rest,
    "type Firm: Party  type Account: Firm, Party  fn pay(_: Party, amount: Int, fee: Int)" + rest,
  ).has("[callers] type Firm: now inherits from Party")
}

test "a swap is left to a lost parent, if no new one has a hand in it" {
  rest = "  type Party  fn pay(_: Party, amount: Int, fee: Int)" + payments
  was = "type Firm  type Person: Firm  type Account: Person, Firm" + rest
  now = was.replace("Account: Person, ", "Account: ")
  expect silent_calls(was, now) == []
  expect silent_calls(was, now.replace("type Firm", "type Firm: Party")) == []
}

test "a new parent is to blame for a call that stops compiling, though the old one is lost" {
  common = "type P  type Q  fn f(a: P) -> Int  fn f(a: Q)  "
  expect verdicts_between(common + "type A: P", common + "type A: Q")
    == ["[callers] type A: no longer inherits from P", "[callers] type A: now inherits from Q"]
}
