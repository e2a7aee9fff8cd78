import ./compare { compare }
import ./fixtures { verdicts, versions_of }
import ./surface { is_internal }

// Returns the changes that stay, and how many are left out.
fn with_public(old_text: Str, new_text: Str) -> (List<Text>, Int) {
  versions = versions_of(old_text, new_text)
  changes = compare(versions)
  kept = public_changes(changes, versions)
  (verdicts(kept), changes.size - kept.size)
}

expect ["_", "_helper", "__init", "net._impl.retry", "Shape._cache", "_net.get"].all(is_internal)
expect not ["get", "read_all", "get_", "net_.get", "net.a_b"].any(is_internal)

test "a change stays if it's re-exported or inherited under a public name" {
  exports = "module net  export _impl.get"
  expect with_public(
    "module _impl  fn get(n: Int)  fn put(n: Int)  {exports}",
    "module _impl  fn get(n: Text)  fn put(n: Text)  {exports}",
  ) == (["[callers] fn _impl.get(Int) (also net.get): parameter n is changed from Int to Text"], 1)

  heirs = "type _A: _Base  type _B: _Base  type _C: _Base  type circle: _Base"
  expect with_public(`type _Base { fn area()  fn _cache() }` + heirs, "type _Base  {heirs}")
    == (["[callers] fn _Base.area() (also _A.area, _B.area and 2 more): removed"], 1)
}

test "a change to a public name stays, whatever internal names it mentions" {
  expect with_public("type _Base  type Circle: _Base", "type _Base  type Circle")
    == (["[callers] type Circle: no longer inherits from _Base"], 0)
  expect with_public("type _Old  fn f(x: _Old)", "type _New  fn f(x: _New)")
    == (["[callers] fn f(_Old): parameter x is changed from _Old to _New"], 2)
}

test "a move stays if it's from a public name or to one" {
  expect with_public("fn get()", "fn _get()  export _get as get")
    == (["[harmless] fn get(): moved to _get, and still reachable by this name"], 0)
  expect with_public("fn _get()", "fn get()  export get as _get")
    == (["[harmless] fn _get(): moved to get, and still reachable by this name"], 0)
  expect with_public("fn _get()", "fn _fetch()  export _fetch as _get") == ([], 1)
}

test "an internal method that a public type's implementers have to write stays" {
  (was, now, detail) = each(
    ("", "required fn _hook()", "added as a required method"),
    ("fn _hook()", "required fn _hook()", "now required"),
    ("required fn _hook()", "required fn _hook() -> Int", "now returns Int"),
  )
  expect with_public("open type Shape \{ {was} }", "open type Shape \{ {now} }")
    == (["[implementers] fn Shape._hook(): {detail}"], 0)

  heir = "open type Shape: _Base"
  expect with_public("open type _Base \{ {was} } {heir}", "open type _Base \{ {now} } {heir}")
    == (["[implementers] fn _Base._hook() (also Shape._hook): {detail}"], 0)
}

test "an internal method that no implementer of a public type has to write is left out" {
  expect with_public(`open type Shape { fn _cache() }`, "open type Shape") == ([], 1)
  expect with_public("open type Shape", `open type Shape { fn _cache() }`) == ([], 1)

  heir = "type Shape: _Base"
  expect with_public("open type _Base  {heir}", "open type _Base \{ required fn _hook() } {heir}")
    == ([], 1)
}

test "a break in an internal type's method stays if public code is handed that type" {
  (was, now) = (`type _Row { fn get()  fn _raw() }`, `type _Row { fn put() }`)
  source = each(
    "fn first() -> _Row?",
    `fn open() -> _Conn  type _Conn { fn rows() -> [_Row] }`,
    `open type Reader { required fn read(row: _Row) }`,
  )
  expect with_public("{was} {source}", "{now} {source}")
    == (["[callers] fn _Row.get(): removed"], 2)
}

test "an internal type's methods are left out if public code never has a value of it" {
  source = each("", "fn _first() -> _Row", "fn save(row: _Row)", `type Db { fn _first() -> _Row }`)
  expect with_public("type _Row \{ fn get() } {source}", "type _Row  {source}") == ([], 1)
}

test "a change to an internal type stays if a public name stands for it" {
  name = each("alias Pool = _Pool", "export _Pool as Pool")
  expect with_public("open type _Pool  {name}", "type _Pool  {name}")
    == (["[implementers] type _Pool: no longer open to implementers"], 0)
  expect with_public("type _Pool  {name}", "open type _Pool  {name}")
    == (["[harmless] type _Pool: now open to implementers"], 0)
  expect with_public("type _Pool  {name}", "type Pool") == ([], 1)

  heir = "open type Pool: _Pool"
  expect with_public("open type _Pool  {heir}", "type _Pool  {heir}") == ([], 1)
}

// Whether the one change that comes of redefining `_Id` stays.
fn keeps_alias(was: Str, now: Str, rest: Str) -> Bool {
  (kept, left_out) = with_public("alias _Id = {was}  {rest}", "alias _Id = {now}  {rest}")
  expect kept.size + left_out == 1
  left_out == 0
}

test "a redefined internal alias stays if public code relies on what it meant" {
  expect keeps_alias("Int", "Text", "fn get(id: _Id)")
  expect keeps_alias("Int?", "Int", "fn get(ids: [_Id])")
  expect keeps_alias("Int", "Int?", "fn next() -> _Id")
  expect keeps_alias("Int", "Any", `open type Store { fn get(id: _Id) }`)
  expect keeps_alias("Int", "Any", `open type Store { required fn _get(id: _Id) }`)
  expect keeps_alias("Int", "Int?", "fn get(id: _Id)  fn get(id: Text?)")

  expect not keeps_alias("Int", "Text", "fn _get(id: _Id)  fn get(id: Int)")
  expect not keeps_alias("Int", "Text", `open type Store { fn _get(id: _Id) }`)
  expect not keeps_alias("Int", "Any", "fn get(id: _Id)")
  expect not keeps_alias("Int?", "Int", "fn next() -> _Id")
}

test "an internal alias is left out if it's spelled out, or a public one has the same break" {
  expect with_public("alias _Id = Int  fn get(id: _Id)", "fn get(id: Int)") == ([], 1)

  rest = "alias Id = _Id  fn get(id: Id)"
  expect with_public("alias _Id = Int  {rest}", "alias _Id = Text  {rest}")
    == (["[callers] type Id: now stands for Text"], 1)
}

// Whether it stays that `_Base` has lost its parent.
fn keeps_loss(parent: Str, rest: Str) -> Bool {
  (kept, left_out) =
    with_public("type {parent}  type _Base: {parent}  {rest}", "type {parent}  type _Base  {rest}")
  expect kept.size + left_out == 1
  left_out == 0
}

test "an internal type's lost parent stays if public code converts through it" {
  expect keeps_loss("Shape", "type Circle: _Base")
  expect keeps_loss("Shape", "type _Round: _Base  fn make() -> [_Round]")
  expect keeps_loss("_Root", "type Circle: _Base  fn draw(x: _Root)")
  expect keeps_loss("_Root", `type Circle: _Base  open type Maker { fn make() -> _Root }`)

  expect not keeps_loss("Shape", "fn _make() -> _Base")
  expect not keeps_loss("Shape", "type Circle: _Base, Shape  fn draw(x: _Base)")
  expect not keeps_loss("_Root", "type Circle: _Base  fn _draw(x: _Root)")
}

test "an internal type's lost parent stays if it ranked a public function's overloads" {
  rest = "type _Root  type Circle: _Base, _Root  fn draw(x: _Root)  fn draw(x: _Base)"
  kept: List<Text> = [
    "[callers] type _Base: no longer inherits from _Root",
    "[callers] fn draw(_Base): unchanged, but the types that it takes are related differently",
  ]

  expect with_public("type _Base: _Root  {rest}", "type _Base  {rest}") == (kept, 0)
}

// Returns what stays once `_Base` has gained a parent.
fn kept_for_gain(rest: Str) -> List<Text> {
  both = "type Shape  type Saved  {rest}"
  with_public("type _Base: Shape  {both}", "type _Base: Shape, Saved  {both}").0
}

test "an internal type's new parent stays if it breaks a call that public code can make" {
  gain: List<Text> = ["[callers] type _Base: now inherits from Saved"]
  (public, internal) = ("fn f(x: Shape)  fn f(x: Saved)", "fn _f(x: Shape)  fn _f(x: Saved)")
  expect kept_for_gain("{public}  type Circle: _Base") == gain
  expect kept_for_gain("{public}  fn make() -> _Base") == gain
  expect kept_for_gain("{internal}  type Circle: _Base  export _f as f") == gain

  expect kept_for_gain(public) == []
  expect kept_for_gain("{internal}  type Circle: _Base") == []
  expect kept_for_gain("type Circle: _Base") == []
}

test "an internal type's new parent stays if it swaps the arguments of a call that passes none" {
  functions = "  fn pay(_: _A?, amount: Int, fee: Int)  fn pay(_: _B?, fee: Int, amount: Int)"
  expect with_public("type _A: _B  type _B" + functions, "type _A  type _B: _A" + functions).0
    .has("[callers] type _B: now inherits from _A")
}

test "an internal type's new parent stays if it gives a public type's implementers more to write" {
  saved = `type _Saved { required fn save() }`
  expect with_public(
    "{saved}  open type _Base  open type Shape: _Base",
    "{saved}  open type _Base: _Saved  open type Shape: _Base",
  ).0
    == [
      "[implementers] fn Shape.save() (also _Base.save): added as a required method",
      "[implementers] type _Base: now inherits from _Saved",
    ]

  expect with_public("{saved}  open type _Base", "{saved}  open type _Base: _Saved") == ([], 2)
}

test "a removed internal type stays if it may hide a broken call of a public function" {
  both = "type Shape  type Saved"
  expect with_public(
    "{both}  type _Base: Shape  type Circle: _Base, Saved  fn f(x: _Base)",
    "{both}  type Circle: Shape, Saved  fn f(x: Shape)  fn f(x: Saved)",
  ).0.has("[callers] type _Base: removed")

  expect with_public(
    "type _Old  type _New: _Old  fn f(x: Any) -> _Old",
    "type _New  fn f(x: Any) -> _New  fn f(x: Int) -> Any?",
  ).0.has("[callers] type _Old: removed")

  expect with_public("type _Old  fn f(x: _Old)  fn f()", "type _New  fn f(x: _New)  fn f()")
    == (["[callers] fn f(_Old): parameter x is changed from _Old to _New"], 2)
  expect with_public("type _Base  type Circle: _Base", "type Circle") == ([], 1)
  expect with_public("alias _Id = Int  fn f(x: _Id)  fn f()", "fn f(x: Int)  fn f()") == ([], 1)
}

test "a lost ancestor stays if its type has taken the place of one that's gone" {
  expect with_public(
    "type Shape  type _Old: Shape  type _New: _Old  fn make() -> _Old",
    "type Shape  type _New  fn make() -> _New",
  ).0
    == [
      "[callers] type _New: no longer inherits from Shape",
      "[harmless] fn make(): the return type is changed from _Old to _New",
    ]

  expect with_public(
    "type _New  type _Old: _New  type _Base: _Old  type Circle: _Base  fn draw(x: _Old)",
    "type _New  type _Base  type Circle: _Base  fn draw(x: _New)",
  ).0
    == [
      "[callers] type _Base: no longer inherits from _New",
      "[harmless] fn draw(_Old): parameter x is changed from _Old to _New",
    ]
}
