import ./compare { compare }
import ./fixtures { verdicts, versions_of }
import ./surface { is_internal }

// Returns the changes that stay, and how many are left out.
fn with_public(old_text: Str, new_text: Str) -> (List<Text>, Int) {
  versions = versions_of(old_text, new_text)
  changes = compare(versions)
  kept = public_changes(changes, versions)
  (verdicts(kept), changes.size - kept.size)
}

expect ["_", "_helper", "__init", "net._impl.retry", "Shape._cache", "_net.get"].all(is_internal)
expect not ["get", "read_all", "get_", "net_.get", "net.a_b"].any(is_internal)

test "a change stays if it's re-exported or inherited under a public name" {
  exports = "module net  export _impl.get"
  expect with_public(
    "module _impl  fn get(n: Int)  fn put(n: Int)  {exports}",
    "module _impl  fn get(n: Text)  fn put(n: Text)  {exports}",
  ) == (["[callers] fn _impl.get(Int) (also net.get): parameter n is changed from Int to Text"], 1)

  heirs = "type _A: _Base  type _B: _Base  type _C: _Base  type circle: _Base"
  expect with_public(`type _Base { fn area()  fn _cache() }` + heirs, "type _Base  {heirs}")
    == (["[callers] fn _Base.area() (also _A.area, _B.area and 2 more): removed"], 1)
}

test "a change to a public name stays, whatever internal names it mentions" {
  expect with_public("type _Base  type Circle: _Base", "type _Base  type Circle")
    == (["[callers] type Circle: no longer inherits from _Base"], 0)
  expect with_public("type _Old  fn f(x: _Old)", "type _New  fn f(x: _New)")
    == (["[callers] fn f(_Old): parameter x is changed from _Old to _New"], 2)
}

test "a move stays if it's from a public name or to one" {
  expect with_public("fn get()", "fn _get()  export _get as get")
    == (["[harmless] fn get(): moved to _get, and still reachable by this name"], 0)
  expect with_public("fn _get()", "fn get()  export get as _get")
    == (["[harmless] fn _get(): moved to get, and still reachable by this name"], 0)
  expect with_public("fn _get()", "fn _fetch()  export _fetch as _get") == ([], 1)
}

test "an internal method that a public type's implementers have to write stays" {
  (was, now, detail) = each(
    ("", "required fn _hook()", "added as a required method"),
    ("fn _hook()", "required fn _hook()", "now required"),
    ("required fn _hook()", "required fn _hook() -> Int", "now returns Int"),
  )
  expect with_public("open type Shape \{ {was} }", "open type Shape \{ {now} }")
    == (["[implementers] fn Shape._hook(): {detail}"], 0)

  heir = "open type Shape: _Base"
  expect with_public("open type _Base \{ {was} } {heir}", "open type _Base \{ {now} } {heir}")
    == (["[implementers] fn _Base._hook() (also Shape._hook): {detail}"], 0)
}

test "an internal method that no implementer of a public type has to write is left out" {
  expect with_public(`open type Shape { fn _cache() }`, "open type Shape") == ([], 1)
  expect with_public("open type Shape", `open type Shape { fn _cache() }`) == ([], 1)

  heir = "type Shape: _Base"
  expect with_public("open type _Base  {heir}", "open type _Base \{ required fn _hook() } {heir}")
    == ([], 1)
}

test "a break in an internal type's method stays if public code is handed that type" {
  (was, now) = (`type _Row { fn get()  fn _raw() }`, `type _Row { fn put() }`)
  source = each(
    "fn first() -> _Row?",
    `fn open() -> _Conn  type _Conn { fn rows() -> [_Row] }`,
    `open type Reader { required fn read(row: _Row) }`,
  )
  expect with_public("{was} {source}", "{now} {source}")
    == (["[callers] fn _Row.get(): removed"], 2)
}

test "an internal type's methods are left out if public code never has a value of it" {
  source = each("", "fn _first() -> _Row", "fn save(row: _Row)", `type Db { fn _first() -> _Row }`)
  expect with_public("type _Row \{ fn get() } {source}", "type _Row  {source}") == ([], 1)
}
