import ./compare { compare }
import ./fixtures { verdicts, versions_of }

// Returns the changes that stay, and how many are left out.
fn with_public(old_text: Str, new_text: Str) -> (List<Text>, Int) {
  versions = versions_of(old_text, new_text)
  changes = compare(versions)
  kept = public_changes(changes)
  (verdicts(kept), changes.size - kept.size)
}

expect ["_", "_helper", "__init", "net._impl.retry", "Shape._cache", "_net.get"].all(is_internal)
expect not ["get", "read_all", "get_", "net_.get", "net.a_b"].any(is_internal)

test "a change stays if it's re-exported or inherited under a public name" {
  exports = "module net  export _impl.get"
  expect with_public(
    "module _impl  fn get(n: Int)  fn put(n: Int)  {exports}",
    "module _impl  fn get(n: Text)  fn put(n: Text)  {exports}",
  ) == (["[callers] fn _impl.get(Int) (also net.get): parameter n is changed from Int to Text"], 1)

  heirs = "type _A: _Base  type _B: _Base  type _C: _Base  type circle: _Base"
  expect with_public(`type _Base { fn area()  fn _cache() }` + heirs, "type _Base  {heirs}")
    == (["[callers] fn _Base.area() (also _A.area, _B.area and 2 more): removed"], 1)
}

test "a change to a public name stays, whatever internal names it mentions" {
  expect with_public("type _Base  type Circle: _Base", "type _Base  type Circle")
    == (["[callers] type Circle: no longer inherits from _Base"], 0)
  expect with_public("type _Old  fn f(x: _Old)", "type _New  fn f(x: _New)")
    == (["[callers] fn f(_Old): parameter x is changed from _Old to _New"], 2)
}

test "a move stays if it's from a public name or to one" {
  expect with_public("fn get()", "fn _get()  export _get as get")
    == (["[harmless] fn get(): moved to _get, and still reachable by this name"], 0)
  expect with_public("fn _get()", "fn get()  export get as _get")
    == (["[harmless] fn _get(): moved to get, and still reachable by this name"], 0)
  expect with_public("fn _get()", "fn _fetch()  export _fetch as _get") == ([], 1)
}
