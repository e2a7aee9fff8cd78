import ./api { Api, Callee }

fn paired(old_text: Str, new_text: Str) -> Pairing {
  shapes = "type Shape  type Circle: Shape  "
  (old_api, new_api) = (Api.read(shapes + old_text), Api.read(shapes + new_text))
  callee = Callee { name: "f" }
  pair_overloads(old_api.overloads(callee), new_api.overloads(callee), new_api.types)
}

test "overloads with the same types are paired, whatever their labels and order" {
  expect paired("fn f(a: Int)  fn f(b: Text)  fn f(a: Bool)", "fn f(a: Text)  fn f(b: Int)")
    == Pairing { kept: [(0, 1), (1, 0)], removed: [2], added: [] }
}

test "the others are paired by related types, and by labels" {
  expect paired("fn f(x: Circle)", "fn f(x: Int)  fn f(x: Shape)")
    == Pairing { kept: [(0, 1)], removed: [], added: [0] }
  expect paired("fn f(id: Int)  fn f(name: Text)", "fn f(name: Bool)  fn f(id: Float)").kept
    == [(0, 1), (1, 0)]
}

test "re-exported overloads with the same types are paired by where they're declared" {
  modules = "module a  fn f() -> Int  module b  fn f() -> Text"
  expect paired("export a.f  export b.f  {modules}", "export b.f  {modules}")
    == Pairing { kept: [(1, 0)], removed: [0], added: [] }
}
