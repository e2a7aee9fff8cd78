import random
import ./api { Api, Callee }
import ./models/overloads/rules { calls_of, takes }
import ./models/overloads/worlds { Overload, World, next_release, random_world }

fn paired(old_text: Str, new_text: Str) -> Pairing {
  shapes = "type Shape  type Circle: Shape  "
  (old_api, new_api) = (Api.read(shapes + old_text), Api.read(shapes + new_text))
  callee = Callee { name: "f" }
  pair_overloads(old_api.overloads(callee), new_api.overloads(callee), new_api.types)
}

test "overloads with the same types are paired, whatever their labels and order" {
  expect paired("fn f(a: Int)  fn f(b: Text)  fn f(a: Bool)", "fn f(a: Text)  fn f(b: Int)")
    == Pairing { kept: [(0, 1), (1, 0)], removed: [2], added: [] }
}

test "overloads with other types are paired by related types, and by labels" {
  expect paired("fn f(x: Circle)", "fn f(x: Int)  fn f(x: Shape)")
    == Pairing { kept: [(0, 1)], removed: [], added: [0] }
  expect paired("fn f(id: Int)  fn f(name: Text)", "fn f(name: Bool)  fn f(id: Float)").kept
    == [(0, 1), (1, 0)]
}

test "re-exported overloads with the same types are paired by where they're declared" {
  modules = "module a  fn f() -> Int  module b  fn f() -> Text"
  expect paired("export a.f  export b.f  {modules}", "export b.f  {modules}")
    == Pairing { kept: [(1, 0)], removed: [0], added: [] }
}

test "pairing the twins first gives what scoring every two overloads would" (seed: u64) {
  var rng = random.new(seed)
  for _ in 0..10 {
    was = random_world(edit rng)
    now = next_release(next_release(was, edit rng), edit rng)

    // A re-export may bring overloads that have the same types as the module's own.
    [old_api, new_api] = [was, now].map(world => {
      exported = if rng.chance(0.5) { was.overloads_written() } else { "" }
      Api.read("{world.written()}export m.*  module m  {exported}")
    }) else panic("there are two")

    (olds, news) =
      (old_api.overloads(Callee { name: "f" }), new_api.overloads(Callee { name: "f" }))
    scored = pair_by_likeness(olds, news, new_api.types)
    expect pair_overloads(olds, news, new_api.types)
      == Pairing { ..scored, kept: scored.kept.sorted() }
  }
}

// It has the same types, or it takes every call that the old overload took.
fn carries_on(now: Overload, was: Overload, world: World) -> Bool {
  now.slots.map(slot => slot.type) == was.slots.map(slot => slot.type)
    or calls_of(was, world).all(call => takes(world, now, call))
}

test "an overload that's carried on isn't called removed in place of one that isn't" (seed: u64) {
  set_time_limit(120s)
  var rng = random.new(seed)
  for _ in 0..50 {
    now = random_world(edit rng)
    was = World { ..next_release(next_release(now, edit rng), edit rng), parents: now.parents }
    pairing = paired(was.written(), now.written())
    for gone in pairing.removed {
      for (kept, successor) in pairing.kept {
        expect carries_on(now.overloads[successor], was.overloads[kept], now)
          or not carries_on(now.overloads[successor], was.overloads[gone], now)
      }
    }
  }
}

test "overloads that only move are the ones kept, whatever else had their name" (seed: u64) {
  var rng = random.new(seed)
  for _ in 0..10 {
    world = random_world(edit rng)
    others = next_release(world, edit rng)
    (types, moved) = (world.types_written(), world.overloads_written())
    pairing = paired(
      "{types}export a.*  export b.*  module a  {others.overloads_written()}module b  {moved}",
      "{types}export c.*  module c  {moved}",
    )

    olds = others.overloads + world.overloads
    expect pairing.kept.size == world.overloads.size
    for (was, now) in pairing.kept { expect olds[was] == world.overloads[now] }
  }
}
