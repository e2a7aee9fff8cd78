// Calls that still compile, but whose arguments land in other parameters.
import random
import ./changes { Change }
import ./fixtures { changes_between, expect_of, modeled_call, silent_calls, verdicts_between }
import ./models/overloads/rules { Passed, changed_values, every_type, inherits, takes, target_of }
import ./models/overloads/worlds {
  PlainType, World, add_payment, random_payments, type_count, with_other_parents,
}

test "a swapped call is shown behind a rename, if it can be made without the type's name" {
  (written, heirs, shown) = each(
    ("Old", "type A: Old", "pay: pay(a, int, int2)"),
    ("[Old]", "type A: Old", "pay: pay(a, int, int2)"),
    ("Old?", "", "pay: pay(none, int, int2)"),
    ("Old", "", ""),
  )
  was = "type Old  {heirs}  fn pay(who: {written}, amount: Int, fee: Int)"
  now = was.replace("Old", "New").replace("amount: Int, fee: Int", "fee: Int, amount: Int")
  expect silent_calls(was, now).join("") == shown
  expect silent_calls(was, was.replace("Old", "New")) == []
}

test "a swapped call is shown, though it's neither of its targets that takes the renamed type" {
  common = "type P  fn f(_: P, b: Int, c: Int)  "
  expect silent_calls(
    common + "type A: P  type Old  fn f(_: Old, c: Int, b: Int)",
    common + "type A: New  type New  fn f(_: A, c: Int, b: Int)",
  ) == ["f: f(a, int, int2)"]
}

test "a swapped call isn't left to a lost parent, if its old target took a type that's gone" {
  kept = "  type Party  fn f(_: Party, a: Int, b: Int)"
  expect silent_calls(
    "type Old: Party  type A: Old  fn f(_: Old, a: Int, b: Int)" + kept,
    "type A  fn f(_: Any, b: Int, a: Int)" + kept,
  ) == ["f: f(a, int, int2)"]
}

const payments =
  "  fn pay(_: Person, amount: Int, fee: Int)  fn pay(_: Firm, fee: Int, amount: Int)"

test "a new parent is to blame for a swap, if it makes the call's new target the narrowest" {
  both = "  type Account: Person, Firm" + payments
  expect silent_calls(
    "type Person: Firm  type Firm" + both,
    "type Person  type Firm: Person" + both,
  ) == ["Firm: pay(account, int, int2)"]
}

test "a new parent is to blame for a swap by ranking, though only one of two like types needs it" {
  rest = "  fn pay(_: Any, fee: Int, amount: Int)"
    + payments.replace("fee: Int, amount: Int", "amount: Int, fee: Int")
  expect verdicts_between(
    "type Person  type Firm  type A  type B" + rest,
    "type Person  type Firm: Person  type A: Firm  type B: Firm, Person" + rest,
  ).has("[callers] type Firm: now inherits from Person")
}

test "a new parent is to blame for a swap by ranking, though a new rival breaks other calls" {
  rest = "  type Person: Firm  type Party  type Bank  type Both: Party, Bank  "
    + "fn pay(_: Bank, amount: Int, fee: Int)"
    + payments
  expect verdicts_between(
    "type Firm  type Account: Person, Party" + rest,
    "type Firm: Party  type Account: Firm, Party  fn pay(_: Party, amount: Int, fee: Int)" + rest,
  ).has("[callers] type Firm: now inherits from Party")
}

test "a swap is left to a lost parent, if no new one has a hand in it" {
  rest = "  type Party  fn pay(_: Party, amount: Int, fee: Int)" + payments
  was = "type Firm  type Person: Firm  type Account: Person, Firm" + rest
  now = was.replace("Account: Person, ", "Account: ")
  expect silent_calls(was, now) == []
  expect silent_calls(was, now.replace("type Firm", "type Firm: Party")) == []
}

// The rest are random releases that change the types too. The plain model says which calls swap.

// Each generated seed is used for this many libraries.
const rounds = 20

fn swapped_calls(was: World, now: World) -> List<List<Passed>> {
  number = Passed { label: none, type: PlainType { base: 0 } }
  payers: List<PlainType?> = every_type().map(type => some(type)) + [none]
  payers
    .map(type => [Passed { label: none, type }, number, number][..].map(each => copy each))
    .filter(call => not changed_values(call, was, call, now).is_empty())
}

fn shows_a_swap(change: Change) -> Bool {
  change.breaks.any(found => found.problem is :other_parameter(..))
}

test "renaming a type spares no swapped call its silent break" (seed: u64) {
  set_time_limit(120s)
  var rng = random.new(seed)
  for _ in 0..rounds {
    was = random_payments(edit rng)
    var now = if rng.chance(0.5) { copy was } else { with_other_parents(was, edit rng) }
    for edit overload in now.overloads {
      if rng.chance(0.2) { overload.slots.swap(1, 2) }
    }

    if rng.chance(0.3) { _ = now.overloads.pop() }
    if rng.chance(0.3) { add_payment(edit now, edit rng) }

    plain = changes_between(was.written(), now.written())
    shown = plain
      .flat_map(change => change.breaks)
      .filter(found => found.problem is :other_parameter(..))
      .map(modeled_call)
    for renamed in 1..type_count {
      // Other calls are left to a lost parent. One that's renamed isn't listed as lost.
      needs_a_line = swapped_calls(was, now).any(call => {
        target = target_of(was, call) else panic("it compiles")
        had_a_line = shown.has(call) or (takes(now, target, call) and not shown.is_empty())
        call[0].type?.base != renamed and (had_a_line or target.slots[0].type.base == renamed)
      })

      if not needs_a_line { continue }
      (old_text, new_text) = (was.written(), now.written().replace("T{renamed}", "U"))
      expect_of(old_text, new_text, changes_between(old_text, new_text).any(shows_a_swap))
    }
  }
}

// Takes a new parent away again. Each type keeps the old ancestors that it still has.
fn without_parent(heir: Int, parent: Int, was: World, now: World) -> World {
  var undone = copy now
  undone.parents[heir].retain(each => each != parent)
  for below in 1..type_count {
    for above in 1..type_count {
      if below != above and inherits(was, below, above) and inherits(now, below, above) {
        undone.parents[below].push(above)
      }
    }
  }

  undone
}

// This takes no view of how blame is shared out. A parent hands a call over if it wouldn't go there
// without it.
test "a new parent that hands a swapped call to an unchanged overload has a silent break" (
  seed: u64,
) {
  set_time_limit(120s)
  var rng = random.new(seed)
  for _ in 0..rounds * 3 {
    was = random_payments(edit rng)
    var now = with_other_parents(was, edit rng)
    if rng.chance(0.2) { _ = now.overloads.pop() }
    if rng.chance(0.3) { add_payment(edit now, edit rng) }

    calls = swapped_calls(was, now).filter(call => {
      target_of(now, call) is some(target) and was.overloads.has(target)
    })

    if calls.is_empty() { continue }
    changes = changes_between(was.written(), now.written())
    for heir, parents in now.parents {
      for parent in parents {
        undone = without_parent(heir, parent, was, now)
        if calls.all(call => target_of(undone, call) == target_of(now, call)) { continue }
        expect_of(
          was.written(),
          now.written(),
          changes.any(change => {
            change.description() == "type T{heir}: now inherits from T{parent}"
              and shows_a_swap(change)
          }),
        )
      }
    }
  }
}
