// Which overloads are blamed for a broken call, by NOTES.md's rules.
import random
import ./api { Callee }
import ./changes { Change }
import ./compare { compare }
import ./fixtures { changes_between, modeled_call, verdicts_between, versions_of }
import ./models/overloads/rules {
  Passed, calls_of, front_runners, gets_other_default, harms_implementers, harms_to, inherits,
  takes, target_of,
}
import ./models/overloads/worlds {
  Overload, PlainType, Slot, World, add_parent, give_roles, next_release, random_merger,
  random_world, type_count,
}
import ./pairing { pair_overloads }
import ./usage { Audience, Break }

test "an overload that breaks a call is blamed, though the call's old target has changed too" {
  common = "type P  type Q  type R: P  type A: P, Q  fn f(a: P?)  "
  expect verdicts_between(common + "fn f(a: P)", common + "fn f(a: R)  fn f(a: Q)") == [
    "[harmless] fn f(P): parameter a is narrowed from P to R",
    "[callers] fn f(Q): overload added",
  ]
}

test "a broader type that makes a call ambiguous is blamed, though an overload is added too" {
  common = "type P  type Q  type R  type A: P, Q, R  fn f(a: Q)  "
  expect verdicts_between(common + "fn f(a: A)", common + "fn f(a: P)  fn f(a: R, b: Int = 0)") == [
    "[callers] fn f(A): parameter a is widened from A to P",
    "[harmless] fn f(R, Int): overload added",
  ]
}

test "a broader type that makes a call ambiguous is blamed, though a shorter call breaks without it" {
  common = "type P  type A: P  fn f(_: Int = 0, a: "
  expect verdicts_between(common + "A = x)", common + "P = x)  fn f(_: Text = t, a: P = x)") == [
    "[callers] fn f(Int, A): parameter a is widened from A to P",
    "[callers] fn f(Text, P): overload added",
  ]
}

test "a broader type isn't blamed for a call that a change to a type breaks" {
  common = "  type P  type Q  fn f(a: P)  fn f(a: Q"
  expect verdicts_between("type A: P{common})", "type A: P, Q{common}?)") == [
    "[callers] type A: now inherits from Q",
    "[harmless] fn f(Q): parameter a is widened from Q to Q?",
  ]

  expect verdicts_between("type A  type B: A  fn f(x: B)", "type A  fn f(x: A)")
    == ["[callers] type B: removed", "[harmless] fn f(B): parameter x is changed from B to A"]
}

test "an overload is to blame for a call that it takes, though the argument's alias changed too" {
  was = "alias Id = Int  fn f(a: Any) -> Int"
  expect verdicts_between(was, "type Id  fn f(a: Any) -> Int  fn f(a: Id) -> Text")
    == ["[callers] type Id: no longer the same type as Int", "[callers] fn f(Id): overload added"]
}

test "an overload isn't to blame for a call that only an alias's new meaning brings it" {
  functions = "  fn f(a: Any) -> Int  fn f(a: Text"
  expect verdicts_between("alias Id = Int{functions})", "alias Id = Text{functions}) -> Text")
    == ["[callers] type Id: now stands for Text", "[harmless] fn f(Text): now returns Text"]
}

test "a lost parent can leave a call with no narrowest overload" {
  common = "type A  type C: A, B  fn f(x: A)  fn f(x: B)  "
  expect verdicts_between(common + "type B: A", common + "type B") == [
    "[callers] type B: no longer inherits from A",
    "[callers] fn f(B): unchanged, but the types that it takes are related differently",
  ]
}

// The rest are random releases, tried change by change so that no change can hide behind another's
// break. The plain model says what breaks. The program only says which overloads are pairs.

// Each generated seed is used for this many libraries.
const rounds = 10

data Pair { was: Overload?, now: Overload? }

data Release {
  was: World,
  now: World,
  pairs: List<Pair>,
  changes: List<Change>,
  are_results_used: Bool = true,  // by the calls that it's asked about
}

fn Release.of(was: World, now: World) -> Release {
  versions = versions_of(was.written_as_methods(0), now.written_as_methods(0))
  callee = Callee { receiver: "Open", name: "f" }
  (olds, news) = (versions.old.overloads(callee), versions.new.overloads(callee))
  pairing = pair_overloads(olds, news, versions.new.types)
  pairs = pairing.kept.map(((a, b)) => Pair { was: was.overloads[a], now: now.overloads[b] })
    + pairing.removed.map(index => Pair { was: was.overloads[index], now: none })
    + pairing.added.map(index => Pair { was: none, now: now.overloads[index] })
  Release { was, now, pairs, changes: compare(versions) }
}

fn Release.breaks_of(self, pair: Pair, audience: Audience) -> List<Break> {
  overload = pair.was else pair.now else panic("a pair has an overload")
  title = "({overload.slots.map(slot => slot.type.written()).join(", ")})"
  @changes
    .filter(change => change.subject == :function(title))
    .flat_map(change => change.breaks_for(audience))
}

fn Release.is_blamed(self, pair: Pair) -> Bool { not @breaks_of(pair, :callers).is_empty() }

fn is_taken_by(overload: Overload?, world: World, call: [Passed]) -> Bool {
  overload is some(each) and takes(world, each, call)
}

// Whether the call breaks with the parents of `types`, if only the chosen pairs change.
fn Release.breaks_with(self, call: [Passed], types: World, is_chosen: fn(Pair) -> Bool) -> Bool {
  overloads = @pairs.filter_map(pair => if is_chosen(pair) { pair.now } else { pair.was })
  harms_to(call, @was, World { parents: types.parents, overloads })
    .any(harm => harm != :wrong_result or @are_results_used)
}

fn Release.is_mended_without(self, pair: Pair, call: [Passed]) -> Bool {
  not @breaks_with(call, @now, other => other != pair)
}

fn Release.expect_blame_for(self, call: [Passed], target: Overload) {
  // A lost parent is reported for the type, and not again for each function.
  if not takes(@now, target, call) { return }

  ahead = front_runners(@now, call)
  for pair in @pairs {
    is_contender = pair.now is some(overload) and ahead.has(overload)
    breaks_it_alone = @breaks_with(call, @was, other => other == pair)
      and @breaks_with(call, @now, other => other == pair)
    if @is_mended_without(pair, call)
        or (breaks_it_alone and (is_contender or pair.was == target)) {
      expect @is_blamed(pair)
    }

    if is_contender
        and not is_taken_by(pair.was, @was, call)
        and is_taken_by(pair.was, @now, call) {
      @expect_blame_for_parents(call, pair)
    }
  }

  if not @breaks_with(call, @now, _ => false) {
    expect @pairs.any(pair => @is_blamed(pair))
  } else if not @breaks_with(call, @was, _ => true) {
    // The types break it by themselves, and undoing them would mend it.
    expect @changes.any(change => change.subject == :type and not change.is_harmless())
  }
}

// A change has no hand in a call that it never takes, or that the types break with or without it.
fn Release.is_bystander(self, pair: Pair, call: [Passed]) -> Bool {
  is_involved = [pair.was, pair.now].any(
    overload => is_taken_by(overload, @was, call) or is_taken_by(overload, @now, call)
  )
  not is_involved
    or (pair.was != pair.now
      and @breaks_with(call, @now, _ => false)
      and not @is_mended_without(pair, call)
      and not @breaks_with(call, @was, other => other == pair)
      and not gets_other_default(call, @was, @now))
}

fn Release.expect_no_bystanders(self) {
  for pair in @pairs {
    for found in @breaks_of(pair, :callers) {
      are_results_used = found.example is :call(call) and call.result is not none
      expect not Release { ..self, are_results_used }.is_bystander(pair, modeled_call(found))
    }
  }
}

// Each new parent is to blame, if neither form of the overload would take the call without it.
fn Release.expect_blame_for_parents(self, call: [Passed], newcomer: Pair) {
  for heir, parents in @now.parents {
    for parent in parents {
      var without = copy @now
      without.parents[heir].retain(each => each != parent)
      without.parents[heir].extend(@was.parents[heir])  // The new one may have replaced these.
      if inherits(@was, heir, parent) { continue }
      if [newcomer.was, newcomer.now].any(form => is_taken_by(form, without, call)) { continue }
      expect @changes.any(change => {
        change.names == ["T{heir}"]
          and change.details == [:gained_parent("T{parent}")]
          and not change.breaks_for(:callers).is_empty()
      })
    }
  }
}

fn Release.expect_the_right_blame(self) {
  for target in @was.overloads {
    for call in calls_of(target, @was) {
      if target_of(@was, call) != target or harms_to(call, @was, @now).is_empty() { continue }
      @expect_blame_for(call, target)
    }
  }

  @expect_no_bystanders()
}

test "each broken call is blamed on the change that broke it, and on no bystander" (seed: u64) {
  set_time_limit(120s)
  var rng = random.new(seed)
  for _ in 0..rounds {
    was = random_world(edit rng)
    var now = next_release(next_release(was, edit rng), edit rng)
    if rng.chance(0.2) { now.parents[rng.below(now.parents.size)].clear() }
    for _ in 0..rng.below(3) { add_parent(edit now, edit rng) }

    Release.of(was, now).expect_the_right_blame()
  }
}

fn with_another_type(take overload: Overload, edit rng: random.Rng) -> Overload {
  if overload.slots.is_empty() { return overload }
  overload.slots[rng.below(overload.slots.size)].type.base = rng.below(type_count)
  overload
}

test "blame is right for overloads that change together, and take calls that leave much out" (
  seed: u64,
) {
  set_time_limit(120s)
  var rng = random.new(seed)
  for _ in 0..rounds {
    var was = random_world(edit rng)
    for edit overload in was.overloads {
      overload.slots.truncate(2)
      for edit slot in overload.slots { slot.default = 0 }
    }

    // One overload changes a parameter's type, and another is added that's much like the result.
    var now = copy was
    if now.overloads.is_empty() { continue }
    at = rng.below(now.overloads.size)
    now.overloads[at] = with_another_type(now.overloads[at], edit rng)
    now.overloads.push(with_another_type(now.overloads[at], edit rng))
    if was.has_duplicates() or now.has_duplicates() { continue }
    Release.of(was, now).expect_the_right_blame()
  }
}

test "blame is right for a new parent, when the overloads that it lets in get rivals" (seed: u64) {
  set_time_limit(120s)
  var rng = random.new(seed)
  for _ in 0..rounds * 3 {
    var was = random_world(edit rng)
    slots = List.filled_by(4, at => Slot {
      label: none,
      type: PlainType { base: if at == 0 { 0 } else { rng.below(type_count) } },
      default: none,
    })

    // The old rival returns nothing, and has a parameter more than the new ones, which so beat it.
    extra = Slot { label: none, type: PlainType { base: 0 }, default: 0 }
    overloads = slots.map(slot => Overload { slots: [slot], returns: PlainType { base: 0 } })
    was.overloads = [overloads[0], Overload { slots: [slots[1], extra], returns: none }]
    var now = World { ..was, overloads: was.overloads + overloads[1..] }
    for _ in 0..=rng.below(3) { add_parent(edit now, edit rng) }

    if not now.has_duplicates() { Release.of(was, now).expect_the_right_blame() }
  }
}

test "a change is judged by its example, which may leave the call's result unused" {
  (t1, t2, any) = (PlainType { base: 1 }, PlainType { base: 2 }, PlainType { base: 0 })
  (first, second) =
    (Slot { label: none, type: any, default: none }, Slot { label: none, type: any, default: 0 })
  was = World {
    parents: [[], [], [], [1], []],
    overloads: [
      Overload { slots: [Slot { ..first, type: t2 }], returns: none },
      Overload { slots: [Slot { ..first, type: t2 }, second], returns: any },
      Overload { slots: [first, second], returns: any },
    ],
  }

  var now = copy was
  now.parents[3].push(2)
  now.overloads[1].slots[0].type = t1
  Release.of(was, now).expect_no_bystanders()
}

test "a method is listed for implementers exactly when its own change breaks one" (seed: u64) {
  var rng = random.new(seed)
  for _ in 0..rounds {
    var was = random_world(edit rng)
    give_roles(edit was, edit rng, 1.0)
    var now = next_release(next_release(was, edit rng), edit rng)
    give_roles(edit now, edit rng, 0.2)

    release = Release.of(was, now)
    for pair in release.pairs {
      before = World { ..was, overloads: [pair.was].filter_map(each => each) }
      after = World { ..now, overloads: [pair.now].filter_map(each => each) }
      expect release.breaks_of(pair, :implementers).is_empty() != harms_implementers(before, after)
    }
  }
}

fn blamed_types(old_text: Str, new_text: Str) -> List<Text> {
  changes_between(old_text, new_text)
    .filter(change => change.subject == :type and not change.is_harmless())
    .map(change => change.names[0])
}

test "the same types are blamed, whether they're spelled out, aliased or moved" (seed: u64) {
  set_time_limit(120s)
  var rng = random.new(seed)
  for _ in 0..rounds * 3 {
    was = random_world(edit rng)
    var now = copy was
    for _ in 0..=rng.below(3) { add_parent(edit now, edit rng) }

    blamed = blamed_types(was.written(), now.written())
    expect blamed_types(was.written_with_aliases(), now.written_with_aliases()) == blamed

    name = "T{1 + rng.below(4)}"
    moved = now.written().replace(name, "U") + "alias {name} = U"
    expect blamed_types(was.written(), moved) == blamed

    // Every overload takes an Id in the same way, so what becomes of it makes no difference.
    (old_text, new_text) =
      (was.written().replace("f(", "f(id: Id, "), now.written().replace("f(", "f(id: Id, "))
    expect blamed_types(old_text + "type Id", new_text + "alias Id = Int") == blamed
  }
}

test "if making two types one is all that breaks a call, one of them is blamed" (seed: u64) {
  set_time_limit(120s)
  var rng = random.new(seed)
  for _ in 0..rounds * 3 {
    was = random_world(edit rng)
    merger = random_merger(edit rng)
    now = merger.world(was)
    if now.overloads.size < was.overloads.size { continue }

    changes = changes_between(was.written(), merger.listing(now.written(), rng.chance(0.5)))
    expect changes.all(change => change.is_harmless() or change.subject == :type)
  }
}

test "an alias with a new meaning hides no new parent's break" (seed: u64) {
  set_time_limit(120s)
  var rng = random.new(seed)
  for _ in 0..rounds * 3 {
    was = random_world(edit rng)
    var now = copy was
    for _ in 0..=rng.below(3) { add_parent(edit now, edit rng) }

    // Only a call that passes an Id reaches all the overloads.
    var functions = ""
    for overload in was.overloads {
      first = if rng.chance(0.5) { "Id" } else { "Any" }
      functions.add(overload.written().replace("f(", "f(id: {first}, "))
    }

    (old_text, new_text) = (was.types_written() + functions, now.types_written() + functions)
    blamed = blamed_types(old_text + "alias Id = Int", new_text + "type Id")
    for name in blamed_types(old_text + "type Id", new_text + "type Id") { expect blamed.has(name) }
  }
}

fn random_overloads(edit rng: random.Rng) -> List<Text> {
  List.filled_by(3, _ => {
    types = List.filled_by(2, _ => PlainType { base: rng.below(3) }.written())
    "_: {types.join(", _: ")}){if rng.chance(0.5) { " -> Int" } else { "" }}\n"
  })
}

test "an alias with a new meaning hides no new parent's break, though the overloads change too" (
  seed: u64,
) {
  set_time_limit(120s)
  var rng = random.new(seed)
  for _ in 0..rounds * 3 {
    (olds, news) = (random_overloads(edit rng), random_overloads(edit rng))
    var old_text = "type T1  type T2\n", new_text = "type T1  type T2: T1\n"
    for index, overload in olds {
      start = "fn f(id: {if rng.chance(0.5) { "Id" } else { "Any" }}, "
      old_text.add(start + overload)
      new_text.add(start + if rng.chance(0.5) { overload } else { news[index] })
    }

    expected = blamed_types(old_text + "type Id", new_text + "type Id") catch _ { continue }
    blamed = blamed_types(old_text + "alias Id = Int", new_text + "type Id")
    for name in expected { expect blamed.has(name) }
  }
}

test "a new parent's break is blamed on a type, whichever overloads are added beside it" (
  seed: u64,
) {
  set_time_limit(120s)
  var rng = random.new(seed)
  for _ in 0..rounds * 3 {
    var was = random_world(edit rng)
    var now = copy was
    for _ in 0..=rng.below(3) { add_parent(edit now, edit rng) }

    // Each old overload has one more parameter than a new twin, which so beats it.
    for edit overload in was.overloads {
      overload.slots.push(Slot { label: none, type: PlainType { base: 0 }, default: 0 })
    }

    now.overloads.append(was.overloads)
    if now.has_duplicates() { continue }
    for change in changes_between(was.written(), now.written()) {
      expect change.details != [:types_changed]
    }
  }
}
