// The rules in NOTES.md, tried on one function's random overloads, against models/overloads.
import random
import ./api { Callee }
import ./calls { Argument }
import ./compare { compare }
import ./fixtures { changes_between, harm_of, modeled_call, spelled, versions_of }
import ./models/overloads/rules {
  calls_of, every_type, fits, gets_other_default, harms_implementers, harms_to, harms_to_callers,
  implementers_of, implements, loses_a_conversion, target_of,
}
import ./models/overloads/worlds {
  PlainType, Slot, World, add_fallback, give_roles, next_release, random_merger, random_world,
  vary_defaults_and_names, with_names_changed,
}
import ./usage { Audience, Break, Call, Code, breaks_in }

// Each generated seed is used for this many libraries.
const rounds = 10

fn breaks_between(old_text: Str, new_text: Str, audience: Audience) -> List<Break> {
  changes_between(old_text, new_text).flat_map(change => change.breaks_for(audience))
}

fn expect_the_models_breaks(was: World, now: World) {
  breaks = breaks_between(was.written(), now.written(), :callers)
  expect Set.of(breaks.map(found => harm_of(found.problem))) == harms_to_callers(was, now)
  for found in breaks {
    expect harms_to(modeled_call(found), was, now).has(harm_of(found.problem))
  }
}

test "each way that calls break is reported, with an example that does break" (seed: u64) {
  set_time_limit(120s)
  var rng = random.new(seed)
  for _ in 0..rounds {
    was = random_world(edit rng)
    now = next_release(was, edit rng)
    expect_the_models_breaks(was, now)
  }
}

test "calls break in the same ways when defaults change, and names come and go" (seed: u64) {
  set_time_limit(120s)
  var rng = random.new(seed)
  for _ in 0..rounds {
    var was = random_world(edit rng)
    vary_defaults_and_names(edit was, edit rng)
    var now = if rng.chance(0.5) { copy was } else { next_release(was, edit rng) }
    vary_defaults_and_names(edit now, edit rng)
    expect_the_models_breaks(was, now)
  }
}

test "callers are told of a break exactly when there is one, even if parents are lost" (seed: u64) {
  set_time_limit(120s)
  var rng = random.new(seed)
  for _ in 0..rounds {
    now = random_world(edit rng)
    was = next_release(now, edit rng)
    is_broken = loses_a_conversion(was, now) or not harms_to_callers(was, now).is_empty()
    (old_text, new_text) = (was.written_as_methods(rng.below(3)), now.written_as_methods(0))

    // Without the methods that Base lost, which would be a break of their own.
    changes = changes_between(old_text, new_text).filter(change => change.names != ["Base.f"])
    expect changes.any(change => not change.breaks_for(:callers).is_empty()) == is_broken
  }
}

test "implementers are told of a break exactly when there is one" (seed: u64) {
  var rng = random.new(seed)
  for _ in 0..rounds {
    var was = random_world(edit rng)
    give_roles(edit was, edit rng, 1.0)
    var now = next_release(was, edit rng)
    give_roles(edit now, edit rng, 0.2)
    old_text = was.written_as_methods(rng.below(3))
    breaks = breaks_between(old_text, now.written_as_methods(rng.below(3)), :implementers)
    expect (not breaks.is_empty()) == harms_implementers(was, now)
  }
}

test "when two types become one, implementers are told exactly when they break" (seed: u64) {
  set_time_limit(120s)
  var rng = random.new(seed)
  for _ in 0..rounds * 3 {
    var was = random_world(edit rng)
    give_roles(edit was, edit rng, 1.0)
    merger = random_merger(edit rng)
    now = merger.world(was)
    implementers = implementers_of(was).map(each => each.map(method => merger.overload(method)))
    new_text = merger.listing(now.written_as_methods(0), rng.chance(0.5))
    breaking = changes_between(was.written_as_methods(0), new_text)
      .filter(change => not change.breaks_for(:implementers).is_empty())
    expect breaking.is_empty() == implementers.all(written => implements(now, written))

    // Any other break comes from the overload that was kept, as when that one is final.
    expect breaking.any(change => change.subject == :type)
      == implementers.any(written => World { ..now, overloads: written }.has_duplicates())
  }
}

test "a listing compared with itself yields no changes, in whatever order it's written" (
  seed: u64,
) {
  var rng = random.new(seed)
  for _ in 0..rounds {
    var world = random_world(edit rng)
    other = random_world(edit rng)

    // Re-exports may bring together overloads that have the same types, or are all ambiguous.
    exports = "\nmodule a\n{world.overloads_written()}export b.*\nalias A = [T2]?\n"
      + "module b\n{other.overloads_written()}export a.*\nexport f as g\nexport T3"
    text = world.written_as_methods(0) + "fn f()" + exports
    expect changes_between(text, text) == []

    in_order = world.written()
    rng.shuffle(edit world.overloads)
    expect changes_between(in_order, world.overloads_written() + world.types_written()) == []
  }
}

test "a function that has moved, but is reachable by its old name, is just moved" (seed: u64) {
  var rng = random.new(seed)
  for _ in 0..rounds {
    world = random_world(edit rng)
    var new_text = world.types_written()
    var stays = ""
    var moves = ""
    for overload in world.overloads {
      if rng.chance(0.3) and not moves.is_empty() {
        stays.add(overload.written())
      } else {
        moves.add(overload.written())
      }
    }

    if moves.is_empty() { continue }
    last = rng.below(4)
    for hop in 0..=last {
      route = ["m{hop + 1}.f", "m{hop + 1}.*", "m{hop + 1}.f as f"][rng.below(3)]
      new_text.add("module m{hop}\nexport {route}\n{if hop == 0 { stays } else { "" }}")
    }

    new_text.add("module m{last + 1}\n{moves}")
    old_text = "{world.types_written()}module m0\n{world.overloads_written()}"
    for change in changes_between(old_text, new_text) {
      expect change.is_harmless() and change.details is [:moved(_) | :added]
    }
  }
}

test "a broader parameter is safe for callers, unless it makes a call ambiguous" (seed: u64) {
  var rng = random.new(seed)
  for _ in 0..rounds * 5 {
    was = random_world(edit rng)
    if was.overloads.is_empty() or was.overloads[0].slots.is_empty() { continue }
    var now = copy was
    edit slot = now.overloads[0].slots[rng.below(was.overloads[0].slots.size)]
    slot.type = rng.choice(every_type().filter(type => fits(was, slot.type, type)))
      else panic("it fits itself")
    if now.has_duplicates() { continue }

    for found in breaks_between(was.written(), now.written(), :callers) {
      if found.problem is :ambiguous(_) { continue }

      // The exception in NOTES.md's rule 3: the call now goes to another overload.
      call = modeled_call(found)
      (some(old_target), some(new_target)) = (target_of(was, call), target_of(now, call))
        else panic("a broader parameter left a call with no target")
      expect was.overloads.find(old_target) != now.overloads.find(new_target)
    }
  }
}

// The model has no aliases, so this asks the program's own check about each piece of code.
test "whatever becomes of the types' names, no broken code is missed" (seed: u64) {
  set_time_limit(120s)
  var rng = random.new(seed)
  for _ in 0..rounds {
    was = random_world(edit rng)
    now = if rng.chance(0.5) { copy was } else { next_release(was, edit rng) }
    old_text = with_names_changed(was.written(), edit rng)
    new_text = with_names_changed(now.written(), edit rng)
    versions = versions_of(old_text, new_text) catch _ { continue }
    if not compare(versions).all(change => change.is_harmless()) { continue }

    types = every_type().map(type => spelled(type.written())) + [spelled("U")]
    var uses = types.flat_map(given => types.map(wanted => Code.conversion(given, wanted)))
    for overload in was.overloads {
      result = overload.returns.map(type => spelled(type.written()))
      for call in calls_of(overload, was) {
        arguments = call.map(passed => {
          Argument { label: passed.label, type: spelled(passed.type?.written() else "none") }
        })

        uses.push(:call(Call { callee: Callee { name: "f" }, arguments, result }))
      }
    }

    for code in uses {
      expect breaks_in(code, versions.old, versions.new).is_empty()
    }
  }
}

test "a call that gets another default is shown exactly when there is one" (seed: u64) {
  set_time_limit(120s)
  var rng = random.new(seed)
  for _ in 0..rounds {
    var was = random_world(edit rng)
    vary_defaults_and_names(edit was, edit rng)
    if rng.chance(0.7) { add_fallback(edit was, edit rng) }
    var now = if rng.chance(0.5) { copy was } else { next_release(was, edit rng) }
    if rng.chance(0.3) { vary_defaults_and_names(edit now, edit rng) }
    for edit parents in now.parents {
      if rng.chance(0.3) { parents.clear() }
    }

    is_shown = breaks_between(was.written(), now.written(), :callers).any(found => {
      found.example is :call(_) and gets_other_default(modeled_call(found), was, now)
    })

    calls = was.overloads.flat_map(overload => calls_of(overload, was))
    expect is_shown == calls.any(call => gets_other_default(call, was, now))
  }
}

// With no labels, every call goes by position, and a default is all that can change its meaning.
test "whatever becomes of the types' names, a call that gets another default is shown" (seed: u64) {
  set_time_limit(120s)
  var rng = random.new(seed)
  spellings = every_type().map(type => type.written())
  of_aliases = spellings.flat_map(each => [each.replace("T1", "U"), each.replace("T1", "V")])
  types = Set.of(spellings + of_aliases + ["none"]).map(each => spelled(each))
  for _ in 0..rounds {
    var world = random_world(edit rng)
    for edit overload in world.overloads {
      overload.slots.truncate(2)
      for edit slot in overload.slots { slot.label = none }
      overload.slots.push(Slot { label: none, type: PlainType { base: 0 }, default: rng.below(2) })
    }

    add_fallback(edit world, edit rng)
    listings = List.filled_by(2, _ => {
      alias = "alias V = {spellings[rng.below(spellings.size)]}\n"
      with_names_changed(world.written() + alias, edit rng)
    })

    versions = versions_of(listings[0], listings[1]) catch _ { continue }
    singles: List<List<Argument>> = types.map(type => [Argument { type }])
    calls = singles + singles.flat_map(a => singles.map(b => a + b)) + [List<Argument>()]
    codes = calls.map(arguments => Code.call(Call { callee: Callee { name: "f" }, arguments }))

    // Aliases can nest lists deeper than `types` does, so the examples are tried as well.
    shown = compare(versions).flat_map(change => change.breaks)
    tried = codes + shown.map(found => found.example)
    broken = tried.flat_map(code => breaks_in(code, versions.old, versions.new))
    expect shown.any(found => found.problem is :other_default(..))
      == broken.any(found => found.problem is :other_default(..))
  }
}
