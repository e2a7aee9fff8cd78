// A slow, plain version of the rules for overloads, which tries every call. It uses none of the
// program.
import ./worlds { Layers, Overload, PlainType, World, type_count }

// An argument with no type is `none`.
pub data Passed { label: Text?, type: PlainType? }

pub type Harm = no_target | ambiguous | wrong_result | other_meaning

// Every way to wrap a name, with at most one list.
pub const wrappings: List<Layers> = [
  [false],
  [false, false],
  [false, true],
  [true],
  [true, false],
  [true, true],
]

pub fn every_type() -> List<PlainType> {
  List.filled_by(type_count, base => wrappings.map(layers => PlainType { base, layers })).join([])
}

pub fn inherits(world: World, heir: Int, ancestor: Int) -> Bool {
  ancestor == 0
    or heir == ancestor
    or world.parents[heir].any(each => inherits(world, each, ancestor))
}

pub fn fits(world: World, given: PlainType?, wanted: PlainType) -> Bool {
  type = given else return wanted.layers[0]
  if type.layers.size < wanted.layers.size { return false }
  for level, is_optional in wanted.layers {
    if type.layers[level] and not is_optional { return false }
  }

  wanted.base == 0
    or (type.layers.size == wanted.layers.size and inherits(world, type.base, wanted.base))
}

pub fn loses_a_conversion(was: World, now: World) -> Bool {
  every_type().any(a => every_type().any(b => fits(was, a, b) and not fits(now, a, b)))
}

// Returns the slot that each argument fills, or none if the overload doesn't take the call.
fn bound(world: World, overload: Overload, call: [Passed]) -> List<Int>? {
  var filled = List<Int>()
  for index, passed in call {
    at = if passed.label is none {
      index
    } else {
      try overload.slots.find_where(slot => slot.label == passed.label)
    }

    slot = try overload.slots.get(at)
    if filled.has(at) or not fits(world, passed.type, slot.type) { return none }
    filled.push(at)
  }

  for at, slot in overload.slots {
    if slot.default is none and not filled.has(at) { return none }
  }

  filled
}

fn is_as_narrow(world: World, a: Overload, b: Overload, call: [Passed]) -> Bool {
  (some(ours), some(theirs)) =
    (bound(world, a, call), bound(world, b, call)) else panic("both apply")
  List
    .filled_by(call.size, i => fits(world, a.slots[ours[i]].type, b.slots[theirs[i]].type))
    .all(ok => ok)
}

pub fn takes(world: World, overload: Overload, call: [Passed]) -> Bool {
  bound(world, overload, call) is not none
}

pub fn is_taken(world: World, call: [Passed]) -> Bool {
  world.overloads.any(each => takes(world, each, call))
}

// Returns the overloads that take the call, and that no other would win it from.
pub fn front_runners(world: World, call: [Passed]) -> List<Overload> {
  takers = world.overloads.filter(each => takes(world, each, call))
  takers.filter(a => {
    takers.all(b => a == b or target_of(World { ..world, overloads: [a, b] }, call) != b)
  })
}

// Returns the narrowest overloads that take the call, and of those the ones with the fewest slots.
pub fn target_of(world: World, call: [Passed]) -> Overload? {
  takers = world.overloads.filter(each => bound(world, each, call) is not none)
  narrowest = takers.filter(a => takers.all(b => is_as_narrow(world, a, b, call)))
  shortest = narrowest.filter(a => narrowest.all(b => a.slots.size <= b.slots.size))
  if shortest is [only] { only } else { none }
}

pub type Value = argument(Int) | default(Int)

// Returns what each parameter receives.
fn values_in(world: World, overload: Overload, call: [Passed]) -> List<Value> {
  filled = bound(world, overload, call) else panic("it's the target")
  List.filled_by(overload.slots.size, at => match filled.find(at) {
    some(index) => Value.argument(index)
    none => Value.default(overload.slots[at].default else panic("it was left out"))
  })
}

// Pairs the slots that share a name, and then the leftovers that share a place if either is `_`.
fn same_slots(was: Overload, now: Overload) -> List<(Int, Int)> {
  var pairs = List<(Int, Int)>()
  for a, ours in was.slots {
    for b, theirs in now.slots {
      if ours.label is not none and ours.label == theirs.label { pairs.push((a, b)) }
    }
  }

  for at in 0..min(was.slots.size, now.slots.size) {
    if pairs.any(((a, b)) => a == at or b == at) { continue }
    if was.slots[at].label is none or now.slots[at].label is none { pairs.push((at, at)) }
  }

  pairs
}

// Returns the old and new value of each parameter that no longer receives what it did. The call is
// given as each world reads it, since a type's name may have changed its meaning.
pub fn changed_values(
  old_call: [Passed],
  was: World,
  new_call: [Passed],
  now: World,
) -> List<(Value, Value)> {
  old_target = target_of(was, old_call) else return []
  new_target = target_of(now, new_call) else return []
  (before, after) = (values_in(was, old_target, old_call), values_in(now, new_target, new_call))
  same_slots(old_target, new_target)
    .map(((a, b)) => (before[a], after[b]))
    .filter(((a, b)) => a != b)
}

pub fn gets_other_default(call: [Passed], was: World, now: World) -> Bool {
  changed_values(call, was, call, now).any(values => values is (:default(_), :default(_)))
}

pub fn harms_to(call: [Passed], was: World, now: World) -> List<Harm> {
  old_target = target_of(was, call) else return []
  new_target = target_of(now, call) else {
    return if is_taken(now, call) { [:ambiguous] } else { [:no_target] }
  }

  var harms = List<Harm>()
  if old_target.returns is some(wanted) {
    if not (new_target.returns is some(given) and fits(now, given, wanted)) {
      harms.push(:wrong_result)
    }
  }

  if not changed_values(call, was, call, now).is_empty() { harms.push(:other_meaning) }
  harms
}

pub fn calls_of(overload: Overload, world: World) -> List<List<Passed>> {
  types: List<PlainType?> = every_type().map(type => some(type)) + [none]
  var calls: List<List<Passed>> = [[]]
  for at, slot in overload.slots {
    var longer = if slot.default is none { List<List<Passed>>() } else { copy calls }
    for call in calls {
      for type in types {
        if not fits(world, type, slot.type) { continue }
        if call.count(passed => passed.label is none) == at {
          longer.push(call + [Passed { label: none, type }])
        }

        if slot.label is not none { longer.push(call + [Passed { label: slot.label, type }]) }
      }
    }

    calls = longer
  }

  calls
}

pub fn harms_to_callers(was: World, now: World) -> Set<Harm> {
  var harms = Set<Harm>()
  for overload in was.overloads {
    for call in calls_of(overload, was) { harms.extend(harms_to(call, was, now)) }
  }

  harms
}

fn has_same_types(a: Overload, b: Overload) -> Bool {
  a.slots.map(slot => slot.type) == b.slots.map(slot => slot.type)
}

pub fn implements(world: World, written: [Overload]) -> Bool {
  is_complete = world.overloads.all(method => {
    method.modifier != "required " or written.any(own => has_same_types(own, method))
  })

  is_complete
    and not World { ..world, overloads: written }.has_duplicates()
    and written.all(own => world.overloads.any(method => {
      returns_fit = if method.returns is some(wanted) {
        own.returns is some(given) and fits(world, given, wanted)
      } else {
        own.returns is none
      }

      has_same_types(own, method) and method.modifier != "final " and returns_fit
    }))
}

// Returns every set of methods that an implementer could write.
pub fn implementers_of(world: World) -> List<List<Overload>> {
  var subsets: List<List<Overload>> = [[]]
  for method in world.overloads { subsets.append(subsets.map(subset => subset + [method])) }
  subsets.filter(written => implements(world, written))
}

pub fn harms_implementers(was: World, now: World) -> Bool {
  implementers_of(was).any(written => not implements(now, written))
}

test "lists fit at any depth" {
  world = World { parents: [[], [], [1]], overloads: [] }
  nested = PlainType { base: 2, layers: [false, false, true] }
  expect nested.written() == "[[T2?]]"
  expect fits(world, nested, PlainType { base: 1, layers: [true, false, true] })
  expect fits(world, nested, PlainType { base: 0, layers: [false, false] })
  expect not fits(world, nested, PlainType { base: 0, layers: [false, false, false] })
  expect not fits(world, nested, PlainType { base: 2, layers: [false, true] })
}
