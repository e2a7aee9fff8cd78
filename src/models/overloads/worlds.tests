// Small random libraries, for the tests that try many. They use few names, so that overloads
// compete.
import random { Rng }

// The type 0 is Any, and the others are T1 to T4.
pub const type_count = 5

// Whether a type is optional, and then whether the items are, for each level of list.
pub type Layers = List<Bool>

// A type with no aliases: the number of the one at its core, and what that's wrapped in.
pub data PlainType { base: Int, layers: Layers = [false] }

pub data Slot { label: Text?, type: PlainType, default: Int? }
pub data Overload { slots: List<Slot>, returns: PlainType?, modifier: Text = "" }

// A type only inherits from those with lower numbers, except after `with_other_parents`.
pub data World { parents: List<List<Int>>, overloads: List<Overload> }

pub fn pick(choices: [Text], edit rng: Rng) -> Text { choices[rng.below(choices.size)] }

pub fn wrapped(name: Str, layers: [Bool]) -> Text {
  inner: Text = if layers.size == 1 { name } else { "[{wrapped(name, layers[1..])}]" }
  if layers[0] { "{inner}?" } else { inner }
}

pub fn PlainType.written(self) -> Text {
  wrapped(if @base == 0 { "Any" } else { "T{@base}" }, @layers)
}

pub fn Overload.written(self) -> Text { @written_with(@slots.map(slot => slot.type.written())) }

fn Overload.written_with(self, types: [Text]) -> Text {
  slots = List.filled_by(@slots.size, at => {
    default = if @slots[at].default is some(value) { " = {value}" } else { "" }
    "{@slots[at].label else "_"}: {types[at]}{default}"
  })

  returns = if @returns is some(type) { " -> {type.written()}" } else { "" }
  "{@modifier}fn f({slots.join(", ")}){returns}\n"
}

pub fn World.types_written(self) -> Text {
  var text = ""
  for index in 1..type_count {
    parents = @parents[index].map(parent => "T{parent}").join(", ")
    text.add(if parents.is_empty() { "type T{index}\n" } else { "type T{index}: {parents}\n" })
  }

  text
}

pub fn World.overloads_written(self) -> Text { @overloads.map(each => each.written()).join("") }
pub fn World.written(self) -> Text { @types_written() + @overloads_written() }

// The overloads become the methods of an open type, and some are inherited.
pub fn World.written_as_methods(self, inherited: Int) -> Text {
  lines = @overloads.map(each => each.written())
  split = min(inherited, lines.size)
  "{@types_written()}type Base \{ {lines[..split].join("")} }\n"
    + "open type Open: Base \{ {lines[split..].join("")} }"
}

pub fn World.has_duplicates(self) -> Bool {
  Set.of(@overloads.map(each => each.slots.map(slot => slot.type))).size < @overloads.size
}

pub fn random_world(edit rng: Rng) -> World {
  var world = World { parents: List.filled(type_count, List<Int>()), overloads: [] }
  for _ in 0..rng.below(7) { add_parent(edit world, edit rng) }

  world.overloads.push(random_overload(edit rng))
  for _ in 0..rng.below(6) { change_overloads(edit world, edit rng) }
  world
}

pub fn next_release(was: World, edit rng: Rng) -> World {
  var now = copy was
  for _ in 0..=rng.below(2) {
    if rng.chance(0.2) {
      add_parent(edit now, edit rng)
    } else {
      change_overloads(edit now, edit rng)
    }
  }

  now
}

pub fn add_parent(edit world: World, edit rng: Rng) {
  heir = 2 + rng.below(type_count - 2)
  _ = world.parents[heir].push_unique(1 + rng.below(heir - 1))
}

pub fn give_roles(edit world: World, edit rng: Rng, chance: F64) {
  for edit overload in world.overloads {
    if rng.chance(chance) {
      overload.modifier = ["", "required ", "final "][rng.below(3)]
    }
  }
}

// Gives some parameters a default, which may be another one, and takes away or gives some names.
pub fn vary_defaults_and_names(edit world: World, edit rng: Rng) {
  for edit overload in world.overloads {
    for at in 0..overload.slots.size {
      if rng.chance(0.5) { overload.slots[at].default = rng.below(2) }
      if rng.chance(0.3) {
        name = random_slot(overload.slots, edit rng).label
        overload.slots[at].label = if overload.slots[at].label is none { name } else { none }
      }
    }
  }
}

// Adds a copy of an overload that takes anything first, and has defaults that no other does.
pub fn add_fallback(edit world: World, edit rng: Rng) {
  var fallback = rng.choice(world.overloads) else return
  if fallback.slots.is_empty() { return }
  fallback.slots[0].type = PlainType { base: 0, layers: [true] }
  for edit slot in fallback.slots { slot.default = slot.default.map(_ => 2) }

  world.overloads.push(fallback)
  if world.has_duplicates() { _ = world.overloads.pop() }
}

// Alters an overload, adds an altered copy of one, or removes one.
pub fn change_overloads(edit world: World, edit rng: Rng) {
  var next = copy world
  if next.overloads.is_empty() { return world.overloads.push(random_overload(edit rng)) }

  index = rng.below(next.overloads.size)
  match rng.below(8) {
    0 => _ = next.overloads.remove(index)
    1..=3 => next.overloads[index] = altered(world.overloads[index], edit rng)
    else => next.overloads.push(altered(world.overloads[index], edit rng))
  }

  if not next.has_duplicates() { world = next }
}

fn altered(overload: Overload, edit rng: Rng) -> Overload {
  var next = copy overload
  for _ in 0..=rng.below(2) {
    if next.slots.is_empty() { return random_overload(edit rng) }
    at = rng.below(next.slots.size)
    match rng.below(10) {
      0 => _ = next.slots.remove(at)
      1 => if next.slots.size < 3 { next.slots.insert(at, random_slot(next.slots, edit rng)) }
      2 => next.slots.swap(0, at)
      3 => next.slots[at].label = random_slot(next.slots, edit rng).label
      4 => next.slots[at].default = random_slot([], edit rng).default
      5 => next.returns = if rng.chance(0.2) { none } else { random_type(edit rng) }
      6 => next.slots[at].type = random_type(edit rng)
      else => next.slots[at].type.base = rng.below(type_count)
    }
  }

  next
}

fn random_overload(edit rng: Rng) -> Overload {
  var overload = Overload { slots: [], returns: random_type(edit rng) }
  for _ in 0..=rng.below(3) { overload.slots.push(random_slot(overload.slots, edit rng)) }
  overload
}

fn random_slot(others: [Slot], edit rng: Rng) -> Slot {
  label: Text = ["a", "b", "c", "d"][rng.below(4)]
  Slot {
    label: if others.any(other => other.label == label) { none } else { label },
    type: random_type(edit rng),
    default: if rng.chance(0.4) { rng.below(2) } else { none },
  }
}

fn random_type(edit rng: Rng) -> PlainType {
  PlainType { base: rng.below(type_count), layers: random_layers(edit rng) }
}

pub fn random_layers(edit rng: Rng) -> Layers {
  var layers: Layers = [rng.chance(0.2)]
  if rng.chance(0.15) { layers.push(rng.chance(0.3)) }
  layers
}

// Sometimes renames a type, with or without keeping its old name, or turns it into an alias. The
// result may not be a valid listing.
pub fn with_names_changed(listing: Str, edit rng: Rng) -> Text {
  name = "T{1 + rng.below(type_count - 1)}"
  match rng.below(5) {
    0 => listing.replace(name, "U")
    1 => listing.replace(name, "U") + "alias {name} = U\n"
    2 => listing.replace("type {name}", "alias {name} = {random_type(edit rng).written()} #")
    3 => listing + "alias U = {random_type(edit rng).written()}\n"
    else => listing
  }
}

// The same library, with an alias for each parameter's type.
pub fn World.written_with_aliases(self) -> Text {
  var text = @types_written()
  for index, overload in @overloads {
    for at, slot in overload.slots { text.add("alias P{index}_{at} = {slot.type.written()}\n") }

    text.add(overload.written_with(List.filled_by(overload.slots.size, at => "P{index}_{at}")))
  }

  text
}

// Makes the type `gone` one with `kept`, which has a lower number and takes over its parents.
pub data Merger { gone: Int, kept: Int }

pub fn random_merger(edit rng: Rng) -> Merger {
  kept = 1 + rng.below(type_count - 2)
  Merger { gone: kept + 1, kept }
}

fn Merger.base(self, base: Int) -> Int {
  if base == @gone { @kept } else { base }
}

pub fn Merger.type(self, type: PlainType) -> PlainType {
  PlainType { ..type, base: @base(type.base) }
}

pub fn Merger.overload(self, overload: Overload) -> Overload {
  Overload {
    ..overload,
    slots: overload.slots.map(slot => Slot { ..slot, type: @type(slot.type) }),
    returns: overload.returns.map(type => @type(type)),
  }
}

// Of overloads that come to have the same types, the first is kept.
pub fn Merger.world(self, was: World) -> World {
  var now = World { parents: was.parents.map(each => each.map(base => @base(base))), overloads: [] }
  now.parents[@kept].append(was.parents[@gone].filter(parent => parent != @kept))
  now.parents[@gone].clear()
  for overload in was.overloads {
    now.overloads.push(@overload(overload))
    if now.has_duplicates() { _ = now.overloads.pop() }
  }

  now
}

// Takes the merged world's listing. Both names may become aliases of a new one.
pub fn Merger.listing(self, written: Str, is_renamed: Bool) -> Text {
  merged = written.replace("type T{@gone}", "alias T{@gone} = T{@kept}")
  if is_renamed {
    merged.replace("type T{@kept}", "alias T{@kept} = U  type U")
  } else {
    merged
  }
}

// Overloads that each take one of the types, and then the same two numbers in either order.
pub fn random_payments(edit rng: Rng) -> World {
  var world = World { parents: List.filled(type_count, List<Int>()), overloads: [] }
  for _ in 0..rng.below(6) { add_parent(edit world, edit rng) }

  for _ in 0..=rng.below(4) { add_payment(edit world, edit rng) }
  world
}

pub fn add_payment(edit world: World, edit rng: Rng) {
  var numbers: List<Slot> =
    ["b", "c"].map(label => Slot { label: copy label, type: PlainType { base: 0 }, default: none })
  rng.shuffle(edit numbers)
  payer = Slot { label: "a", type: PlainType { base: rng.below(type_count) }, default: none }
  world.overloads.push(Overload { slots: [payer] + numbers, returns: none })
  if rng.chance(0.2) {
    world.overloads[world.overloads.size - 1].slots[0].type = random_type(edit rng)
  }

  if world.has_duplicates() { _ = world.overloads.pop() }
}

// Puts the types in another order of inheritance, which may turn a parent into an heir.
pub fn with_other_parents(was: World, edit rng: Rng) -> World {
  var now = copy was
  for _ in 0..=rng.below(3) {
    (heir, parent) = (1 + rng.below(type_count - 1), 1 + rng.below(type_count - 1))
    if heir == parent { continue }
    if rng.chance(0.5) { now.parents[heir].clear() }
    if now.leads_up(parent, heir) { now.parents[parent].clear() }
    _ = now.parents[heir].push_unique(parent)
  }

  now
}

fn World.leads_up(self, heir: Int, ancestor: Int) -> Bool {
  heir == ancestor or @parents[heir].any(parent => @leads_up(parent, ancestor))
}
