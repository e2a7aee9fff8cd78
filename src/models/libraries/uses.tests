// Code that uses a whole library, and a plain version of the rules for when it breaks. It
// uses none of the program.
import ../overloads/rules {
  Passed, changed_values, fits, implements, is_taken, target_of, wrappings,
}
import ../overloads/worlds { Layers, PlainType }
import ./libraries { Mention, Routine }
import ./views { Member, View }

// With no type, it's `none`.
pub data Given { label: Text?, type: Mention? }

// A function, or a method of the type `receiver`.
pub data Target { receiver: Text? = none, name: Text }

pub type Use =
  | mention(Text)
  | conversion(given: Mention, wanted: Mention)
  | call(Target, values: List<Given>, result: Mention?)
  | heir(Text)
  | implementer(Target, overrides: List<Routine>)

pub type Fault =
  | unknown_type
  | no_conversion
  | no_target
  | ambiguous
  | wrong_result
  | not_open
  | not_implemented  // or an override doesn't fit
  | other_default(was: Int, now: Int)
  | other_parameter
  | other_function(was: Text, now: Text)

pub fn Use.is_callers(self) -> Bool { self is :mention(_) | :conversion(..) | :call(..) }

// Returns nothing for code that never worked.
pub fn harms(use: Use, was: View, now: View) -> List<Fault> {
  if not faults(use, was).is_empty() { return [] }
  found = faults(use, now)
  :call(target, values, _) = use else return found
  if not found.is_empty() { return found }

  (some(before), some(after)) = (passed(values, was), passed(values, now)) else panic("it compiles")
  (first, second) = (called(target, before, was), called(target, after, now))
  var switches = List<Fault>()
  if target.receiver is none and is_another_function(target.name, first, second, was, now) {
    switches.push(:other_function(first.origin, second.origin))
  }

  switches
    + changed_values(
      before,
      was.world(members(target, was)),
      after,
      now.world(members(target, now)),
    )
      .map(pair => if pair is (:default(a), :default(b)) {
        Fault.other_default(a, b)
      } else {
        Fault.other_parameter
      })
}

// The call has to compile.
pub fn called(target: Target, call: [Passed], view: View) -> Member {
  all = members(target, view)
  chosen = target_of(view.world(all), call)
  all.first_where(member => member.overload == chosen) else panic("it compiles")
}

fn leads_to(view: View, name: Str, origin: Str) -> Bool {
  members(Target { name }, view).any(member => member.origin == origin)
}

fn types_in(member: Member, view: View) -> List<PlainType?> {
  member.routine.inputs.map(input => view.type_of(input.type))
}

// A type that's gone is compared in the old library, and is taken for any that isn't there.
fn has_same_inputs(before: Member, after: Member, was: View, now: View) -> Bool {
  (ours, theirs) = (types_in(before, now), types_in(after, now))
  ours.size == theirs.size and List.filled_by(ours.size, at => at).all(at => {
    if ours[at] is not none { return ours[at] == theirs[at] }
    types_in(after, was)[at] is none or types_in(after, was)[at] == types_in(before, was)[at]
  })
}

// Whether a call of `name`, which went to `first` and goes to `second`, was sent elsewhere.
fn is_another_function(name: Text, first: Member, second: Member, was: View, now: View) -> Bool {
  if Set.of([name, first.origin, second.origin]).size < 3 { return false }

  by_own_name = members(Target { name: first.origin }, now)
  is_still_there = by_own_name.any(member => {
    member.origin == first.origin and has_same_inputs(first, member, was, now)
  })

  was_there = members(Target { name: second.origin }, was).any(member => {
    member.origin == second.origin
      and (has_same_inputs(member, second, was, now)
        or types_in(member, was) == types_in(first, was))
  })

  has_moved = if by_own_name.is_empty() {
    not was_there
  } else {
    leads_to(now, first.origin, second.origin) and not is_still_there
  }

  if has_moved { return false }

  is_new = not leads_to(was, name, second.origin)
  if is_new and by_own_name.all(member => not leads_to(now, name, member.origin)) { return true }
  (is_new or not leads_to(now, name, first.origin)) and has_swapped_a_target(name, was, now)
}

fn has_swapped_a_target(name: Text, was: View, now: View, visited: [Text] = []) -> Bool {
  if visited.has(name) { return false }
  (before, after) = (was.targets.get(name) else [], now.targets.get(name) else [])
  before.any(target => {
    if after.has(target) {
      has_swapped_a_target(target, was, now, visited + [name])
    } else {
      after.any(other => not before.has(other))
    }
  })
}

pub fn members(target: Target, view: View) -> List<Member> {
  receiver = target.receiver else return view.functions.get(target.name) else []
  base = view.base(receiver) else return []
  view.methods[base].filter(method => method.routine.name == target.name)
}

// Returns reasons that the code doesn't compile.
fn faults(use: Use, view: View) -> List<Fault> {
  match use {
    :mention(name) => if view.types.has(name) { [] } else { [:unknown_type] }
    :conversion(given, wanted) => match (view.type_of(given), view.type_of(wanted)) {
      (some(a), some(b)) => if fits(view.world([]), a, b) { [] } else { [:no_conversion] }
      else => [:unknown_type]
    }
    :call(target, values, result) => call_faults(target, values, result, view)
    :heir(name) => {
      if not view.types.has(name) { return [:unknown_type] }
      if view.base(name) is some(base) and view.open.has(base) { [] } else { [:not_open] }
    }
    :implementer(target, overrides) => {
      of_parent = faults(:heir(target.receiver else panic("it's a method")), view)
      if not of_parent.is_empty() { return of_parent }
      written = overrides.filter_map(routine => view.overload(routine))
      world = view.world(members(target, view))
      if written.size == overrides.size and implements(world, written) { return [] }
      [:not_implemented]
    }
  }
}

fn call_faults(target: Target, values: [Given], result: Mention?, view: View) -> List<Fault> {
  world = view.world(members(target, view))
  if world.overloads.is_empty() { return [:no_target] }
  call = passed(values, view) else return [:unknown_type]
  if result is some(mention) and view.type_of(mention) is none { return [:unknown_type] }

  chosen = target_of(world, call) else {
    return if is_taken(world, call) { [:ambiguous] } else { [:no_target] }
  }

  wanted = view.type_of(result else return []) else panic("it's known")
  if chosen.returns is some(given) and fits(world, given, wanted) { [] } else { [:wrong_result] }
}

// Returns none if a type is unknown.
pub fn passed(values: [Given], view: View) -> List<Passed>? {
  var call = List<Passed>()
  for value in values {
    var each = Passed { label: value.label, type: none }
    if value.type is some(mention) { each.type = some(try view.type_of(mention)) }
    call.push(each)
  }

  call
}

// Returns the code to try on an old library. Of the names for an argument's type that mean the
// same in it and in each of the `later` ones, only one is passed.
pub fn every_use(was: View, later: [View]) -> List<Use> {
  names = was.types.keys()
  mentions = names
    .group_by(name => (was.types[name], later.map(view => view.types.get(name))))
    .values()
    .flat_map(alike => wrappings.map(layers => Mention { name: alike[0], layers }))

  var uses = names.flat_map(name => [Use.mention(name), Use.heir(name)])
  for given in mentions {
    for wanted in mentions { uses.push(:conversion(given, wanted)) }
  }

  for name, overloads in was.functions {
    uses.append(calls(Target { name }, overloads, mentions, was))
  }

  method_names =
    Set.of((later + [was]).flat_map(view => view.methods.join([])).map(each => each.routine.name))
  for receiver in names {
    for name in method_names {
      target = Target { receiver, name }
      methods = members(target, was)
      uses.append(calls(target, methods, mentions, was))
      var subsets: List<List<Routine>> = [[]]
      for method in methods {
        subsets.append(subsets.map(subset => subset + [method.routine]))
      }

      uses.append(subsets.map(subset => Use.implementer(target, subset)))
    }
  }

  uses.filter(use => faults(use, was).is_empty())
}

fn calls(target: Target, overloads: [Member], mentions: [Mention], view: View) -> List<Use> {
  types: List<Mention?> = mentions.map(mention => some(mention)) + [none]
  world = view.world([])
  var uses = List<Use>()
  for member in overloads {
    var lists: List<List<Given>> = [[]]
    for at, slot in member.overload.slots {
      var longer = if slot.default is none { List<List<Given>>() } else { copy lists }
      for type in types {
        meaning = type.map(mention => view.type_of(mention) else panic("it's an old type"))
        if not fits(world, meaning, slot.type) { continue }
        for values in lists {
          if values.count(value => value.label is none) == at {
            longer.push(values + [Given { label: none, type }])
          }

          if slot.label is not none { longer.push(values + [Given { label: slot.label, type }]) }
        }
      }

      lists = longer
    }

    for values in lists {
      uses.push(:call(target, values, none))
      if member.routine.returns is some(result) { uses.push(:call(target, values, result)) }
    }
  }

  uses
}

// Returns implementers with one type of one override written in any way that fits. Each has just
// the required methods beside it, or all that it may.
pub fn every_respelled_implementer(was: View) -> List<Use> {
  var uses = List<Use>()
  for receiver in was.types.keys() {
    base = was.base(receiver) else continue
    if not was.open.has(base) { continue }
    for method in was.methods[base] {
      target = Target { receiver, name: method.routine.name }
      others = members(target, was).filter(other => other != method).map(other => other.routine)
      for written in respellings(method, was) {
        uses.push(
          :implementer(target, others.filter(each => each.modifier == "required ") + [written])
        )
        uses.push(
          :implementer(target, others.filter(each => each.modifier != "final ") + [written])
        )
      }
    }
  }

  Set.of(uses).keys().filter(use => faults(use, was).is_empty())
}

// Returns every way to wrap a name in fewer than this many lists.
fn layerings(limit: Int) -> List<Layers> {
  if limit == 0 { return [] }
  inner = layerings(limit - 1) + [Layers()]
  inner.flat_map(layers => [layers + [false], layers + [true]])
}

fn respellings(method: Member, view: View) -> List<Routine> {
  types = method.overload.slots.map(slot => slot.type)
    + [method.overload.returns].filter_map(type => type)
  shapes = layerings((types.map(type => type.layers.size).max() else 0) + 1)
  mentions = view.types.keys().flat_map(name => shapes.map(layers => Mention { name, layers }))
  var found = List<Routine>()
  for mention in mentions {
    type = view.type_of(mention)
    if method.overload.returns is some(wanted) and fits(view.world([]), type, wanted) {
      found.push(Routine { ..method.routine, returns: mention })
    }

    for at, slot in method.overload.slots {
      if type != slot.type { continue }
      var routine = copy method.routine
      routine.inputs[at].type = mention
      found.push(routine)
    }
  }

  found
}
