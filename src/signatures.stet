// Says in words how an overload differs from its successor. `types` is always the new listing's.
import ./hierarchy { Hierarchy, converts_to_itself }
import ./listing { Function, Parameter, Role }
import ./types { Type }

pub fn differences(was: Function, now: Function, types: Hierarchy) -> List<Text> {
  claim if was == now and types.is_sound() and types.knows_all_in(was) { result.size == 0 }

  var found = List<Text>()
  successors = List.filled_by(was.parameters.size, position => successor(was, position, now))
  for position, parameter in was.parameters {
    name = was.parameter_name(position)
    match successors[position] {
      some(at) => found.append(parameter_differences(name, parameter, now.parameters[at], types))
      none => found.push("parameter {name} is removed")
    }
  }

  kept = successors.filter_map(position => position)
  for position, parameter in now.parameters {
    if kept.has(position) { continue }
    kind = if parameter.default is none { "required" } else { "optional" }
    place = if kept.any(other => other > position) { " before others" } else { "" }
    found.push("{kind} parameter {now.parameter_name(position)} is added{place}")
  }

  if not kept.is_sorted() { found.push("the parameters are reordered") }
  if result_difference(was.returns, now.returns, types) is some(text) { found.push(text) }
  if role_difference(was.role, now.role) is some(text) { found.push(text) }
  found
}

// A parameter is followed by its label, or else by its position if that didn't go to another.
fn successor(was: Function, position: Int, now: Function) -> Int? {
  claim if was == now { result == position }

  if was.parameters[position].label is some(label) and now.position_of(label) is some(same) {
    return same
  }

  in_its_place = try now.parameters.get(position)
  if in_its_place.label is some(label) and was.position_of(label) is not none { return none }
  position
}

fn parameter_differences(
  name: Str,
  was: Parameter,
  now: Parameter,
  types: Hierarchy,
) -> List<Text> {
  claim if was == now and types.is_sound() and types.expansion(was.type) is not none {
    result.size == 0
  }

  var found = List<Text>()
  if was.label != now.label {
    found.push(match now.label {
      some(label) => "parameter {name} is now named {label}"
      none => "parameter {name} can only be passed by position"
    })
  }

  if type_difference(was.type, now.type, types) is some(text) {
    found.push("parameter {name} is {text}")
  }

  match (was.default, now.default) {
    (none, some(value)) => found.push("parameter {name} now has the default {value.spelling}")
    (some(_), none) => found.push("parameter {name} no longer has a default")
    (some(a), some(b)) => if not a.is_same_as(b) {
      subject: Text = if was.label is none { "parameter {name}" } else { name }
      found.push("the default of {subject} is {b.spelling}, and was {a.spelling}")
    }
    (none, none) => {}
  }

  found
}

fn result_difference(was: Type?, now: Type?, types: Hierarchy) -> Text? {
  match (was, now) {
    (none, none) => none
    (none, some(returned)) => "now returns {returned.spelling()}"
    (some(returned), none) => "no longer returns {returned.spelling()}"
    (some(a), some(b)) => "the return type is {try type_difference(a, b, types)}"
  }
}

fn type_difference(was: Type, now: Type, types: Hierarchy) -> Text? {
  claim if was == now and types.is_sound() and types.expansion(was) is not none {
    result is none
  } by {
    converts_to_itself(types, was)
  }

  verb = match (types.converts(was, now), types.converts(now, was)) {
    (true, true) => return none
    (true, false) => "widened"
    (false, true) => "narrowed"
    (false, false) => "changed"
  }

  "{verb} from {was.spelling()} to {now.spelling()}"
}

fn role_difference(was: Role, now: Role) -> Text? {
  if was == now { return none }
  if now == :provided { "no longer {was.name}" } else { "now {now.name}" }
}
