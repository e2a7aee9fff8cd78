// README.md's rules for calls, as the claims state them.
part of calls

// Whether the argument at `index` goes to the parameter at `position`.
spec fn goes_to(arguments: [Argument], index: Int, function: Function, position: Int) -> Bool {
  0 <= index < arguments.size
    and 0 <= position < function.parameters.size
    and match arguments[index].label {
      some(label) => function.parameters[position].label == label
      none => position == index
    }
}

spec fn has_a_place(
  arguments: [Argument],
  index: Int,
  function: Function,
  types: Hierarchy,
) -> Bool {
  0 <= index < arguments.size and any position, parameter in function.parameters {
    goes_to(arguments, index, function, position)
      and types.is_convertible(arguments[index].type, parameter.type)
      and every earlier in 0..index { not goes_to(arguments, earlier, function, position) }
  }
}

// Each argument has a parameter of its own that it converts to, and the rest have defaults.
pub spec fn takes(function: Function, arguments: [Argument], types: Hierarchy) -> Bool {
  (every index in 0..arguments.size { has_a_place(arguments, index, function, types) })
    and every position, parameter in function.parameters {
      parameter.default is not none
        or any index in 0..arguments.size { goes_to(arguments, index, function, position) }
    }
}

spec fn is_as_narrow(a: Function, b: Function, arguments: [Argument], types: Hierarchy) -> Bool {
  every index in 0..arguments.size, ours in 0..a.parameters.size, theirs in 0..b.parameters.size {
    if goes_to(arguments, index, a, ours) and goes_to(arguments, index, b, theirs) {
      types.is_convertible(a.parameters[ours].type, b.parameters[theirs].type)
    }
  }
}

spec fn wins_over(a: Function, b: Function, arguments: [Argument], types: Hierarchy) -> Bool {
  is_as_narrow(a, b, arguments, types)
    and (not is_as_narrow(b, a, arguments, types) or a.parameters.size < b.parameters.size)
}

pub spec fn is_target(
  overloads: [Function],
  index: Int,
  arguments: [Argument],
  types: Hierarchy,
) -> Bool {
  0 <= index < overloads.size
    and takes(overloads[index], arguments, types)
    and every other, rival in overloads {
      other == index
        or not takes(rival, arguments, types)
        or wins_over(overloads[index], rival, arguments, types)
    }
}

spec fn are_wanted(wanted: [Type], function: Function, arguments: [Argument]) -> Bool {
  wanted.size == arguments.size and every index in 0..arguments.size {
    any position, parameter in function.parameters {
      goes_to(arguments, index, function, position) and wanted[index] == parameter.type
    }
  }
}

spec fn Match.describes(self, overloads: [Function], arguments: [Argument]) -> Bool {
  0 <= @index < overloads.size
    and are_wanted(@wanted, overloads[@index], arguments)
    and @parameter_count == overloads[@index].parameters.size
}

spec fn Match.is_within(self, other: Match, types: Hierarchy) -> Bool {
  every index, wanted in @wanted {
    index < other.wanted.size and types.is_convertible(wanted, other.wanted[index])
  }
}

spec fn Match.outranks(self, other: Match, types: Hierarchy) -> Bool {
  @is_within(other, types)
    and (not other.is_within(self, types) or @parameter_count < other.parameter_count)
}

// The two are the same but for their parameters' types, each of which converts to the new one.
pub spec fn is_broadened(was: Function, now: Function, types: Hierarchy) -> Bool {
  was.returns == now.returns
    and was.parameters.size == now.parameters.size
    and every position, parameter in was.parameters {
      now.parameters[position].label == parameter.label
        and parameter.has_default_of(now.parameters[position])
        and types.is_convertible(parameter.type, now.parameters[position].type)
    }
}

pub proof fn still_takes(was: Function, now: Function, arguments: [Argument], types: Hierarchy) {
  require types.is_sound(), is_broadened(was, now, types), takes(was, arguments, types)
  claim takes(now, arguments, types)

  prove every argument in arguments, position, parameter in was.parameters {
    if types.is_convertible(argument.type, parameter.type) {
      types.is_convertible(argument.type, now.parameters[position].type)
    }
  } by {
    converts_onward(types, argument.type, parameter.type, now.parameters[position].type)
  }
}
