// Which overload a call goes to.
part proofs/calls

import ./hierarchy { Hierarchy, converts_onward }
import ./listing { Function }
import ./types { Type }

// In a call, the arguments with no label come first.
pub data Argument { label: Text? = none, type: Type }

// Why an overload doesn't take a call's arguments. Each Int is a parameter's position.
pub type Mismatch =
  | too_many
  | unknown_label(Text)
  | given_twice(Int)
  | wrong_type(Int)
  | left_out(Int)

// Each Int is an index among the overloads.
pub type Resolution = target(Int) | no_target | ambiguous(List<Int>)

pub fn resolve(overloads: [Function], arguments: [Argument], types: Hierarchy) -> Resolution {
  claim if types.is_sound() {
    (result == :no_target) == every function in overloads { not takes(function, arguments, types) }
  }

  claim if types.is_sound() {
    every index: Int {
      (result == :target(index)) == is_target(overloads, index, arguments, types)
    }
  }

  matches = matches_among(overloads, arguments, types)
  prove if types.is_sound() {
    every a in matches, b in matches {
      a.outranks(b, types) == wins_over(overloads[a.index], overloads[b.index], arguments, types)
    }
  }

  if matches.is_empty() { return :no_target }
  if clear_winner(matches, types) is some(winner) { return :target(matches[winner].index) }

  unbeaten = matches.filter(each => not matches.any(other => other.beats(each, types)))
  :ambiguous(unbeaten.map(each => each.index))
}

fn matches_among(overloads: [Function], arguments: [Argument], types: Hierarchy) -> List<Match> {
  claim every each in result { each.describes(overloads, arguments) }
  claim every b in 0..result.size, a in 0..b { result[a].index < result[b].index }
  claim if types.is_sound() {
    every index, function in overloads {
      takes(function, arguments, types) == any each in result { each.index == index }
    }
  }

  var matches = List<Match>()
  for index, function in overloads {
    if mismatch(function, arguments, types) is not none { continue }
    wanted = wanted_types(function, arguments)
    matches.push(Match { index, wanted, parameter_count: function.parameters.size })
  }

  matches
}

// Returns the first reason that the function doesn't take these arguments, or none if it does.
pub fn mismatch(function: Function, arguments: [Argument], types: Hierarchy) -> Mismatch? {
  claim if types.is_sound() { (result is none) == takes(function, arguments, types) }

  var is_given = List.filled(function.parameters.size, false)
  for index, argument in arguments {
    invariant every position, is_taken in is_given {
      is_taken == any earlier in 0..index { goes_to(arguments, earlier, function, position) }
    }

    invariant if types.is_sound() {
      every earlier in 0..index { has_a_place(arguments, earlier, function, types) }
    }

    position = destination(function, index, argument.label) else {
      return if argument.label is some(label) { :unknown_label(label) } else { :too_many }
    }

    if is_given[position] { return :given_twice(position) }
    wanted = function.parameters[position].type
    if not types.converts(argument.type, wanted) { return :wrong_type(position) }
    is_given[position] = true
  }

  for position, parameter in function.parameters {
    if not is_given[position] and parameter.default is none { return :left_out(position) }
  }

  none
}

// Returns the position of the parameter that a call's argument at `index` goes to.
pub fn destination(function: Function, index: Int, label: Text?) -> Int? {
  if label is some(name) { return function.position_of(name) }
  if index < function.parameters.size { index } else { none }
}

// Returns the type of the parameter that each argument goes to, in a function that takes them.
pub fn wanted_types(function: Function, arguments: [Argument]) -> List<Type> {
  claim are_wanted(result, function, arguments)

  List.filled_by(arguments.size, index => {
    position = destination(function, index, arguments[index].label)
      else panic("the function takes these arguments")
    function.parameters[position].type
  })
}

// An overload that takes a call's arguments.
data Match { index: Int, wanted: List<Type>, parameter_count: Int }

fn Match.is_as_narrow_as(self, other: Match, types: Hierarchy) -> Bool {
  claim if types.is_sound() { result == @is_within(other, types) }

  for index, wanted in @wanted {
    if not types.converts(wanted, other.wanted[index]) { return false }
  }

  true
}

// Narrower parameters win. Between equals, the overload that fills in fewer defaults does.
fn Match.beats(self, other: Match, types: Hierarchy) -> Bool {
  claim if types.is_sound() { result == @outranks(other, types) }

  @is_as_narrow_as(other, types)
    and (not other.is_as_narrow_as(self, types) or @parameter_count < other.parameter_count)
}

spec fn beats_all(matches: [Match], winner: Int, types: Hierarchy) -> Bool {
  0 <= winner < matches.size and every other in 0..matches.size {
    other == winner or matches[winner].outranks(matches[other], types)
  }
}

fn clear_winner(matches: [Match], types: Hierarchy) -> Int? {
  // A call has a target exactly when one overload beats all the others, wherever it's listed.
  claim if types.is_sound() {
    every index in 0..matches.size { (result == index) == beats_all(matches, index, types) }
  }

  claim if result is some(index) { 0 <= index < matches.size }

  if matches.is_empty() { return none }
  var best = 0
  for index in 1..matches.size {
    invariant if types.is_sound() {
      every earlier in 0..index { earlier == best or not beats_all(matches, earlier, types) }
    }

    if matches[index].beats(matches[best], types) { best = index }
  }

  for index, other in matches {
    if index != best and not matches[best].beats(other, types) { return none }
  }

  best
}
