// Writes out a break for a reader: the code, and why it stops working.
import ./calls { Mismatch }
import ./listing { Function, short_name }
import ./types { Type }
import ./usage { Call, Code, Problem }

pub fn example_lines(code: Code) -> List<Text> {
  match code {
    :mention(name) => ["fn example(value: {name}) \{}"]
    :conversion(given, wanted) => {
      ["fn example(value: {given.spelling()}) -> {wanted.spelling()} \{ return value }"]
    }
    :call(call) => call_lines(call)
    :heir(parent) => heir_lines(parent, [])
    :implementation(implementation) => heir_lines(implementation.parent, implementation.methods)
  }
}

fn heir_lines(parent: Str, methods: [Function]) -> List<Text> {
  mentioned = methods.flat_map(method => method.mentioned_types())
  taken = Set.of(mentioned.filter_map(each => each.core()) + [parent]).map(name => first_part(name))
  var lines: List<Text> = ["type {unused_name("Example", Set.of(taken))}: {parent} \{"]
  for method in methods {
    lines.push("  override fn {method.name}{method.signature()} \{ ... }")
  }

  lines.push(
    "  # {if methods.is_empty() { "just" } else { "and" }} whatever {parent} used to require"
  )
  lines.push("}")
  lines
}

fn call_lines(call: Call) -> List<Text> {
  // No name of the example's may hide the function or its module, or read as something else.
  taken = Set.of([first_part(call.callee.name), "none", "return", "_"])
  var variables = Variables { taken }
  callee = match call.callee.receiver {
    some(receiver) => "{variables.declare(:named(receiver))}.{call.callee.name}"
    none => call.callee.name
  }

  var arguments = List<Text>()
  for argument in call.arguments {
    value = variables.declare(argument.type)
    arguments.push(if argument.label is some(label) { "{label}: {value}" } else { value })
  }

  own_name: Text = if call.callee.receiver is none {
    unused_name("example", taken)
  } else {
    "example"
  }

  (returns, keyword) = match call.result {
    some(result) => (" -> {result.spelling()}", "return ")
    none => ("", "")
  }

  [
    "fn {own_name}({variables.declarations.join(", ")}){returns} \{",
    "  {keyword}{callee}({arguments.join(", ")})",
    "}",
  ]
}

type Variables { taken: Set<Text>, declarations: List<Text> = [] }

// Returns a value of this type: a new variable that's named after it, or `none`.
fn Variables.declare(edit self, declared: Type) -> Text {
  core = declared.core() else return "none"
  name = unused_name(short_name(core).lower_ascii(), @taken)
  @taken.add(name)
  @declarations.push("{name}: {declared.spelling()}")
  name
}

fn unused_name(stem: Str, taken: Set<Text>) -> Text {
  var name = copy stem, number = 1
  while taken.has(name) {
    number += 1
    name = "{stem}{number}"
  }

  name
}

fn first_part(full_name: Str) -> Text { full_name.cut('.').0 }

// The line that introduces an example.
pub fn explanation(problem: Problem) -> Text {
  if problem.is_silent() {
    "This still compiles, but {reason(problem)}:"
  } else {
    "This stops working, because {reason(problem)}:"
  }
}

fn reason(problem: Problem) -> Text {
  match problem {
    :unknown_type(name) => "there's no type named {name}"
    :no_conversion(given, wanted) => "{given.spelling()} doesn't convert to {wanted.spelling()}"
    :unknown_function(callee) => match callee.receiver {
      some(receiver) => "{receiver} has no method named {callee.name}"
      none => "there's no function named {callee.name}"
    }
    :refused(function, mismatch) => mismatch_reason(function, mismatch)
    :no_overload => "no overload takes these arguments"
    :ambiguous(rivals) => "it's ambiguous between {rivals.map(overload).join(" and ")}"
    :wrong_result(target, _) => "{overload(target)} returns {returned(target)}"
    :not_open(parent) => "{parent} isn't open"
    :overrides_nothing(written) => "there's no {written.name}{written.parameter_list()} to override"
    :written_twice(a, b) => {
      "{a.name}{a.parameter_list()} and {b.name}{b.parameter_list()} are the same method"
    }
    :overrides_final(method) => "{overload(method)} is final"
    :wrong_override_result(method) => "{overload(method)} has to return {returned(method)}"
    :not_implemented(method) => "it doesn't implement {overload(method)}"
    :other_function(target, was) => "it calls {target.full_name()} in place of {was}"
    :other_default(_, name, was, now) => "parameter {name} gets {now} in place of {was}"
    :other_parameter(target, position, was) => {
      "the value for parameter {was} goes to {target.parameter_name(position)}"
    }
  }
}

fn mismatch_reason(function: Function, mismatch: Mismatch) -> Text {
  match mismatch {
    :too_many => "it has too many arguments"
    :unknown_label(label) => "there's no parameter named {label}"
    :given_twice(position) => "parameter {function.parameter_name(position)} gets two values"
    :left_out(position) => "parameter {function.parameter_name(position)} gets no value"
    :wrong_type(position) => {
      wanted = function.parameters[position].type
      "parameter {function.parameter_name(position)} takes only {wanted.spelling()}"
    }
  }
}

fn overload(function: Function) -> Text { "{function.full_name()}{function.parameter_list()}" }

fn returned(function: Function) -> Text { function.returns?.spelling() else "nothing" }
