// Code that uses a library, and whether it works with a listing. The rest of the program only
// proposes such code. This module alone decides whether it breaks.
part proofs/usage

import ./api { Api, Callee, parameter_types }
import ./calls {
  Argument, Mismatch, is_broadened, is_target, mismatch, resolve, still_takes, takes,
}
import ./hierarchy { Hierarchy }
import ./listing { Function }
import ./redirects { is_redirected }
import ./types { Type }

// Names in code are looked up afresh in each listing.
pub type Code =
  | mention(Text)                          // declares a variable of this type
  | conversion(given: Type, wanted: Type)  // uses a value of one type as another
  | call(Call)
  | heir(Text)  // declares a type that inherits from this one
  | implementation(Implementation)

// If it has a `result`, the code uses what's returned as a value of that type.
pub data Call { callee: Callee, arguments: List<Argument>, result: Type? = none }

// The methods of one name in a type that inherits from `parent`. Each name is checked by itself,
// since the methods of other names can't affect it.
pub data Implementation { parent: Text, name: Text, methods: List<Function> }

pub type Problem =
  | unknown_type(Text)
  | no_conversion(given: Type, wanted: Type)
  | unknown_function(Callee)
  | refused(Function, Mismatch)  // by the only overload
  | no_overload
  | ambiguous(List<Function>)
  | wrong_result(target: Function, wanted: Type)
  | not_open(Text)
  | overrides_nothing(written: Function)
  | written_twice(Function, Function)  // Their parameters have the same types.
  | overrides_final(Function)
  | wrong_override_result(overridden: Function)
  | not_implemented(Function)
  // With these three the call still compiles, but means something else.
  | other_function(target: Function, was: Text)
  | other_default(target: Function, parameter: Text, was: Text, now: Text)
  | other_parameter(target: Function, position: Int, was: Text)

// Whether the call still compiles.
pub fn Problem.is_silent(self) -> Bool {
  self is :other_function(..) | :other_default(..) | :other_parameter(..)
}

// Returns the new overloads that the code runs into.
pub fn Problem.contenders(self) -> List<Function> {
  match self {
    :ambiguous(rivals) => rivals
    :wrong_result(target, _) | :other_default(target, ..) | :other_parameter(target, ..) => [target]
    :other_function(target, _) => [target]
    :overrides_final(method) | :wrong_override_result(method) | :not_implemented(method) => [method]
    :unknown_type(_) | :no_conversion(..) | :unknown_function(_) | :refused(..) | :no_overload => []
    :not_open(_) | :overrides_nothing(_) | :written_twice(..) => []
  }
}

pub type Audience = callers | implementers

// Only `breaks_in` and `default_break` make one, so there's no break without an example.
pub type Break { pub readonly example: Code, pub readonly problem: Problem }

pub fn Break.audience(self) -> Audience {
  match @example {
    :mention(_) | :conversion(_, _) | :call(_) => :callers
    :heir(_) | :implementation(_) => :implementers
  }
}

pub fn Audience.breaks_among(self, breaks: [Break]) -> List<Break> {
  breaks.filter(each => each.audience() == self)
}

// Whether the example gets another default, even if it's shown for a different problem.
pub fn Break.shows_other_default(self, old_api: Api, new_api: Api) -> Bool {
  default_break(@example, old_api, new_api) is not none
}

// The example compiles with the old listing. With the new one it has this problem, which either
// stops it compiling or changes its meaning.
pub spec fn Break.is_real(self, old_api: Api, new_api: Api) -> Bool {
  opaque

  if not (problems(@example, old_api) returns _ and problems(@example, new_api) returns _) {
    return false
  }

  if problems(@example, old_api).size > 0 { return false }
  if problems(@example, new_api).size > 0 { return problems(@example, new_api).has(@problem) }

  :call(call) = @example else return false
  if not (call.target(old_api) returns _ and call.target(new_api) returns _) { return false }
  match @problem {
    :other_function(..) =>
      redirects(call.callee, call.target(old_api), call.target(new_api), old_api, new_api)
    :other_default(..) => gets_other_default(call, call.target(old_api), call.target(new_api))
    :other_parameter(..) => lands_elsewhere(call, call.target(old_api), call.target(new_api))
    else => false
  }
}

// Returns what goes wrong with code that worked with the old listing, once it has the new one.
pub fn breaks_in(code: Code, old_api: Api, new_api: Api) -> List<Break> {
  // Every example works with the old listing, and code that stops compiling is always a break.
  claim if result.size > 0 { problems(code, old_api).size == 0 }
  claim if problems(code, old_api).size == 0 and problems(code, new_api).size > 0 {
    result.size > 0
  }

  // An example that still compiles is a call whose meaning has changed.
  claim every found in result {
    found.example == code
      and (problems(code, new_api).has(found.problem)
        or found.problem is :other_function(..) | :other_default(..) | :other_parameter(..))
  }

  // A call that compiles with both is a break exactly when its meaning has changed.
  claim if code is :call(call)
      and problems(code, old_api).size + problems(code, new_api).size == 0 {
    (was, now) = (call.target(old_api), call.target(new_api))
    (result.size > 0)
      == (is_redirected(call.callee, was, now, old_api, new_api)
        or gets_other_default(call, was, now)
        or lands_elsewhere(call, was, now))
  }

  claim every found in result { found.is_real(old_api, new_api) }

  if not problems(code, old_api).is_empty() { return [] }
  var found = problems(code, new_api)
  if found.is_empty() and code is :call(call) {
    (was, now) = (call.target(old_api), call.target(new_api))
    if is_redirected(call.callee, was, now, old_api, new_api) {
      found.push(:other_function(now, was.full_name()))
    } else if drift(call, was, now) is [problem, ..] {
      found.push(problem)
    }
  }

  found.map(problem => Break { example: code, problem })
}

// Returns a break if the code is a call that silently gets another default. `breaks_in` gives only
// a call's first change of meaning, which may be a different one.
pub fn default_break(code: Code, old_api: Api, new_api: Api) -> Break? {
  claim if result is some(found) {
    found.example == code
      and found.problem is :other_default(..)
      and problems(code, old_api).size == 0
      and problems(code, new_api).size == 0
  }

  claim if code is :call(call)
      and problems(code, old_api).size + problems(code, new_api).size == 0 {
    (result is not none) == gets_other_default(call, call.target(old_api), call.target(new_api))
  }

  claim if result is some(found) { found.is_real(old_api, new_api) }

  :call(call) = code else return none
  if not problems(code, old_api).is_empty() or not problems(code, new_api).is_empty() {
    return none
  }

  drifted = drift(call, call.target(old_api), call.target(new_api))
  Break { example: code, problem: try drifted.first_where(each => each is :other_default(..)) }
}

// Returns the reasons that the code doesn't compile.
pub fn problems(code: Code, api: Api) -> List<Problem> {
  claim if code is :conversion(given, wanted) {
    (result.size == 0) == api.types.is_convertible(given, wanted)
  }

  claim if code is :call(call) { (result.size == 0) == call.compiles(api) }

  if code is :call(call) and api.overloads(call.callee).is_empty() {
    return [:unknown_function(call.callee)]
  }

  if code.types().first_where(each => not api.types.knows(each)) is some(unknown) {
    return [:unknown_type(unknown.core() else panic("every listing knows `none`"))]
  }

  match code {
    :mention(_) => []
    :conversion(given, wanted) => {
      if api.types.converts(given, wanted) { [] } else { [:no_conversion(given, wanted)] }
    }
    :call(call) => if call.problem(api) is some(problem) { [problem] } else { [] }
    :heir(parent) => if api.types.is_open(parent) { [] } else { [:not_open(parent)] }
    :implementation(implementation) => implementation.problems(api)
  }
}

fn Implementation.problems(self, api: Api) -> List<Problem> {
  if not api.types.is_open(@parent) { return [:not_open(@parent)] }

  inherited = api.overloads(Callee { receiver: @parent, name: @name })
  inherited_types = inherited.map(method => parameter_types(method, api.types))
  var found = List<Problem>(), is_overridden = List.filled(inherited.size, false)
  written_types = @methods.map(method => parameter_types(method, api.types))
  for at, written in @methods {
    index = inherited_types.find(written_types[at]) else {
      found.push(:overrides_nothing(written))
      continue
    }

    if written_types[..at].find(written_types[at]) is some(twin) {
      found.push(:written_twice(@methods[twin], written))
    }

    is_overridden[index] = true
    if override_problem(written, inherited[index], api) is some(problem) { found.push(problem) }
  }

  for index, method in inherited {
    if method.role == :required and not is_overridden[index] {
      found.push(:not_implemented(method))
    }
  }

  found
}

fn override_problem(written: Function, overridden: Function, api: Api) -> Problem? {
  if overridden.role == :final { return :overrides_final(overridden) }
  result_fits = match (written.returns, overridden.returns) {
    (some(given), some(wanted)) => api.types.converts(given, wanted)
    (none, none) => true
    else => false
  }

  if result_fits { none } else { :wrong_override_result(overridden) }
}

// It has a target, whose result can be used as the call uses it.
spec fn Call.compiles(self, api: Api) -> Bool {
  any index, function in api.listed(@callee) {
    is_target(api.listed(@callee), index, @arguments, api.types)
      and if @result is some(wanted) {
        function.returns is some(returned) and api.types.is_convertible(returned, wanted)
      }
  }
}

fn Call.problem(self, api: Api) -> Problem? {
  claim (result is none) == @compiles(api)

  overloads = api.overloads(@callee)
  match resolve(overloads, @arguments, api.types) {
    :no_target => match overloads {
      [only] => :refused(only, mismatch(only, @arguments, api.types) else panic("it's no target"))
      else => :no_overload
    }
    :ambiguous(rivals) => :ambiguous(rivals.map(index => overloads[index]))
    :target(index) => {
      if @can_use_result_of(overloads[index], api.types) { return none }
      :wrong_result(overloads[index], try @result)
    }
  }
}

fn Call.can_use_result_of(self, target: Function, types: Hierarchy) -> Bool {
  wanted = @result else return true
  target.returns is some(returned) and types.converts(returned, wanted)
}

fn Call.target(self, api: Api) -> Function {
  claim every index, function in api.listed(@callee) {
    if is_target(api.listed(@callee), index, @arguments, api.types) { result == function }
  }

  overloads = api.overloads(@callee)
  :target(index) = resolve(overloads, @arguments, api.types) else panic("the call compiles")
  overloads[index]
}

// Whether a call that went to `was` would compile and keep its meaning with just these overloads.
pub fn Call.works_as_before(self, was: Function, overloads: [Function], types: Hierarchy) -> Bool {
  :target(index) = resolve(overloads, @arguments, types) else return false
  @can_use_result_of(overloads[index], types) and drift(self, was, overloads[index]).is_empty()
}

spec fn redirects(
  callee: Callee,
  was: Function,
  now: Function,
  old_api: Api,
  new_api: Api,
) -> Bool {
  is_redirected(callee, was, now, old_api, new_api) returns _
    and is_redirected(callee, was, now, old_api, new_api)
}

// NOTES.md's rule for when the parameter at `a` in one target is the one at `b` in the other.
spec fn is_same_parameter(was: Function, a: Int, now: Function, b: Int) -> Bool {
  match (was.parameters[a].label, now.parameters[b].label) {
    (some(name), some(other)) => name == other
    (some(name), none) => a == b and now.position_of(name) is none
    (none, some(name)) => a == b and was.position_of(name) is none
    (none, none) => a == b
  }
}

// Whether the call leaves out the parameter at `a`, and the two targets fill it in differently.
spec fn is_filled_differently(call: Call, was: Function, a: Int, now: Function) -> Bool {
  positional = call.arguments.count(argument => argument.label is none)
  parameter = was.parameters[a]
  (parameter.label is none or not call.arguments.any(argument => argument.label == parameter.label))
    and any b in 0..now.parameters.size {
      is_same_parameter(was, a, now, b)
        and min(a, b) >= positional
        and (parameter.default, now.parameters[b].default) is (some(before), some(after))
        and not before.is_same_as(after)
    }
}

spec fn gets_other_default(call: Call, was: Function, now: Function) -> Bool {
  any a in 0..was.parameters.size { is_filled_differently(call, was, a, now) }
}

// Whether the parameter at `a` has changed places, and the call passes an argument by position to
// its old place or its new one.
spec fn is_displaced(call: Call, was: Function, a: Int, now: Function) -> Bool {
  positional = call.arguments.count(argument => argument.label is none)
  any b in 0..now.parameters.size {
    is_same_parameter(was, a, now, b) and a != b and min(a, b) < positional
  }
}

spec fn lands_elsewhere(call: Call, was: Function, now: Function) -> Bool {
  any a in 0..was.parameters.size { is_displaced(call, was, a, now) }
}

// Returns a problem for each parameter that both targets have, but that gets another value.
fn drift(call: Call, was: Function, now: Function) -> List<Problem> {
  // No change of meaning is missed, whether or not its parameter has a name, and none is made up.
  claim result.any(problem => problem is :other_default(..)) == gets_other_default(call, was, now)
  claim result.any(problem => problem is :other_parameter(..)) == lands_elsewhere(call, was, now)

  claim if was == now { result.size == 0 }
  claim every problem in result { problem is :other_default(..) | :other_parameter(..) }

  positional = call.arguments.count(argument => argument.label is none)
  var found = List<Problem>()
  for old_position, parameter in was.parameters {
    new_position = was.position_in(now, old_position) else continue
    position = min(old_position, new_position)
    if position < positional {
      if old_position != new_position {
        found.push(:other_parameter(now, position, was.parameter_name(position)))
      }

      continue
    }

    if parameter.label is some(name) and call.arguments.any(each => each.label == name) { continue }
    if (parameter.default, now.parameters[new_position].default) is (some(a), some(b))
        and not a.is_same_as(b) {
      found.push(:other_default(now, was.parameter_name(old_position), a.spelling, b.spelling))
    }
  }

  found
}

// Returns the types that the code spells out. Those in an override are checked with that method.
fn Code.types(self) -> List<Type> {
  match self {
    :mention(name) | :heir(name) => [:named(name)]
    :implementation(implementation) => [:named(implementation.parent)]
    :conversion(given, wanted) => [given, wanted]
    :call(call) => {
      var spelled = List<Type>()
      if call.callee.receiver is some(receiver) { spelled.push(:named(receiver)) }
      for argument in call.arguments { spelled.push(argument.type) }
      if call.result is some(result) { spelled.push(result) }
      spelled
    }
  }
}
