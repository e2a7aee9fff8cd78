// Helpers that the other tests share.
import ./api { Api }
import ./calls { Argument }
import ./changes { Change }
import ./model { Harm, Passed, every_kind }
import ./parser
import ./types { Type }
import ./usage { Audience, Break, Problem }
import ./versions { Versions }

// Reads a type in the listing notation, or `none`.
pub fn spelled(text: Str) -> Type {
  if text == "none" { :none_literal } else { parser.parse("alias T = {text}").aliases[0].target }
}

// Reads arguments such as `Circle, by: Int`.
pub fn arguments_in(text: Str) -> List<Argument> {
  if text.is_empty() { return [] }
  text.split(',').list().map(part => match part.trim().cut(':') {
    (label, some(written)) => Argument { label, type: spelled(written.trim()) }
    (written, none) => Argument { type: spelled(written) }
  })
}

pub fn versions_of(old_text: Str, new_text: Str) -> Versions {
  Versions.of(Api.read(old_text), Api.read(new_text))
}

// Returns a line for each change, which starts with whom it breaks.
pub fn verdicts(changes: [Change]) -> List<Text> {
  changes.map(change => {
    broken = Audience.all.filter(each => not change.breaks_for(each).is_empty())
    verdict = if broken.is_empty() { "harmless" } else { broken.map(each => each.name).join(", ") }
    "[{verdict}] {change.description()}"
  })
}

// Returns an example's arguments as the plain model has them.
pub fn modeled_call(found: Break) -> List<Passed> {
  :call(call) = found.example else panic("only calls can break here")
  call.arguments.map(argument => {
    kind = every_kind().first_where(each => each.written() == argument.type.spelling())
    expect kind is not none or argument.type == :none_literal
    Passed { label: argument.label, kind }
  })
}

pub fn harm_of(problem: Problem) -> Harm {
  match problem {
    :unknown_function(_) | :refused(..) | :no_overload => :no_target
    :ambiguous(_) => :ambiguous
    :wrong_result(..) => :wrong_result
    :other_default(..) | :other_parameter(..) => :other_meaning
    else => panic("only calls can break here")
  }
}
