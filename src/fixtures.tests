// Helpers that the other tests share.
import ./calls { Argument }
import ./parser
import ./types { Type }

// Reads a type in the listing notation, or `none`.
pub fn spelled(text: Str) -> Type {
  if text == "none" { :none_literal } else { parser.parse("alias T = {text}").aliases[0].target }
}

// Reads arguments such as `Circle, by: Int`.
pub fn arguments_in(text: Str) -> List<Argument> {
  if text.is_empty() { return [] }
  text.split(',').list().map(part => match part.trim().cut(':') {
    (label, some(written)) => Argument { label, type: spelled(written.trim()) }
    (written, none) => Argument { type: spelled(written) }
  })
}
