// Helpers that the other tests share.
import ./parser
import ./types { Type }

// Reads a type in the listing notation, or `none`.
pub fn spelled(text: Str) -> Type {
  if text == "none" { :none_literal } else { parser.parse("alias T = {text}").aliases[0].target }
}
