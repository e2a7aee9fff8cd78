// The types that a listing, or code that uses it, can spell.

pub type Type =
  | named(Text)
  | list(Type)
  | optional(Type)
  | none_literal  // the type of the argument `none`, which no listing can spell

// Every type that isn't optional converts to this one.
pub const any_type = "Any"

pub const built_in_types: List<Text> = [any_type, "Bool", "Float", "Int", "Text"]

// The notation's limit on lists inside lists. The search for calls tries each level both with and
// without a `?`, so its work doubles with every level.
pub const max_list_depth = 8

// Returns the optional form of a type. One that's optional already stays as it is.
pub fn Type.or_none(take self) -> Type {
  if self is :optional(_) { self } else { :optional(self) }
}

pub fn Type.spelling(self) -> Text {
  match self {
    :named(name) => name
    :list(item) => "[{item.spelling()}]"
    :optional(inner) => "{inner.spelling()}?"
    :none_literal => "none"
  }
}
