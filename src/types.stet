// The types that a listing, or code that uses it, can spell.

pub type Type =
  | named(Text)
  | list(Type)
  | optional(Type)
  | none_literal  // the type of the argument `none`, which no listing can spell

// Every type that isn't optional converts to this one.
pub const any_type = "Any"

pub const built_in_types: List<Text> = [any_type, "Bool", "Float", "Int", "Text"]

// The notation's limit on lists inside lists. The search for calls tries each level both with and
// without a `?`, so its work doubles with every level.
pub const max_list_depth = 8

// Returns the optional form of a type. One that's optional already stays as it is.
pub fn Type.or_none(take self) -> Type {
  if self is :optional(_) { self } else { :optional(self) }
}

pub fn Type.spelling(self) -> Text {
  match self {
    :named(name) => name
    :list(item) => "[{item.spelling()}]"
    :optional(inner) => "{inner.spelling()}?"
    :none_literal => "none"
  }
}

// Returns the name inside the brackets and question marks, or none for the type of `none`.
pub fn Type.core(self) -> Text? {
  claim result == core_of(self)

  match self {
    :named(name) => name
    :list(inner) | :optional(inner) => inner.core()
    :none_literal => none
  }
}

// Puts another type in the place of the core.
pub fn Type.with_core(self, core: Type) -> Type {
  claim result == substituted(self, core)

  match self {
    :named(_) => copy core
    :list(item) => :list(item.with_core(core))
    :optional(inner) => inner.with_core(core).or_none()
    :none_literal => self
  }
}

pub fn Type.list_depth(self) -> Int {
  match self {
    :named(_) | :none_literal => 0
    :list(item) => 1 + item.list_depth()
    :optional(inner) => inner.list_depth()
  }
}

// Returns the types that these names make, with brackets or a `?` wherever a shape has them.
pub fn built_like(shapes: [Type], names: [Text]) -> List<Type> {
  var built = names.map(name => Type.named(name))
  items = shapes.filter_map(shape => match shape {
    :list(item) | :optional(:list(item)) => some(copy item)
    else => none
  })

  if not items.is_empty() {
    built.append(built_like(items, names).map(item => Type.list(item)))
  }

  if shapes.any(shape => shape is :optional(_)) {
    built.append(built.map(each => Type.optional(each)))
  }

  built
}

pub spec fn core_of(written: Type) -> Text? {
  match written {
    :named(name) => name
    :list(inner) | :optional(inner) => core_of(inner)
    :none_literal => none
  }
}

pub spec fn substituted(written: Type, core: Type) -> Type {
  match written {
    :named(_) => core
    :list(item) => :list(substituted(item, core))
    :optional(inner) => match substituted(inner, core) {
      :optional(same) => :optional(same)
      other => :optional(other)
    }
    :none_literal => written
  }
}
