// A listing as it was written. Each declaration has its full name, such as `geo.Circle`, but the
// names that it mentions haven't been looked up. `at` is always a byte offset in the listing.
import ./defaults { Default }
import ./types { Type }

pub data Listing {
  modules: Set<Text> = Set(),
  functions: List<Function> = [],
  types: List<TypeDeclaration> = [],
  aliases: List<Alias> = [],
  exports: List<Export> = [],
  wildcards: List<Wildcard> = [],
}

pub data Parameter {
  label: Text?,  // none if it can only be passed by position
  type: Type,
  default: Default?,
}

// What a method asks of implementers. A function outside a type is always `provided`.
pub type Role = required | provided | final

pub type Function {
  pub scope: Text,  // the module or the type that declares it
  pub name: Text,
  pub readonly parameters: List<Parameter> = [],
  pub returns: Type? = none,
  pub role: Role,
  pub at: Size,
}
  // No two parameters share a name.
  claim every b, second in @parameters {
    every a in 0..b { second.label is none or @parameters[a].label != second.label }
  }

pub data TypeDeclaration {
  name: Text,
  is_open: Bool,
  parents: List<Text>,
  methods: List<Function>,
  at: Size,
}

pub data Alias { name: Text, target: Type, at: Size }
pub data Export { name: Text, target: Text, at: Size }

// Re-exports everything in the module `source` from the module `into`.
pub data Wildcard { into: Text, source: Text, at: Size }

// Why a listing is refused.
pub data Mistake { at: Size, message: Text }

// The top level is the scope "".
pub fn qualified(scope: Str, name: Str) -> Text {
  if scope.is_empty() { name } else { "{scope}.{name}" }
}

pub fn scope_of(full_name: Str) -> Str {
  (scope, name) = full_name.cut_last('.')
  if name is none { "" } else { scope }
}

pub fn short_name(full_name: Str) -> Str { full_name.cut_last('.').1 else full_name }

// It has no parameters or result yet.
pub fn Function.new(scope: Str, name: Str, role: Role, at: Size) -> Function {
  Function { scope, name, role, at }
}

// Returns false if the parameter's name is taken.
pub fn Function.add_parameter(edit self, take parameter: Parameter) -> Bool {
  if parameter.label is some(label) and @position_of(label) is not none { return false }
  @parameters.push(parameter)
  true
}

pub fn Function.set_type(edit self, position: Int, take written: Type) {
  @parameters[position].type = written
}

pub fn Function.mark_as_float(edit self, position: Int) {
  if edit @parameters[position].default is some(default) { default.is_float = true }
}

pub fn Function.full_name(self) -> Text { qualified(@scope, @name) }

// Returns the types of its parameters and its result.
pub fn Function.mentioned_types(self) -> List<Type> {
  var mentioned = @parameters.map(parameter => parameter.type)
  if @returns is some(returned) { mentioned.push(returned) }
  mentioned
}

// Whether both have the same default, or neither has one.
pub fn Parameter.has_default_of(self, other: Parameter) -> Bool {
  match (@default, other.default) {
    (some(ours), some(theirs)) => ours.is_same_as(theirs)
    (ours, theirs) => ours is none and theirs is none
  }
}

// Whether their parameters are written alike, apart from how a default's number is spelled.
pub fn Function.has_parameters_of(self, other: Function) -> Bool {
  claim if self == other { result }

  if @parameters.size != other.parameters.size { return false }
  for position, ours in @parameters {
    theirs = other.parameters[position]
    if ours.label != theirs.label or ours.type != theirs.type or not ours.has_default_of(theirs) {
      return false
    }
  }

  true
}

pub fn Parameter.spelling(self) -> Text {
  default = if @default is some(value) { " = {value.spelling}" } else { "" }
  "{@label else "_"}: {@type.spelling()}{default}"
}

// Returns what follows the name in a declaration, such as `(by: Float) -> Shape`.
pub fn Function.signature(self) -> Text {
  returns = if @returns is some(returned) { " -> {returned.spelling()}" } else { "" }
  "({@parameters.map(parameter => parameter.spelling()).join(", ")}){returns}"
}

pub fn Function.position_of(self, label: Str) -> Int? {
  @parameters.find_where(parameter => parameter.label is some(own) and own == label)
}

// Returns where `other` has the parameter that's at `position` here. A parameter is followed by its
// label. Two that are left over at the same position are the same one if either has no label.
pub fn Function.position_in(self, other: Function, position: Int) -> Int? {
  label = @parameters[position].label
  in_its_place: read Parameter? = other.parameters.get(position)
  if in_its_place is some(same) and same.label == label { return position }
  if label is some(name) and other.position_of(name) is some(moved) { return moved }

  their_name = (try in_its_place).label else return position
  if label is none and @position_of(their_name) is none { position } else { none }
}

// A parameter with no label goes by its number, counted from 1.
pub fn Function.parameter_name(self, position: Int) -> Text {
  @parameters[position].label else "{position + 1}"
}

// Tells an overload from the others of its name, as in `(Shape, Int?)`.
pub fn Function.parameter_list(self) -> Text {
  "({@parameters.map(parameter => parameter.type.spelling()).join(", ")})"
}
