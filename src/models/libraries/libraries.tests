// Whole libraries as plain values, with modules, aliases, re-exports and methods.
import ../overloads/worlds { Layers, wrapped }

// A type as it's spelled.
pub data Mention { name: Text, layers: Layers = [false] }

pub data Input { label: Text?, type: Mention, default: Int? }
pub data Routine { name: Text, inputs: List<Input>, returns: Mention?, modifier: Text = "" }

pub data Class {
  name: Text,
  is_open: Bool = false,
  parents: List<Text> = [],
  methods: List<Routine> = [],
}

pub type Body =
  | function(Routine)
  | class(Class)
  | alias(name: Text, target: Mention)
  | export(name: Text, target: Text)
  | wildcard(source: Text)

pub data Declaration { module: Text, body: Body }
pub data Library { declarations: List<Declaration> }

// The first is the top level.
pub const modules: List<Text> = ["", "a", "a.b"]

pub fn path(module: Str, name: Str) -> Text {
  if module == "" { name } else { "{module}.{name}" }
}

pub fn last_part(full_name: Str) -> Text { full_name.split('.').last() else "" }

// A wildcard has no name.
pub fn Declaration.name(self) -> Text? {
  match @body {
    :function(routine) => routine.name
    :class(class) => class.name
    :alias(name, _) | :export(name, _) => name
    :wildcard(_) => none
  }
}

pub fn Declaration.full_name(self) -> Text? { path(@module, try @name()) }

pub fn Mention.written(self) -> Text { wrapped(@name, @layers) }

fn Routine.written(self) -> Text {
  inputs = @inputs.map(input => {
    default = if input.default is some(value) { " = {value}" } else { "" }
    "{input.label else "_"}: {input.type.written()}{default}"
  })

  returns = if @returns is some(mention) { " -> {mention.written()}" } else { "" }
  "{@modifier}fn {@name}({inputs.join(", ")}){returns}"
}

fn Class.written(self) -> Text {
  var text = "{if @is_open { "open " } else { "" }}type {@name}"
  if not @parents.is_empty() { text.add(": {@parents.join(", ")}") }
  if not @methods.is_empty() {
    text.add(" \{ {@methods.map(method => method.written()).join("  ")} }")
  }

  text
}

fn Body.written(self) -> Text {
  match self {
    :function(routine) => routine.written()
    :class(class) => class.written()
    :alias(name, target) => "alias {name} = {target.written()}"
    :export(name, target) if name == last_part(target) => "export {target}"
    :export(name, target) => "export {target} as {name}"
    :wildcard(source) => "export {source}.*"
  }
}

pub fn Library.written(self) -> Text {
  var text = ""
  for module in modules {
    if module != "" { text.add("module {module}\n") }
    for declaration in @declarations {
      if declaration.module == module { text.add("{declaration.body.written()}\n") }
    }
  }

  text
}
