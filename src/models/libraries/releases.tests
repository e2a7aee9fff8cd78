// Random libraries, and the edits that make their next releases. They use few names, so that
// declarations compete.
import random { Rng }
import ../overloads/worlds { pick, random_layers }
import ./libraries {
  Body, Class, Declaration, Input, Library, Mention, Routine, last_part, modules, path,
}
import ./views { View, view_of }

// Some of these are names that the printed examples would like to use for themselves.
const type_names: List<Text> = ["A", "B", "Example", "Return", "F", "None"]
const function_names: List<Text> = ["f", "f", "f", "f", "example", "A"]

// With `overloads`, there's one module and no aliases, so that overloads and parents meet often.
pub type Focus = names | overloads

// Replaces the declaration at an index, or only adds some.
pub data Edit { at: Int?, added: List<Declaration> }

// Each edit has to have an index of its own.
pub fn edited(library: Library, edits: [Edit]) -> Library {
  var declarations = List<Declaration>()
  for index, declaration in library.declarations {
    if edits.all(each => each.at != index) { declarations.push(declaration) }
  }

  Library { declarations: declarations + edits.flat_map(each => each.added) }
}

pub fn is_valid(library: Library) -> Bool {
  _ = view_of(library) catch _ { return false }
  true
}

// It has no mistakes.
pub fn random_library(focus: Focus, edit rng: Rng) -> Library {
  var library = Library {
    declarations: type_names[..4].map(name => Declaration {
      module: if focus == :names { random_module(edit rng) } else { "" },
      body: :class(Class { name, is_open: rng.chance(0.5) }),
    }),
  }

  var editor = Editor.new(library, edit rng)
  library.declarations.push(Declaration { module: "", body: :function(editor.routine()) })
  if not is_valid(library) { _ = library.declarations.pop() }

  for _ in 0..8 + rng.below(16) {
    next = edited(library, [random_edit(library, focus, edit rng)])
    if is_valid(next) { library = next }
  }

  library
}

// Types with several parents each, many of which list the same method. It may have a mistake.
pub fn random_lattice(edit rng: Rng) -> Library {
  var names = List.filled_by(8, index => "T{index}")
  rng.shuffle(edit names)
  var library = Library { declarations: [] }
  for index, name in names {
    var class = Class { name, parents: names[..index].filter(_ => rng.chance(0.35)) }
    if rng.chance(if class.parents.is_empty() { 0.9 } else { 0.4 }) {
      input = Input { label: "x", type: Mention { name: "Int" }, default: rng.below(8) / 7 }
      modifier = pick(["", "required ", "final "], edit rng)
      class.methods.push(Routine { name: "f", inputs: [input], returns: none, modifier })
    }

    library.declarations.push(Declaration { module: "", body: :class(class) })
  }

  library
}

// Returns edits that leave the library with no mistakes.
pub fn random_release(library: Library, focus: Focus, count: Int, edit rng: Rng) -> List<Edit> {
  var edits = List<Edit>()
  while edits.size < count {
    next = random_edit(library, focus, edit rng)
    if next.at is not none and edits.any(other => other.at == next.at) { continue }
    if is_valid(edited(library, edits + [next])) { edits.push(next) }
  }

  edits
}

// It may leave the library with a mistake.
pub fn random_edit(library: Library, focus: Focus, edit rng: Rng) -> Edit {
  var editor = Editor.new(library, edit rng)
  if library.declarations.is_empty() or (focus == :names and rng.chance(0.25)) {
    return Edit { at: none, added: [editor.declaration()] }
  }

  at = rng.below(library.declarations.size)
  declaration = library.declarations[at]
  match (rng.below(12), declaration.body) {
    (0, _) if focus == :names => Edit { at, added: [] }
    (1, _) if focus == :names => Edit { at, added: moved(declaration, edit rng) }
    (_, :class(class)) if focus == :overloads => {
      Edit { at, added: [Declaration { ..declaration, body: :class(editor.changed_class(class)) }] }
    }
    (0..=6, :function(routine)) => Edit {
      at: none,
      added: [Declaration { ..declaration, body: :function(editor.altered(routine)) }],
    }
    (_, body) => Edit { at, added: [Declaration { ..declaration, body: editor.changed(body) }] }
  }
}

// Returns the declaration in another module, and usually something that keeps its old name.
fn moved(declaration: Declaration, edit rng: Rng) -> List<Declaration> {
  module = pick(modules.filter(each => each != declaration.module), edit rng)
  var added: List<Declaration> = [Declaration { ..declaration, module }]
  name = declaration.name() else return added
  trace_left: Body = match rng.below(5) {
    0 => return added
    1 if module != "" => :wildcard(module)
    2 if declaration.body is :class(_) => :alias(name, Mention { name: path(module, name) })
    else => :export(name, path(module, name))
  }

  added + [Declaration { ..declaration, body: trace_left }]
}

fn random_module(edit rng: Rng) -> Text {
  if rng.chance(0.6) { "" } else { pick(modules, edit rng) }
}

// Writes declarations that mostly mention what's in a library.
type Editor { view: View, rng: Rng }

fn Editor.new(library: Library, edit rng: Rng) -> Editor {
  Editor { view: view_of(library), rng: random.new(rng.next()) }
}

fn Editor.declaration(edit self) -> Declaration {
  body: Body = match @rng.below(10) {
    0 => :class(Class { name: pick(type_names, edit @rng), parents: [@type_name()] })
    1 | 2 => :alias(pick(type_names, edit @rng), @mention())
    3 => @export()
    4 => :wildcard(pick(modules[1..], edit @rng))
    else => :function(@routine())
  }

  Declaration { module: random_module(edit @rng), body }
}

fn Editor.export(edit self) -> Body {
  is_type = @view.functions.is_empty() or @rng.chance(0.5)
  target = if is_type { @type_name() } else { pick(@view.functions.keys(), edit @rng) }
  other_name = pick(if is_type { type_names } else { function_names }, edit @rng)
  is_renamed = @rng.chance(0.5) or target is "Any" | "Int"
  :export(if is_renamed { other_name } else { last_part(target) }, target)
}

fn Editor.changed(edit self, body: Body) -> Body {
  match body {
    :function(routine) => :function(@altered(routine))
    :class(class) if @rng.chance(0.08) => :alias(class.name, @mention())
    :class(class) => :class(@changed_class(class))
    :alias(name, _) | :export(name, _) if @rng.chance(0.3) => :class(Class { name })
    :alias(name, _) => :alias(name, @mention())
    :export(name, _) => match @export() {
      :export(_, target) => :export(name, target)
      other => other
    }
    :wildcard(_) => :wildcard(pick(modules[1..], edit @rng))
  }
}

fn Editor.changed_class(edit self, take class: Class) -> Class {
  at = @rng.below(max(class.methods.size, 1))
  match @rng.below(12) {
    0 => class.is_open = not class.is_open
    1 => _ = class.parents.pop()
    2..=6 => class.parents.push(@type_name())
    7 if at < class.methods.size => _ = class.methods.remove(at)
    8 | 9 if at < class.methods.size => class.methods[at] = @method(class.methods[at])
    else => {
      known = @view.methods.flat_map(members => members.map(member => member.routine))
      like = @rng.choice(known) else @routine()
      class.methods.push(@method(like))
    }
  }

  class
}

fn Editor.method(edit self, like: Routine) -> Routine {
  if @rng.chance(0.5) { return @altered(like) }
  Routine { ..like, modifier: pick(["", "required ", "final "], edit @rng) }
}

fn Editor.routine(edit self) -> Routine {
  var routine = Routine { name: pick(function_names, edit @rng), inputs: [], returns: @mention() }
  for _ in 0..=@rng.below(2) { routine.inputs.push(@input(routine.inputs)) }
  routine
}

fn Editor.altered(edit self, take routine: Routine) -> Routine {
  if routine.inputs.is_empty() { return Routine { ..routine, inputs: [@input([])] } }
  at = @rng.below(routine.inputs.size)
  fresh = @input(routine.inputs)
  match @rng.below(12) {
    0 => _ = routine.inputs.remove(at)
    1 if routine.inputs.size < 2 => routine.inputs.insert(@rng.below(2), fresh)
    2 => routine.inputs.reverse()
    3 => routine.inputs[at].label = fresh.label
    4 | 5 => routine.inputs[at].default = fresh.default
    6 => routine.returns = if @rng.chance(0.2) { none } else { fresh.type }
    7 => routine.inputs[at].type = fresh.type
    else => routine.inputs[at].type.name = fresh.type.name
  }

  routine
}

fn Editor.input(edit self, others: [Input]) -> Input {
  label = pick(["x", "y", "z"], edit @rng)
  Input {
    label: if others.any(other => other.label == label) { none } else { label },
    type: @mention(),
    default: if @rng.chance(0.5) { @rng.below(2) } else { none },
  }
}

fn Editor.mention(edit self) -> Mention {
  Mention { name: @type_name(), layers: random_layers(edit @rng) }
}

// Without its module, a name may stand for another type, or for none.
fn Editor.type_name(edit self) -> Text {
  name = pick(@view.types.keys().filter(each => each is not "Bool" | "Float" | "Text"), edit @rng)
  if @rng.chance(0.2) { last_part(name) } else { name }
}
