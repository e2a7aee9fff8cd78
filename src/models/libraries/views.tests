// A slow, plain version of the rules for names. It uses none of the program, and works the
// other way round: from each name back to its declarations.
import ../overloads/rules { inherits }
import ../overloads/worlds { Overload, PlainType, Slot, World }
import ./libraries { Declaration, Library, Mention, Routine, last_part, modules, path }

// A plain type's base is an index in this list, or past it for the library's own types.
const built_in: List<Text> = ["Any", "Bool", "Float", "Int", "Text"]

// The library has a mistake in it.
pub type Invalid {}

// A function or a method, with full names in its `routine` and their meanings in its `overload`.
// A function's `origin` is the full name that it's declared by.
pub data Member { routine: Routine, overload: Overload, origin: Text = "" }

// All that code outside a library can reach.
pub data View {
  types: Map<Text, PlainType> = Map(),
  parents: List<List<Int>> = [],
  open: Set<Int> = Set(),
  functions: Map<Text, List<Member>> = Map(),
  targets: Map<Text, List<Text>> = Map(),  // the function names that each one re-exports
  methods: List<List<Member>> = [],        // by base, including inherited ones
}

pub fn View.type_of(self, mention: Mention) -> PlainType? {
  meaning = try @types.get(mention.name)
  var layers = copy mention.layers
  innermost = layers.pop() else panic("a type has a layer")
  PlainType {
    base: meaning.base,
    layers: layers + [innermost or meaning.layers[0]] + meaning.layers[1..],
  }
}

// Returns none for a list, an optional or an unknown name.
pub fn View.base(self, name: Str) -> Int? {
  type = try @types.get(name)
  if type.layers == [false] { type.base } else { none }
}

pub fn View.overload(self, routine: Routine) -> Overload? {
  var overload = Overload { slots: [], returns: none, modifier: routine.modifier }
  for input in routine.inputs {
    type = try @type_of(input.type)
    overload.slots.push(Slot { label: input.label, type, default: input.default })
  }

  if routine.returns is some(mention) { overload.returns = some(try @type_of(mention)) }
  overload
}

pub fn View.world(self, members: [Member]) -> World {
  World { parents: @parents, overloads: members.map(member => member.overload) }
}

pub fn view_of(library: Library) -> View {
  var view = View {}
  for base, name in built_in { view.types[name] = PlainType { base } }

  names = Set.of(library.declarations.filter_map(declaration => declaration.name()))
  full_names = modules.flat_map(module => names.map(name => path(module, name)))
  for name in full_names {
    if not origins(library, name, :types).is_empty() { view.types[name] = meaning(library, name) }
  }

  view.add_classes(library)
  for name in full_names {
    members = origins(library, name, :functions).map(index => {
      declaration = library.declarations[index]
      :function(routine) = declaration.body else panic("it's a function")
      origin = path(declaration.module, routine.name)
      Member { ..view.member(routine, declaration.module), origin }
    })

    if Set.of(members.map(member => (member.origin, types_of(member)))).size < members.size {
      fail Invalid {}
    }

    if not members.is_empty() { view.functions[name] = members }
  }

  for name in view.functions.keys() {
    view.targets[name] = targets_of(library, name).filter(target => view.functions.has(target))
  }

  for declaration in library.declarations {
    :export(_, target) = declaration.body else continue
    if not view.types.has(target) and not view.functions.has(target) { fail Invalid {} }
  }

  view
}

fn targets_of(library: Library, name: Text) -> List<Text> {
  library.declarations.filter_map(declaration => {
    if path(declaration.module, declaration.name() else last_part(name)) != name { return none }
    match declaration.body {
      :export(_, target) => some(copy target)
      :wildcard(source) => some(path(source, last_part(name)))
      else => none
    }
  })
}

type Space = types | functions

// Returns the indexes of the declarations that a full name leads to. A built-in type's is negative.
fn origins(library: Library, name: Text, space: Space, visited: [Text] = []) -> List<Int> {
  if visited.has(name) { return [] }
  if space == :types and built_in.find(name) is some(base) { return [base - built_in.size] }

  var own = List<Int>(), exported = List<Text>(), from_wildcards = List<Text>()
  for index, declaration in library.declarations {
    if path(declaration.module, declaration.name() else last_part(name)) != name { continue }
    match declaration.body {
      :function(_) => if space == :functions { own.push(index) }
      :class(_) | :alias(..) => if space == :types { own.push(index) }
      :export(_, target) => exported.push(target)
      :wildcard(source) => from_wildcards.push(path(source, last_part(name)))
    }
  }

  if space == :functions or own.is_empty() { exported.append(from_wildcards) }
  further = exported.flat_map(target => origins(library, target, space, visited + [name]))
  Set.of(own + further).keys()
}

fn full_name(library: Library, name: Text, module: Str) -> Text {
  is_local = not name.has('.') and not origins(library, path(module, name), :types).is_empty()
  if is_local { path(module, name) } else { name }
}

fn meaning(library: Library, name: Text, visited: [Text] = []) -> PlainType {
  [index] = origins(library, name, :types) else fail Invalid {}
  if visited.has(name) { fail Invalid {} }

  some(Declaration { module, body: :alias(_, target) }) = library.declarations.get(index)
    else return PlainType { base: built_in.size + index }
  type = meaning(library, full_name(library, target.name, module), visited + [name])
  View { types: Map.of_pairs([(target.name, type)]) }.type_of(target)
    else panic("it's the only name")
}

fn View.qualified(self, mention: Mention, module: Str) -> Mention {
  local = path(module, mention.name)
  if not mention.name.has('.') and @types.has(local) {
    Mention { ..mention, name: local }
  } else {
    mention
  }
}

fn View.member(self, written: Routine, module: Str) -> Member {
  var routine = copy written
  for edit input in routine.inputs { input.type = @qualified(input.type, module) }
  routine.returns = written.returns.map(mention => @qualified(mention, module))
  overload = @overload(routine) else fail Invalid {}
  Member { routine, overload }
}

fn types_of(member: Member) -> List<PlainType> { member.overload.slots.map(slot => slot.type) }

fn View.add_classes(edit self, library: Library) {
  count = built_in.size + library.declarations.size
  @parents = List.filled(count, List<Int>())
  var own = List.filled(count, List<Member>())
  for index, declaration in library.declarations {
    :class(class) = declaration.body else continue
    base = built_in.size + index
    if class.is_open { @open.add(base) }
    own[base] = class.methods.map(method => @member(method, declaration.module))
    for name in class.parents {
      parent = @base(@qualified(Mention { name }, declaration.module).name) else fail Invalid {}
      if inherits(@world([]), parent, base) { fail Invalid {} }
      @parents[base].push(parent)
    }
  }

  @methods = List.filled_by(count, base => methods_of(base, own, @world([])))
}

// Of the methods with one name and the same types, only the nearest count, and they have to agree.
fn methods_of(heir: Int, own: [List<Member>], world: World) -> List<Member> {
  var all = List<(Int, Member)>()
  for owner, members in own {
    if members.is_empty() or not inherits(world, heir, owner) { continue }
    for member in members { all.push((owner, member)) }
  }

  all.group_by(((_, member)) => (member.routine.name, types_of(member))).values().map(rivals => {
    if Set.of(rivals.map(rival => rival.0)).size < rivals.size { fail Invalid {} }
    nearest = rivals
      .filter(a => not rivals.any(b => a.0 != b.0 and inherits(world, b.0, a.0)))
      .map(rival => rival.1)
    if Set.of(nearest.map(each => (each.overload.slots, each.overload.returns))).size > 1 {
      fail Invalid {}
    }

    nearest.max_by(each => ["required ", "", "final "].find(each.routine.modifier) else 0)
      else panic("inheritance has no cycles")
  })
}
