// A listing with every name looked up: all that code outside the library can reach.
import ./hierarchy { Hierarchy, refuse_deep_lists }
import ./listing { Function, Listing, Mistake, TypeDeclaration, qualified, scope_of }
import ./names { Names, exports_as }
import ./parser
import ./types { Type }

// A function by one of its public names, or a method by one of its type's names.
pub data Callee { receiver: Text? = none, name: Text }

// Shared, since every subtype has its ancestors' methods.
type Overloads = Frozen<List<Function>>

// The types in its functions have full names, but still mention aliases, as the listing did.
pub type Api {
  pub readonly types: Hierarchy,
  definitions: Map<Text, Type>,  // what each alias, and each re-export of a type, is written as
  functions: Map<Text, Overloads> = Map(),
  function_targets: Map<Text, List<Text>>,
  methods: Map<Text, Map<Text, Overloads>> = Map(),  // by declared type, including inherited ones
}
  claim @types.is_sound()

// Whether a call of this name can go to a function that's declared as `origin`.
pub spec fn Api.leads_to(self, name: Text, origin: Text) -> Bool {
  @functions.get(name) is some(overloads) and has_origin(overloads.value, origin)
}

pub fn Api.read(text: Str) -> Api { Api.of(parser.parse(text)) }

fn Api.of(listing: Listing) -> Api {
  // A function is found by its own name, and by every re-export of a name that it's found by.
  claim if succeeds {
    every function in listing.functions {
      result.leads_to(function.full_name(), function.full_name())
    }
  }

  claim if succeeds {
    every from: Text, to: Text, origin: Text {
      if result.leads_to(from, origin) and exports_as(listing, from, to) {
        result.leads_to(to, origin)
      }
    }
  }

  names = Names.of(listing)
  types = Hierarchy.of(listing, names)
  functions =
    listing.functions.map(function => with_full_names(function, function.scope, names, types))
  check_signatures(functions, types)
  var api = Api {
    types,
    definitions: definitions_in(listing, names),
    functions: overloads_by_name(functions, names),
    function_targets: names.function_targets,
  }

  var declarations = Map<Text, read TypeDeclaration>()
  for declaration in listing.types { declarations[declaration.name] = declaration }

  for name, _ in copy api.types.declared {
    api.methods[name] = match declarations.get(name) {
      some(declaration) => api.methods_of(declaration, names)
      none => Map()  // It's built in.
    }
  }

  api
}

// Returns an empty list if there's no such function or method.
pub fn Api.overloads(self, callee: Callee) -> [Function] {
  from self
  claim result == @listed(callee)

  receiver = callee.receiver else return @functions.get(callee.name)?.value else []
  declared = @types.declared_name(receiver) else return []
  @methods[declared].get(callee.name)?.value else []
}

// What `overloads` returns, for claims to use.
pub spec fn Api.listed(self, callee: Callee) -> [Function] {
  receiver = callee.receiver else return @functions.get(callee.name)?.value else []
  some(:named(declared)) = @types.meanings.get(receiver) else return []
  methods = @methods.get(declared) else return []
  methods.get(callee.name)?.value else []
}

// Returns the declared names of the functions that a name leads to.
pub fn Api.origins(self, name: Text) -> Set<Text> {
  claim every origin: Text { result.has(origin) == @leads_to(name, origin) }

  Set.of(@overloads(Callee { name }).map(function => function.full_name()))
}

// Returns the function names that a name re-exports directly.
pub fn Api.targets(self, name: Text) -> [Text] {
  from self

  @function_targets.get(name) else []
}

// Returns the type, and then what it becomes as each alias or re-export on its way is followed.
pub fn Api.spellings(self, written: Type) -> List<Type> {
  var spellings: List<Type> = [written]
  while spellings.last() is some(last)
      and last.core() is some(core)
      and @definitions.get(core) is some(target) {
    spellings.push(last.with_core(target))
  }

  spellings
}

pub fn Api.function_names(self) -> List<Text> { @functions.keys() }

pub fn Api.method_names(self, receiver: Str) -> List<Text> {
  declared = @types.declared_name(receiver) else return []
  @methods[declared].keys()
}

pub fn Callee.full_name(self) -> Text { qualified(@receiver else "", @name) }

// Overloads are told apart by this, and a method overrides one for which it's the same. It's none
// if the function comes from another listing, and mentions a type that isn't in this one.
pub fn parameter_types(function: Function, types: Hierarchy) -> List<Type>? {
  var expanded = List<Type>()
  for parameter in function.parameters { expanded.push(try types.expand(parameter.type)) }
  expanded
}

fn definitions_in(listing: Listing, names: Names) -> Map<Text, Type> {
  var definitions = Map<Text, Type>()
  for name, origin in names.types {
    if name != origin { definitions[name] = :named(names.type_targets[name][0]) }
  }

  for alias in listing.aliases {
    definitions[alias.name] = names.qualify(alias.target, scope_of(alias.name), alias.at)
  }

  definitions
}

fn overloads_by_name(functions: [Function], names: Names) -> Map<Text, Overloads> {
  claim every name: Text, origin: Text {
    names.leads_to(name, origin)
      == (result.get(name) is some(overloads) and has_origin(overloads.value, origin))
  }

  declared = functions.group_by(function => function.full_name())
  var by_name = Map<Text, Overloads>()
  for name, origins in names.functions { by_name[name] = Frozen.of(declared_as(origins, declared)) }

  by_name
}

fn declared_as(origins: [Text], declared: Map<Text, List<Function>>) -> List<Function> {
  proved require every name, group in declared {
    group.size > 0 and every function in group { function.full_name() == name }
  }

  claim every origin: Text { origins.has(origin) == has_origin(result, origin) }

  overloads = origins.sorted().flat_map(origin => declared[origin])
  prove every origin in origins.sorted() {
    declared.has(origin) and overloads.has(declared[origin][0])
  }

  overloads
}

spec fn has_origin(overloads: [Function], origin: Text) -> Bool {
  any function in overloads { function.full_name() == origin }
}

fn with_full_names(function: Function, module: Str, names: Names, types: Hierarchy) -> Function {
  var resolved = copy function
  for position, parameter in function.parameters {
    written = names.qualify(parameter.type, module, function.at)
    if parameter.default is not none and types.is_float(written) {
      resolved.mark_as_float(position)
    }

    resolved.set_type(position, written)
  }

  if function.returns is some(returned) {
    resolved.returns = names.qualify(returned, module, function.at)
  }

  resolved
}

fn check_signatures(functions: [Function], types: Hierarchy) {
  var seen = Set<(Text, List<Type>?)>()
  for function in functions {
    for written in function.mentioned_types() {
      refuse_deep_lists(types.expand(written) else panic("its names were looked up"), function.at)
    }

    key = (function.full_name(), parameter_types(function, types))
    if seen.has(key) {
      message = "{function.full_name()} is declared twice with the same parameter types"
      fail Mistake { at: function.at, message }
    }

    seen.add(key)
  }
}

// The methods of the type's parents have to be known already.
fn Api.methods_of(self, declaration: TypeDeclaration, names: Names) -> Map<Text, Overloads> {
  module = scope_of(declaration.name)
  own = declaration.methods.map(method => with_full_names(method, module, names, @types))
  check_signatures(own, @types)
  var methods = Map<Text, Overloads>()
  var sources = Map<Text, List<Overloads>>()
  for name, overloads in own.group_by(method => method.name) {
    sources[name] = [Frozen.of(overloads)]
  }

  declared = @types.declared[declaration.name]
  for parent in declared.parents {
    for name, overloads in @methods[parent] { sources.get_or_insert(name, []).push(overloads) }
  }

  for name, each in sources {
    if each is [only] {
      methods[name] = only
      continue
    }

    var all = each.flat_map(overloads => overloads.value)

    // A parent keeps just one of two equal methods, and another parent may override that one alone.
    if declared.parents.size > 1 { all.append(@declared_above(declaration.name, name)) }

    rivals = all.group_by(method => parameter_types(method, @types)).values()
    methods[name] = Frozen.of(rivals.map(group => @prevailing(group, declaration)))
  }

  methods
}

// Returns the methods of this name that the type's ancestors declare themselves.
fn Api.declared_above(self, heir: Str, name: Str) -> List<Function> {
  var found = List<Function>()
  for ancestor in @types.declared[heir].ancestors {
    if ancestor == heir { continue }
    overloads = @methods[ancestor].get(name) else continue
    found.append(overloads.value.filter(method => method.scope == ancestor))
  }

  found
}

// Chooses among a type's own and inherited methods that have the same name and parameter types.
fn Api.prevailing(self, rivals: [Function], heir: TypeDeclaration) -> Function {
  nearest = rivals.filter(method => not rivals.any(other => @overrides(other, method)))

  // A method with a body meets another parent's requirement, and a final one stays final.
  chosen = nearest.max_by(method => (Int(method.role), method.scope[..]))
    else panic("inheritance has no cycles")
  if nearest.first_where(other => not @is_alike(other, chosen)) is some(other) {
    message = "{heir.name} inherits {chosen.name} from both {other.scope} and {chosen.scope}, "
      + "which differ, so it has to list its own"
    fail Mistake { at: heir.at, message }
  }

  chosen
}

fn Api.overrides(self, method: Function, other: Function) -> Bool {
  method.scope != other.scope and @types.declared[method.scope].ancestors.has(other.scope)
}

// Whether two methods with the same parameter types look the same to a caller.
fn Api.is_alike(self, a: Function, b: Function) -> Bool {
  a.returns.map(returned => @types.expand(returned))
      == b.returns.map(returned => @types.expand(returned))
    and a.parameters.map(each => each.label) == b.parameters.map(each => each.label)
    and List
      .filled_by(a.parameters.size, at => a.parameters[at].has_default_of(b.parameters[at]))
      .all(is_same => is_same)
}
