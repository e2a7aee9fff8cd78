// What each type name in a listing means, and which types convert to which.
part proofs/hierarchy

import graph
import ./listing { Alias, Function, Listing, Mistake, TypeDeclaration, scope_of }
import ./names { Names }
import ./types { Type, any_type, built_in_types, core_of, max_list_depth, substituted }

pub data DeclaredType {
  is_open: Bool,
  parents: List<Text>,
  ancestors: Set<Text>,  // includes the type itself, and Any
}

// A type is *expanded* if it names only declared types, and no alias or re-export.
pub type Hierarchy {
  pub readonly meanings: Map<Text, Type>,          // every type name, expanded
  pub readonly declared: Map<Text, DeclaredType>,  // each type comes after its parents
}

pub fn Hierarchy.of(listing: Listing, names: Names) -> Hierarchy {
  claim if succeeds { result.is_sound() }

  var hierarchy = Hierarchy { meanings: Map(), declared: Map() }
  var by_origin = Map<Text, Type>()
  for name in built_in_types + listing.types.map(each => each.name) {
    by_origin[name] = :named(name)
  }

  expand_aliases(edit by_origin, listing.aliases, names)
  for name, origin in names.types { hierarchy.meanings[name] = by_origin[origin] }

  for name in built_in_types { add_type(edit hierarchy.declared, name, false, []) }

  hierarchy.declare(listing.types, names)
  if not hierarchy.has_consistent_names() { panic("Names lets no two declarations share a name") }
  hierarchy
}

fn Hierarchy.has_consistent_names(self) -> Bool {
  @declared.all((name, _) => @meanings.get(name) == :named(name))
    and @meanings.all((_, meaning) => @is_expanded(meaning))
}

// Returns none if the type mentions a name that this listing doesn't have.
pub fn Hierarchy.expand(self, written: Type) -> Type? {
  claim result == @expansion(written)

  core = written.core() else return written
  written.with_core(try @meanings.get(core))
}

pub fn Hierarchy.knows(self, written: Type) -> Bool { @expand(written) is not none }

pub fn Hierarchy.knows_parameters_of(self, function: Function) -> Bool {
  function.parameters.all(parameter => @knows(parameter.type))
}

// Whether a value of one type may be used where the other is expected.
pub fn Hierarchy.converts(self, given: Type, wanted: Type) -> Bool {
  claim if @is_sound() { result == @is_convertible(given, wanted) }

  prove if @is_sound() and is_plain(@declared, given) and is_plain(@declared, wanted) {
    @expansion(given) == given and @expansion(wanted) == wanted
  } by {
    plain_is_its_expansion(self, given)
  }

  // Most types mention no alias, and expanding them would only make a copy.
  if @is_expanded(given) and @is_expanded(wanted) { return @is_subtype(given, wanted) }
  @expand(given) is some(sub) and @expand(wanted) is some(super) and @is_subtype(sub, super)
}

fn Hierarchy.is_expanded(self, written: Type) -> Bool {
  claim result == is_plain(@declared, written)

  match written {
    :named(name) => @declared.has(name)
    :list(inner) => @is_expanded(inner)
    :optional(inner) => inner is not :optional(_) and @is_expanded(inner)
    :none_literal => true
  }
}

pub fn Hierarchy.is_same(self, a: Type, b: Type) -> Bool {
  @expand(a) is some(expanded) and @expand(b) == expanded
}

// Whether it's Float or Float?, once aliases are followed.
pub fn Hierarchy.is_float(self, written: Type) -> Bool {
  @expand(written) is some(:named("Float") | :optional(:named("Float")))
}

// Returns the declared type that a name stands for, or none if it's a list, optional or unknown.
pub fn Hierarchy.declared_name(self, name: Str) -> Text? {
  :named(declared) = try @meanings.get(name) else return none
  declared
}

// Returns the declared type that's inside the brackets, question marks and aliases.
pub fn Hierarchy.declared_core(self, written: Type) -> Text? { @expand(written)?.core() }

// Whether code outside the library may inherit from the type of this name.
pub fn Hierarchy.is_open(self, name: Str) -> Bool {
  @declared_name(name) is some(declared) and @declared[declared].is_open
}

fn Hierarchy.is_subtype(self, sub: Type, super: Type) -> Bool {
  claim result == fits(@declared, sub, super)

  match sub {
    :none_literal => super is :optional(_) | :none_literal
    :optional(inner) => super is :optional(wanted) and @is_subtype(inner, wanted)
    _ if super is :optional(wanted) => @is_subtype(sub, wanted)
    :named(name) => super is :named(wanted) and @declared[name].ancestors.has(wanted)
    :list(item) => match super {
      :list(wanted) => @is_subtype(item, wanted)
      else => super is :named(wanted) and wanted == any_type
    }
  }
}

fn expand_aliases(edit by_origin: Map<Text, Type>, aliases: [Alias], names: Names) {
  targets = aliases.map(alias => names.qualify(alias.target, scope_of(alias.name), alias.at))
  origins = targets.map(target => names.types[target.core() else panic("a listing names a type")])
  places = aliases.map(alias => (alias.name, alias.at))
  for index in in_dependency_order(places, origins.map(origin => [origin]), "is an alias of") {
    expanded = targets[index].with_core(by_origin[origins[index]])
    refuse_deep_lists(expanded, aliases[index].at)
    by_origin[aliases[index].name] = expanded
  }
}

pub fn refuse_deep_lists(expanded: Type, at: Size) {
  if expanded.list_depth() > max_list_depth {
    fail Mistake { at, message: "lists are nested more than {max_list_depth} deep" }
  }
}

fn Hierarchy.declare(edit self, declarations: [TypeDeclaration], names: Names) {
  proved require is_closed(@declared)
  claim is_closed(@declared)

  parents = declarations.map(declaration => @parents_of(declaration, names))
  places = declarations.map(declaration => (declaration.name, declaration.at))
  for index in in_dependency_order(places, parents, "inherits from") {
    declaration = declarations[index]
    add_type(edit @declared, declaration.name, declaration.is_open, parents[index])
  }
}

// The parents have to be there already.
fn add_type(edit declared: Map<Text, DeclaredType>, name: Text, is_open: Bool, parents: [Text]) {
  require not declared.has(name)
  proved require declared.is_empty() and name == any_type or is_closed(declared)
  claim is_closed(declared)

  var ancestors = Set.of([name, any_type])
  for at, parent in parents {
    invariant ancestors.has(name) and ancestors.has(any_type)
    invariant every done in parents[..at] { ancestors.has(done) }
    invariant every ancestor in ancestors {
      ancestor == name
        or (declared.has(ancestor)
          and every further in declared[ancestor].ancestors { ancestors.has(further) })
    }

    ancestors.add_all(declared[parent].ancestors)
  }

  declared[name] = DeclaredType { is_open, parents, ancestors }
}

fn Hierarchy.parents_of(self, declaration: TypeDeclaration, names: Names) -> List<Text> {
  var parents = List<Text>()
  for name in declaration.parents {
    written = names.qualify(:named(name), scope_of(declaration.name), declaration.at)
    some(:named(parent)) = @expand(written) else {
      message = "{name} is a list or an optional, so it can't be inherited from"
      fail Mistake { at: declaration.at, message }
    }

    _ = parents.push_unique(parent)
  }

  parents
}

// Returns the indexes of the declarations, each after those that it needs, or refuses a cycle.
fn in_dependency_order(places: [(Text, Size)], needs: [List<Text>], verb: Str) -> List<Int> {
  var index_of = Map<Text, Int>()
  for index, (name, _) in places { index_of[name] = index }

  dependencies =
    graph.Graph.of_lists(needs.map(each => each.filter_map(name => index_of.get(name))))
  order = dependencies.reverse_toposort() catch cycle {
    path = cycle.nodes.map(node => places[node].0)
    message = "{path[0]} {verb} itself: {path.join(" -> ")} -> {path[0]}"
    fail Mistake { at: places[cycle.nodes[0]].1, message }
  }

  order.map(node => Int(node))
}
