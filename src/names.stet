// Follows re-exports, to find the declarations that each public name stands for. Types and
// functions have separate names, so a constructor can be named after its type.
import ./listing { Export, Listing, Mistake, Wildcard, qualified, scope_of, short_name }
import ./types { Type, built_in_types }

pub data Names {
  types: Map<Text, Text>,            // the full name of the type or alias that each name leads to
  functions: Map<Text, List<Text>>,  // several origins are overloads of one another
}

pub fn Names.of(listing: Listing) -> Names {
  routes = Routes.of(listing)
  type_names = declared_type_names(listing)
  function_names = Set.of(listing.functions.map(function => function.full_name()))
  var names = Names { types: Map(), functions: Map() }
  for reached in routes.follow(function_names, hiding: Set()) {
    names.functions.get_or_insert(reached.name, []).push(reached.origin)
  }

  for reached in routes.follow(type_names, hiding: type_names) {
    if names.types.get(reached.name) is some(first) {
      message = "{reached.name} would stand for both {first} and {reached.origin}"
      fail Mistake { at: reached.at, message }
    }

    names.types[reached.name] = reached.origin
  }

  for export in listing.exports {
    if not names.types.has(export.target) and not names.functions.has(export.target) {
      fail Mistake { at: export.at, message: "{export.target} doesn't lead to any declaration" }
    }
  }

  names
}

// Gives each name in a type its full form. A name with no dot is looked for in `scope` first.
pub fn Names.qualify(self, written: Type, scope: Str, at: Size) -> Type {
  match written {
    :named(name) => {
      local = qualified(scope, name)
      if not name.has('.') and @types.has(local) { return :named(local) }
      if not @types.has(name) { fail Mistake { at, message: "there's no type named {name}" } }
      written
    }
    :list(item) => :list(@qualify(item, scope, at))
    :optional(inner) => :optional(@qualify(inner, scope, at))
    :none_literal => written
  }
}

fn declared_type_names(listing: Listing) -> Set<Text> {
  var declared = Set.of(built_in_types)
  declarations = listing.types.map(each => (each.at, each.name[..]))
    + listing.aliases.map(each => (each.at, each.name[..]))
  for (at, name) in declarations.sorted() {
    if built_in_types.has(name) { fail Mistake { at, message: "{name} is built in" } }
    if declared.has(name) { fail Mistake { at, message: "{name} is declared twice" } }
    declared.add(name)
  }

  declared
}

// A listing's re-exports, by the name or the module that they take from.
type Routes { exports: Map<Text, List<Export>>, wildcards: Map<Text, List<Wildcard>> }

// `name` leads to the declaration `origin`, through the re-export at `at` if the two differ.
data Reached { name: Text, origin: Text, at: Size }

fn Routes.of(listing: Listing) -> Routes {
  var routes = Routes { exports: Map(), wildcards: Map() }
  for export in listing.exports { routes.exports.get_or_insert(export.target, []).push(export) }

  for wildcard in listing.wildcards {
    if not listing.modules.has(wildcard.source) {
      fail Mistake { at: wildcard.at, message: "there's no module named {wildcard.source}" }
    }

    routes.wildcards.get_or_insert(wildcard.source, []).push(wildcard)
  }

  routes
}

// Spreads outward from the declarations, so a cycle of re-exports does no harm. A wildcard leaves
// out the names in `hiding`.
fn Routes.follow(self, declared: Set<Text>, hiding: Set<Text>) -> List<Reached> {
  var pending = Deque<Reached>(), seen = Set<(Text, Text)>(), found = List<Reached>()
  for name in declared { pending.push_back(Reached { name, origin: name, at: 0 }) }

  while pending.pop_front() is some(reached) {
    if seen.has((reached.name, reached.origin)) { continue }
    seen.add((reached.name, reached.origin))
    if @exports.get(reached.name) is some(exports) {
      for export in exports {
        pending.push_back(Reached { name: export.name, origin: reached.origin, at: export.at })
      }
    }

    if @wildcards.get(scope_of(reached.name)) is some(wildcards) {
      for wildcard in wildcards {
        name = qualified(wildcard.into, short_name(reached.name))
        if hiding.has(name) { continue }
        pending.push_back(Reached { name, origin: reached.origin, at: wildcard.at })
      }
    }

    found.push(reached)
  }

  found
}
