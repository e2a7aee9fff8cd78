// Follows re-exports, to find the declarations that each public name stands for. Types and
// functions have separate names, so a constructor can be named after its type.
import ./listing { Export, Listing, Mistake, Wildcard, qualified, scope_of, short_name }
import ./types { Type, built_in_types }

pub data Names {
  types: Map<Text, Text>,  // the full name of the type or alias that each name leads to
  functions: Map<Text, List<Text>>,  // several origins are overloads of one another
  function_targets: Map<Text, List<Text>>,  // the names that each one re-exports directly
  type_targets: Map<Text, List<Text>> = Map(),  // the same, with the nearest to its origin first
}

// Whether the listing re-exports the name `from` as `to`, by itself or by a wildcard.
pub spec fn exports_as(listing: Listing, from: Text, to: Text) -> Bool {
  (any export in listing.exports { export.target == from and export.name == to })
    or any wildcard in listing.wildcards {
      wildcard.source == scope_of(from) and carries(wildcard, from, to)
    }
}

spec fn carries(wildcard: Wildcard, from: Text, to: Text) -> Bool {
  qualified(wildcard.into, short_name(from)) == to
}

pub spec fn Names.leads_to(self, name: Text, origin: Text) -> Bool {
  @functions.get(name) is some(origins) and origins.has(origin)
}

pub fn Names.of(listing: Listing) -> Names {
  // A function is found by its own name, and by every re-export of a name that it's found by.
  claim if succeeds {
    every function in listing.functions {
      result.leads_to(function.full_name(), function.full_name())
    }
  }

  claim if succeeds {
    every from: Text, to: Text, origin: Text {
      if result.leads_to(from, origin) and exports_as(listing, from, to) {
        result.leads_to(to, origin)
      }
    }
  }

  routes = Routes.of(listing)
  type_names = declared_type_names(listing)
  function_names = Set.of(listing.functions.map(function => function.full_name()))
  functions = origins_by_name(routes.follow(function_names, hiding: Set()))
  function_targets = routes.targets(functions.keys(), hiding: Set())
  var names = Names { types: Map(), functions, function_targets }
  for reached in routes.follow(type_names, hiding: type_names) {
    if names.types.get(reached.name) is some(first) {
      message = "{reached.name} would stand for both {first} and {reached.origin}"
      fail Mistake { at: reached.at, message }
    }

    names.types[reached.name] = reached.origin
  }

  names.type_targets = routes.targets(names.types.keys(), hiding: type_names)
  for export in listing.exports {
    if not names.types.has(export.target) and not names.functions.has(export.target) {
      fail Mistake { at: export.at, message: "{export.target} doesn't lead to any declaration" }
    }
  }

  names
}

fn origins_by_name(found: [Reached]) -> Map<Text, List<Text>> {
  claim every name: Text, origin: Text {
    (result.get(name) is some(origins) and origins.has(origin)) == is_among(found, name, origin)
  }

  var origins = Map<Text, List<Text>>()
  for reached in found { origins.get_or_insert(reached.name, []).push(reached.origin) }
  origins
}

// Gives each name in a type its full form. A name with no dot is looked for in `scope` first.
pub fn Names.qualify(self, written: Type, scope: Str, at: Size) -> Type {
  match written {
    :named(name) => {
      local = qualified(scope, name)
      if not name.has('.') and @types.has(local) { return :named(local) }
      if not @types.has(name) { fail Mistake { at, message: "there's no type named {name}" } }
      written
    }
    :list(item) => :list(@qualify(item, scope, at))
    :optional(inner) => :optional(@qualify(inner, scope, at))
    :none_literal => written
  }
}

fn declared_type_names(listing: Listing) -> Set<Text> {
  var declared = Set.of(built_in_types)
  declarations = listing.types.map(each => (each.at, each.name[..]))
    + listing.aliases.map(each => (each.at, each.name[..]))
  for (at, name) in declarations.sorted() {
    if built_in_types.has(name) { fail Mistake { at, message: "{name} is built in" } }
    if declared.has(name) { fail Mistake { at, message: "{name} is declared twice" } }
    declared.add(name)
  }

  declared
}

// A listing's re-exports, by the name or the module that they take from.
type Routes { exports: Map<Text, List<Export>>, wildcards: Map<Text, List<Wildcard>> }

// `name` leads to the declaration `origin`, through the re-export at `at` if the two differ.
data Reached { name: Text, origin: Text, at: Size }

spec fn is_among(found: [Reached], name: Text, origin: Text) -> Bool {
  any reached in found { reached.name == name and reached.origin == origin }
}

spec fn Routes.has_step(self, from: Text, to: Text) -> Bool {
  (@exports.get(from) is some(exports) and any export in exports { export.name == to })
    or (@wildcards.get(scope_of(from)) is some(wildcards)
      and any wildcard in wildcards { carries(wildcard, from, to) })
}

fn Routes.of(listing: Listing) -> Routes {
  claim if succeeds {
    (every export in listing.exports {
      result.exports.get(export.target) is some(all) and all.has(export)
    })
      and every wildcard in listing.wildcards {
        result.wildcards.get(wildcard.source) is some(all) and all.has(wildcard)
      }
  }

  var routes = Routes { exports: Map(), wildcards: Map() }
  for export in listing.exports { routes.exports.get_or_insert(export.target, []).push(export) }

  for wildcard in listing.wildcards {
    if not listing.modules.has(wildcard.source) {
      fail Mistake { at: wildcard.at, message: "there's no module named {wildcard.source}" }
    }

    routes.wildcards.get_or_insert(wildcard.source, []).push(wildcard)
  }

  routes
}

// Spreads outward from the declarations, so a cycle of re-exports does no harm. A wildcard leaves
// out the names in `hiding`.
fn Routes.follow(self, declared: Set<Text>, hiding: Set<Text>) -> List<Reached> {
  claim every name in declared { is_among(result, name, name) }
  claim every reached in result {
    every to: Text {
      if @has_step(reached.name, to) and not hiding.has(to) { is_among(result, to, reached.origin) }
    }
  }

  var pending = Deque<Reached>(), seen = Set<(Text, Text)>(), found = List<Reached>()
  for name in declared { pending.push_back(Reached { name, origin: name, at: 0 }) }

  loop {
    invariant every (name, origin) in seen { is_among(found, name, origin) }
    invariant every name in declared {
      is_among(found, name, name) or is_among(pending.items(), name, name)
    }

    invariant every done in found {
      every to: Text {
        if @has_step(done.name, to) and not hiding.has(to) {
          is_among(found, to, done.origin) or is_among(pending.items(), to, done.origin)
        }
      }
    }

    reached = pending.pop_front() else return found
    if seen.has((reached.name, reached.origin)) { continue }
    seen.add((reached.name, reached.origin))
    @add_steps(reached, hiding, edit pending)
    found.push(reached)
  }
}

// Returns which of these names each name re-exports directly, in the order that they're given.
fn Routes.targets(self, names: [Text], hiding: Set<Text>) -> Map<Text, List<Text>> {
  var targets = Map<Text, List<Text>>()
  for name in names {
    var steps = Deque<Reached>()
    @add_steps(Reached { name, origin: name, at: 0 }, hiding, edit steps)
    for step in steps { targets.get_or_insert(step.name, []).push(name) }
  }

  targets
}

fn Routes.add_steps(self, from: Reached, hiding: Set<Text>, edit pending: Deque<Reached>) {
  claim (old pending).items().is_prefix_of(pending.items())
  claim every to: Text {
    if @has_step(from.name, to) and not hiding.has(to) {
      is_among(pending.items(), to, from.origin)
    }
  }

  if @exports.get(from.name) is some(exports) {
    for at, export in exports {
      invariant every done in exports[..at] { is_among(pending.items(), done.name, from.origin) }

      pending.push_back(Reached { name: export.name, origin: from.origin, at: export.at })
    }
  }

  if @wildcards.get(scope_of(from.name)) is some(wildcards) {
    spec before = pending.items()
    for at, wildcard in wildcards {
      invariant before.is_prefix_of(pending.items())

      invariant every done in wildcards[..at], to: Text {
        if carries(done, from.name, to) and not hiding.has(to) {
          is_among(pending.items(), to, from.origin)
        }
      }

      name = qualified(wildcard.into, short_name(from.name))
      if hiding.has(name) { continue }
      pending.push_back(Reached { name, origin: from.origin, at: wildcard.at })
    }
  }
}
