// The two listings together, and what became of the old one's type names.
import ./api { Api, Callee }
import ./hierarchy { Hierarchy }
import ./listing { Function }
import ./types { Type }

pub type Side = old | new

pub type Versions { pub readonly old: Api, pub readonly new: Api, surviving_names: Map<Text, Text> }
  // A surviving name stood for its type, and a type whose own name survives has one.
  claim every declared, name in @surviving_names {
    @old.types.meanings.get(name) == :named(declared)
  }
  claim every declared, _ in @old.types.declared {
    if @new.types.meanings.has(declared) { @surviving_names.get(declared) == declared }
  }

pub spec fn Versions.are_the_same(self) -> Bool { identical(@old, @new) }

pub fn Versions.of(take old_api: Api, take new_api: Api) -> Versions {
  claim identical(result.old, old old_api) and identical(result.new, old new_api)

  var surviving_names = Map<Text, Text>()
  names = old_api.types.meanings.keys().sorted()
  for at, name in names {
    invariant every done in names[..at] {
      if old_api.types.meanings.get(done) == :named(done) and new_api.types.meanings.has(done) {
        surviving_names.get(done) == done
      }
    }

    declared = old_api.types.declared_name(name) else continue
    is_first_choice = name == declared or not surviving_names.has(declared)
    if is_first_choice and new_api.types.meanings.has(name) { surviving_names[declared] = name }
  }

  Versions { old: old_api, new: new_api, surviving_names }
}

pub fn Versions.types(self, side: Side) -> read Hierarchy {
  match side {
    :old => @old.types
    :new => @new.types
  }
}

// Returns a name that both listings have for one of the old declared types, its own if possible.
pub fn Versions.surviving_name(self, declared: Str) -> Text? { @surviving_names.get(declared) }

// Returns the new declared type that one of the old ones has become.
pub fn Versions.successor(self, declared: Str) -> Text? {
  @new.types.declared_name(try @surviving_name(declared))
}

// Spells an old type with a name that the new listing still has, if there's a way to. The loss of
// an alias is then one change, and not one for every function that mentioned it.
pub fn Versions.respell(self, written: Type) -> Type {
  if @new.types.knows(written) { return written }
  expanded = @old.types.expand(written) else panic("the type comes from the old listing")
  name =
    @surviving_name(expanded.core() else panic("every listing knows `none`")) else return written
  expanded.with_core(:named(name))
}

// Spells out what an old type meant, with a name that the new listing still has if there is one.
pub fn Versions.without_aliases(self, written: Type) -> Type {
  @respell(@old.types.expand(written) else panic("the type comes from the old listing"))
}

// Returns the old declared type that's inside the brackets, question marks and aliases.
pub fn Versions.old_core(self, written: Type) -> Text {
  @old.types.declared_core(written) else panic("the old listing spells this type")
}

// Returns the names inside some old types, as they're written and then without their aliases.
pub fn Versions.names_in(self, types: [Type]) -> List<Text> {
  (types + types.map(written => @without_aliases(written))).filter_map(written => written.core())
}

pub fn Versions.respell_function(self, function: Function) -> Function {
  claim if @are_the_same() { result == function and @new.types.knows_all_in(function) }

  var respelled = copy function
  for position, parameter in function.parameters {
    respelled.set_type(position, @respell(parameter.type))
  }

  respelled.returns = function.returns.map(returned => @respell(returned))
  respelled
}

// Whether one of a name's old overloads takes a type that the new listing has no way to spell. It
// may have been renamed or removed, which look the same.
pub fn Versions.takes_a_gone_type(self, callee: Callee) -> Bool {
  @old.overloads(callee).any(was => was.parameters.any(parameter => {
    not @new.types.knows(parameter.type) and @surviving_name(@old_core(parameter.type)) is none
  }))
}
