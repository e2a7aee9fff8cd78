// Answers questions about how a release changes the types: what converts to each one before and
// after, which names have a new meaning, and which functions those changes can reach.
import bitset { BitSet }
import ./calls { destination }
import ./listing { Function }
import ./types { Type }
import ./versions { Side, Versions }

// The old types that both listings have a name for, by each declared type that they convert to.
pub type Subtypes {
  pub readonly names: List<Text> = [],  // The sets hold indexes in this list.
  in_old: Map<Text, BitSet> = Map(),
  in_new: Map<Text, BitSet> = Map(),
  by_new_name: Map<Text, List<Text>> = Map(),
  // These now stand for a list or an optional, and aren't in the sets.
  pub readonly reshaped: List<Text> = [],
  // These aliases and re-exports have a new meaning.
  pub readonly redefined: List<Text> = [],
  // Something converts to these old declared types differently.
  disturbed: Set<Text> = Set(),
}

pub fn Subtypes.of(versions: Versions) -> Subtypes {
  var subtypes = Subtypes {}
  for declared, info in versions.old.types.declared {
    name = versions.surviving_name(declared) else continue
    now = versions.new.types.declared_name(name) else {
      subtypes.reshaped.push(name)
      continue
    }

    index = subtypes.names.size
    subtypes.names.push(name)
    subtypes.by_new_name.get_or_insert(now, []).push(name)
    for ancestor in info.ancestors {
      subtypes.in_old.get_or_insert(ancestor, BitSet.new()).add(index)
    }

    for ancestor in versions.new.types.declared[now].ancestors {
      subtypes.in_new.get_or_insert(ancestor, BitSet.new()).add(index)
    }
  }

  for name, meaning in versions.old.types.meanings {
    if not versions.new.types.meanings.has(name) { continue }
    if not versions.new.types.is_same(:named(name), versions.respell(meaning)) {
      subtypes.redefined.push(name)
    }
  }

  subtypes.disturbed = subtypes.find_disturbed(versions)
  subtypes
}

fn Subtypes.find_disturbed(self, versions: Versions) -> Set<Text> {
  var disturbed = Set<Text>()
  for declared, _ in versions.old.types.declared {
    if not @keeps_its_subtypes(declared, versions) { disturbed.add(declared) }
  }

  for name in @reshaped + @redefined {
    disturbed.add_all(versions.old.types.declared[versions.old_core(:named(name))].ancestors)
  }

  disturbed
}

fn Subtypes.keeps_its_subtypes(self, declared: Text, versions: Versions) -> Bool {
  now = versions.successor(declared) else return false
  @in_old[declared].has_all(@in_new[now]) and @in_new[now].has_all(@in_old[declared])
}

// Whether the changes to types may affect which arguments one of the old functions takes.
pub fn Subtypes.disturbs(self, function: Function, versions: Versions) -> Bool {
  function.parameters.any(parameter => @disturbed.has(versions.old_core(parameter.type)))
}

// Whether one of the old functions could be written in the new listing, and would take more types.
pub fn Subtypes.takes_more(self, function: Function, versions: Versions) -> Bool {
  versions.new.types.knows_parameters_of(function) and function.parameters.any(parameter => {
    declared = versions.old_core(parameter.type)
    versions.successor(declared) is some(now) and not @in_old[declared].has_all(@in_new[now])
  })
}

// Whether one of the old functions asks for a type that's still there, but has lost an heir.
pub fn Subtypes.takes_fewer(self, function: Function, versions: Versions) -> Bool {
  function.parameters.any(parameter => {
    declared = versions.old_core(parameter.type)
    versions.successor(declared) is some(now) and not @in_new[now].has_all(@in_old[declared])
  })
}

// Whether a new overload may take one of the calls of an old one, which mustn't be disturbed. It
// can't if it has no place for any argument that a required parameter takes.
pub fn Subtypes.may_share_a_call(self, was: Function, rival: Function, versions: Versions) -> Bool {
  for position, parameter in was.parameters {
    if parameter.default is not none { continue }
    has_a_place = [none, parameter.label].any(label => {
      destination(rival, position, label) is some(at)
        and @may_overlap(parameter.type, rival.parameters[at].type, versions)
    })

    if not has_a_place { return false }
  }

  true
}

// Whether an argument may convert both to an old type and to a new one.
fn Subtypes.may_overlap(self, declared: Type, wanted: Type, versions: Versions) -> Bool {
  (old_types, new_types) = (versions.old.types, versions.new.types)
  core = new_types.declared_core(wanted) else panic("a listing knows its own types")
  (@in_new.get(core) is some(heirs) and heirs.has_any(@in_old[versions.old_core(declared)]))
    or (old_types.converts(:none_literal, declared) and new_types.converts(:none_literal, wanted))
}

pub fn Subtypes.has_redefined_names(self) -> Bool { not @redefined.is_empty() }

pub fn Subtypes.is_redefined(self, name: Text) -> Bool { @redefined.has(name) }

// Returns the old types that convert to this one in the new listing, or whose items do, with itself
// first.
pub fn Subtypes.now_converting_to(self, name: Text, versions: Versions) -> List<Text> {
  types = versions.new.types
  core = types.declared_core(:named(name)) else panic("a listing knows its own types")
  heirs = @below(core, :new)
  heirs.list().map(index => @names[index]).sorted_by(other => other != name)
    + @reshaped.filter(other => {
      types.meanings[other].core() is some(item) and types.converts(:named(item), :named(name))
    })
}

// Returns the old types that convert to this one in both listings, with itself first.
pub fn Subtypes.lasting_heirs(self, name: Text, versions: Versions) -> List<Text> {
  heirs = @below(versions.old_core(:named(name)), :old)
  [copy name] + heirs.list().map(index => @names[index]).filter(other => {
    other != name and versions.new.types.converts(:named(other), :named(name))
  })
}

// Returns the old types that have become this one, or its own name if it's new.
pub fn Subtypes.old_names_of(self, declared: Text) -> List<Text> {
  @by_new_name.get(declared) else [declared]
}

// Whether one of the new declared types converted to the other in the old listing.
pub fn Subtypes.used_to_inherit(self, heir: Text, ancestor: Text, versions: Versions) -> Bool {
  @old_names_of(heir).any(below => {
    @old_names_of(ancestor).any(above => versions.old.types.converts(:named(below), :named(above)))
  })
}

// Whether several old types have become this one.
pub fn Subtypes.is_merged(self, declared: Text) -> Bool { @old_names_of(declared).size > 1 }

// Returns the indexes in `names` of the types that convert to one of a listing's declared types.
pub fn Subtypes.below(self, declared: Text, side: Side) -> BitSet {
  match side {
    :old => @in_old.get(declared) else BitSet.new()
    :new => @in_new.get(declared) else BitSet.new()
  }
}
