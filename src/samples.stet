// Chooses the few argument types that are worth passing to a parameter. Two types that the same
// overloads accept behave alike in every call, so one of them will do.
import bitset { BitSet }
import ./calls { destination }
import ./listing { Function }
import ./types { Type }
import ./versions { Side, Versions }

// What another overload, in either listing, wants in the same place.
pub data Rival { wanted: Type, side: Side }

// Which of a parameter's old subtypes to try. Those that no longer convert to it are usually left
// out, since that break belongs to the type.
pub type Reach = lasting | all

// The old types that both listings have a name for, by each declared type that they convert to.
pub type Subtypes {
  names: List<Text> = [],  // The sets hold indexes in this list.
  in_old: Map<Text, BitSet> = Map(),
  in_new: Map<Text, BitSet> = Map(),
  by_new_name: Map<Text, List<Text>> = Map(),
  reshaped: List<Text> = [],  // These now stand for a list or an optional, and aren't in the sets.
  redefined: List<Text> = [],  // These aliases and re-exports have a new meaning.
  disturbed: Set<Text> = Set(),  // Something converts to these old declared types differently.
}

pub fn Subtypes.of(versions: Versions) -> Subtypes {
  var subtypes = Subtypes {}
  for declared, info in versions.old.types.declared {
    name = versions.surviving_name(declared) else continue
    now = versions.new.types.declared_name(name) else {
      subtypes.reshaped.push(name)
      continue
    }

    index = subtypes.names.size
    subtypes.names.push(name)
    subtypes.by_new_name.get_or_insert(now, []).push(name)
    for ancestor in info.ancestors {
      subtypes.in_old.get_or_insert(ancestor, BitSet.new()).add(index)
    }

    for ancestor in versions.new.types.declared[now].ancestors {
      subtypes.in_new.get_or_insert(ancestor, BitSet.new()).add(index)
    }
  }

  for name, meaning in versions.old.types.meanings {
    if not versions.new.types.meanings.has(name) { continue }
    if not versions.new.types.is_same(:named(name), versions.respell(meaning)) {
      subtypes.redefined.push(name)
    }
  }

  subtypes.disturbed = subtypes.find_disturbed(versions)
  subtypes
}

fn Subtypes.find_disturbed(self, versions: Versions) -> Set<Text> {
  var disturbed = Set<Text>()
  for declared, _ in versions.old.types.declared {
    if not @keeps_its_subtypes(declared, versions) { disturbed.add(declared) }
  }

  for name in @reshaped + @redefined {
    disturbed.add_all(versions.old.types.declared[old_core(:named(name), versions)].ancestors)
  }

  disturbed
}

fn Subtypes.keeps_its_subtypes(self, declared: Text, versions: Versions) -> Bool {
  now = versions.successor(declared) else return false
  @in_old[declared].has_all(@in_new[now]) and @in_new[now].has_all(@in_old[declared])
}

// Returns the old declared type that's inside the brackets, question marks and aliases.
pub fn old_core(written: Type, versions: Versions) -> Text {
  versions.old.types.declared_core(written) else panic("the old listing spells this type")
}

// Whether the changes to types may affect which arguments one of the old functions takes.
pub fn Subtypes.disturbs(self, function: Function, versions: Versions) -> Bool {
  function.parameters.any(parameter => @disturbed.has(old_core(parameter.type, versions)))
}

// Whether one of the old functions could be written in the new listing, and would take more types.
pub fn Subtypes.takes_more(self, function: Function, versions: Versions) -> Bool {
  versions.new.types.knows_parameters_of(function) and function.parameters.any(parameter => {
    declared = old_core(parameter.type, versions)
    versions.successor(declared) is some(now) and not @in_old[declared].has_all(@in_new[now])
  })
}

// Whether one of the old functions asks for a type that's still there, but has lost an heir.
pub fn Subtypes.takes_fewer(self, function: Function, versions: Versions) -> Bool {
  function.parameters.any(parameter => {
    declared = old_core(parameter.type, versions)
    versions.successor(declared) is some(now) and not @in_new[now].has_all(@in_old[declared])
  })
}

// Whether a new overload may take one of the calls of an old one, which mustn't be disturbed. It
// can't if it has no place for any argument that a required parameter takes.
pub fn Subtypes.may_share_a_call(self, was: Function, rival: Function, versions: Versions) -> Bool {
  for position, parameter in was.parameters {
    if parameter.default is not none { continue }
    has_a_place = [none, parameter.label].any(label => {
      destination(rival, position, label) is some(at)
        and @may_overlap(parameter.type, rival.parameters[at].type, versions)
    })

    if not has_a_place { return false }
  }

  true
}

// Whether an argument may convert both to an old type and to a new one.
fn Subtypes.may_overlap(self, declared: Type, wanted: Type, versions: Versions) -> Bool {
  (old_types, new_types) = (versions.old.types, versions.new.types)
  core = new_types.declared_core(wanted) else panic("a listing knows its own types")
  (@in_new.get(core) is some(heirs) and heirs.has_any(@in_old[old_core(declared, versions)]))
    or (old_types.converts(:none_literal, declared) and new_types.converts(:none_literal, wanted))
}

pub fn Subtypes.has_redefined_names(self) -> Bool { not @redefined.is_empty() }

pub fn Subtypes.is_redefined(self, name: Text) -> Bool { @redefined.has(name) }

// Returns `declared`, and one of its subtypes for each other set of rivals that can accept one.
pub fn Subtypes.samples(
  self,
  declared: Type,
  rivals: [Rival],
  reach: Reach,
  versions: Versions,
) -> List<Type> {
  // A rival that accepts the declared type accepts its lasting subtypes, so it tells none apart.
  objectors = Set.of(rivals).filter(rival => reach == :all or not rival.accepts(declared, versions))
  var samples: List<Type> = [declared]
  if objectors.is_empty() { return samples }

  var others = objectors.map(rival => rival.expanded(versions))
  if reach == :lasting {
    // The declared type is a rival to itself in the new listing, which may have lost its subtypes.
    if not versions.new.types.knows(declared) { return samples }
    others.insert(0, Rival { wanted: declared, side: :new }.expanded(versions))
  }

  own = Rival { wanted: declared, side: :old }.expanded(versions)
  shapes = others.map(rival => rival.wanted) + [own.wanted]
  var names = @distinct_names(own, others)
  if reach == :all { names.extend(@redefined) }

  var seen = Set.of([objectors.map(objector => objector.accepts(declared, versions))])
  for candidate in built_like(shapes, names) + [Type.none_literal] {
    if not versions.old.types.converts(candidate, declared) { continue }
    if reach == :lasting and not versions.new.types.converts(candidate, declared) { continue }
    acceptance = objectors.map(objector => objector.accepts(candidate, versions))
    if seen.has(acceptance) { continue }
    seen.add(acceptance)
    samples.push(candidate)
  }

  samples
}

// Returns the old types that convert to this one in the new listing, or whose items do, with itself
// first.
pub fn Subtypes.now_converting_to(self, name: Text, versions: Versions) -> List<Text> {
  types = versions.new.types
  heirs = @below(Rival { wanted: :named(name), side: :new }.expanded(versions))
  heirs.list().map(index => @names[index]).sorted_by(other => other != name)
    + @reshaped.filter(other => {
      types.meanings[other].core() is some(item) and types.converts(:named(item), :named(name))
    })
}

// Returns the old types that convert to this one in both listings, with itself first.
pub fn Subtypes.lasting_heirs(self, name: Text, versions: Versions) -> List<Text> {
  heirs = @below(Rival { wanted: :named(name), side: :old }.expanded(versions))
  [copy name] + heirs.list().map(index => @names[index]).filter(other => {
    other != name and versions.new.types.converts(:named(other), :named(name))
  })
}

// Returns the old types that have become this one, or its own name if it's new.
pub fn Subtypes.old_names_of(self, declared: Text) -> List<Text> {
  @by_new_name.get(declared) else [declared]
}

// Whether one of the new declared types converted to the other in the old listing.
pub fn Subtypes.used_to_inherit(self, heir: Text, ancestor: Text, versions: Versions) -> Bool {
  @old_names_of(heir).any(below => {
    @old_names_of(ancestor).any(above => versions.old.types.converts(:named(below), :named(above)))
  })
}

// Whether several old types have become this one.
pub fn Subtypes.is_merged(self, declared: Text) -> Bool { @old_names_of(declared).size > 1 }

pub fn Rival.accepts(self, given: Type, versions: Versions) -> Bool {
  versions.types(@side).converts(given, @wanted)
}

// Whether an old overload refuses this type, but would accept it once the types have changed.
pub fn Rival.newly_accepts(self, given: Type, versions: Versions) -> Bool {
  @side == :old and not @accepts(given, versions) and versions.new.types.converts(given, @wanted)
}

fn Rival.expanded(self, versions: Versions) -> Rival {
  wanted = versions.types(@side).expand(@wanted) else panic("a listing knows its own types")
  Rival { wanted, side: @side }
}

// Splits the subtypes of `own`'s core by which of the others' cores they convert to, and returns a
// name from each part. A library's root type has thousands of subtypes, but only a few parts.
fn Subtypes.distinct_names(self, own: Rival, others: [Rival]) -> List<Text> {
  var parts: List<BitSet> = [@below(own)]
  for other in others {
    members = @below(other)
    for index in 0..parts.size {
      if not parts[index].has_any(members) or members.has_all(parts[index]) { continue }
      var inside = copy parts[index]
      inside.retain_all(members)
      parts[index].remove_all(members)
      parts.push(inside)
    }
  }

  parts.filter_map(part => part.first_from(0)).sorted().map(index => @names[index]) + @reshaped
}

// The rival's type has to be expanded.
fn Subtypes.below(self, rival: Rival) -> BitSet {
  core = rival.wanted.core() else panic("a parameter's type has a name")
  match rival.side {
    :old => @in_old.get(core) else BitSet.new()
    :new => @in_new.get(core) else BitSet.new()
  }
}

// Returns the types that these names make, with brackets or a `?` wherever a shape has them.
pub fn built_like(shapes: [Type], names: [Text]) -> List<Type> {
  var built = names.map(name => Type.named(name))
  items = shapes.filter_map(shape => match shape {
    :list(item) | :optional(:list(item)) => some(copy item)
    else => none
  })

  if not items.is_empty() {
    built.append(built_like(items, names).map(item => Type.list(item)))
  }

  if shapes.any(shape => shape is :optional(_)) {
    built.append(built.map(each => Type.optional(each)))
  }

  built
}
