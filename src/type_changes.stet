// Changes to types, aliases and inheritance. If none of these is a break, then every conversion
// between old types still works.
import ./changes { Change, Detail, are_real, have_real_breaks }
import ./hierarchy { plain_is_its_expansion }
import ./subtypes { Subtypes }
import ./types { Type }
import ./usage { Code, breaks_in }
import ./versions { Versions }

pub fn type_changes(versions: Versions, subtypes: Subtypes) -> List<Change> {
  claim have_real_breaks(result, versions)
  claim every each in result { each.subject == :type }
  claim if versions.are_the_same() { result.size == 0 }

  var changes = List<Change>()
  for name, meaning in versions.old.types.meanings {
    if not versions.new.types.meanings.has(name) {
      changes.push(change(name, :removed, [:mention(name), :heir(name)], versions))
    } else if meaning is :named(declared) and versions.surviving_name(declared) == name {
      changes.append(declaration_changes(name, declared, subtypes, versions))
    } else if alias_change(name, meaning, versions) is some(found) {
      changes.push(found)
    }
  }

  for name, _ in versions.new.types.meanings {
    if not versions.old.types.meanings.has(name) {
      changes.push(change(name, :added, [], versions))
    }
  }

  changes
}

// Makes a change, with a break for each piece of code that it really stops.
fn change(name: Str, detail: Detail, attempts: [Code], versions: Versions) -> Change {
  claim result.subject == :type and are_real(result.breaks, versions)

  breaks = attempts.flat_map(code => breaks_in(code, versions.old, versions.new))
  Change { subject: :type, names: [name], details: [detail], breaks }
}

// An alias or a re-export has to stay interchangeable with what it stood for.
fn alias_change(name: Text, meaning: Type, versions: Versions) -> Change? {
  claim if result is some(found) { found.subject == :type and are_real(found.breaks, versions) }

  claim if versions.are_the_same() and versions.old.types.meanings.get(name) == meaning {
    result is none
  } by {
    plain_is_its_expansion(versions.old.types, meaning)
  }

  alias = Type.named(name)
  target = versions.respell(meaning)
  if versions.new.types.is_same(alias, target) { return none }

  (given, wanted) = if versions.new.types.converts(target, alias) {
    (alias, target)
  } else {
    (target, alias)
  }

  now = versions.new.types.meanings[name]
  detail: Detail = if now == alias { :split_from(target) } else { :stands_for(now, [target]) }
  change(name, detail, [:conversion(given, wanted), :heir(name)], versions)
}

// `name` is the surviving name of the old type `declared`.
fn declaration_changes(
  name: Text,
  declared: Text,
  subtypes: Subtypes,
  versions: Versions,
) -> List<Change> {
  claim have_real_breaks(result, versions)
  claim every each in result { each.subject == :type }
  claim if versions.are_the_same() and name == declared { result.size == 0 }

  lost = lost_ancestors(name, declared, versions)
  var changes = List<Change>()
  match versions.new.types.meanings[name] {
    :named(now) if now == declared or now == name => {}
    :named(now) if is_moved(name, now, versions) and not subtypes.is_merged(now) => {
      changes.push(change(name, :moved(now), [], versions))
    }
    now => {
      upcasts = lost.map(ancestor => upcast(name, ancestor))
      detail = Detail.stands_for(now, lost.map(ancestor => Type.named(ancestor)))
      return [change(name, detail, upcasts + [Code.heir(name)], versions)]
    }
  }

  match (versions.old.types.is_open(name), versions.new.types.is_open(name)) {
    (true, false) => changes.push(change(name, :closed, [:heir(name)], versions))
    (false, true) => changes.push(change(name, :opened, [], versions))
    else => {}
  }

  for ancestor in lost {
    changes.push(change(name, :lost_ancestor(ancestor), [upcast(name, ancestor)], versions))
  }

  for parent in gained_parents(name, declared, versions) {
    changes.push(change(name, :gained_parent(parent), [], versions))
  }

  changes
}

// A type that takes the name of a different old type has been merged with it, and not just moved.
fn is_moved(name: Text, destination: Text, versions: Versions) -> Bool {
  not versions.old.types.meanings.has(destination)
    or versions.old.types.is_same(:named(name), :named(destination))
}

fn upcast(name: Text, ancestor: Text) -> Code { :conversion(:named(name), :named(ancestor)) }

// Leaves out an ancestor that was lost by a parent, since that's reported for the parent. It also
// leaves out one that another lost ancestor led to.
fn lost_ancestors(name: Text, declared: Text, versions: Versions) -> List<Text> {
  claim if versions.are_the_same() and name == declared { result.size == 0 }

  old_types = versions.old.types
  kept_parents = old_types.declared[declared].parents.filter(parent => {
    versions.surviving_name(parent) is some(kept)
      and versions.new.types.converts(:named(name), :named(kept))
  })

  var lost = List<(Text, Text)>(), further = Set<Text>()
  for ancestor in old_types.declared[declared].ancestors {
    if further.has(ancestor) { continue }
    surviving = versions.surviving_name(ancestor) else continue
    if versions.new.types.converts(:named(name), :named(surviving)) { continue }
    if kept_parents.any(parent => old_types.declared[parent].ancestors.has(ancestor)) { continue }

    lost.push((ancestor, surviving))
    for above in old_types.declared[ancestor].ancestors {
      if above != ancestor { further.add(above) }
    }
  }

  lost.filter(each => not further.has(each.0)).map(each => each.1).sorted()
}

fn gained_parents(name: Text, declared: Text, versions: Versions) -> List<Text> {
  claim if versions.are_the_same() and name == declared { result.size == 0 }

  new_types = versions.new.types
  now = new_types.declared_name(name) else return []
  had = Set.of(versions.old.types.declared[declared].ancestors.filter_map(ancestor => {
    new_types.declared_name(try versions.surviving_name(ancestor))
  }))

  prove if versions.are_the_same() and name == declared {
    every ancestor in new_types.declared[now].ancestors { had.has(ancestor) }
  }

  new_types.declared[now].parents.filter(parent => not had.has(parent)).sorted()
}
