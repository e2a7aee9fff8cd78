// Chooses the few argument types that are worth passing to a parameter. Two types that the same
// overloads accept behave alike in every call, so one of them will do.
import ./hierarchy { Hierarchy }
import ./types { Type }
import ./versions { Side, Versions }

// What another overload, in either listing, wants in the same place.
pub data Rival { wanted: Type, side: Side }

// The surviving names of the old types, by each declared type that they convert to.
pub type Subtypes {
  in_old: Map<Text, List<Text>> = Map(),
  in_new: Map<Text, List<Text>> = Map(),
  reshaped: List<Text> = [],  // those that now stand for a list or an optional
}

pub fn Subtypes.of(versions: Versions) -> Subtypes {
  var subtypes = Subtypes {}
  for declared, info in versions.old.types.declared {
    name = versions.surviving_name(declared) else continue
    for ancestor in info.ancestors { subtypes.in_old.get_or_insert(ancestor, []).push(name) }

    now = versions.new.types.declared_name(name) else {
      subtypes.reshaped.push(name)
      continue
    }

    for ancestor in versions.new.types.declared[now].ancestors {
      subtypes.in_new.get_or_insert(ancestor, []).push(name)
    }
  }

  subtypes
}

// Returns `declared`, and one of its subtypes for each other set of rivals that can accept one.
// A type that no longer converts to `declared` is left out, since that break belongs to the type.
pub fn Subtypes.samples(self, declared: Type, rivals: [Rival], versions: Versions) -> List<Type> {
  // A rival that accepts the declared type accepts all of its subtypes, so it tells none apart.
  objectors = Set.of(rivals).filter(rival => not rival.accepts(declared, versions))
  var samples: List<Type> = [declared]
  if objectors.is_empty() { return samples }

  own = expanded(declared, versions.old.types)
  var shapes: List<Type> = [own], names = Set.of(@reshaped)
  for objector in objectors {
    wanted = expanded(objector.wanted, versions.types(objector.side))
    shapes.push(wanted)

    // A type that both accept is in both lists, so the shorter one will do.
    (ours, theirs) = (@below(own, :old), @below(wanted, objector.side))
    names.extend(if ours.size < theirs.size { ours } else { theirs })
  }

  var seen = Set.of([objectors.map(_ => false)])
  for candidate in built_like(shapes, names.keys()) + [Type.none_literal] {
    if not Side.all.all(side => versions.types(side).converts(candidate, declared)) { continue }
    acceptance = objectors.map(objector => objector.accepts(candidate, versions))
    if seen.has(acceptance) { continue }
    seen.add(acceptance)
    samples.push(candidate)
  }

  samples
}

// Returns the old types that convert to this one in the new listing, with itself first.
pub fn Subtypes.now_converting_to(self, name: Text, versions: Versions) -> List<Text> {
  @below(versions.new.types.meanings[name], :new).sorted_by(other => other != name)
}

pub fn Rival.accepts(self, given: Type, versions: Versions) -> Bool {
  versions.types(@side).converts(given, @wanted)
}

fn Subtypes.below(self, wanted: Type, side: Side) -> [Text] {
  from self

  core = wanted.core() else panic("a parameter's type has a name")
  match side {
    :old => @in_old.get(core) else []
    :new => @in_new.get(core) else []
  }
}

fn expanded(written: Type, types: Hierarchy) -> Type {
  types.expand(written) else panic("a listing knows the types of its own parameters")
}

// Returns the types that these names make, with brackets or a `?` wherever a shape has them.
fn built_like(shapes: [Type], names: [Text]) -> List<Type> {
  var built = names.map(name => Type.named(name))
  items = shapes.filter_map(shape => match shape {
    :list(item) | :optional(:list(item)) => some(copy item)
    else => none
  })

  if not items.is_empty() {
    built.append(built_like(items, names).map(item => Type.list(item)))
  }

  if shapes.any(shape => shape is :optional(_)) {
    built.append(built.map(each => Type.optional(each)))
  }

  built
}
