// Chooses the few argument types that are worth passing to a parameter. Two types that the same
// overloads accept behave alike in every call, so one of them will do.
import bitset { BitSet }
import ./subtypes { Subtypes }
import ./types { Type, built_like }
import ./versions { Side, Versions }

// What another overload, in either listing, wants in the same place.
pub data Rival { wanted: Type, side: Side }

// Which of a parameter's old subtypes to try. Those that no longer convert to it are usually left
// out, since that break belongs to the type.
pub type Reach = lasting | all

// Returns `declared`, and one of its subtypes for each other set of rivals that can accept one.
pub fn samples_of(
  declared: Type,
  rivals: [Rival],
  reach: Reach,
  subtypes: Subtypes,
  versions: Versions,
) -> List<Type> {
  // A rival that accepts the declared type accepts its lasting subtypes, so it tells none apart.
  objectors = Set.of(rivals).filter(rival => reach == :all or not rival.accepts(declared, versions))
  var samples: List<Type> = [declared]
  if objectors.is_empty() { return samples }

  var others = objectors.map(rival => rival.expanded(versions))
  if reach == :lasting {
    // The declared type is a rival to itself in the new listing, which may have lost its subtypes.
    if not versions.new.types.knows(declared) { return samples }
    others.insert(0, Rival { wanted: declared, side: :new }.expanded(versions))
  }

  own = Rival { wanted: declared, side: :old }.expanded(versions)
  shapes = others.map(rival => rival.wanted) + [own.wanted]
  var names = distinct_names(own, others, subtypes)
  if reach == :all { names.extend(subtypes.redefined) }

  var seen = Set.of([objectors.map(objector => objector.accepts(declared, versions))])
  for candidate in built_like(shapes, names) + [Type.none_literal] {
    if not versions.old.types.converts(candidate, declared) { continue }
    if reach == :lasting and not versions.new.types.converts(candidate, declared) { continue }
    acceptance = objectors.map(objector => objector.accepts(candidate, versions))
    if seen.has(acceptance) { continue }
    seen.add(acceptance)
    samples.push(candidate)
  }

  samples
}

pub fn Rival.accepts(self, given: Type, versions: Versions) -> Bool {
  versions.types(@side).converts(given, @wanted)
}

// Whether an old overload refuses this type, but would accept it once the types have changed.
pub fn Rival.newly_accepts(self, given: Type, versions: Versions) -> Bool {
  @side == :old and not @accepts(given, versions) and versions.new.types.converts(given, @wanted)
}

fn Rival.expanded(self, versions: Versions) -> Rival {
  wanted = versions.types(@side).expand(@wanted) else panic("a listing knows its own types")
  Rival { wanted, side: @side }
}

// Splits the subtypes of `own`'s core by which of the others' cores they convert to, and returns a
// name from each part. A library's root type has thousands of subtypes, but only a few parts.
fn distinct_names(own: Rival, others: [Rival], subtypes: Subtypes) -> List<Text> {
  var parts: List<BitSet> = [own.accepted(subtypes)]
  for other in others {
    members = other.accepted(subtypes)
    for index in 0..parts.size {
      if not parts[index].has_any(members) or members.has_all(parts[index]) { continue }
      var inside = copy parts[index]
      inside.retain_all(members)
      parts[index].remove_all(members)
      parts.push(inside)
    }
  }

  parts.filter_map(part => part.first_from(0)).sorted().map(index => subtypes.names[index])
    + subtypes.reshaped
}

// The rival's type has to be expanded.
fn Rival.accepted(self, subtypes: Subtypes) -> BitSet {
  subtypes.below(@wanted.core() else panic("a parameter's type has a name"), @side)
}
