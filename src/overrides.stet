// An override may spell a method's types in any way that fits. So a redefined alias or a lost
// parent can break one, though the method is unchanged. This finds an example for each such change.
import ./api { Callee }
import ./changes { Change, are_real, have_real_breaks }
import ./hierarchy { Hierarchy }
import ./listing { Function }
import ./types { Type, built_like }
import ./usage { Break, Code, Implementation, breaks_in, problems }
import ./versions { Versions }

// What a method asks of one of an override's types. `was` and `now` mention no aliases.
data Demand { is_result: Bool, was: Type, now: Type, fits_as_listed: Bool }

// One of the types in an override that would still fit. With no position, it's the result.
data Place { parent: Text, fitting: Frozen<Function>, position: Int? }

type Places {
  // by the old declared type that's asked for
  by_core: Map<Text, Map<Demand, List<Place>>> = Map(),
  // with an old meaning that no longer fits there
  by_alias: Map<Text, List<(Place, Type)>> = Map(),
}

pub fn blame_broken_overrides(edit of_types: List<Change>, versions: Versions) {
  proved require have_real_breaks(of_types, versions)
  claim have_real_breaks(of_types, versions) and of_types.size == old of_types.size
  claim every index, change in of_types { change.subject == (old of_types)[index].subject }

  if of_types.all(change => change.lost_types().is_empty()) { return }
  places = Places.of(versions)
  for edit change in of_types { add_broken_override(edit change, places, versions) }
}

fn add_broken_override(edit change: Change, places: Places, versions: Versions) {
  proved require are_real(change.breaks, versions)
  claim are_real(change.breaks, versions) and change.subject == old change.subject

  lost = change.lost_types()
  if lost.is_empty() or not change.breaks_for(:implementers).is_empty() { return }
  if places.broken_by(change.names[0], lost, versions) is some(found) { change.breaks.push(found) }
}

fn Places.of(versions: Versions) -> Places {
  var places = Places {}, seen = Set<(List<Size>, List<Size>)>()

  // Which two overloads have nothing to add is the same for each heir that inherits both.
  var misfits = Set<(Size, Size)>()
  for parent in Set.of(versions.old.types.declared.keys() + versions.old.types.meanings.keys()) {
    if not versions.old.types.is_open(parent) or not versions.new.types.is_open(parent) { continue }
    for name in versions.old.method_names(parent) {
      callee = Callee { receiver: parent, name }
      (olds, news) = (versions.old.overloads(callee), versions.new.overloads(callee))

      // An inherited method is only tried for the first type that has it.
      key = (olds.map(method => method.at), news.map(method => method.at))
      if seen.has(key) { continue }
      seen.add(key)
      for was in olds {
        respelled = versions.respell_function(was)
        for now in news {
          if misfits.has((was.at, now.at)) { continue }
          if not places.add(parent, respelled, now, versions) { misfits.add((was.at, now.at)) }
        }
      }
    }
  }

  places
}

// Adds nothing, and returns false, if no override of `was` could be one of `now`, since the method
// is to blame for that.
fn Places.add(edit self, parent: Text, was: Function, now: Function, versions: Versions) -> Bool {
  if was.role == :final or now.role == :final { return false }
  (befores, afters) = (was.mentioned_types(), now.mentioned_types())
  if was.parameters.size != now.parameters.size or befores.size != afters.size { return false }

  var fitting = copy was, found = List<(Int?, Demand, List<Type>)>()
  for at, before in befores {
    position: Int? = if at < was.parameters.size { at } else { none }
    demand = Demand.of(position is none, before, afters[at], versions)
    spellings = (
      versions.new.spellings(before) + versions.new.spellings(afters[at]) + [demand.was]
    ).filter(
      written => demand.was_met_by(written, versions) and demand.is_met_by(written, versions)
    )
    if spellings.is_empty() and not demand.is_result { return false }
    fitting = with_type(fitting, position, spellings.first() else afters[at])
    found.push((position, demand, spellings))
  }

  shared = Frozen.of(fitting)
  for (position, demand, spellings) in found {
    place = Place { parent, fitting: shared, position }
    core = versions.old_core(demand.was)
    @by_core.get_or_insert(core, Map()).get_or_insert(demand, []).push(place)
    for written in spellings {
      meaning = versions.without_aliases(written)
      if demand.is_met_by(meaning, versions) { continue }
      alias = written.core() else panic("a listing names a type")
      @by_alias.get_or_insert(alias, []).push((place, meaning))
    }
  }

  true
}

// Either the method goes through the name and the override doesn't, or the override spells it.
fn Places.broken_by(self, name: Text, lost: [Type], versions: Versions) -> Break? {
  claim if result is some(found) { found.is_real(versions.old, versions.new) }

  for (place, meaning) in @by_alias.get(name) else [] {
    if place.broken_with(meaning, versions) is some(found) { return found }
  }

  for core in versions.old.types.declared[versions.old_core(:named(name))].ancestors {
    for demand, places in @by_core.get(core) else continue {
      for written in built_like([demand.was, demand.now], [name]) {
        if not demand.is_unmet_for_losing(written, lost, versions) { continue }
        for place in places {
          if place.broken_with(written, versions) is some(found) { return found }
        }
      }
    }
  }

  none
}

fn Demand.of(is_result: Bool, before: Type, after: Type, versions: Versions) -> Demand {
  now = versions.new.types.expand(after) else panic("a listing knows its own types")
  fits_as_listed = fits(before, now, is_result, versions.new.types)
  Demand { is_result, was: versions.without_aliases(before), now, fits_as_listed }
}

fn fits(written: Type, wanted: Type, is_result: Bool, types: Hierarchy) -> Bool {
  if is_result { types.converts(written, wanted) } else { types.is_same(written, wanted) }
}

fn Demand.was_met_by(self, written: Type, versions: Versions) -> Bool {
  fits(written, @was, @is_result, versions.old.types)
}

fn Demand.is_met_by(self, written: Type, versions: Versions) -> Bool {
  fits(written, @now, @is_result, versions.new.types)
}

// Whether the spelling has stopped fitting, and would fit again with one of the lost types. If the
// method itself breaks nothing here, it's enough that it used to fit through one of them.
fn Demand.is_unmet_for_losing(self, written: Type, lost: [Type], versions: Versions) -> Bool {
  if not @was_met_by(written, versions) or @is_met_by(written, versions) { return false }

  is_enough = @fits_as_listed and not fits(written, @was, @is_result, versions.new.types)
  lost.any(other => {
    undone = written.with_core(other)
    if @was_met_by(undone, versions) {
      is_enough or @is_met_by(undone, versions)
    } else {
      @is_result and @is_met_by(undone, versions)
    }
  })
}

// Returns what goes wrong once this type is written here. An override that now fits another
// overload may still clash with that one's own, so the second try has all that it may.
fn Place.broken_with(self, written: Type, versions: Versions) -> Break? {
  claim if result is some(found) { found.is_real(versions.old, versions.new) }

  respelled = with_type(@fitting.value, @position, written)
  for has_every_overload in [false, true] {
    others = problems(@implementer(@fitting.value, has_every_overload, versions), versions.new)
    code = @implementer(respelled, has_every_overload, versions)
    for found in breaks_in(code, versions.old, versions.new) {
      if not others.has(found.problem) { return found }
    }
  }

  none
}

fn Place.implementer(self, own: Function, has_every_overload: Bool, versions: Versions) -> Code {
  all = versions.old.overloads(Callee { receiver: @parent, name: own.name }).map(method => {
    if method.at == own.at { copy own } else { versions.respell_function(method) }
  })

  methods = all.filter(method => method.role == :required)
    + all.filter(method => method.role == :provided and (has_every_overload or method.at == own.at))
  :implementation(Implementation { parent: @parent, name: own.name, methods })
}

fn with_type(take method: Function, position: Int?, written: Type) -> Function {
  match position {
    some(at) => method.set_type(at, written)
    none => method.returns = written
  }

  method
}
