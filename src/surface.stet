// What code can reach in the old listing without spelling an internal name.
import ./api { Callee }
import ./changes { Subject }
import ./hierarchy { Hierarchy }
import ./listing { Function }
import ./types { Type }
import ./versions { Versions }

// A type is in a set by the name that's written, and by the surviving name of what that stood for.
pub data Surface {
  named: Set<Text> = Set(),     // A public name stands for these declared types.
  held: Set<Text> = Set(),      // Such code can have a value of these types.
  given: Set<Text> = Set(),     // It may rely on converting one of these,
  wanted: Set<Text> = Set(),    // to one of these.
  callable: Set<Size> = Set(),  // the places of the new overloads that its calls may run into
  // by each type that's gone: the old overloads that had it, if their names still have several
  contested: Map<Text, List<Title>> = Map(),
}

// One of the names of an overload, and what its change would have as a subject.
pub data Title { name: Text, subject: Subject }

pub fn is_internal(name: Str) -> Bool { name.starts_with("_") or name.contains("._") }

// Whether it's a public name that implementers can inherit from, in both listings.
pub fn is_public_parent(name: Str, versions: Versions) -> Bool {
  not is_internal(name) and versions.old.types.is_open(name) and versions.new.types.is_open(name)
}

pub fn Surface.of(versions: Versions) -> Surface {
  var surface = Surface {}
  for name, meaning in versions.old.types.meanings {
    if is_internal(name) { continue }
    surface.held.extend(versions.names_in([Type.named(name)]))
    if meaning is :named(_) { surface.named.extend(versions.names_in([Type.named(name)])) }
  }

  surface.wanted.add_all(copy surface.held)
  for name in versions.old.function_names() {
    if not is_internal(name) { surface.add_calls(Callee { name }, versions) }
  }

  // A method may hand out another type, whose own methods are then reached too.
  var done = 0
  while done < surface.held.size {
    surface.add_methods(copy surface.held.key_at(done), versions)
    done += 1
  }

  surface.given.add_all(copy surface.held)
  surface
}

fn Surface.add_methods(edit self, receiver: Text, versions: Versions) {
  for name in versions.old.method_names(receiver) {
    callee = Callee { receiver, name }
    if not is_internal(name) { @add_calls(callee, versions) }
    if not is_public_parent(receiver, versions) { continue }

    for method in versions.old.overloads(callee) {
      if method.role == :required { @held.extend(taken_by(method, versions)) }
      if method.role == :required or (method.role == :provided and not is_internal(name)) {
        overridden = versions.names_in(method.mentioned_types())
        @given.extend(overridden)
        @wanted.extend(overridden)
      }
    }
  }
}

fn Surface.add_calls(edit self, callee: Callee, versions: Versions) {
  news = versions.new.overloads(callee)
  for function in news { @callable.add(function.at) }

  olds = versions.old.overloads(callee)
  for function in olds {
    @held.extend(returned_by(function, versions))
    @wanted.extend(taken_by(function, versions))
    if news.size > 1 { @add_rivalry(callee, function, versions) }
  }

  // Where a type's name is gone, the function is only judged by how the old types were related. So
  // the calls rely on those that have taken its place.
  if olds.all(function => is_spelled_in(function, versions.new.types)) { return }
  for function in news {
    if not is_spelled_in(function, versions.old.types) { continue }
    @given.extend(returned_by(function, versions))
    @wanted.extend(taken_by(function, versions))
  }
}

// Overloads are ranked by converting what one takes to what another does.
fn Surface.add_rivalry(edit self, callee: Callee, was: Function, versions: Versions) {
  @given.extend(taken_by(was, versions))

  respelled = versions.respell_function(was)
  for name in versions.names_in(respelled.mentioned_types()) {
    if versions.new.types.knows(versions.respell(:named(name))) { continue }
    title = Title { name: callee.full_name(), subject: :function(respelled.parameter_list()) }
    @contested.get_or_insert(name, []).push(title)
  }
}

fn is_spelled_in(function: Function, types: Hierarchy) -> Bool {
  function.mentioned_types().all(written => types.knows(written))
}

fn taken_by(function: Function, versions: Versions) -> List<Text> {
  versions.names_in(function.parameters.map(parameter => parameter.type))
}

fn returned_by(function: Function, versions: Versions) -> List<Text> {
  returned = function.returns else return []
  versions.names_in([returned])
}
