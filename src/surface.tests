// The rules for --public, tried on random releases in which some names are made internal. The plain
// model says which code breaks, and knows nothing of how the program finds what's public.
import random { Rng }
import ./changes { Change }
import ./compare { compare }
import ./fixtures { expect_of, versions_of }
import ./internal { public_changes }
import ./models/libraries/libraries { Library, Mention, Routine }
import ./models/libraries/releases { Focus, edited, is_valid, random_library, random_release }
import ./models/libraries/uses {
  Use, called, every_respelled_implementer, every_use, harms, passed,
}
import ./models/libraries/views { View, view_of }
import ./models/overloads/rules { wrappings }

// All that a random library's names are made of.
const words: List<Text> = ["A", "B", "Example", "Return", "F", "None", "f", "example", "a", "b"]

// The model sees the plain names. The program sees an underscore before each hidden word.
data Release { was: Library, now: Library, hidden: List<Text> }

fn Release.listing(self, library: Library) -> Text {
  var text = "", word = ""
  for byte in library.written().bytes {
    if byte.is_letter() {
      word.push_char(Char(byte))
    } else {
      text.add("{if @hidden.has(word) { "_" } else { "" }}{word}{Char(byte)}")
      word.clear()
    }
  }

  text
}

fn Release.versions(self) -> Versions { versions_of(@listing(@was), @listing(@now)) }

fn Release.shown(self) -> List<Change> {
  versions = @versions()
  public_changes(compare(versions), versions)
}

fn Release.hides(self, name: Str) -> Bool { name.split('.').any(part => @hidden.has(part)) }

// Returns the old code that spells no internal name.
fn Release.public_uses(self, was: View, now: View) -> List<Use> {
  var visible = copy was
  visible.types.retain((name, _) => not @hides(name))
  visible.functions.retain((name, _) => not @hides(name))
  uses = (every_use(visible, [now]) + every_respelled_implementer(visible)).filter(
    use => match use {
      :call(target, ..) => not @hides(target.name)
      :implementer(target, overrides) => overrides.is_empty() or not @hides(target.name)
      else => true
    }
  )

  // A result of an internal type can still be used as a public one.
  results = visible.types.keys().flat_map(name => wrappings.map(layers => Mention { name, layers }))
  uses + one_call_for_each_result(uses, was, now).flat_map(use => {
    :call(target, values, _) = use else panic("it's a call")
    results.map(result => Use.call(target, values, result))
  })
}

fn one_call_for_each_result(uses: [Use], was: View, now: View) -> List<Use> {
  working = uses.filter(use => use is :call(_, _, none) and harms(use, was, now).is_empty())
  working
    .group_by(use => [copy was, copy now].map(view => {
      :call(target, values, _) = use else panic("it's a call")
      called(target, passed(values, view) else panic("it compiles"), view).overload.returns
    }))
    .values()
    .map(alike => alike[0])
}

fn plain_release(focus: Focus, edit rng: Rng) -> Release {
  was = random_library(focus, edit rng)
  now = edited(was, random_release(was, focus, 1 + rng.below(4), edit rng))
  reworked = without_a_type(now, edit rng)
  Release {
    was,
    now: if rng.chance(0.4) and is_valid(reworked) { reworked } else { now },
    hidden: [],
  }
}

// Takes a type away, and puts another wherever it was mentioned. That may leave a mistake.
fn without_a_type(take library: Library, edit rng: Rng) -> Library {
  names = library.declarations.filter_map(each => {
    if each.body is :class(_) | :alias(..) { each.full_name() } else { none }
  })

  gone = rng.choice(names) else return library
  other = rng.choice(names) else return library
  library.declarations.retain(each => each.full_name() != gone)
  for edit declaration in library.declarations {
    match edit declaration.body {
      :function(routine) => replace_in(edit routine, gone, other)
      :class(class) => {
        class.parents.retain(parent => parent != gone)
        for edit method in class.methods { replace_in(edit method, gone, other) }
      }
      :alias(_, target) => if target.name == gone { target.name = other }
      :export(..) | :wildcard(_) => {}
    }
  }

  library
}

fn replace_in(edit routine: Routine, gone: Text, other: Text) {
  for edit input in routine.inputs {
    if input.type.name == gone { input.type.name = other }
  }

  if edit routine.returns is some(result) and result.name == gone { result.name = other }
}

test "if public code breaks, so does a change that stays" (seed: u64) {
  set_time_limit(120s)
  var rng = random.new(seed)
  for focus in Focus.all {
    base = plain_release(focus, edit rng)
    (was, now) = (view_of(base.was), view_of(base.now))
    for _ in 0..4 {
      release = Release { ..base, hidden: words.filter(_ => rng.chance(0.5)) }
      (old_text, new_text) = (release.listing(base.was), release.listing(base.now))
      (versions, breaks) = (release.versions(), release.shown().flat_map(change => change.breaks))
      if breaks.size == compare(versions).sum(change => change.breaks.size) { continue }

      keeps_its_types = was.types.all((name, _) => now.types.has(name))
      for use in release.public_uses(was, now) {
        faults = harms(use, was, now)
        if faults.is_empty() { continue }

        // An implementer that spells a type which is gone is left to that type's removal.
        is_told = breaks.any(found => {
          (found.audience() == :callers) == use.is_callers()
            or not (use.is_callers() or keeps_its_types)
        })

        expect_of(old_text, new_text, is_told, "{use}")
        if faults.any(fault => fault is :other_default(..)) {
          is_shown = breaks.any(found => found.shows_other_default(versions.old, versions.new))
          expect_of(old_text, new_text, is_shown, "{use}")
        }
      }
    }
  }
}

test "nothing is left out if no name is internal, and nothing stays if all are" (seed: u64) {
  set_time_limit(120s)
  var rng = random.new(seed)
  for focus in Focus.all {
    plain = plain_release(focus, edit rng)
    expect plain.shown() == compare(plain.versions())

    sealed = Release { ..plain, hidden: words }
    expect_of(sealed.listing(plain.was), sealed.listing(plain.now), sealed.shown().is_empty())
  }
}
