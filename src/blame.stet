// Works out which changes a broken call is due to, by trying it with only some of them made.
import ./calls { Argument, mismatch, resolve, wanted_types }
import ./drafts { Capture, Conversion, Link }
import ./family { Family }
import ./listing { Function }
import ./subtypes { Subtypes }
import ./usage { Break, Call }
import ./versions { Side, Versions }

// Gives a broken call, which used to go to the overload `was`, to the pairs that are to blame. If a
// type may be too, the call is captured, for new_parents.stet to decide.
pub fn blame(edit family: Family, was: Int, found: Break, subtypes: Subtypes) {
  proved require found.is_real(family.versions.old, family.versions.new)

  if found.problem is :other_function(target, _) {
    return family.record(pair_that_redirects(family, was, target), found)
  }

  culprits = culprits_of(family, was, found)
  for index in culprits { family.record(index, found) }

  (conversions, links) =
    (conversions_behind(family, was, found), links_behind(family, found, subtypes))
  if conversions.is_empty() and links.is_empty() and not culprits.is_empty() { return }

  holder = culprits.first() else family.pair_with_old(family.olds[was])
  family.capture(holder, Capture { found, conversions, links })
}

// Whether the call would be blamed on a changed overload that has no break yet.
pub fn is_due_to_a_harmless_overload(family: Family, was: Int, found: Break) -> Bool {
  culprits_of(family, was, found).any(index => family.pairs[index].seems_harmless())
}

// Whether a new parent lets an overload take the call, or makes its new target the narrowest.
pub fn is_due_to_a_new_parent(family: Family, was: Int, found: Break, subtypes: Subtypes) -> Bool {
  conversions_behind(family, was, found).any(each => each.is_gained(family.versions))
    or not links_behind(family, found, subtypes).is_empty()
}

// Returns the old target's pair, unless the name has kept that function and another takes its call.
fn pair_that_redirects(family: Family, was: Int, target: Function) -> Int {
  (own, rival) = (family.pair_with_old(family.olds[was]), family.pair_with_new(target))
  is_kept =
    family.pairs[own].now is not none and family.pairs[own].details is not [:redirected(..), ..]
  if is_kept and not family.pairs[rival].details.is_empty() { rival } else { own }
}

// Returns the pairs that are to blame for a broken call, which used to go to the overload `was`.
fn culprits_of(family: Family, was: Int, found: Break) -> List<Int> {
  :call(call) = found.example else panic("it's a broken call")
  contenders = found.problem.contenders().map(function => function.at)
  var overloads = List<Overload>()
  for pair in family.pairs {
    overloads.push(Overload {
      was: if pair.was is some(index) { family.olds.get(index) } else { none },
      now: if pair.now is some(index) { family.news.get(index) } else { none },
      is_changed: not pair.details.is_empty(),
      is_contender: pair.was == was
        or (pair.now is some(now) and contenders.has(family.news[now].at)),
    })
  }

  causes(call, family.olds[was], overloads, family.versions)
}

// An overload before and after. It's a contender if the call used to go to it, or now runs into it.
data Overload { was: read Function?, now: read Function?, is_changed: Bool, is_contender: Bool }

type Trial {
  call: read Call,
  target: read Function,
  overloads: [Overload],
  involved: List<Int>,  // The others never take the call.
  versions: read Versions,
}

// Returns the indexes of the overloads whose changes break a call that used to go to `target`. With
// none, it's only the types that do.
fn causes(call: Call, target: Function, overloads: [Overload], versions: Versions) -> List<Int> {
  involved = List
    .filled_by(overloads.size, index => index)
    .filter(index => overloads[index].ever_takes(call.arguments, versions))
  trial = Trial { call, target, overloads, involved, versions }
  types_break_it = trial.breaks_with(:new, _ => false)
  changed = involved.filter(index => overloads[index].is_changed)
  found = changed.filter(index => {
    not trial.breaks_with(:new, other => other != index)
      or (overloads[index].is_contender and trial.is_broken_by(index, types_break_it))
  })

  if types_break_it or not found.is_empty() { return found }

  // It takes several changes to break the call, and several have to be undone to mend it.
  changed
}

fn Overload.ever_takes(self, arguments: [Argument], versions: Versions) -> Bool {
  Side.all.any(side => {
    types = versions.types(side)
    (@was is some(was) and mismatch(was, arguments, types) is none)
      or (@now is some(now) and mismatch(now, arguments, types) is none)
  })
}

// Whether the call breaks with one listing's types, if only some overloads' changes are made.
fn Trial.breaks_with(self, side: Side, is_made: fn(Int) -> Bool) -> Bool {
  var listed = List<Function>()
  for index in @involved {
    form = if is_made(index) { @overloads[index].now } else { @overloads[index].was }
    if form is some(function) { listed.push(function) }
  }

  not @call.works_as_before(@target, listed, @versions.types(side))
}

// Whether one overload's change would break the call without the others.
fn Trial.is_broken_by(self, index: Int, types_break_it: Bool) -> Bool {
  if not types_break_it { return @breaks_with(:new, other => other == index) }

  // An overload that names a new type can't be tried with the old types, so it's tried with no
  // rival.
  if @overloads[index].now is some(now)
      and not now.mentioned_types().all(written => @versions.old.types.knows(written)) {
    return not @call.works_as_before(@target, [now], @versions.new.types)
  }

  @breaks_with(:old, other => other == index)
}

fn conversions_behind(family: Family, was: Int, found: Break) -> List<Conversion> {
  :call(call) = found.example else panic("it's a broken call")
  var rivals = found.problem.contenders()
    .filter_map(function => family.pairs[family.pair_with_new(function)].was)

  // If the types break the call by themselves, new overloads may hide the old ones that they send
  // it to.
  if not call.works_as_before(family.olds[was], family.olds, family.versions.new.types) {
    match resolve(family.olds, call.arguments, family.versions.new.types) {
      :target(index) => rivals.push(index)
      :ambiguous(indexes) => rivals.append(indexes)
      :no_target => {}
    }
  }

  Set.of([was] + rivals).keys().flat_map(rival => {
    changed_conversions(call.arguments, family.olds[was], family.olds[rival], family.versions)
  })
}

// Returns the changed conversions that decide whether an old overload takes a call, and how it
// ranks against the call's old target.
fn changed_conversions(
  arguments: [Argument],
  target: Function,
  rival: Function,
  versions: Versions,
) -> List<Conversion> {
  took_it = mismatch(rival, arguments, versions.old.types) is none
  if not took_it and mismatch(rival, arguments, versions.new.types) is not none { return [] }

  (ours, theirs) = (wanted_types(target, arguments), wanted_types(rival, arguments))
  var conversions = List<Conversion>()
  for argument, wanted in theirs {
    conversions.push(Conversion { argument, given: arguments[argument].type, wanted })
    if took_it {
      conversions.push(Conversion { argument, given: ours[argument], wanted })
      conversions.push(Conversion { argument, given: wanted, wanted: ours[argument] })
    }
  }

  conversions.filter(each => {
    versions.old.types.converts(each.given, each.wanted)
      != versions.new.types.converts(each.given, each.wanted)
  })
}

// A new parent can also hand a call to an unchanged overload by making that one the narrowest.
fn links_behind(family: Family, found: Break, subtypes: Subtypes) -> List<Link> {
  :call(call) = found.example else panic("it's a broken call")
  :other_parameter(target, ..) = found.problem else return []
  if not family.pairs[family.pair_with_new(target)].details.is_empty() { return [] }
  deciding_links(call.arguments, target, family.news, subtypes, family.versions)
}

// Returns the new parents by which a call's new target beats a rival that doesn't need them. The
// search tries just one of the types that the same overloads take, so the call stands for the
// others.
fn deciding_links(
  arguments: [Argument],
  target: Function,
  news: [Function],
  subtypes: Subtypes,
  versions: Versions,
) -> List<Link> {
  types = versions.new.types
  var links = List<Link>()
  ours = wanted_types(target, arguments)
  for rival in news {
    if mismatch(rival, arguments, types) is not none { continue }
    for at, theirs in wanted_types(rival, arguments) {
      (some(narrower), some(wider)) = (types.declared_core(ours[at]), types.declared_core(theirs))
        else panic("a listing knows its own types")
      links.append(links_between(narrower, wider, subtypes, versions).filter(link => {
        arguments[at].type.core() is none
          or has_another_route(narrower, wider, link, subtypes, versions)
      }))
    }
  }

  links
}

// Returns the new parents on the way from one type to another, unless it converted before.
fn links_between(
  narrower: Text,
  wider: Text,
  subtypes: Subtypes,
  versions: Versions,
) -> List<Link> {
  if subtypes.used_to_inherit(narrower, wider, versions) { return [] }

  declared = versions.new.types.declared
  var links = List<Link>()
  for heir in declared[narrower].ancestors {
    if subtypes.used_to_inherit(heir, wider, versions) { continue }
    for parent in declared[heir].parents {
      if declared[parent].ancestors.has(wider)
          and not subtypes.used_to_inherit(heir, parent, versions) {
        links.push(Link { heir, parent })
      }
    }
  }

  links
}

// Whether one of the old types that convert to `narrower` would reach `wider` without the link.
fn has_another_route(
  narrower: Text,
  wider: Text,
  link: Link,
  subtypes: Subtypes,
  versions: Versions,
) -> Bool {
  types = versions.new.types
  heirs = subtypes.now_converting_to(narrower, versions)
  var reached = Set.of(heirs.filter_map(name => types.declared_core(:named(name)))), done = 0
  while done < reached.size {
    heir = copy reached.key_at(done)
    if heir == wider or subtypes.used_to_inherit(heir, wider, versions) { return true }
    reached.extend(types.declared[heir].parents.filter(parent => Link { heir, parent } != link))
    done += 1
  }

  false
}
