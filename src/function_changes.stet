// Changes to functions and methods. Each pair of overloads is one change, and each call that breaks
// is put down to the change that caused it.
import ./api { Callee, parameter_types }
import ./blame { Overload, causes, changed_conversions, deciding_links }
import ./calls { Argument, mismatch, resolve }
import ./changes {
  Capture, Change, Conversion, Detail, Link, are_real, have_real_breaks, is_true_of,
}
import ./listing { Function }
import ./pairing { pair_overloads }
import ./redirects { is_redirected, may_be_redirected }
import ./search { calls_to_try }
import ./signatures { differences }
import ./subtypes { Subtypes }
import ./usage { Break, Call, Implementation, breaks_in, default_break, none_is_real_by_itself }
import ./versions { Versions }

pub fn function_changes(
  versions: Versions,
  subtypes: Subtypes,
  has_broken_types: Bool,
) -> List<Change> {
  claim have_real_breaks(result, versions)
  claim every change in result { change.removes_only_what_is_gone(versions) }
  claim if versions.are_the_same() { result.size == 0 }

  callee_groups(versions).flat_map(callees => {
    changes_in_family(callees, versions, subtypes, has_broken_types)
  })
}

fn changes_in_family(
  callees: [Callee],
  versions: Versions,
  subtypes: Subtypes,
  has_broken_types: Bool,
) -> List<Change> {
  proved require are_alike(callees, versions)
  claim have_real_breaks(result, versions)
  claim every change in result { change.removes_only_what_is_gone(versions) }
  claim if versions.are_the_same() { result.size == 0 }

  var family = Family.of(callees, versions)
  affected = family.affected(subtypes)
  if affected.is_empty() { return [] }

  exposed = family.exposed(affected, subtypes)
  family.try_calls(exposed, subtypes)
  if has_broken_types or family.pairs.any(pair => pair.breaks.size + pair.captures.size > 0) {
    family.try_hidden_defaults(exposed, subtypes)
  }

  if family.takes_a_gone_type() { family.try_renamed_types(exposed, subtypes) }
  family.try_calls_left_to_types(exposed, subtypes)
  family.try_implementations(affected)
  family.changes()
}

spec fn are_alike(callees: [Callee], versions: Versions) -> Bool {
  every callee in callees {
    versions.old.listed(callee).size == versions.old.listed(callees[0]).size
      and versions.new.listed(callee).size == versions.new.listed(callees[0]).size
  }
}

// Gathers the names that lead to the same overloads in the old listing, and in the new one too.
// A function that's re-exported, or a method that's inherited, is then compared only once. Names
// are kept apart if a call runs another function by one of them, but not by the other.
fn callee_groups(versions: Versions) -> List<List<Callee>> {
  claim every group in result { are_alike(group, versions) }

  function_names = Set.of(versions.old.function_names() + versions.new.function_names())
  var callees = function_names.map(name => Callee { name })
  for receiver, _ in versions.old.types.meanings {
    // The methods of a type that's added or removed go without saying.
    if not versions.new.types.meanings.has(receiver) { continue }
    names = Set.of(versions.old.method_names(receiver) + versions.new.method_names(receiver))
    for name in names { callees.push(Callee { receiver, name }) }
  }

  callees
    .group_by(
      callee => (
        versions.old.overloads(callee).map(function => function.at),
        versions.new.overloads(callee).map(function => function.at),
        redirections(callee, versions),
      )
    )
    .values()
}

// Returns each old overload's place, with each function that would be another one to its calls.
fn redirections(callee: Callee, versions: Versions) -> List<(Size, Text)> {
  claim if callee.receiver is not none { result.size == 0 }

  if callee.receiver is not none { return [] }
  origins = versions.new.origins(callee.name)
  if origins == versions.old.origins(callee.name) { return [] }

  versions.old.overloads(callee).flat_map(was => {
    origins
      .filter(origin => may_be_redirected(callee, was, origin, versions.old, versions.new))
      .filter(origin => versions.new.overloads(callee).any(now => {
        now.full_name() == origin and is_redirected(callee, was, now, versions.old, versions.new)
      }))
      .map(origin => (was.at, copy origin))
  })
}

// The old and new overloads of one name.
type Family {
  versions: read Versions,
  callees: List<Callee>,  // the first is the one to use in examples
  olds: List<Function>,   // with their types respelled
  news: List<Function>,
  pairs: List<Pair>,
}
  claim every pair in @pairs { are_real(pair.breaks, pair.captures, @versions) }
  claim every pair in @pairs {
    every callee in @callees { is_true_of(pair.details, callee, @versions) }
  }
  claim if @versions.are_the_same() {
    every pair in @pairs { pair.details.size == 0 }
  }

// `was` and `now` are indexes in a Family's overloads.
data Pair {
  was: Int?,
  now: Int?,
  details: List<Detail> = [],
  breaks: List<Break> = [],
  captures: List<Capture> = [],
}

fn Family.of(callees: [Callee], versions: Versions) -> Family {
  proved require are_alike(callees, versions)
  claim identical(result.versions, versions)

  olds = versions.old.overloads(callees[0]).map(function => versions.respell_function(function))
  news = copy versions.new.overloads(callees[0])
  pairing = pair_overloads(olds, news, versions.new.types)
  var pairs = List<Pair>()
  for (was, now) in pairing.kept {
    var details = List<Detail>()
    original = versions.old.overloads(callees[0])[was]
    if relocation(original, news[now], callees, versions) is some(moved) { details.push(moved) }
    for text in differences(olds[was], news[now], versions.new.types) {
      details.push(:altered(text))
    }

    pairs.push(Pair { was, now, details })
  }

  for was in pairing.removed {
    pairs.push(Pair {
      was,
      now: none,
      details: [if news.is_empty() { :removed } else { :overload_removed }],
    })
  }

  for now in pairing.added {
    detail: Detail = match (news[now].role, olds.is_empty()) {
      (:required, _) => :requirement_added
      (_, true) => :added
      (_, false) => :overload_added
    }

    pairs.push(Pair { was: none, now, details: [detail] })
  }

  // A name that one of them is declared by comes first.
  declared = Set.of((olds + news).map(function => function.full_name()))
  ordered = callees.sorted_by(callee => (not declared.has(callee.full_name()), callee.full_name()))
  Family { versions, callees: ordered, olds, news, pairs }
}

fn relocation(was: Function, now: Function, callees: [Callee], versions: Versions) -> Detail? {
  if was.full_name() == now.full_name() { return none }
  if is_redirected(callees[0], was, now, versions.old, versions.new) {
    return :redirected(now.full_name(), was.full_name())
  }

  if callees.has(Callee { name: now.full_name() }) {
    return :altered("declared as {now.full_name()} in place of {was.full_name()}")
  }

  if callees[0].receiver is none { return :moved(now.full_name()) }

  // A method hasn't moved if its whole type has.
  if versions.new.types.is_same(versions.respell(:named(was.scope)), :named(now.scope)) {
    return none
  }

  :altered("now declared in {now.scope}")
}

// Returns the pairs that have changed, or that may take other arguments since the types have.
fn Family.affected(self, subtypes: Subtypes) -> List<Pair> {
  @pairs.filter(pair => {
    not pair.details.is_empty()
      or (pair.was is some(was) and subtypes.disturbs(@olds[was], @versions))
  })
}

// Returns the old overloads whose calls have to be searched. Any other still takes all its calls,
// and only has the rivals for them that it had.
fn Family.exposed(self, affected: [Pair], subtypes: Subtypes) -> List<Int> {
  (own, rivals) =
    (Set.of(affected.filter_map(pair => pair.was)), affected.filter_map(pair => pair.now))
  List.filled_by(@olds.size, was => was).filter(was => {
    own.has(was) or rivals.any(now => subtypes.may_share_a_call(@olds[was], @news[now], @versions))
  })
}

fn Family.try_calls(edit self, exposed: [Int], subtypes: Subtypes) {
  takers = @takers(subtypes)
  for was in exposed {
    for arguments in calls_to_try(@olds[was], @olds, takers, subtypes, @versions) {
      for found in @breaks_of_call(was, arguments) { @blame(was, found, subtypes) }
    }
  }
}

// Returns the overloads to search with the new types. Blame tries a call with some changes undone.
// So where a changed overload could share it, with another one or with a new parent, the search
// also has to tell apart the calls that its old form would take.
fn Family.takers(self, subtypes: Subtypes) -> List<Function> {
  changed = @pairs.filter(pair => not pair.details.is_empty())
  var takers = copy @news
  for pair in changed {
    was = @olds[pair.was else continue]
    if not @versions.new.types.knows_parameters_of(was) { continue }
    if pair.now is some(now) and @news[now].has_parameters_of(was) { continue }
    if changed.size > 1 or subtypes.takes_more(was, @versions) { takers.push(was) }
  }

  takers
}

// Returns nothing unless the call used to go to the overload `was`.
fn Family.breaks_of_call(self, was: Int, arguments: [Argument]) -> List<Break> {
  claim every found in result { found.is_real(@versions.old, @versions.new) }

  if resolve(@olds, arguments, @versions.old.types) != :target(was) { return [] }

  call = Call { callee: @callees[0], arguments }
  var breaks = breaks_in(:call(call), @versions.old, @versions.new)
  if @olds[was].returns is some(result) {
    breaks.append(breaks_in(:call(Call { ..call, result }), @versions.old, @versions.new))
  }

  breaks
}

// Another break can hide a call that gets another default, as when the argument's type has lost a
// parent. No compiler will point such a call out, so if none is shown yet, this looks for one.
fn Family.try_hidden_defaults(edit self, exposed: [Int], subtypes: Subtypes) {
  shown = @pairs.flat_map(pair => pair.breaks)
  if shown.any(found => found.shows_other_default(@versions.old, @versions.new)) { return }

  for was in exposed {
    if not @news.any(now => differ_in_a_default(@olds[was], now)) { continue }
    for arguments in calls_to_try(@olds[was], @olds, @news, subtypes, @versions, :all) {
      if resolve(@olds, arguments, @versions.old.types) != :target(was) { continue }

      call = Call { callee: @callees[0], arguments }
      found = default_break(:call(call), @versions.old, @versions.new) else continue
      @blame(was, found, subtypes)
      return
    }
  }
}

// A call that spells a type whose name is gone stops compiling. But one that passes its heir may go
// on, to another function or with its arguments in other parameters, and no compiler will say so.
fn Family.try_renamed_types(edit self, exposed: [Int], subtypes: Subtypes) {
  for was in exposed {
    if not @news.any(now => @could_mislead(@olds[was], now)) { continue }
    for arguments in calls_to_try(@olds[was], @olds, @news, subtypes, @versions, :all) {
      for found in @breaks_of_call(was, arguments) {
        if found.problem is :other_function(..) | :other_parameter(..) {
          @blame(was, found, subtypes)
        }
      }
    }
  }
}

// Whether an old overload takes a type that was renamed or removed, which look the same.
fn Family.takes_a_gone_type(self) -> Bool {
  not @olds.all(was => @versions.new.types.knows_parameters_of(was))
}

// Whether `now` may be another function than `was`, or has one of its parameters in another place.
fn Family.could_mislead(self, was: Function, now: Function) -> Bool {
  for position in 0..was.parameters.size {
    if was.position_in(now, position) is some(at) and at != position { return true }
  }

  may_be_redirected(@callees[0], was, now.full_name(), @versions.old, @versions.new)
}

// Calls that pass an alias with a new meaning are left to that alias's own break. But an overload's
// change or a new parent mustn't be called harmless if it breaks such a call. The same goes for a
// new parent, and a call that's left to a lost one.
fn Family.try_calls_left_to_types(edit self, exposed: [Int], subtypes: Subtypes) {
  if @pairs.size < 2 { return }

  has_aliases = subtypes.has_redefined_names()
  for was in exposed {
    has_lost_heirs = subtypes.takes_fewer(@olds[was], @versions)
    if not has_aliases and not has_lost_heirs { continue }

    has_a_suspect = @pairs.any(pair => {
      if pair.was == was { return false }
      if pair.was is some(before)
          and subtypes.takes_more(@olds[before], @versions)
          and @competes_with(was, @olds[before], subtypes) {
        return true
      }

      // A new parent may rank another overload above one that has changed, harmless or not.
      is_suspect = if has_lost_heirs { not pair.details.is_empty() } else { pair.seems_harmless() }
      is_suspect and pair.now is some(now) and @competes_with(was, @news[now], subtypes)
    })

    if not has_a_suspect { continue }
    for arguments in calls_to_try(@olds[was], @olds, @takers(subtypes), subtypes, @versions, :all) {
      for found in @breaks_of_call(was, arguments) {
        has_another_cause = (has_aliases
            and @culprits(was, found).any(index => @pairs[index].seems_harmless()))
          or @conversions_behind(was, found).any(each => each.is_gained(@versions))
          or not @links_behind(found, subtypes).is_empty()
        if has_another_cause { @blame(was, found, subtypes) }
      }
    }
  }
}

// Whether the rival, with the new types, takes a call that the old overload `was` does. With just
// two overloads in it, this search is far quicker than the whole one.
fn Family.competes_with(self, was: Int, rival: Function, subtypes: Subtypes) -> Bool {
  calls_to_try(@olds[was], [], [copy rival], subtypes, @versions, :all)
    .any(arguments => mismatch(rival, arguments, @versions.new.types) is none)
}

fn Pair.seems_harmless(self) -> Bool { not @details.is_empty() and @breaks.is_empty() }

fn differ_in_a_default(was: Function, now: Function) -> Bool {
  for position, parameter in was.parameters {
    at = was.position_in(now, position) else continue
    if not parameter.has_default_of(now.parameters[at]) { return true }
  }

  false
}

fn Family.blame(edit self, was: Int, found: Break, subtypes: Subtypes) {
  proved require found.is_real(@versions.old, @versions.new)

  if found.problem is :other_function(target, _) {
    return @pairs[@pair_that_redirects(was, target)].record(found)
  }

  culprits = @culprits(was, found)
  for index in culprits { @pairs[index].record(found) }

  (conversions, links) = (@conversions_behind(was, found), @links_behind(found, subtypes))
  if conversions.is_empty() and links.is_empty() and not culprits.is_empty() { return }

  is_behind_a_rename = found.problem is :other_parameter(..) and @takes_a_gone_type()
  edit holder = @pairs[culprits.first() else @pair_with_old(@olds[was])]
  holder.captures.push(Capture { found, conversions, links, is_behind_a_rename })
  if holder.details.is_empty() { holder.record(found) }
}

// Returns the old target's pair, unless the name has kept that function and another takes its call.
fn Family.pair_that_redirects(self, was: Int, target: Function) -> Int {
  (own, rival) = (@pair_with_old(@olds[was]), @pair_with_new(target))
  is_kept = @pairs[own].now is not none and @pairs[own].details is not [:redirected(..), ..]
  if is_kept and not @pairs[rival].details.is_empty() { rival } else { own }
}

fn Family.conversions_behind(self, was: Int, found: Break) -> List<Conversion> {
  :call(call) = found.example else panic("it's a broken call")
  var rivals =
    found.problem.contenders().filter_map(function => @pairs[@pair_with_new(function)].was)

  // If the types break the call by themselves, new overloads may hide the old ones that they send
  // it to.
  if not call.works_as_before(@olds[was], @olds, @versions.new.types) {
    match resolve(@olds, call.arguments, @versions.new.types) {
      :target(index) => rivals.push(index)
      :ambiguous(indexes) => rivals.append(indexes)
      :no_target => {}
    }
  }

  Set.of([was] + rivals).keys().flat_map(rival => {
    changed_conversions(call.arguments, @olds[was], @olds[rival], @versions)
  })
}

// A new parent can also hand a call to an unchanged overload by making that one the narrowest.
fn Family.links_behind(self, found: Break, subtypes: Subtypes) -> List<Link> {
  :call(call) = found.example else panic("it's a broken call")
  :other_parameter(target, ..) = found.problem else return []
  if not @pairs[@pair_with_new(target)].details.is_empty() { return [] }
  deciding_links(call.arguments, target, @news, subtypes, @versions)
}

// Returns the pairs that are to blame for a broken call, which used to go to the overload `was`.
fn Family.culprits(self, was: Int, found: Break) -> List<Int> {
  :call(call) = found.example else panic("it's a broken call")
  contenders = found.problem.contenders().map(function => function.at)
  var overloads = List<Overload>()
  for pair in @pairs {
    overloads.push(Overload {
      was: if pair.was is some(index) { @olds.get(index) } else { none },
      now: if pair.now is some(index) { @news.get(index) } else { none },
      is_changed: not pair.details.is_empty(),
      is_contender: pair.was == was or (pair.now is some(now) and contenders.has(@news[now].at)),
    })
  }

  causes(call, @olds[was], overloads, @versions)
}

// Tries an implementer that writes only the required overloads, and one for each that it may add,
// if that's affected or now has the same types as one that is.
fn Family.try_implementations(edit self, affected: [Pair]) {
  // A type that's no longer open has a change of its own.
  parent = @callees.filter_map(callee => callee.receiver).first_where(receiver => {
    @versions.old.types.is_open(receiver) and @versions.new.types.is_open(receiver)
  }) else return

  required = @olds.filter(method => method.role == :required)
  var attempts: List<List<Function>> = [required]
  at_risk =
    Set.of(affected.filter_map(pair => parameter_types(@olds[try pair.was], @versions.new.types)))
  for method in @olds {
    if method.role != :provided { continue }
    if parameter_types(method, @versions.new.types) is some(types) and not at_risk.has(types) {
      continue
    }

    attempts.push(required + [method])
  }

  // Overloads whose types have become the same only clash if they're written together.
  provided = @olds.filter(method => method.role == :provided)
  for types, twins in provided.group_by(method => parameter_types(method, @versions.new.types)) {
    if types is not none and twins.size > 1 { attempts.push(required + twins) }
  }

  for methods in take attempts {
    implementation = Implementation { parent, name: @callees[0].name, methods }
    for found in breaks_in(:implementation(implementation), @versions.old, @versions.new) {
      culprit = match found.problem {
        :overrides_nothing(written) => @pair_with_old(written)
        :written_twice(a, b) => @pair_with_old(if @has_a_twin(a) { b } else { a })
        problem => @pair_with_new(problem.contenders()[0])
      }

      @pairs[culprit].record(found)
    }
  }
}

// Whether an old overload is paired with a new one that has the same parameter types.
fn Family.has_a_twin(self, was: Function) -> Bool {
  types = @versions.new.types
  @pairs[@pair_with_old(was)].now is some(now)
    and parameter_types(@news[now], types) == parameter_types(was, types)
}

fn Family.pair_with_old(self, function: Function) -> Int {
  @pairs.find_where(pair => pair.was is some(was) and @olds[was].at == function.at)
    else panic("every overload is in a pair")
}

fn Family.pair_with_new(self, function: Function) -> Int {
  @pairs.find_where(pair => pair.now is some(now) and @news[now].at == function.at)
    else panic("every overload is in a pair")
}

// Keeps the first example of each problem. One ambiguous call is enough, and one that runs another
// function, whichever overload. So is one implementer, except that each clash of two methods is
// kept, since it shows a type to blame.
fn Pair.record(edit self, found: Break) {
  claim identical(self, Pair { ..old self, breaks: @breaks })
  claim every kept in @breaks { kept == found or (old @breaks).has(kept) }

  is_known = @breaks.any(other => {
    other.problem == found.problem
      or (other.problem, found.problem) is (:ambiguous(_), :ambiguous(_))
      or ((other.problem, found.problem) is (:other_function(a, first), :other_function(b, same))
        and (a.full_name(), first) == (b.full_name(), same))
      or ((other.audience(), found.audience()) == (:implementers, :implementers)
        and found.problem is not :written_twice(..))
  })

  if not is_known { @breaks.push(found) }
}

fn Family.changes(self) -> List<Change> {
  claim have_real_breaks(result, @versions)
  claim every change in result { change.removes_only_what_is_gone(@versions) }
  claim if @versions.are_the_same() { result.size == 0 }

  prove every pair in @pairs {
    if @versions.are_the_same() { pair.breaks.size == 0 }
  } by {
    if pair.breaks.size > 0 { none_is_real_by_itself(pair.breaks[0], @versions.old) }
  }

  @pairs.filter(pair => not pair.details.is_empty() or not pair.breaks.is_empty()).map(pair => {
    function = match (pair.was, pair.now) {
      (some(was), _) => @olds[was]
      (none, now) => @news[now else panic("a pair has an overload")]
    }

    Change {
      subject: :function(function.parameter_list()),
      names: @callees.map(callee => callee.full_name()),
      details: if pair.details.is_empty() { [:types_changed] } else { pair.details },
      breaks: pair.breaks,
      captures: pair.captures,
      declared_as: if @callees[0].receiver is none { [] } else { @declared_names(pair) },
    }
  })
}

fn Family.declared_names(self, pair: Pair) -> List<Text> {
  [
    pair.was.map(was => @olds[was].full_name()),
    pair.now.map(now => @news[now].full_name()),
  ].filter_map(name => name)
}
