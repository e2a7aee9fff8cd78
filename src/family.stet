// The old and new overloads of one name, in pairs, with the breaks that each pair is blamed for.
import ./api { Callee }
import ./callees { have_as_many_overloads }
import ./changes { Detail, are_real, is_true_of }
import ./drafts { Capture, have_real_calls }
import ./listing { Function }
import ./pairing { pair_overloads }
import ./redirects { is_redirected }
import ./shown { is_shown_for_overload }
import ./signatures { differences }
import ./subtypes { Subtypes }
import ./usage { Break, Code, breaks_in }
import ./versions { Versions }

pub type Family {
  pub readonly versions: read Versions,
  pub readonly callees: List<Callee>,  // the first is the one to use in examples
  pub readonly olds: List<Function>,   // with their types respelled
  pub readonly news: List<Function>,
  pub readonly pairs: List<Pair>,
}
  claim every pair in @pairs {
    are_real(pair.breaks, @versions) and have_real_calls(pair.captures, @versions)
  }
  claim every pair in @pairs {
    every callee in @callees { is_true_of(pair.details, callee, @versions) }
  }
  claim if @versions.are_the_same() {
    every pair in @pairs { pair.details.size == 0 }
  }

// `was` and `now` are indexes in a Family's overloads.
pub data Pair {
  was: Int?,
  now: Int?,
  details: List<Detail> = [],
  breaks: List<Break> = [],
  captures: List<Capture> = [],
}

pub fn Family.of(callees: [Callee], versions: Versions) -> Family {
  proved require have_as_many_overloads(callees, versions)
  claim identical(result.versions, versions)

  olds = versions.old.overloads(callees[0]).map(function => versions.respell_function(function))
  news = copy versions.new.overloads(callees[0])
  pairing = pair_overloads(olds, news, versions.new.types)
  var pairs = List<Pair>()
  for (was, now) in pairing.kept {
    var details = List<Detail>()
    original = versions.old.overloads(callees[0])[was]
    if relocation(original, news[now], callees, versions) is some(moved) { details.push(moved) }
    for text in differences(olds[was], news[now], versions.new.types) {
      details.push(:altered(text))
    }

    pairs.push(Pair { was, now, details })
  }

  for was in pairing.removed {
    pairs.push(Pair {
      was,
      now: none,
      details: [if news.is_empty() { :removed } else { :overload_removed }],
    })
  }

  for now in pairing.added {
    detail: Detail = match (news[now].role, olds.is_empty()) {
      (:required, _) => :requirement_added
      (_, true) => :added
      (_, false) => :overload_added
    }

    pairs.push(Pair { was: none, now, details: [detail] })
  }

  // A name that one of them is declared by comes first.
  declared = Set.of((olds + news).map(function => function.full_name()))
  ordered = callees.sorted_by(callee => (not declared.has(callee.full_name()), callee.full_name()))
  Family { versions, callees: ordered, olds, news, pairs }
}

fn relocation(was: Function, now: Function, callees: [Callee], versions: Versions) -> Detail? {
  if was.full_name() == now.full_name() { return none }
  if is_redirected(callees[0], was, now, versions.old, versions.new) {
    return :redirected(now.full_name(), was.full_name())
  }

  if callees.has(Callee { name: now.full_name() }) {
    return :altered("declared as {now.full_name()} in place of {was.full_name()}")
  }

  if callees[0].receiver is none { return :moved(now.full_name()) }

  // A method hasn't moved if its whole type has.
  if versions.new.types.is_same(versions.respell(:named(was.scope)), :named(now.scope)) {
    return none
  }

  :altered("now declared in {now.scope}")
}

// Returns the pairs that have changed, or that may take other arguments since the types have.
pub fn Family.affected(self, subtypes: Subtypes) -> List<Pair> {
  @pairs.filter(pair => {
    not pair.details.is_empty()
      or (pair.was is some(was) and subtypes.disturbs(@olds[was], @versions))
  })
}

pub fn Family.has_a_broken_call(self) -> Bool {
  @pairs.any(pair => pair.breaks.size + pair.captures.size > 0)
}

pub fn Family.pair_with_old(self, function: Function) -> Int {
  @pairs.find_where(pair => pair.was is some(was) and @olds[was].at == function.at)
    else panic("every overload is in a pair")
}

pub fn Family.pair_with_new(self, function: Function) -> Int {
  @pairs.find_where(pair => pair.now is some(now) and @news[now].at == function.at)
    else panic("every overload is in a pair")
}

pub fn Pair.seems_harmless(self) -> Bool { not @details.is_empty() and @breaks.is_empty() }

pub fn Family.breaks_in(self, code: Code) -> List<Break> {
  claim every found in result { found.is_real(@versions.old, @versions.new) }

  breaks_in(code, @versions.old, @versions.new)
}

pub fn Family.record(edit self, index: Int, found: Break) {
  proved require found.is_real(@versions.old, @versions.new)

  @pairs[index].record(found)
}

// A pair that hasn't changed also gets the call as a break, until a type is found to explain it.
pub fn Family.capture(edit self, index: Int, take capture: Capture) {
  proved require capture.found.is_real(@versions.old, @versions.new)

  edit holder = @pairs[index]
  if holder.details.is_empty() { holder.record(capture.found) }
  holder.captures.push(capture)
}

fn Pair.record(edit self, found: Break) {
  claim identical(self, Pair { ..old self, breaks: @breaks })
  claim every kept in @breaks { kept == found or (old @breaks).has(kept) }

  if not is_shown_for_overload(found, @breaks) { @breaks.push(found) }
}
