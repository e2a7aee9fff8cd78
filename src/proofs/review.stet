part of review

spec fn accepts(acceptance: Acceptance, heading: Text, found: Break) -> Bool {
  acceptance.heading == heading and acceptance.kind == kind_of(found)
}

spec fn is_signed_off(signoffs: [Signoff], heading: Text, found: Break) -> Bool {
  any signoff in signoffs { accepts(signoff.acceptance, heading, found) }
}

pub spec fn accepts_all(signoffs: [Signoff], changes: [Change]) -> Bool {
  every change in changes, found in change.breaks {
    is_signed_off(signoffs, change.description(), found)
  }
}

spec fn Finding.divides(self, breaks: [Break], signoffs: [Signoff]) -> Bool {
  (every found in breaks { @accepted.has(found) or @unaccepted.has(found) })
    and (every found in @accepted {
      breaks.has(found) and is_signed_off(signoffs, @heading, found)
    })
    and every found in @unaccepted {
      breaks.has(found) and not is_signed_off(signoffs, @heading, found)
    }
}

spec fn are_found_in(findings: [Finding], changes: [Change], signoffs: [Signoff]) -> Bool {
  findings.size == changes.size and every index, change in changes {
    change.description() returns _
      and findings[index].heading == change.description()
      and findings[index].divides(change.breaks, signoffs)
  }
}

spec fn is_used(acceptance: Acceptance, findings: [Finding]) -> Bool {
  any finding in findings, found in finding.accepted { accepts(acceptance, finding.heading, found) }
}

// Once the missing lines are added to the file, the check passes, and none of them is unused.
pub proof fn missing_lines_are_enough(changes: [Change], file: [Signoff], longer: [Signoff]) {
  require every signoff in file { longer.has(signoff) }
  claim if Review.of(changes, file) returns before
      and before.missing() returns missing
      and Review.of(changes, longer) returns after
      and has_lines(longer, missing) {
    after.passes() and every signoff in after.unused { not missing.has(signoff.acceptance) }
  }

  if Review.of(changes, file) returns before
      and before.missing() returns missing
      and Review.of(changes, longer) returns after
      and has_lines(longer, missing) {
    prove every index, was in before.findings { accepts_the_rest(after.findings[index], was) } by {
      prove every found in was.unaccepted { is_signed_off(longer, was.heading, found) }
      none_is_left(changes[index].breaks, was, file, after.findings[index], longer)
    }

    prove every line in missing { is_used(line, after.findings) }
  }
}

spec fn has_lines(file: [Signoff], lines: [Acceptance]) -> Bool {
  every line in lines {
    any signoff in file { signoff.acceptance == line }
  }
}

spec fn accepts_the_rest(now: Finding, was: Finding) -> Bool {
  now.heading == was.heading
    and now.unaccepted.size == 0
    and every found in was.unaccepted { now.accepted.has(found) }
}

proof fn none_is_left(
  breaks: [Break],
  was: Finding,
  file: [Signoff],
  now: Finding,
  longer: [Signoff],
) {
  require was.heading == now.heading, was.divides(breaks, file), now.divides(breaks, longer)
  require every signoff in file { longer.has(signoff) }
  require every found in was.unaccepted { is_signed_off(longer, was.heading, found) }
  claim accepts_the_rest(now, was)
}
