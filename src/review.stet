// Sets a comparison's breaks against the acceptances.
part proofs/review

import ./acceptances { Acceptance, Kind, Signoff }
import ./changes { Change }
import ./usage { Audience, Break }

pub data Review {
  findings: List<Finding>,  // one for each change, in the same order
  unused: List<Signoff>,
}

// A change, with its breaks divided into those that are accepted and those that aren't.
pub data Finding {
  heading: Text,
  unaccepted: List<Break>,
  accepted: List<Break>,
  notes: List<Text>,
}

pub fn Review.of(changes: [Change], signoffs: [Signoff]) -> Review {
  // Every change is kept, and a break is accepted exactly when a line has its kind and heading.
  claim are_found_in(result.findings, changes, signoffs)
  claim result.passes() == accepts_all(signoffs, changes)
  claim every signoff in result.unused { not is_used(signoff.acceptance, result.findings) }
  claim every signoff in signoffs {
    is_used(signoff.acceptance, result.findings) or result.unused.has(signoff)
  }

  findings = findings_in(changes, signoffs)
  Review { findings, unused: unused_among(signoffs, findings) }
}

pub fn Review.passes(self) -> Bool { @findings.all(finding => finding.unaccepted.is_empty()) }

// Returns each acceptance that's still needed, in the order in which the report first needs it.
pub fn Review.missing(self) -> List<Acceptance> {
  claim every finding in @findings, found in finding.unaccepted {
    result.has(finding.acceptance_for(found))
  }

  claim every acceptance in result {
    any finding in @findings, found in finding.unaccepted {
      acceptance == finding.acceptance_for(found)
    }
  }

  Set.of(Audience.all.flat_map(audience => @missing_for(audience))).keys()
}

fn Review.missing_for(self, audience: Audience) -> List<Acceptance> {
  claim every finding in @findings, found in finding.unaccepted {
    if found.audience() == audience { result.has(finding.acceptance_for(found)) }
  }

  claim every acceptance in result {
    any finding in @findings, found in finding.unaccepted {
      acceptance == finding.acceptance_for(found)
    }
  }

  @findings.flat_map(finding => {
    audience.breaks_among(finding.unaccepted).map(found => finding.acceptance_for(found))
  })
}

fn findings_in(changes: [Change], signoffs: [Signoff]) -> List<Finding> {
  claim are_found_in(result, changes, signoffs)

  by_heading = signoffs.group_by(signoff => signoff.acceptance.heading)
  changes.map(change => {
    heading = change.description()
    own = by_heading.get(heading) else []
    prove every signoff in own {
      signoffs.has(signoff) and signoff.acceptance.heading == heading
    }

    prove every signoff in signoffs {
      if signoff.acceptance.heading == heading { own.has(signoff) }
    }

    finding = Finding.of(heading, change.breaks, own)
    prove finding.divides(change.breaks, signoffs)
    finding
  })
}

fn unused_among(signoffs: [Signoff], findings: [Finding]) -> List<Signoff> {
  claim every signoff in result { not is_used(signoff.acceptance, findings) }
  claim every signoff in signoffs { is_used(signoff.acceptance, findings) or result.has(signoff) }

  used = Set.of(findings.flat_map(finding => {
    finding.accepted.map(found => finding.acceptance_for(found))
  }))

  signoffs.filter(signoff => not used.has(signoff.acceptance))
}

fn Finding.of(heading: Str, breaks: [Break], signoffs: [Signoff]) -> Finding {
  proved require every signoff in signoffs { signoff.acceptance.heading == heading }
  claim result.heading == heading and result.divides(breaks, signoffs)

  kinds = Set.of(breaks.map(kind_of))
  matched = signoffs.filter(signoff => kinds.has(signoff.acceptance.kind))
  accepted_kinds = Set.of(matched.map(signoff => signoff.acceptance.kind))
  Finding {
    heading,
    unaccepted: breaks.filter(found => not accepted_kinds.has(kind_of(found))),
    accepted: breaks.filter(found => accepted_kinds.has(kind_of(found))),
    notes: matched.flat_map(signoff => signoff.notes),
  }
}

pub fn Finding.is_harmless(self) -> Bool { @unaccepted.is_empty() and @accepted.is_empty() }

pub fn Finding.is_accepted(self) -> Bool { @unaccepted.is_empty() and not @accepted.is_empty() }

fn Finding.acceptance_for(self, found: Break) -> Acceptance {
  Acceptance { kind: kind_of(found), heading: @heading }
}

pub fn kind_of(found: Break) -> Kind {
  claim (result == :implementers) == (found.example is :heir(_) | :implementation(_))
  claim if result != :implementers {
    (result == :silent)
      == (found.problem is :other_function(..) | :other_default(..) | :other_parameter(..))
  }

  match found.audience() {
    :callers => if found.problem.is_silent() { :silent } else { :callers }
    :implementers => :implementers
  }
}
