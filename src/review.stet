// Sets a comparison's breaks against the acceptances.
import ./acceptances { Acceptance, Kind, Signoff }
import ./changes { Change }
import ./usage { Audience, Break }

pub data Review {
  findings: List<Finding>,  // one for each change, in the same order
  unused: List<Signoff>,
}

// A change, with its breaks divided into those that are accepted and those that aren't.
pub data Finding {
  heading: Text,
  unaccepted: List<Break>,
  accepted: List<Break>,
  notes: List<Text>,
}

// The kind that the acceptance of a break has to have.
spec fn is_of_kind(found: Break, kind: Kind) -> Bool {
  is_implementer = found.example is :heir(_) | :implementation(_)
  compiles = found.problem is :other_function(..) | :other_default(..) | :other_parameter(..)
  match kind {
    :callers => not is_implementer and not compiles
    :silent => not is_implementer and compiles
    :implementers => is_implementer
  }
}

spec fn accepts(acceptance: Acceptance, heading: Text, found: Break) -> Bool {
  acceptance.heading == heading and is_of_kind(found, acceptance.kind)
}

spec fn is_signed_off(signoffs: [Signoff], heading: Text, found: Break) -> Bool {
  any signoff in signoffs { accepts(signoff.acceptance, heading, found) }
}

pub spec fn accepts_all(signoffs: [Signoff], changes: [Change]) -> Bool {
  every change in changes, found in change.breaks {
    is_signed_off(signoffs, change.description(), found)
  }
}

pub fn Review.of(changes: [Change], signoffs: [Signoff]) -> Review {
  by_heading = signoffs.group_by(signoff => signoff.acceptance.heading)
  findings = changes.map(change => {
    heading = change.description()
    Finding.of(heading, change.breaks, by_heading.get(heading) else [])
  })

  used = Set.of(findings.flat_map(finding => {
    finding.accepted.map(found => finding.acceptance_for(found))
  }))

  Review { findings, unused: signoffs.filter(signoff => not used.has(signoff.acceptance)) }
}

pub fn Review.passes(self) -> Bool { @findings.all(finding => finding.unaccepted.is_empty()) }

// Returns each acceptance that's still needed, in the order in which the report first needs it.
pub fn Review.missing(self) -> List<Acceptance> {
  var missing = Set<Acceptance>()
  for audience in Audience.all {
    for finding in @findings {
      for found in finding.unaccepted {
        if found.audience() == audience { missing.add(finding.acceptance_for(found)) }
      }
    }
  }

  missing.keys()
}

// The signoffs are those with this heading.
fn Finding.of(heading: Str, breaks: [Break], signoffs: [Signoff]) -> Finding {
  kinds = Set.of(breaks.map(kind_of))
  matched = signoffs.filter(signoff => kinds.has(signoff.acceptance.kind))
  accepted_kinds = Set.of(matched.map(signoff => signoff.acceptance.kind))
  Finding {
    heading,
    unaccepted: breaks.filter(found => not accepted_kinds.has(kind_of(found))),
    accepted: breaks.filter(found => accepted_kinds.has(kind_of(found))),
    notes: matched.flat_map(signoff => signoff.notes),
  }
}

pub fn Finding.is_harmless(self) -> Bool { @unaccepted.is_empty() and @accepted.is_empty() }

pub fn Finding.is_accepted(self) -> Bool { @unaccepted.is_empty() and not @accepted.is_empty() }

fn Finding.acceptance_for(self, found: Break) -> Acceptance {
  Acceptance { kind: kind_of(found), heading: @heading }
}

fn kind_of(found: Break) -> Kind {
  match found.audience() {
    :callers => if found.problem.is_silent() { :silent } else { :callers }
    :implementers => :implementers
  }
}
