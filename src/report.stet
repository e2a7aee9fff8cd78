// The text that the command prints. A change that breaks both callers and implementers is listed
// under each, with the examples that concern them.
import ./examples { example_lines, explanation }
import ./review { Review }
import ./usage { Audience, Break }

pub fn report(review: Review, counts_accepted: Bool = false, left_out: Int = 0) -> Text {
  claim if review.findings.size + review.unused.size == 0 and left_out == 0 {
    result == "No changes.\n"
  }

  var text = "", totals = List<Text>()
  for audience in Audience.all {
    breaking = review.findings.filter_map(finding => {
      breaks = audience.breaks_among(finding.unaccepted)
      if breaks.is_empty() { none } else { explained(finding.heading, [], breaks) }
    })

    totals.push("{breaking.size.with_noun("breaks", "break")} {audience.name}")
    text.add(section("BREAKS {audience.name.upper_ascii()}", breaking))
  }

  accepted = review.findings.filter_map(finding => {
    breaks = Audience.all.flat_map(audience => audience.breaks_among(finding.accepted))
    if breaks.is_empty() { none } else { explained(finding.heading, finding.notes, breaks) }
  })

  text.add(section("ACCEPTED", accepted))
  if counts_accepted {
    count = review.findings.count(finding => finding.is_accepted())
    totals.push("{count.with_noun("is", "are")} accepted")
  }

  harmless = review.findings.filter(finding => finding.is_harmless())
  totals.push("{harmless.size.with_noun("is", "are")} harmless")
  text.add(section("HARMLESS", harmless.map(finding => finding.heading), "\n"))

  unused = review.unused.map(each => "line {each.line_number}: {each.acceptance.line()}")
  text.add(section("UNUSED ACCEPTANCES", unused, "\n"))

  if review.findings.is_empty() {
    text.add("No changes.")
  } else {
    text.add("{review.findings.size.with_noun("change", "changes")}: {totals.join(", ")}.")
  }

  if left_out > 0 {
    text.add(" {left_out.with_noun("internal change is", "internal changes are")} left out.")
  }

  text + "\n"
}

// Lines to add to the file of acceptances.
pub fn missing_lines(review: Review) -> Text {
  review.missing().map(acceptance => "{acceptance.line()}\n").join("")
}

fn section(title: Str, entries: [Text], separator: Str = "\n\n") -> Text {
  if entries.is_empty() { "" } else { "{title}\n\n{entries.join(separator)}\n\n" }
}

fn explained(heading: Str, notes: [Text], breaks: [Break]) -> Text {
  var text = copy heading
  for note in notes { text.add("\n  Note: {note}") }
  for each in breaks {
    text.add("\n  {explanation(each.problem)}")
    for line in example_lines(each.example) { text.add("\n    {line}") }
  }

  text
}
