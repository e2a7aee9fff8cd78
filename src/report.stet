// The text that the command prints. A change that breaks both callers and implementers is listed
// under each, with the examples that concern them.
import ./changes { Change }
import ./examples { example_lines, explanation }
import ./usage { Audience }

pub fn report(changes: [Change]) -> Text {
  claim if changes.size == 0 { result == "No changes.\n" }

  if changes.is_empty() { return "No changes.\n" }

  var text = "", totals = List<Text>()
  for audience in Audience.all {
    breaking = changes.filter(change => not change.breaks_for(audience).is_empty())
    totals.push("{breaking.size.with_noun("breaks", "break")} {audience.name}")
    if not breaking.is_empty() { text.add("BREAKS {audience.name.upper_ascii()}\n\n") }
    for change in breaking { text.add(explained(change, audience)) }
  }

  harmless = changes.filter(change => change.is_harmless())
  totals.push("{harmless.size.with_noun("is", "are")} harmless")
  if not harmless.is_empty() {
    text.add("HARMLESS\n\n{harmless.map(change => change.description()).join("\n")}\n\n")
  }

  text + "{changes.size.with_noun("change", "changes")}: {totals.join(", ")}.\n"
}

fn explained(change: Change, audience: Audience) -> Text {
  var text = "{change.description()}\n"
  for each in change.breaks_for(audience) {
    text.add("  {explanation(each.problem)}\n")
    for line in example_lines(each.example) { text.add("    {line}\n") }
  }

  text + "\n"
}
