// The rules for accepting breaks, tried on random releases with random files. The model works from
// the text that each change has in a report with no file.
import random { Rng }
import ./acceptances { parse_signoffs }
import ./fixtures { changes_between, report_of }
import ./models/libraries/releases { Focus, edited, random_library, random_release }
import ./report { missing_lines, report }

// `line` is what accepts it.
data Shown { section: Text, heading: Text, line: Text, example: Text }

data Written { number: Int, line: Text, notes: List<Text> }
data File { text: Text = "", entries: List<Written> = [] }

const sections: List<Text> = ["BREAKS CALLERS", "BREAKS IMPLEMENTERS"]

fn examples_in(printed: Str) -> List<Shown> {
  var shown = List<Shown>(), section = "", heading = ""
  for line in printed.lines() {
    if line.starts_with("    ") {
      shown[shown.size - 1].example.add("{line}\n")
    } else if line.starts_with("  This ") {
      kind: Text = match (section == sections[1], line.starts_with("  This still compiles")) {
        (true, _) => "implementers"
        (false, true) => "silent"
        (false, false) => "callers"
      }

      shown.push(Shown { section, heading, line: "{kind} {heading}", example: "{line}\n" })
    } else if line.starts_with("fn ") or line.starts_with("type ") {
      heading = line
    } else if line.starts_with("BREAKS ") or line == "ACCEPTED" {
      section = line
    }
  }

  shown
}

fn File.has(self, shown: Shown) -> Bool { @entries.any(entry => entry.line == shown.line) }

fn modeled_report(changes: [Change], file: File) -> Text {
  titles = sections + ["ACCEPTED", "HARMLESS", "UNUSED ACCEPTANCES"]
  var bodies: List<Text> = ["", "", "", "", ""], counts = [0, 0, 0, 0]
  for change in changes {
    (heading, shown) = (change.description(), examples_in(report_of([change])))
    for at, section in sections {
      left = shown.filter(each => each.section == section and not file.has(each))
      if left.is_empty() { continue }
      bodies[at].add("{heading}\n{left.map(each => each.example).join("")}\n")
      counts[at] += 1
    }

    if shown.any(each => file.has(each)) {
      bodies[2].add("{heading}\n")
      for entry in file.entries.filter(entry => shown.any(each => each.line == entry.line)) {
        for note in entry.notes { bodies[2].add("  Note: {note}\n") }
      }

      for each in shown.filter(each => file.has(each)) { bodies[2].add(each.example) }
      bodies[2].add("\n")
      if shown.all(each => file.has(each)) { counts[2] += 1 }
    }

    if shown.is_empty() {
      bodies[3].add("{heading}\n")
      counts[3] += 1
    }
  }

  every_example = examples_in(report_of(changes))
  for entry in file.entries.filter(entry => every_example.all(each => each.line != entry.line)) {
    bodies[4].add("line {entry.number}: {entry.line}\n")
  }

  var text = ""
  for at, body in bodies {
    if body != "" { text.add("{titles[at]}\n\n{body.trim_end()}\n\n") }
  }

  if changes.is_empty() { return text + "No changes.\n" }
  totals = [
    "{counts[0].with_noun("breaks", "break")} callers",
    "{counts[1].with_noun("breaks", "break")} implementers",
    "{counts[2].with_noun("is", "are")} accepted",
    "{counts[3].with_noun("is", "are")} harmless",
  ]

  text + "{changes.size.with_noun("change", "changes")}: {totals.join(", ")}.\n"
}

// It has lines of every kind for the changes, some twice, and some with only part of a heading.
fn random_file(changes: [Change], edit rng: Rng) -> File {
  var lines = List<Text>()
  for heading in changes.map(change => change.description()) + ["fn gone(): removed"] {
    for kind in ["callers", "silent", "implementers"] {
      for _ in 0..2 {
        if rng.chance(0.3) { lines.push("{kind} {heading}") }
      }

      if rng.chance(0.1) { lines.push("{kind} {heading.cut(';').0}") }
      if rng.chance(0.1) { lines.push("{kind} {heading.cut(':').0}") }
    }
  }

  rng.shuffle(edit lines)
  var file = File {}
  for line in lines {
    if rng.chance(0.2) { file.text.add("\n# {line}\n") }
    number = file.text.count("\n") + 1
    notes = List.filled_by(rng.below(3), index => "Note {index} of line {number}.")
    file.text.add(if rng.chance(0.2) { "{line} \t\r\n" } else { "{line}\n" })
    for note in notes { file.text.add("  {note}\n") }
    file.entries.push(Written { number, line, notes })
  }

  file
}

fn for_random_releases(seed: u64, check: fn([Change], File)) {
  var rng = random.new(seed)
  for focus in Focus.all {
    was = random_library(focus, edit rng)
    now = edited(was, random_release(was, focus, rng.below(8), edit rng))
    changes = changes_between(was.written(), now.written())
    for _ in 0..5 { check(changes, random_file(changes, edit rng)) }
  }
}

fn review_with(changes: [Change], text: Str) -> Review { Review.of(changes, parse_signoffs(text)) }

test "the report with a file of acceptances is the one that the model writes" (seed: u64) {
  set_time_limit(120s)
  for_random_releases(seed, (changes, file) => {
    expect report(review_with(changes, file.text), true) == modeled_report(changes, file)
  })
}

test "a break that isn't accepted fails the check, is shown, and is listed as missing" (seed: u64) {
  set_time_limit(120s)
  for_random_releases(seed, (changes, file) => {
    review = review_with(changes, file.text)
    left = examples_in(report_of(changes)).filter(each => not file.has(each))
    expect review.passes() == left.is_empty()
    expect examples_in(report(review, true)).filter(each => each.section != "ACCEPTED") == left
    expect missing_lines(review) == Set.of(left.map(each => "{each.line}\n")).keys().join("")
  })
}

fn harmless_part(printed: Str) -> Text? { printed.cut_text("HARMLESS\n\n").1?.cut_text("\n\n").0 }

test "accepting loses no example, and calls nothing else harmless" (seed: u64) {
  set_time_limit(120s)
  for_random_releases(seed, (changes, file) => {
    (before, after) = (report_of(changes), report(review_with(changes, file.text), true))
    expect examples_in(after).map(each => each.heading + each.example).sorted()
      == examples_in(before).map(each => each.heading + each.example).sorted()
    expect harmless_part(after) == harmless_part(before)
  })
}

test "adding the missing lines passes the check, and none of them is unused" (seed: u64) {
  set_time_limit(120s)
  for_random_releases(seed, (changes, file) => {
    before = review_with(changes, file.text)
    after = review_with(changes, file.text + missing_lines(before))
    expect after.passes() and missing_lines(after) == ""
    expect after.unused == before.unused
  })
}

test "any heading that's printed can be read back, whatever its names and defaults hold" {
  default = each(`"#"`, `" "`, `"a\" ; b "`, "\"\u{feff}é\u{a0}\"", "-1e+5", "[]")
  changes = changes_between("fn größe(a: Any = 1)", "fn größe(a: Any = {default})")
  after = review_with(changes, missing_lines(Review.of(changes, [])))
  expect after.findings is [only] and only.is_accepted() and after.unused == []
}
