// The file in which a maintainer signs off the breaks that they mean.
pub type Kind =
  | callers       // a caller's code that stops compiling
  | silent        // a call that still compiles, but does something else
  | implementers  // a broken implementer

// It accepts the breaks of one kind, in a change that has exactly this heading.
pub data Acceptance { kind: Kind, heading: Text }

// An acceptance as the file has it.
pub data Signoff { line_number: Int, acceptance: Acceptance, notes: List<Text> = [] }

// Why a file is refused.
pub data BadLine { line_number: Int, flaw: Flaw }

pub table Flaw | message: Str {
  unknown_kind | "expected callers, silent or implementers"
  no_heading   | "expected a change's heading after the kind"
  stray_note   | "expected an acceptance before this note"
}

const indent = ascii_set(" \t")
const line_end = ascii_set(" \t\r")

pub fn Acceptance.line(self) -> Text { "{@kind.name} {@heading}" }

pub fn parse_signoffs(text: Str) -> List<Signoff> {
  var signoffs = List<Signoff>()
  for index, written in text.lines() {
    line = written.trim_end_chars(line_end)
    if line.is_empty() or line.starts_with("#") { continue }

    line_number = index + 1
    if indent.has(line[0]) {
      edit above = signoffs.last() else fail BadLine { line_number, flaw: :stray_note }
      above.notes.push(line.trim_start_chars(indent))
    } else {
      (word, rest) = line.cut(' ')
      kind = Kind.from_name(word) else fail BadLine { line_number, flaw: :unknown_kind }
      heading = rest else fail BadLine { line_number, flaw: :no_heading }
      signoffs.push(Signoff { line_number, acceptance: Acceptance { kind, heading } })
    }
  }

  signoffs
}
