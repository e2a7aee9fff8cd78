fn signoff(line_number: Int, kind: Kind, heading: Str, notes: List<Text> = []) -> Signoff {
  Signoff { line_number, acceptance: Acceptance { kind, heading }, notes }
}

expect parse_signoffs("") == []
expect parse_signoffs("# For 2.0\n\n \t\r\n") == []

test "a line is a kind, a space and a heading" {
  kind = each(Kind.all)
  heading = `fn paint(Text): the default of color is "#fff", and was "a  b"`
  expect parse_signoffs(Acceptance { kind, heading }.line()) == [signoff(1, kind, heading)]
}

test "a line may be repeated, and each copy has its own notes" {
  expect parse_signoffs("callers a\n  One.\n  Two.\ncallers a\n  Three.\n")
    == [signoff(1, :callers, "a", ["One.", "Two."]), signoff(4, :callers, "a", ["Three."])]
}

test "any indented line is a note on the acceptance above it" {
  expect parse_signoffs("silent a\n\n# Why:\n\t#12 says why.\n callers b")
    == [signoff(1, :silent, "a", ["#12 says why.", "callers b"])]
}

test "a byte-order mark, and blanks at a line's end, are ignored" {
  end = each("", " ", "\t", "\r", " \r\t \r")
  expect parse_signoffs("\u{feff}callers a{end}\n{end}\n  Note.{end}\nsilent b{end}")
    == [signoff(1, :callers, "a", ["Note."]), signoff(4, :silent, "b")]
}

test "a mistake is refused with its line" {
  (line, flaw) = each(
    ("everyone fn f(): removed", Flaw.unknown_kind),
    ("Callers fn f(): removed", Flaw.unknown_kind),
    ("callers\tfn f(): removed", Flaw.unknown_kind),
    ("fn f(): removed", Flaw.unknown_kind),
    ("callers", Flaw.no_heading),
    ("silent \t\r", Flaw.no_heading),
    ("  Use g.", Flaw.stray_note),
  )
  expect parse_signoffs("# For 2.0\n\n{line}\ncallers a") fails BadLine { line_number: 3, flaw }
}
