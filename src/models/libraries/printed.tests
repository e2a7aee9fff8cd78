// Reads a report back, as its reader would. It uses none of the program.
import ./libraries { Input, Mention, Routine, last_part }
import ./uses { Fault, Given, Target, Use }

pub table Section | heading: Str {
  callers         | "BREAKS CALLERS"
  implementers    | "BREAKS IMPLEMENTERS"
  harmless        | "HARMLESS"
}

pub data Example { fault: Fault, use: Use }
pub data Entry { section: Section, line: Text, examples: List<Example> = [] }

pub fn read_report(report: Str) -> List<Entry> {
  lines = report.lines()
  var entries = List<Entry>(), section = Section.harmless
  for at, line in lines {
    if Section.all.first_where(each => each.heading == line) is some(next) {
      section = next
    } else if line.starts_with("fn ") or line.starts_with("type ") {
      entries.push(Entry { section, line })
    } else if line.starts_with("  This ") {
      rest = lines[at + 1..]
      code = rest[..rest.find_where(each => not each.starts_with("    ")) else rest.size]
      use = use_in(code.map(each => copy each.trim()), line)
      entries[entries.size - 1].examples.push(Example { fault: fault_in(line), use })
    }
  }

  entries
}

fn between(text: Str, start: Str, end: Str) -> Text {
  (text.cut_text(start).1 else panic("no {start} in {text}")).cut_text(end).0
}

fn items_in(text: Str) -> List<Text> {
  if text.is_empty() { [] } else { text.split(',').map(item => copy item.trim()) }
}

fn number_in(text: Str) -> Int { text.to_int() else panic("{text} isn't a number") }

const wordings: List<(Text, Fault)> = [
  ("there's no type named", :unknown_type),
  ("doesn't convert to", :no_conversion),
  ("it's ambiguous", :ambiguous),
  (") returns ", :wrong_result),
  ("isn't open", :not_open),
  ("to override", :not_implemented),
  ("are the same method", :not_implemented),
  ("is final", :not_implemented),
  ("has to return", :not_implemented),
  ("doesn't implement", :not_implemented),
]

fn fault_in(sentence: Str) -> Fault {
  if sentence.contains("This stops working") {
    return wordings.first_where(each => sentence.contains(each.0))?.1 else :no_target
  }

  if sentence.contains("but it calls ") {
    return :other_function(between(sentence, "in place of ", ":"), between(sentence, "calls ", " "))
  }

  if sentence.contains(" goes to ") { return :other_parameter }
  now = number_in(between(sentence, " gets ", " "))
  :other_default(number_in(between(sentence, "in place of ", ":")), now)
}

fn mention_in(text: Str) -> Mention {
  bare = text.trim_suffix("?")
  is_optional = bare != text
  if not bare.starts_with("[") { return Mention { name: bare, layers: [is_optional] } }
  item = mention_in(bare[1..bare.size - 1])
  Mention { name: item.name, layers: [is_optional] + item.layers }
}

// Reads a line such as `fn f(a: A = 1) -> B {`.
fn routine_in(line: Str) -> Routine {
  inputs = items_in(between(line, "(", ")")).map(item => {
    label = item.cut(':').0
    default = item.cut_text(" = ").1.map(number_in)
    type = mention_in(between(item, ": ", " = "))
    Input { label: if label == "_" { none } else { label }, type, default }
  })

  returns: Mention? = if line.contains(" -> ") {
    mention_in(between(line, " -> ", " "))
  } else {
    none
  }

  Routine { name: between(line, "fn ", "("), inputs, returns }
}

fn use_in(code: [Text], sentence: Str) -> Use {
  if code[0].starts_with("type ") { return heir_in(code, sentence) }
  header = routine_in(code[0])
  if code is [_, statement, "}"] { return call_in(statement, header) }

  [Input { label: some(variable), type, .. }] = header.inputs else panic("it takes one value")
  wanted = header.returns else return :mention(type.written())
  expect code.size == 1 and code[0].ends_with("\{ return {variable} }")
  :conversion(type, wanted)
}

fn call_in(statement: Str, header: Routine) -> Use {
  variables = Map.of(header.inputs, input => (input.label else "_", input.type))
  expect variables.size == header.inputs.size
  expect ["_", "none", "return"].all(word => not variables.has(word))
  expect statement.starts_with("return ") == (header.returns is not none)

  values = items_in(between(statement, "(", ")")).map(item => {
    (first, second) = item.cut_text(": ")
    value = second else first
    Given {
      label: if second is none { none } else { first },
      type: if value == "none" { none } else { variables[value] },
    }
  })

  // The example's own names hide the library's.
  callee = statement.trim_prefix("return ").cut('(').0
  (start, rest) = callee.cut('.')
  if variables.get(start) is some(receiver) {
    name = rest else panic("{start} is a variable, so it can't be called")
    return :call(Target { receiver: receiver.written(), name }, values, header.returns)
  }

  expect start != header.name
  :call(Target { name: callee }, values, header.returns)
}

fn heir_in(code: [Text], sentence: Str) -> Use {
  parent = between(code[0], ": ", " ")
  overrides = code.filter(line => line.starts_with("override ")).map(line => routine_in(line))

  // The example's own name hides the library's.
  mentions = overrides.flat_map(each => each.inputs.map(input => input.type))
    + overrides.filter_map(each => each.returns)
  own_name = between(code[0], "type ", ":")
  expect (mentions + [Mention { name: parent }]).all(each => each.name.cut('.').0 != own_name)

  if overrides is [first, ..] {
    expect overrides.all(each => each.name == first.name)
    :implementer(Target { receiver: parent, name: first.name }, overrides)
  } else if sentence.contains("doesn't implement") {
    name = last_part(between(sentence, "implement ", "("))
    :implementer(Target { receiver: parent, name }, [])
  } else {
    :heir(parent)
  }
}
