// Reads the notation that README.md describes.
import scan { Scanner }
import unicode
import ./defaults { Default }
import ./listing { Alias, Export, Function, Listing, Mistake, Parameter, Role, TypeDeclaration }
import ./listing { Wildcard, qualified, short_name }
import ./types { Type, max_list_depth }

pub fn parse(text: Str) -> Listing {
  var input = scan.new(text, scan.Comments { line: "#" })
  _ = input.eat("\u{feff}")
  parse_declarations(edit input) catch e { fail Mistake { at: e.offset, message: e.message } }
}

fn parse_declarations(edit input: Scanner) -> Listing {
  var listing = Listing {}, scope = ""
  while input.skip_to_token() is not none {
    at = input.offset()
    match eat_name(edit input) {
      "module" => {
        scope = parse_path(edit input, "a module's name")
        listing.modules.add(scope)
      }
      "fn" => listing.functions.push(parse_function(edit input, scope, :provided, at))
      "type" => listing.types.push(parse_declared_type(edit input, scope, false, at))
      "open" => {
        expect_keyword(edit input, "type")
        listing.types.push(parse_declared_type(edit input, scope, true, at))
      }
      "alias" => {
        name = qualified(scope, parse_name(edit input, "the alias's name"))
        input.expect_token("=")
        listing.aliases.push(Alias { name, target: parse_type(edit input), at })
      }
      "export" => parse_export(edit input, edit listing, scope, at)
      else => fail input.error_at(at, "expected module, fn, type, open type, alias or export")
    }
  }

  listing
}

fn parse_export(edit input: Scanner, edit listing: Listing, scope: Str, at: Size) {
  target = parse_path(edit input, "a name to export")
  if input.eat(".*") {
    listing.wildcards.push(Wildcard { into: scope, source: target, at })
  } else if eat_keyword(edit input, "as") {
    name = parse_name(edit input, "a name after `as`")
    listing.exports.push(Export { name: qualified(scope, name), target, at })
  } else {
    listing.exports.push(Export { name: qualified(scope, short_name(target)), target, at })
  }
}

fn parse_declared_type(
  edit input: Scanner,
  scope: Str,
  is_open: Bool,
  at: Size,
) -> TypeDeclaration {
  name = qualified(scope, parse_name(edit input, "the type's name"))
  var parents = List<Text>(), methods = List<Function>()
  while input.eat_token(if parents.is_empty() { ":" } else { "," }) {
    parents.push(parse_path(edit input, "a type to inherit from"))
  }

  if input.eat_token("\{") {
    while not input.eat_token("}") { methods.push(parse_method(edit input, name)) }
  }

  TypeDeclaration { name, is_open, parents, methods, at }
}

fn parse_method(edit input: Scanner, owner: Str) -> Function {
  at = token_offset(edit input)
  role: Role = match eat_name(edit input) {
    "fn" => :provided
    "required" => :required
    "final" => :final
    else => fail input.error_at(at, "expected fn, required fn, final fn or }")
  }

  if role != :provided { expect_keyword(edit input, "fn") }
  parse_function(edit input, owner, role, at)
}

fn parse_function(edit input: Scanner, scope: Str, role: Role, at: Size) -> Function {
  var function = Function(scope, parse_name(edit input, "the function's name"), role, at)
  input.expect_token("(")
  while not input.eat_token(")") {
    start = token_offset(edit input)
    parameter = parse_parameter(edit input)
    label = parameter.label else "_"
    if not function.add_parameter(parameter) {
      fail input.error_at(start, "there are two parameters named {label}")
    }

    if not input.eat_token(",") and input.skip_to_token() != ')' {
      fail input.error("expected a comma or )")
    }
  }

  if input.eat_token("->") { function.returns = parse_type(edit input) }
  function
}

fn parse_parameter(edit input: Scanner) -> Parameter {
  name = parse_name(edit input, "a parameter's name")
  input.expect_token(":")
  declared = parse_type(edit input)
  default: Default? = if input.eat_token("=") { parse_default(edit input) } else { none }
  Parameter { label: if name == "_" { none } else { name }, type: declared, default }
}

fn parse_default(edit input: Scanner) -> Default {
  start = token_offset(edit input)
  if input.eat("\"") {
    while not input.eat("\"") {
      _ = input.eat("\\")
      if input.peek() is none or input.peek() is some(c) and c.is_unsafe_to_print() {
        fail input.error("expected a closing quote, or a character that can be printed")
      }

      _ = input.next()
    }
  } else if not input.eat("[]") {
    word = input.eat_chars_while(c => is_name_char(c) or c is '.' | '+' | '-')
    if word.is_empty() {
      fail input.error("expected a number, a name, a quoted text or []")
    }
  }

  Default { spelling: input.text_since(start) }
}

fn parse_type(edit input: Scanner, list_depth: Int = 0) -> Type {
  var parsed: Type = if input.eat_token("[") {
    if list_depth == max_list_depth {
      fail input.error("lists are nested more than {max_list_depth} deep")
    }

    item = parse_type(edit input, list_depth + 1)
    input.expect_token("]")
    :list(item)
  } else {
    :named(parse_path(edit input, "a type"))
  }

  if input.eat_token("?") { parsed.or_none() } else { parsed }
}

// Reads names that are joined by dots, and stops before a `.*`.
fn parse_path(edit input: Scanner, wanted: Str) -> Text {
  var path = parse_name(edit input, wanted)
  while not input.rest.starts_with(".*") and input.eat(".") {
    if input.peek() is some(c) and not is_name_char(c) { fail input.error("expected a name") }
    path.add(".{parse_name(edit input, "a name")}")
  }

  path
}

fn parse_name(edit input: Scanner, wanted: Str) -> Text {
  start = token_offset(edit input)
  name = eat_name(edit input)
  if name.is_empty() or name[0].is_digit() { fail input.error_at(start, "expected {wanted}") }
  name
}

fn eat_keyword(edit input: Scanner, keyword: Str) -> Bool {
  var ahead = copy input
  if eat_name(edit ahead) != keyword { return false }
  input = ahead
  true
}

fn expect_keyword(edit input: Scanner, keyword: Str) {
  at = token_offset(edit input)
  if not eat_keyword(edit input, keyword) { fail input.error_at(at, "expected {keyword}") }
}

fn eat_name(edit input: Scanner) -> Text {
  _ = input.skip_to_token()
  input.eat_chars_while(is_name_char)
}

fn token_offset(edit input: Scanner) -> Size {
  _ = input.skip_to_token()
  input.offset()
}

fn is_name_char(c: Char) -> Bool { c == '_' or c.is_digit() or unicode.is_letter(c) }
