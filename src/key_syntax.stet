// Reads a --key, such as table[@name="stock"]/row by @sku + refs/id, and an --ignore, whose
// names and tests are written in the same way.
import json
import scan { Scanner }
import ./given_key { GivenKey, Name, Part, Step, Test }
import ./ignoring { Ignore, Target }

pub fn parse_key(written: Str) -> GivenKey {
  var input = scan.new(written)
  input.skip_while(" ")
  parent = read_step(edit input)
  read_mark(edit input, "/")
  record = read_name(edit input)
  input.skip_while(" ")
  if not input.eat("by ") { fail input.error(`expected "by", and then the parts`) }

  var parts = List<Part>()
  loop {
    input.skip_while(" ")
    parts.push(read_part(edit input))
    input.skip_while(" ")
    if input.is_at_end() { return GivenKey { written, parent, record, parts } }
    read_mark(edit input, "+")
  }
}

pub fn parse_ignore(written: Str) -> Ignore {
  var input = scan.new(written)
  input.skip_while(" ")
  owner = read_name(edit input)
  read_mark(edit input, "/")
  target: Target = if input.eat("@") {
    :attribute(read_name(edit input))
  } else {
    :child(read_step(edit input))
  }

  input.skip_while(" ")
  if not input.is_at_end() {
    fail input.error("expected nothing after the attribute or child")
  }

  Ignore { written, owner, target }
}

fn read_mark(edit input: Scanner, mark: Str) {
  if not input.eat(mark) { fail input.error("expected \"{mark}\"") }
}

fn read_part(edit input: Scanner) -> Part {
  var steps = List<Step>()
  while not input.eat("@") {
    steps.push(read_step(edit input))
    if not input.eat("/") { return Part { steps } }
  }

  Part { steps, attribute: read_name(edit input) }
}

fn read_step(edit input: Scanner) -> Step {
  element = read_name(edit input)
  if not input.eat("[") { return Step { element } }
  read_mark(edit input, "@")
  attribute = read_name(edit input)
  read_mark(edit input, "=")
  value = read_quoted(edit input)
  read_mark(edit input, "]")
  Step { element, test: Test { attribute, value } }
}

fn read_name(edit input: Scanner) -> Name {
  var uri: Text? = none
  if input.eat(`{`) {
    uri = input.eat_until('}')
    read_mark(edit input, `}`)
  }

  if not (input.peek() is some(first) and starts_a_name(first)) {
    fail input.error("expected a name")
  }

  local = input.eat_chars_while(char => starts_a_name(char) or char is '0'..='9' | '-' | '.')
  if input.peek() == ':' {
    fail input.error(`prefixes aren't accepted, so write a bare name or {uri}local`)
  }

  Name { uri, local }
}

// This lets in some characters that XML doesn't, but a name that has one then matches nothing.
fn starts_a_name(char: Char) -> Bool { char is 'a'..='z' | 'A'..='Z' | '_' or Int(char) > 127 }

// Reports quote their values as JSON does.
fn read_quoted(edit input: Scanner) -> Text {
  start = input.offset()
  if input.eat(`"`) {
    while input.next() is some(char) and char != '"' {
      if char == '\\' { _ = input.next() }
    }
  }

  json.try_decode<Text>(input.text_since(start))
    else fail input.error_at(start, "expected a value in double quotes, escaped as in a report")
}
