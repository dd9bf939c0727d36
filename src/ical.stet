// The syntax of iCalendar (RFC 5545): folded lines, properties and nested components. Values stay
// as they were written, escapes and all, so whatever isn't understood is still copied exactly.

const max_line_bytes = 75  // From RFC 5545, 3.1.
const max_nesting = 32     // The standards need 4. This keeps a damaged file off the stack.
const name_chars = ascii_set_where(c => c is 'A'..='Z' | 'a'..='z' | '0'..='9' | '-' | '_')
const delimiters = ascii_set(";:,")

// Why the old calendar can't be converted.
pub data Problem { line: Int, message: Text }

// Names are in capitals. `line` is where the item begins in the old calendar, or 0 for a new one.
pub data Parameter { name: Text, value: Text }
pub data Property { name: Text, parameters: List<Parameter> = [], value: Text, line: Int = 0 }

pub data Component {
  name: Text,
  properties: List<Property> = [],
  children: List<Component> = [],
  line: Int = 0,
}

pub fn Property.problem(self, message: Str) -> Problem {
  Problem { line: @line, message: "{@name} {message}" }
}

// Returns a parameter's value without its quotes.
pub fn Property.parameter(self, name: Str) -> Text? {
  found = try @parameters.first_where(parameter => parameter.name == name)
  found.value.trim_prefix("\"").trim_suffix("\"")
}

// Splits a value that's a list, such as an EXDATE's.
pub fn Property.items(self) -> List<Str> { @value.split(',').filter(item => not item.is_blank()) }

pub fn parameter(name: Str, value: Str) -> Parameter {
  Parameter { name, value: if value.find_in(delimiters) is none { value } else { "\"{value}\"" } }
}

pub fn Component.all(self, name: Str) -> List<Property> {
  @properties.filter(property => property.name == name)
}

// Returns a property that may appear at most once.
pub fn Component.optional(self, name: Str) -> Property? {
  found = @all(name)
  if found.size > 1 { fail found[1].problem("appears twice") }
  found.first()
}

pub fn Component.required(self, name: Str) -> Property {
  @optional(name) else fail Problem { line: @line, message: "{@name} has no {name}" }
}

// Reads a file that holds one VCALENDAR. All of its events are that calendar's own children.
pub fn parse(file: [u8]) -> Component {
  var open = List<Component>(), calendar: Component? = none
  for (line, bytes) in unfold(file) {
    if calendar is not none {
      fail Problem { line, message: "there's more after END:VCALENDAR" }
    }

    if open.is_empty() and not bytes.trim().equals_no_case_ascii("BEGIN:VCALENDAR") {
      fail Problem { line, message: "expected BEGIN:VCALENDAR" }
    }

    text = bytes.utf8() else fail Problem { line, message: "the line isn't UTF-8" }
    property = parse_property(text, line)
      else fail Problem { line, message: "expected NAME:VALUE or NAME;PARAMETER=VALUE:VALUE" }
    if property.name == "BEGIN" {
      if open.size == max_nesting { fail property.problem("is nested too deeply") }
      name = property.value.trim().upper_ascii()
      is_misplaced = name == "VCALENDAR" or (name == "VEVENT" and open.size > 1)
      if is_misplaced and open.last() is some(outer) {
        fail Problem { line, message: "{name} can't be inside {outer.name}" }
      }

      open.push(Component { name, line })
    } else if property.name == "END" {
      closed = open.pop() else panic("the first line opens the calendar")
      if not property.value.trim().equals_no_case_ascii(closed.name) {
        fail Problem { line, message: "expected END:{closed.name}" }
      }

      if open.is_empty() { calendar = closed } else { open[open.size - 1].children.push(closed) }
    } else {
      open[open.size - 1].properties.push(property)
    }
  }

  if open.last() is some(unclosed) {
    fail Problem { line: unclosed.line, message: "{unclosed.name} has no END" }
  }

  calendar else fail Problem { line: 1, message: "expected BEGIN:VCALENDAR" }
}

// Joins folded lines, and numbers them. It works on bytes, since a fold may split a character.
fn unfold(file: [u8]) -> List<(Int, List<u8>)> {
  var lines = List<(Int, List<u8>)>(), number = 0
  for piece in (file.strip_prefix([0xef, 0xbb, 0xbf]) else file).split('\n') {
    number += 1
    var bytes = piece
    while bytes.strip_suffix("\r") is some(shorter) { bytes = shorter }

    // The new tool might end a line there, and read the rest as another property.
    if bytes.has('\r') {
      fail Problem { line: number, message: "the line has a carriage return in it" }
    }

    if bytes.is_empty() { continue }
    if bytes[0] is ' ' | '\t' and not lines.is_empty() {
      lines[lines.size - 1].1.extend(bytes[1..])
    } else {
      lines.push((number, copy bytes))
    }
  }

  lines
}

fn parse_property(text: Str, line: Int) -> Property? {
  var at = text.skip(0, name_chars), parameters = List<Parameter>()
  if at == 0 { return none }
  name = text[..at].upper_ascii()
  while text.get(at) is some(';') {
    equals = text.skip(at + 1, name_chars)
    if text.get(equals) is not some('=') { return none }
    end = equals + 1 + try parameter_size(text[equals + 1..])
    parameters.push(Parameter {
      name: text[at + 1..equals].upper_ascii(),
      value: text[equals + 1..end],
    })

    at = end
  }

  Property { name, parameters, value: try text[at..].strip_prefix(":"), line }
}

// A parameter's value ends at the first semicolon or colon that's outside quotes.
fn parameter_size(text: Str) -> Int? {
  var is_quoted = false
  for at, byte in text.bytes {
    if byte == '"' { is_quoted = not is_quoted }
    if not is_quoted and byte is ';' | ':' { return at }
  }

  none
}

// The property as one unfolded line.
pub fn Property.content(self) -> Text {
  var text = copy @name
  for each_one in @parameters { text.add(";{each_one.name}={each_one.value}") }
  text + ":" + @value
}

pub fn Property.write(self, edit out: Text) { write_line(@content(), edit out) }

pub fn Component.text(self) -> Text {
  var text = ""
  @write(edit text)
  text
}

pub fn Component.write(self, edit out: Text) {
  write_line("BEGIN:{@name}", edit out)
  for property in @properties { property.write(edit out) }
  for child in @children { child.write(edit out) }
  write_line("END:{@name}", edit out)
}

fn write_line(text: Str, edit out: Text) {
  var at = 0
  while at < text.size {
    indent = if at == 0 { "" } else { " " }
    piece = text[at..].first_bytes(max_line_bytes - indent.size)
    out.add("{indent}{piece}\r\n")
    at += piece.size
  }
}
