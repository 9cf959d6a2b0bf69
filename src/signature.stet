// An algorithm's heading, such as @Clamp(_x_, _low_ [, _high_]) or @Max(_first_, ..._others_).
import ./marks { Token }

// `most` is none if the last parameter takes any number of arguments.
pub data Signature { name: Text, parameters: Set<Text>, fewest: Size, most: Size? }

pub fn Signature.accepts(self, arguments: Size) -> Bool {
  @fewest <= arguments and (@most is not some(most) or arguments <= most)
}

// As in "1 to 3 arguments".
pub fn Signature.expectation(self) -> Text {
  most = @most else return "at least {@fewest.with_noun("argument", "arguments")}"
  if most == @fewest {
    most.with_noun("argument", "arguments")
  } else {
    "{@fewest} to {most} arguments"
  }
}

pub type BadParameters {}

// Returns none for an ordinary heading, which doesn't begin with an operation and a parenthesis.
pub fn parse(heading: [Token]) -> Signature? {
  tokens = heading.filter(token => token.kind != :space)
  [name, open, ..] = tokens else return none
  if name.kind != :operation or not open.is_symbol("(") { return none }
  close = tokens.find_where(token => token.is_symbol(")")) else fail BadParameters {}
  parse_parameters(name.operation_name(), tokens[2..close])
}

// How many of a heading's tokens are its signature. The rest are ordinary wording.
pub fn size_in(heading: [Token]) -> Size {
  (heading.find_where(token => token.is_symbol(")")) else panic("the signature was parsed")) + 1
}

fn parse_parameters(name: Str, tokens: [Token]) -> Signature {
  var parameters = Set<Text>(), fewest: Size = 0, has_rest = false
  var open_brackets = 0, is_optional = false
  var separator = ""  // The commas and dots since the last parameter.
  for token in tokens {
    if token.is_symbol("[") {
      open_brackets += 1
      is_optional = true
    } else if token.is_symbol("]") and open_brackets > 0 {
      open_brackets -= 1
    } else if token.is_symbol(",") or token.is_symbol(".") {
      separator.add(token.text)
    } else {
      if token.kind != :variable or has_rest or parameters.has(token.text) { fail BadParameters {} }
      comma: Str = if parameters.is_empty() { "" } else { "," }
      has_rest = separator == "{comma}..."
      if not has_rest and separator != comma { fail BadParameters {} }
      if not has_rest and is_optional and open_brackets == 0 { fail BadParameters {} }

      parameters.add(token.text)
      if not has_rest and not is_optional { fewest += 1 }
      separator.clear()
    }
  }

  if open_brackets > 0 or not separator.is_empty() { fail BadParameters {} }
  most: Size? = if has_rest { none } else { parameters.size }
  Signature { name, parameters, fewest, most }
}
