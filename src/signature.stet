// An algorithm's heading, such as @Clamp(_x_, _low_ [, _high_]) or @Max(_first_, ..._others_).
import ./marks { Token, has_variable }

pub data Signature { name: Text, parameters: Set<Text>, arity: Arity }

// How many arguments a call may have. `most` is none if the last parameter takes any number.
pub data Arity { fewest: Size, most: Size? }

pub fn Arity.accepts(self, arguments: Size) -> Bool {
  @fewest <= arguments and (@most is not some(most) or arguments <= most)
}

// As in "1 to 3 arguments".
pub fn Arity.expectation(self) -> Text {
  most = @most else return "at least {@fewest.with_noun("argument", "arguments")}"
  if most == @fewest {
    most.with_noun("argument", "arguments")
  } else {
    "{@fewest} to {most} arguments"
  }
}

spec fn variable_count(tokens: [Token]) -> Int { tokens.count(token => token.kind == :variable) }

spec fn required_size(tokens: [Token]) -> Int {
  tokens.find_where(token => token.is_symbol("[") or token.is_symbol(".")) else tokens.size
}

// The variables in `tokens` are the parameters. Those before the first "[" or "..." are required,
// and without a "..." there can't be more arguments than parameters.
spec fn has_parameters(signature: Signature, tokens: [Token]) -> Bool {
  (every name: Text { signature.parameters.has(name) == has_variable(tokens, name) })
    and signature.arity.fewest == variable_count(tokens[..required_size(tokens)])
    and if tokens.any(token => token.is_symbol(".")) {
      signature.arity.most is none
    } else {
      signature.arity.most == variable_count(tokens)
    }
}

// Whether a signature says what a heading does.
pub spec fn is_read_from(signature: Signature, heading: [Token]) -> Bool {
  opaque

  tokens = heading.filter(token => token.kind != :space)
  tokens.find_where(token => token.is_symbol(")")) is some(close)
    and close >= 2
    and tokens[0].kind == :operation
    and tokens[0].text.size > 0
    and tokens[0].text.bytes[1..] == signature.name.bytes
    and has_parameters(signature, tokens[2..close])
}

pub type BadParameters {}

// Returns none for an ordinary heading, which doesn't begin with an operation and a parenthesis.
pub fn parse(heading: [Token]) -> Signature? {
  claim if succeeds and result is some(signature) { is_read_from(signature, heading) }

  tokens = heading.filter(token => token.kind != :space)
  [name, open, ..] = tokens else return none
  if name.kind != :operation or not open.is_symbol("(") { return none }
  close = tokens.find_where(token => token.is_symbol(")")) else fail BadParameters {}
  parse_parameters(name.operation_name(), tokens[2..close])
}

// Reads the list in parentheses that `wording` begins with. Returns none if no heading could have
// it.
pub fn parse_arity(wording: [Token]) -> Arity? {
  close = try wording.find_where(token => token.is_symbol(")"))
  tokens = wording[1..close].filter(token => token.kind != :space)
  unnamed = parse_parameters("", tokens) catch _ { return none }
  unnamed.arity
}

// How many of a heading's tokens are its signature. The rest are ordinary wording.
pub fn size_in(heading: [Token]) -> Size {
  (heading.find_where(token => token.is_symbol(")")) else panic("the signature was parsed")) + 1
}

fn parse_parameters(name: Str, tokens: [Token]) -> Signature {
  claim if succeeds { result.name == name and has_parameters(result, tokens) }

  var parameters = Set<Text>(), fewest: Size = 0, has_rest = false
  var open_brackets = 0, is_optional = false
  var separator = ""  // The commas and dots since the last parameter.
  for at, token in tokens {
    invariant every parameter: Text {
      parameters.has(parameter) == has_variable(tokens[..at], parameter)
    }

    invariant parameters.size == variable_count(tokens[..at])
    invariant fewest == variable_count(tokens[..min(at, required_size(tokens))])
    invariant (has_rest or separator.bytes.has('.'))
      == tokens[..at].any(each => each.is_symbol("."))
    invariant is_optional == tokens[..at].any(each => each.is_symbol("["))

    if token.is_symbol("[") {
      open_brackets += 1
      is_optional = true
    } else if token.is_symbol("]") and open_brackets > 0 {
      open_brackets -= 1
    } else if token.is_symbol(",") or token.is_symbol(".") {
      separator.add(token.text)
    } else {
      if token.kind != :variable or has_rest or parameters.has(token.text) { fail BadParameters {} }
      comma: Str = if parameters.is_empty() { "" } else { "," }
      has_rest = separator == "{comma}..."
      if not has_rest and separator != comma { fail BadParameters {} }
      if not has_rest and is_optional and open_brackets == 0 { fail BadParameters {} }

      parameters.add(token.text)
      if not has_rest and not is_optional { fewest += 1 }
      separator.clear()
    }
  }

  if open_brackets > 0 or not separator.is_empty() { fail BadParameters {} }
  most: Size? = if has_rest { none } else { parameters.size }
  Signature { name, parameters, arity: Arity { fewest, most } }
}
