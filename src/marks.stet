// Splits wording into tokens, and picks out the marks: _variable_, @Operation and [#label].
import unicode

pub type Kind =
  | word
  | space
  | symbol     // one punctuation character, or backticks that are never closed
  | literal    // a word or a symbol in "quotes", which has no meaning for the checker
  | code       // `anything in backticks`, where marks don't count
  | variable   // _name_
  | operation  // @Name
  | reference  // [#label] or [@Name#label]
  | malformed  // the start of a variable, a label or a reference that's never closed

// A word that another can be read as, as the "Set" and the "to" of "Set _f_ to" sometimes are.
pub type StandIn = let | be

// `text` is exactly what the author wrote, and `position` counts the tokens before it. As a u32
// it fits beside `kind`, where a Size would make a document take a quarter more memory.
pub data Token { kind: Kind, read_as: StandIn? = none, position: u32 = 0, text: Text, line: Int }
  where kind != :variable or text.get(0) == '_'

// The text that stock phrases are matched against.
pub fn Token.reading(self) -> Str {
  if @kind == :word and @read_as is some(word) { word.name } else { @text }
}

pub fn Token.is_symbol(self, symbol: Str) -> Bool { @kind == :symbol and @text == symbol }

// In upper or lower case.
pub fn Token.is_word(self, word: Str) -> Bool {
  @kind == :word and @text.equals_no_case_ascii(word)
}

pub fn Token.opens_group(self) -> Bool {
  @kind == :symbol and @text is "(" | "[" | "\{" | "«" | "“"
}

pub fn Token.closes_group(self) -> Bool {
  @kind == :symbol and @text is ")" | "]" | "}" | "»" | "”"
}

pub fn Token.operation_name(self) -> Str {
  require @kind == :operation

  @text[1..]
}

// A token as it's printed, where it isn't replaced. Only an operation loses its mark.
pub fn Token.shown(self) -> Str {
  if @kind == :operation { @operation_name() } else { @text }
}

// What's between the two marks.
pub fn Token.inner_text(self) -> Str {
  require @kind is :variable | :reference

  @text[1..@text.size - 1]
}

// What's between the backticks.
pub fn Token.code_text(self) -> Str {
  require @kind == :code

  fence = @text.skip(0, "`")
  @text[fence..@text.size - fence]
}

// The algorithm that a reference names, if it names one, and the label.
pub fn Token.reference_parts(self) -> (Str?, Str) {
  require @kind == :reference
  claim every label: Text {
    if @text.bytes == "[#" + label.bytes + "]" { result.0 is none and result.1 == label }
  }

  claim every name: Text, label: Text {
    if @text.bytes == "[@" + name.bytes + "#" + label.bytes + "]" and not name.bytes.has('#') {
      result.0 == name and result.1 == label
    }
  }

  (owner, label) = @inner_text().cut('#')
  (owner.strip_prefix("@"), label else panic("a reference has a #"))
}

pub spec fn has_variable(tokens: [Token], name: Text) -> Bool {
  any token in tokens { token.kind == :variable and token.text == name }
}

pub fn tokenize(source: Str, first_line: Int) -> List<Token> {
  // Every byte is in a token, once and in order.
  claim result.flat_map(token => token.text.bytes) == source.bytes

  var tokens = List<Token>(), at = 0, line = first_line
  while at < source.size {
    decreases source.size - at

    (kind, size) = next_token(source[at..], tokens.last())
    text = source[at..at + size]
    at += size
    tokens.push(Token { kind, position: u32(tokens.size), text, line })
    line += text.count("\n")
  }

  for at_quoted in quoted(tokens) { tokens[at_quoted].kind = :literal }
  if source.contains("”") {
    for stray in stray_brackets(tokens) { tokens[stray].kind = :literal }
  }

  tokens
}

// Finds the words and symbols in "straight", 'single' or ‘curly single’ quotes, with the quote that
// opens them. One that's never closed is ordinary punctuation.
fn quoted(tokens: [Token]) -> List<Size> {
  var found = List<Size>(), at = 0
  var unclosed = List<Text>()  // These were sought in vain, so there's no need to look again.
  while at < tokens.size {
    decreases tokens.size - at

    start = at
    at += 1
    closer = closer_of_quote(tokens, start) else continue
    if unclosed.has(closer) { continue }
    size = find_closer(tokens[at..], closer) else {
      unclosed.push(closer)
      continue
    }

    for inside in start..at + size {
      if tokens[inside].kind is :word | :symbol { found.push(inside) }
    }

    at += size + 1
  }

  found
}

// If the token at `at` can open a quote, returns the mark that would close it. The inch mark in 5"
// can't, and nor can the apostrophe in _x_'s or *this*'s.
fn closer_of_quote(tokens: [Token], at: Size) -> Text? {
  before = tokens[..at]
  match tokens[at].text {
    "\"" if not (before.last() is some(last) and is_number(last.text)) => "\""
    "'" if is_start_of_value(before) => "'"
    "‘" => "’"
    else => none
  }
}

pub fn is_number(text: Str) -> Bool {
  not text.is_empty() and text.bytes.all(byte => byte.is_digit())
}

fn is_start_of_value(before: [Token]) -> Bool {
  last = before.last_where(token => token.text != "*") else return true
  last.kind == :space or last.text is "," | "(" | "[" | "\{" | "«"
}

// An apostrophe with a word straight after it, as in "isn't", closes nothing.
fn find_closer(tokens: [Token], closer: Str) -> Size? {
  for at, token in tokens {
    if token.text == closer and (closer == "\"" or tokens.get(at + 1)?.kind != :word) { return at }
  }

  none
}

// Finds each bracket in curly quotes that has no partner in them, as in “(”, and each ” that closes
// nothing, as in 5”. They'd otherwise pair up with the parentheses of a call around them.
fn stray_brackets(tokens: [Token]) -> List<Size> {
  var strays = List<Size>()
  var quotes = List<List<Size>>()  // For each open quote, the brackets that are open in it.
  for at, token in tokens {
    if token.is_symbol("“") {
      quotes.push([])
    } else if token.is_symbol("”") {
      if quotes.pop() is some(open) { strays += open } else { strays.push(at) }
    } else if not quotes.is_empty() {
      edit open = quotes[quotes.size - 1]
      if token.opens_group() { open.push(at) }
      if token.closes_group() and open.pop() is none { strays.push(at) }
    }
  }

  strays
}

// The kind and the size of the token that `rest` begins with.
fn next_token(rest: Str, previous: read Token?) -> (Kind, Size) {
  claim rest.is_empty() or result.1 > 0

  spaces = prefix_size(rest, c => c.is_space() or c == '\u{a0}')
  if spaces > 0 { return (:space, spaces) }

  word = prefix_size(rest, is_word_char)
  if word > 0 { return word_or_variable(rest[..word]) }

  if rest.starts_with("`") { return code_or_backticks(rest) }
  if read_reference(rest) is some(found) { return found }
  if previous is none and rest.starts_with("\{#") and cut_label(rest, "\{#", "}") is none {
    return (:malformed, 2)
  }

  // Neither an e-mail address nor a well-known symbol, such as @@iterator, names an operation.
  is_attached = previous is some(token) and (starts_with_word(token.text) or token.text == "@")
  if not is_attached and operation_size(rest) is some(size) { return (:operation, size) }

  (:symbol, rest.first_chars(1).size)
}

// Code ends at as many backticks as it began with, so that it can hold fewer.
fn code_or_backticks(rest: Str) -> (Kind, Size) {
  fence = 1 + rest[1..].skip(0, "`")
  inner = rest[fence..].bytes.find_bytes(rest[..fence]) else return (:symbol, fence)
  (:code, inner + 2 * fence)
}

// A variable ends at the word's last underscore, so that "_n_th" is the variable _n_ and "th".
fn word_or_variable(word: Str) -> (Kind, Size) {
  inner = word.strip_prefix("_") else return (:word, word.size)
  if not starts_with_letter(inner) { return (:word, word.size) }
  closing = inner.find_last('_') else return (:malformed, word.size)
  (:variable, closing + 2)
}

// A name may have parts, as @Number::add and @Array.from do.
fn operation_size(text: Str) -> Size? {
  var rest = try text.strip_prefix("@"), size: Size? = none
  while starts_with_letter(rest) {
    rest = rest[prefix_size(rest, is_word_char)..]
    size = text.size - rest.size
    rest = rest.strip_prefix("::") else rest.strip_prefix(".") else break
  }

  size
}

// Returns none if `text` doesn't begin as a reference does.
fn read_reference(text: Str) -> (Kind, Size)? {
  inside = try text.strip_prefix("[")
  after_owner = inside[(operation_size(inside) else 0)..]
  after_hash = try after_owner.strip_prefix("#")
  (_, rest) = cut_label(after_owner, "#", "]") else return (:malformed, text.size - after_hash.size)
  (:reference, text.size - rest.size)
}

// If `text` begins with a label between `open` and `close`, returns it and the text that follows.
pub fn cut_label(text: Str, open: Literal, close: Literal) -> (Str, Str)? {
  inside = try text.strip_prefix(open)
  (label, rest) = unicode.split_prefix_where(inside, c => is_word_char(c) or c == '-')
  if label.is_empty() { return none }
  (label, try rest.strip_prefix(close))
}

fn is_word_char(c: Char) -> Bool { c == '_' or unicode.is_letter(c) or unicode.is_digit(c) }

fn starts_with_word(text: Str) -> Bool { prefix_size(text.first_chars(1), is_word_char) > 0 }

fn starts_with_letter(text: Str) -> Bool {
  prefix_size(text.first_chars(1), c => unicode.is_letter(c)) > 0
}

fn prefix_size(text: Str, accepts: fn(Char) -> Bool) -> Size {
  unicode.split_prefix_where(text, accepts).0.size
}
