// Recognizes the stock phrases. Whatever isn't recognized here is prose.
import unicode
import ./brackets { Brackets }
import ./marks { Token }

// A token, or a whole group in brackets. `key` is what phrases are matched against.
pub data Term {
  key: Text,
  token: Token,
  variables: List<Token>,
  is_names: Bool,  // a variable, or a group with no words, such as (_a_, _b_)
}

fn Term.new(tokens: [Token]) -> Term {
  variables = tokens.filter(token => token.kind == :variable)
  is_names =
    not variables.is_empty() and tokens.all(token => token.kind is :variable | :space | :symbol)
  Term { key: key_of(tokens[0]), token: tokens[0], variables, is_names }
}

// A phrase that does one thing, and has no body.
pub type Action =
  | define(variables: List<Text>)
  | leave                    // Return or Throw
  | jump(reference: Token?)  // This is none if the author typed a step's number.
  | break_loop
  | continue_loop

pub data Phrase {
  terms: List<Term>,  // This is never empty.
  follows_full_stop: Bool,
  // If the phrase ends with "let _x_ be 1 if _a_", this is the "otherwise 2" that followed it.
  other_values: List<Term> = [],
}

// Splits a step's wording into phrases: at a full stop, at a semicolon and before ", otherwise". A
// Let keeps its other values.
pub fn split(wording: [Token]) -> List<Phrase> {
  var phrases = split_at_punctuation(wording), kept = 0, at = 0
  while at < phrases.size {
    count = other_value_count(phrases[at], phrases[at + 1..])
    phrases[at].other_values = phrases[at + 1..at + 1 + count].flat_map(value => value.terms)
    phrases.swap(kept, at)
    kept += 1
    at += 1 + count
  }

  phrases.truncate(kept)
  phrases
}

// How many of the `later` phrases give other values to a Let that ends `phrase`. That's two in "Let
// _x_ be 1 if _a_; 2 if _b_; otherwise 3", and none without the "otherwise 3".
fn other_value_count(phrase: Phrase, later: [Phrase]) -> Size {
  if later.is_empty() or not ends_with_unfinished_choice(phrase.terms) { return 0 }
  var count = 0
  for at, next in later {
    if next.follows_full_stop or not is_value(after_otherwise(next.terms) else next.terms) { break }
    if next.is_alternative() { count = at + 1 }
    if open_condition(next.terms) is none { break }
  }

  count
}

fn ends_with_unfinished_choice(phrase: [Term]) -> Bool {
  var last = after_otherwise(phrase) else phrase
  while begins_branch(last) or begins_loop(last) { last = cut_header(last).1 }
  action(last) is some((:define(_), _)) and open_condition(last) is not none
}

// An "otherwise:" or an "otherwise, do" that leads to substeps or a stock phrase has no value.
fn is_value(terms: [Term]) -> Bool {
  start = terms.find_where(term => not can_end_header(term)) else return false
  not begins_stock_phrase(terms[start..])
}

fn split_at_punctuation(wording: [Token]) -> List<Phrase> {
  positions = Brackets(wording).outermost(0, wording.size)
  var phrases = List<Phrase>(), terms = List<Term>(), follows_full_stop = false
  for index, at in positions {
    next = positions.get(index + 1) else wording.size

    // A note is commentary to the end of its step, whatever its sentences begin with.
    if ends_phrase(wording, at, next) and not begins(terms, ["note", ":"]) {
      if not terms.is_empty() {
        phrases.push(Phrase { terms: replace(edit terms, []), follows_full_stop })
      }

      follows_full_stop = wording[at].is_symbol(".")
    } else {
      terms.push(Term(wording[at..next]))
    }
  }

  if not terms.is_empty() { phrases.push(Phrase { terms, follows_full_stop }) }
  phrases
}

// What's in quotes has a key that no stock phrase contains.
fn key_of(token: Token) -> Text {
  if token.kind == :literal { "\"" } else { token.text.lower_ascii() }
}

// `next` is the position of the term that follows the one at `at`.
fn ends_phrase(wording: [Token], at: Size, next: Size) -> Bool {
  mark = wording[at]
  if mark.is_symbol(";") { return true }
  following = wording.get(next) else return mark.is_symbol(".")
  if mark.is_symbol(",") { return key_of(following) is "otherwise" | "else" }

  // The dots in "_r_.[[Key]]" and "i.e. return" don't end a sentence.
  is_lowercase = following.text.char_list().first() is some(first) and unicode.is_lower(first)
  mark.is_symbol(".") and next > at + 1 and not is_lowercase
}

// The key of a term, or "" past the end.
pub fn key_at(terms: [Term], at: Size) -> Str { terms.get(at)?.key else "" }

pub fn variables_in(terms: [Term]) -> List<Token> { terms.flat_map(term => term.variables) }

fn begins(terms: [Term], keys: [Str]) -> Bool {
  keys.size <= terms.size and every at, key in keys { terms[at].key == key }
}

fn skipping(terms: [Term], keys: [Str]) -> [Term] {
  from terms

  if begins(terms, keys) { terms[keys.size..] } else { terms }
}

// If `terms` begin with an action, returns it and the terms whose variables it uses.
pub fn action(terms: [Term]) -> (Action, [Term])? {
  rest = try terms.slice(1, terms.size)
  match terms[0].key {
    "let" => definition(rest)
    "go" | "jump" => jump(rest)
    "return" if key_at(skipping(rest, ["back"]), 0) == "to" => jump(rest)
    // In "If _c_ is break, return, or throw, …" these words are values.
    "return" | "throw" if key_at(rest, 0) is not "," | "or" => (:leave, rest)
    "break" if is_complete(skipping(rest, ["out", "of", "the", "loop"])) => (:break_loop, rest)
    "continue" if is_complete(rest) => (:continue_loop, rest)
    else => none
  }
}

// Whether nothing follows but a condition, unlike in "Break _text_ into lines".
fn is_complete(rest: [Term]) -> Bool { key_at(rest, 0) is "" | "if" | "unless" }

fn definition(terms: [Term]) -> (Action, [Term])? {
  end = try terms.find_where(term => not is_in_name_list(term))
  names = variables_in(terms[..end]).map(variable => variable.text)
  if names.is_empty() or terms[end].key != "be" { return none }
  (:define(names), terms[end..])
}

// As in "_a_, _b_ and _c_", "(_a_, _b_)" or "_key_ → _value_".
fn is_in_name_list(term: Term) -> Bool {
  (term.is_names and term.key != "[") or term.key is "," | "and" | "→"
}

fn jump(terms: [Term]) -> (Action, [Term])? {
  place = skipping(terms, ["back"])
  if key_at(place, 0) != "to" { return none }
  target = skipping(skipping(place[1..], ["the", "step", "labeled"]), ["step"])
  if target.first() is some(first) and first.token.kind == :reference {
    return (:jump(first.token), terms)
  }

  if key_at(place, 1) == "step" { (:jump(none), terms) } else { none }
}

// Whether a condition decides if an action happens at all, as in "Return 0 if _x_ is empty". In
// "Return 1, or 0 if _x_ is empty", it only chooses the value.
pub fn is_conditional(action: Action, terms: [Term]) -> Bool {
  condition = open_condition(terms) else return false
  is_choice = any at in 0..condition { begins(terms[at..], [",", "or"]) }
  not (is_choice and action is :define(_) | :leave)
}

// Where the first condition begins. It's none if the wording also says what happens when that's
// false, as "0 if _x_ is empty, and 1 otherwise" does.
fn open_condition(terms: [Term]) -> Size? {
  if terms.last()?.key == "otherwise" { return none }
  for at in 0..terms.size {
    if is_condition_at(terms, at) { return at }
  }

  none
}

// "As if by a getter" isn't a condition, and nor is the end of "its last element, if any".
fn is_condition_at(terms: [Term], at: Size) -> Bool {
  if key_at(terms, at) != "if" { return key_at(terms, at) == "unless" }
  if at > 0 and terms[at - 1].key == "as" { return false }
  not (key_at(terms, at + 1) == "any" and begins_with_punctuation(terms[at + 2..]))
}

// The end counts as punctuation, and a remark in parentheses is passed over.
fn begins_with_punctuation(terms: [Term]) -> Bool {
  key_at(skipping(terms, ["("]), 0) is "" | "," | "." | ":" | "!" | "?" | "…" | "-" | "–" | "—"
}

pub fn begins_branch(terms: [Term]) -> Bool { key_at(terms, 0) is "if" | "unless" }

pub fn begins_for_each(terms: [Term]) -> Bool {
  key_at(terms, 0) == "for" and key_at(terms, 1) is "each" | "every"
}

pub fn begins_loop(terms: [Term]) -> Bool {
  key_at(terms, 0) is "repeat" | "while" or begins_for_each(terms)
}

pub fn begins_stock_phrase(terms: [Term]) -> Bool {
  begins_branch(terms) or begins_loop(terms) or action(terms) is not none
}

// Whether a loop has no condition at all.
pub fn is_endless(terms: [Term]) -> Bool {
  rest = skipping(skipping(terms, ["repeat"]), ["forever"])
  key_at(terms, 0) == "repeat" and rest.all(term => term.key is "," | ":")
}

pub fn Phrase.is_alternative(self) -> Bool { after_otherwise(@terms) is not none }

// If `terms` begin with Else or Otherwise, returns what follows.
pub fn after_otherwise(terms: [Term]) -> [Term]? {
  if key_at(terms, 0) is "else" | "otherwise" { skipping(terms[1..], [","]) } else { none }
}

// Splits a branch or a loop where a stock phrase begins its body. A condition may have commas of
// its own, so nothing else can be told apart from it.
pub fn cut_header(terms: [Term]) -> ([Term], [Term]) {
  start = if begins(terms, ["repeat", ",", "while"]) { 3 } else { 1 }
  for at in start..terms.size {
    if not can_end_header(terms[at]) { continue }
    body = terms[at + 1..]
    if is_condition_at(body, 0) or begins_loop(body) or action(body) is not none {
      return (terms[..at], body)
    }
  }

  (terms, terms[terms.size..])
}

fn can_end_header(term: Term) -> Bool { term.key is "," | ":" | "then" | "do" }

// The header of "For each item _x_ of _list_ such that _x_ > 0". The list is worked out before the
// names are defined, and the rest afterward.
pub data ForEach { names: List<Text>, outer_uses: List<Token>, inner_uses: List<Token> }

pub fn for_each(header: [Term]) -> ForEach {
  keyword = header.find_where(term => term.key is "of" | "in" | "from" | "between" | "such")
    else return ForEach { names: [], outer_uses: variables_in(header), inner_uses: [] }
  start = 1 + (header[..keyword].find_last_where(term => not is_in_name_list(term)) else 0)
  rest = header[keyword..]
  end = rest.find_where(term => term.key is "," | "such" | "where" | "whose" | "that" | "which")
    else rest.size

  ForEach {
    names: variables_in(header[start..keyword]).map(variable => variable.text),
    outer_uses: variables_in(header[..start]) + variables_in(rest[..end]),
    inner_uses: variables_in(rest[end..]),
  }
}
