// The units that stock phrases are matched against, and the ways to match them.
import ./conditions
import ./marks { Kind, Token, has_variable }
import ./searches

// A token, a whole group in brackets, a whole note, all that's asserted or the words that open a
// closure. `key` is what phrases are matched against.
pub type Term {
  pub readonly key: Text,
  pub readonly token: Token,  // the first of its tokens
  pub readonly variables: List<Token>,
  pub readonly locals: List<Token> = [],  // variables that "such that" keeps from being uses
  pub readonly is_names: Bool,  // a variable, or a group with no words, such as (_a_, _b_)
  pub readonly touches_next: Bool = false,
  pub readonly asserts_condition: Bool = false,  // as in "Assert: it's 1 if _a_"
  pub readonly asserts_sought: List<Text> = [],  // as in "Assert: there is an _a_ such that …"
  pub finds: List<Text> = [],  // for an If or a While, the sought names that its condition defines
}
  // So the words and the punctuation of a stock phrase can be dropped once they're matched.
  claim @variables.is_empty() or may_hold_variables(@key)

spec fn may_hold_variables(key: Text) -> Bool {
  key.get(0) == '_' or key is "note" | "assert" | "closure with" | "(" | "[" | "\{" | "«" | "“"
}

pub spec fn holds(terms: [Term], name: Text) -> Bool {
  any term in terms { has_variable(term.variables, name) }
}

pub fn Term.new(tokens: [Token]) -> Term {
  proved require tokens.size > 0
    and (may_hold_variables(key_of(tokens[0])) or every token in tokens { token.kind != :variable })
  claim every name: Text {
    has_variable(result.variables, name) == has_variable(tokens, name)
  }

  variables = tokens.filter(token => token.kind == :variable)
  is_names =
    not variables.is_empty() and tokens.all(token => token.kind is :variable | :space | :symbol)
  touches_next = tokens[tokens.size - 1].kind != :space
  Term { key: key_of(tokens[0]), token: tokens[0], variables, is_names, touches_next }
}

// A word or a mark that's understood without being written, as the "if" of "Optionally" is. So its
// token has no text.
pub fn Term.implied(take key: Text, kind: Kind, line: Int) -> Term {
  token = Token { kind, text: "", line }
  Term { key, token, variables: [], is_names: false, touches_next: true }
}

// Stands for all that's `asserted` after the word "Assert" and its colon.
pub fn Term.for_assertion(word: Term, asserted: [Term]) -> Term {
  Term {
    key: "assert",
    token: word.token,
    variables: variables_in(asserted),
    is_names: false,
    asserts_condition: conditions.has_open_condition(asserted),
    asserts_sought: searches.sought_in_assertion(asserted),
  }
}

// Stands for the words that open a closure, of which `first` is the first.
pub fn Term.for_closure(first: Term, take captures: List<Token>) -> Term {
  Term { key: "closure with", token: first.token, variables: captures, is_names: false }
}

// Moves the variables that have these names to `locals`.
pub fn Term.set_apart(edit self, names: Set<Text>) {
  claim every name: Text {
    if has_variable(old @variables + old @locals, name) { has_variable(@variables + @locals, name) }
  }

  @locals += @variables.filter(variable => names.has(variable.text))
  @variables.retain(variable => not names.has(variable.text))
}

pub fn Term.position(self) -> Size { @token.position }

pub fn Term.is_variable(self) -> Bool { @token.kind == :variable }

pub fn Term.is_word(self) -> Bool { @token.kind == :word }

pub fn Term.makes_closure(self) -> Bool { @key == "closure with" }

// What's in quotes has a key that no stock phrase contains.
pub fn key_of(token: Token) -> Text {
  if token.kind == :literal { "\"" } else { token.reading().lower_ascii() }
}

// The key of a term, or "" past the end.
pub fn key_at(terms: [Term], at: Size) -> Str { terms.get(at)?.key else "" }

pub fn begins(terms: [Term], keys: [Str]) -> Bool {
  keys.size <= terms.size and every at, key in keys { terms[at].key == key }
}

// What follows `keys`, or all of `terms` if they begin another way.
pub fn skipping(terms: [Term], keys: [Str]) -> [Term] {
  from terms

  if begins(terms, keys) { terms[keys.size..] } else { terms }
}

pub spec fn is_tail(tail: [Term], terms: [Term]) -> Bool {
  tail.size <= terms.size and tail == terms[terms.size - tail.size..]
}

pub fn variables_in(terms: [Term]) -> List<Token> {
  claim every name: Text { has_variable(result, name) == holds(terms, name) }

  terms.flat_map(term => term.variables)
}

// A local counts too, since it can still be defined or captured.
pub fn names_in(terms: [Term]) -> List<Text> {
  claim every name: Text {
    if holds(terms, name) { result.has(name) }
  }

  var names = List<Text>()
  for term in terms {
    for variable in term.variables { names.push(variable.text) }
    for local in term.locals { names.push(local.text) }
  }

  names
}
